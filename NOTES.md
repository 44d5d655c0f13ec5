# Notes

## Open questions for the owner
- **May two molds of an edition have the same label?** Assumed so, since the spec doesn't say what identifies a mold. But if "Rubber A" is recorded twice, by mistake or after it's retired, staff can go on casting from the second entry. Unique labels would stop that, and a replacement mold would then need a new one. Likewise, a sculpture that's entered twice has two caps and two runs of numbers.
- **Does a failure need a witness?** Assumed not, since the spec only asks for one for molds. So one of the staff can record any piece as destroyed, even years later, and cast another in its place. The register shows who did.
- **May a cast be entered late, once its mold is reported destroyed?** Assumed not, since it can't be told from a new cast. So if a failed cast 2 wasn't entered in time, the register doesn't know that 2 was used, and will issue it from another mold.
- **Should the register show what the registrar does?** Assumed not. The registrar can give a witness a new token and confirm a report with it. The entry names the witness, whose own token just stops working, and only the server's log shows that it was replaced.
- **Is there one foundry?** Assumed so: all staff work on every edition, and any witness may confirm any report. Several foundries would need staff to be appointed to editions.
- **May a cap be amended?** Assumed not, since raising it would dilute the casts that exist. The artist can correct it only until something has been cast, and the earlier figure isn't kept. After that, even a mistyped 80 for 8 stands.
- **May a mold be used between the report of its destruction and the confirmation?** Assumed not, since the cast would contradict the report. The mold isn't retired yet, though: staff can withdraw a mistaken report, and go on casting.
- **May an edition get a new mold once one is retired?** Assumed so, since molds wear out. The cap and the numbers belong to the edition, whichever mold is used.
- **May a number be higher than the cap?** Assumed so. If cast 3 of 8 fails, its replacement can't be 3 again, and may have to be 9.
- **May an artist learn that others are making entries?** Assumed so, as long as they can't tell whose or what. An id starts with a counter that keeps lists in order, and shows how many rows anyone added earlier in the same millisecond. If the clock is set back, it counts every new row until the clock catches up. So one write on a clock that's a year fast lets an artist count everyone's new rows for a year. Hiding that would take random ids, and another way to order each list.

## Rules that must always hold
1. No number is issued twice in an edition, even if the cast that bore it was destroyed.
2. An edition never has more casts and proofs than its cap. Only failures recorded as destroyed are left out.
3. A mold is retired only when a witness confirms its destruction, and that witness isn't the person who reported it.
4. Nothing is cast from a retired mold, and it stays retired.
5. What has been entered in a register is never lost or rewritten, and names who entered it. The one exception is a cap that's corrected before anything is cast.
6. Only an edition's artist sets its cap, and only foundry staff record its molds and pieces.
7. An artist never sees another artist's editions, unless they also work as staff or as a witness.
8. Nobody is enrolled under a name that's in use, so that one person doesn't become two by accident. Case, the kind and number of spaces, and characters that can't be seen make no difference to a name. Letters that only look alike, such as a Latin and a Cyrillic a, do.

## Other rules
- Staff give each cast's number, in any order. Proofs aren't numbered.
- A failure that's destroyed at once can be recorded even when the edition is full. It uses up any number that it bore, and fixes the cap as any cast does.
- A recorded piece can be marked as a failure after its mold is retired. That can't be undone.
- A sound piece that's destroyed later, as in a fire, still counts, so there's no route for recording that.
- A mold has at most one pending report. Any of the staff may withdraw it, and it stays in the register.
- Nobody is removed or renamed, since entries name them. When someone leaves, revoke their token or take away their roles. Their entries stand.
- An entry's time is the machine's clock, so a wrong clock can date a cast after its mold's retirement. Each list is still in the order of entry.
- A `from` that isn't a list's `next` gets the first page. A page of long texts may have fewer rows than `limit`, so only a null `next` ends a list.
- The registrar can't read or write a register with their own token.
- An edition that the caller may not see gets 404. A write that needs a role they lack gets 403.
- Names, titles and labels have up to 200 characters, and other texts up to 4,000. Each needs a character that can be seen, so spaces, control characters and zero-width ones aren't enough. Caps and numbers run from 1 to 1,000,000,000.
- An artist has at most 10,000 editions, and gets 429 after asking for 10,000 corrections of a cap in a day. Staff have no quota, so that no quota can keep a real cast out of the register.
