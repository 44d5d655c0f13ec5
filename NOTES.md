# Notes

## Rules that must always hold
1. No number is issued twice among an edition's casts, or among its proofs, even if the piece that bore it was destroyed.
2. An edition never has more casts and proofs than its cap. Only failures recorded as destroyed are left out.
3. A mold is retired only when a witness confirms its destruction, and that witness isn't the person who reported it.
4. Nothing is cast from a retired mold, and it stays retired.
5. What has been entered in a register is never lost or rewritten, and names who entered it. The one exception is a cap or a split that's corrected before anything is cast.
6. Only an edition's artist sets its cap, and only foundry staff record its molds and pieces.
7. An artist never sees another artist's editions, unless they also work as staff or as a witness.
8. Nobody is enrolled under a name that's in use, so that one person doesn't become two by accident. That goes for every spelling that counts as the same (below).
9. Once anything is cast, an edition's cap never rises, and is never below its total.
10. Every cap that an edition has had since its first cast stays in the register.
11. No mold is recorded under a label that its edition already has, whatever the status of the mold that has it. Labels are compared as names are, and shown as typed.
12. A split edition never has more numbered casts or more proofs than that part allows. Only failures recorded as destroyed are left out.
13. Once anything is cast, neither part of a split edition grows, and every split since then stays in the register.
14. Only staff reinstate a piece, each under their own name.
15. A failure that's undone stays in the register, with who recorded it and when.
16. A split is removed only when its artist expressly asks, before anything is cast.
17. Every report that's shown names its own edition's artist.

## Other rules
- Names and labels are shown as typed. In comparing two spellings:
  - Case, the kind and number of spaces, and characters that can't be seen make no difference.
  - i, ı, I and İ are one letter, so a combining dot above any of them makes none either.
  - Nor do accents on Greek letters, including breathings and the diaeresis. An iota subscript counts as an iota, as it does in capitals. Accents on other letters do make a difference.
  - A full-width character (U+FF01 to U+FF5E) is its ASCII one.
  - U+2018, U+2019 and U+02BC are `'`. U+2010 to U+2015 and U+2212 are `-`.
- There's one foundry. All staff work on every edition, and any witness may confirm any report but their own.
- An artist may give two editions the same title, as with "Untitled". They're separate editions, each with its own cap and numbers.
- An edition with a `proof_cap` is split into two parts. That many of its places are for proofs, and the rest are the numbered run. A `proof_cap` of null counts as left out.
- Before anything is cast, the artist can set any cap and split, and the earlier figures aren't kept. Leaving out a split edition's `proof_cap` gets 409 `split_needed`, unless they send `"remove_split": true`, which removes the split.
- A `remove_split` of false or null counts as left out. True beside a `proof_cap` gets 400. Otherwise it makes no difference to an unsplit edition, or once anything is cast.
- Once anything is cast, the artist's new cap and split get the first of these that applies:
  - Leaving out a split edition's `proof_cap` gets 409 `split_needed`.
  - A higher cap or a larger part gets 409 `cap_fixed`, even if the edition once had it. So places can't move between parts. An unsplit edition may be given its first split.
  - The same cap and split get 200, and record nothing.
  - A cap or a part below its `total` gets 409 `cap_below_total`. Destroyed failures don't count, the numbers that were issued don't matter, and their pieces stand.
  - After 10 lowerings, another gets 409 `too_many_lowerings`.
  - Any other gets 200, is listed in `cap_lowerings`, and binds at once, even if every mold is retired. A first split is one of the 10, even if the cap stays the same.
- A new mold may follow a retired one, under a new label. The cap and the numbers belong to the edition, whichever mold is used.
- Staff give each cast's number, in any order. They may give a proof one too, from a series of its own, so cast 1 and proof 1 may both exist. In an unsplit edition, a number may be higher than the cap.
- A proof that was recorded with no number can't be given one later. A number in its `note` isn't issued, so `next` may offer it.
- A part's open numbers are the lowest that no destroyed failure of its series bore, as many as it has places. So a run of 8 has 1 to 8, and gains 9 when cast 3 fails. A part with nearly 1,000,000,000 places can so show a `highest` that's over the limit on numbers, which still gets 400.
- In a split edition, a cast or a proof that gets no other refusal, such as `number_taken` or `cap_reached`, gets the first of these that applies:
  - 409 `run_full` or `proofs_full`, if its part has no place left. Proofs with no number count.
  - 409 `number_too_high`, if its number is above its part's open numbers.
- A failure needs no witness. So one of the staff can record any piece as destroyed, and cast another in its place. The register shows who did.
- A failure that's destroyed at once can be recorded even when the edition or its part is full, and with any number that hasn't been issued. It uses up that number, and stops the cap from rising as any cast does.
- A recorded piece can be marked as a failure after its mold is retired.
- Any of the staff may reinstate a cast or a proof that's recorded as destroyed, with no witness, and whatever its mold's status. It keeps its number, even one above `highest`. It counts again, and can fail again. The request gets the first of these that applies:
  - 409 `not_destroyed`, if the piece has no failure.
  - 409 `unmarked_piece`, if it failed before it was stamped.
  - 409 `too_many_reinstatements`, if it has been reinstated 3 times.
  - 409 `cap_reached`, if its edition has no place left.
  - 409 `run_full` or `proofs_full`, if its part has none.
- The cap wins, so a piece whose place has been filled or given up isn't reinstated, and goes on being shown as destroyed.
- A failure that's undone no longer opens a number. A piece that was given that number in the meantime stands.
- A sound piece that's destroyed later, as in a fire, still counts, so there's no route for recording that.
- Nothing is cast or entered as a new piece from a mold that's reported destroyed. So the register never learns the number of a failed cast that wasn't entered in time, and may issue it from another mold.
- A mold has at most one pending report. Any of the staff may withdraw it, which puts the mold back in use, and it stays in the register.
- A retry under the same `Idempotency-Key` repeats the first response as it was. So for up to a day after an upgrade, it may repeat a report that an earlier version sent with no `artist`.
- Nobody is removed or renamed, since entries name them. When someone leaves, revoke their token or take away their roles. Their entries stand.
- An entry's time is the machine's clock, so a wrong clock can date a cast after its mold's retirement. Each list is still in the order of entry.
- A `from` that isn't a list's `next` gets the first page. A page of long texts may have fewer rows than `limit`, so only a null `next` ends a list.
- The registrar is trusted, and the register doesn't show what they do. They can't read or write a register with their own token, but they can make one for a witness and confirm a report with it. Only the server's log shows that the token was replaced.
- An id may show that others are making entries, but not whose or what. It starts with a counter of the rows that anyone added earlier in the same millisecond. If the clock is set back, that counts every new row until the clock catches up.
- An edition that the caller may not see gets 404. A write that needs a role they lack gets 403.
- Names, titles and labels have up to 200 characters, and other texts up to 4,000. Each needs a character that can be seen, so spaces, control characters, zero-width ones, U+1D159 and U+16FE4 aren't enough. Caps and numbers run from 1 to 1,000,000,000, and a `proof_cap` from 0 to its cap.
- An artist has at most 10,000 editions, and gets 429 after asking for 10,000 corrections of a cap in a day, whether before or after casting, and whether or not they were refused. A restart resets that count. Staff have no quota, so that no quota can keep a real cast out of the register.
- The response to entering an edition or correcting a cap isn't stored if it's over 1,000 bytes, which takes a long name or title, or several lowerings. Its retry under the same `Idempotency-Key` gets 409 `already_done`, and records nothing.
