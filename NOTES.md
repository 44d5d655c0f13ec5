# Notes

## Rules that must always hold
1. No number is issued twice among an edition's casts, or among its proofs, even if the piece that bore it was destroyed.
2. An edition never has more casts and proofs than its cap, and neither part of a split edition has more than its own. Only failures recorded as destroyed are left out.
3. Once anything is cast, neither an edition's cap nor either of its parts grows, or is set below its total.
4. A split is removed only when its artist expressly asks, before anything is cast.
5. A mold is retired only when its destruction is confirmed by a witness who didn't report it. It then stays retired, and nothing is cast from it.
6. What has been entered in a register is never lost or rewritten, and says who entered it and when. That includes every cap and split since the first cast, and every failure that was undone. The one exception is a cap or a split that's corrected before anything is cast.
7. Only an edition's artist sets its cap and split. Only staff record its molds and pieces, or reinstate a piece, each under their own name.
8. An artist never sees another artist's editions, unless they also work as staff or as a witness.
9. Nobody is enrolled under a name that's in use, and no mold is recorded under a label that its edition already has, even on a retired mold. That goes for every spelling that counts as the same.
10. Every report that's shown names its own edition's artist.

## Other rules

### Names, labels and texts
- Names and labels are shown as typed. In comparing two spellings:
  - Case, the kind and number of spaces, and characters that can't be seen make no difference.
  - i, ı, I and İ are one letter, so a combining dot above any of them makes none either.
  - Nor do accents on Greek letters, including breathings and the diaeresis. An iota subscript counts as an iota, as it does in capitals. Accents on other letters do make a difference.
  - A full-width character (U+FF01 to U+FF5E) is its ASCII one.
  - U+2018, U+2019 and U+02BC are `'`. U+2010 to U+2015 and U+2212 are `-`.
- Names, titles and labels have up to 200 characters, and other texts up to 4,000. Each needs a character that can be seen, so spaces, control characters, zero-width ones, U+1D159 and U+16FE4 aren't enough.

### People and access
- There's one foundry. All staff work on every edition, and any witness may confirm any report but their own.
- When someone loses their token or their roles, their entries stand, and their name stays taken.
- The registrar can't read or write a register with their own token.
- An edition that the caller may not see gets 404. A write that needs a role they lack gets 403.
- An id may show that others are making entries, but not whose or what. It starts with a counter of the rows that anyone added earlier in the same millisecond. If the clock is set back, that counts every new row until the clock catches up.
- The registrar is trusted, and the register doesn't show what they do. They can make a token for a witness and confirm a report with it. Only the server's log shows that the token was replaced.

### Caps and splits
- A `proof_cap` of null counts as left out, and so does a `remove_split` of false or null.
- A `remove_split` of true beside a `proof_cap` gets 400. Otherwise it makes no difference to an unsplit edition, or once anything is cast.
- A cap or a part may be lowered below a number that was issued, and that piece stands.
- A lowering binds at once, and may be made even if every mold is retired.
- Before anything is cast, the artist can set any cap and split, and the earlier figures aren't kept. Leaving out a split edition's `proof_cap` gets 409 `split_needed`, unless they send `"remove_split": true`.
- Once anything is cast, the artist's new cap and split get the first of these that applies:
  - Leaving out a split edition's `proof_cap` gets 409 `split_needed`.
  - A higher cap or a larger part gets 409 `cap_fixed`, even if the edition once had it. So places can't move between parts.
  - The same cap and split get 200, and record nothing.
  - A cap or a part below its `total` gets 409 `cap_below_total`.
  - After 10 lowerings, another gets 409 `too_many_lowerings`.
  - Any other gets 200, and is listed in `cap_lowerings`. A first split is one of the 10, even if the cap stays the same.

### Numbers
- Caps and numbers run from 1 to 1,000,000,000.
- Numbers may be given in any order. In an unsplit edition, a number may be higher than the cap.
- A proof that was recorded with no number can't be given one later. A number in its `note` isn't issued, so `next` may offer it.
- A part with nearly 1,000,000,000 places can show a `highest` that's over the limit on numbers, which still gets 400.
- In a split edition, a cast or a proof that gets no other refusal, such as `number_taken` or `cap_reached`, gets the first of these that applies:
  - 409 `run_full` or `proofs_full`, if its part has no place left. Proofs with no number count.
  - 409 `number_too_high`, if its number is above its part's open numbers.

### Failures and reinstatements
- A failure needs no witness. So one of the staff can record any piece as destroyed, and cast another in its place. The register shows who did.
- A failure that's destroyed at once can be recorded even when the edition or its part is full, and with any number that hasn't been issued, which it uses up.
- A recorded piece can be marked as a failure after its mold is retired.
- A sound piece that's destroyed later, as in a fire, isn't a failure, and still counts.
- Any of the staff may reinstate a piece, with no witness, and whatever its mold's status. It keeps its number, even one above `highest`, and can fail again. The request gets the first of these that applies:
  - 409 `not_destroyed`, if the piece has no failure.
  - 409 `unmarked_piece`, if it failed before it was stamped.
  - 409 `too_many_reinstatements`, if it has been reinstated 3 times.
  - 409 `cap_reached`, if its edition has no place left.
  - 409 `run_full` or `proofs_full`, if its part has none.
- A failure that's undone no longer opens a number. A piece that was given that number in the meantime stands.
- A failure stops the cap from rising, as any cast does.

### Molds and reports
- A new mold may follow a retired one, under a new label. The cap and the numbers belong to the edition, whichever mold is used.
- A mold has at most one pending report. Any of the staff may withdraw it, and it stays in the register.
- Nothing is cast or entered as a new piece from a mold that's reported destroyed. So the register never learns the number of a failed cast that wasn't entered in time, and may issue it from another mold.

### Lists and times
- A `from` that isn't a list's `next` gets the first page. A page of long texts may have fewer rows than `limit`, so only a null `next` ends a list.
- An entry's time is the machine's clock, so a wrong clock can date a cast after its mold's retirement. Each list is still in the order of entry.

### Retries and quotas
- A retry under the same `Idempotency-Key` repeats the first response as it was. So for up to a day after an upgrade, it may repeat a report that an earlier version sent with no `artist`.
- Staff have no quota of entries. But once any caller has used 100,000 idempotency keys in a day, their write gets 429 if it has a new key. A write with no key is still taken.
- An artist gets 429 after asking for 10,000 corrections of a cap in a day, before or after casting, and even if they were refused. A restart resets that count.
- An artist has at most 10,000 editions.
