# Reviews

## 2027-01-06, of c73e60d
Two small bugs. I found no way to issue a number twice, go over a cap, see another artist's register or lose an entry without warning, and no panic.

### What I tried
All of it was against the built server.
- 28,000 random steps on 400 editions, compared with a model of NOTES.md, with kills in between. They cast, failed, reinstated, lowered, split and retired, and checked each refusal's code, the totals, `highest`, `next` and each piece's history.
- Reinstatements racing a cast and a lowering for the last place. Retries under one key, across kills, a new token and a change of roles.
- Odd JSON, ids, cursors and Unicode. The longest texts and histories, the largest cap, and an edition of 100,000 pieces.
- A journal that's cut short, damaged or missing, a data folder that's removed or replaced while in use or reached through a link, and two servers on one folder.
- Data from the first version, and going back to that version.

### Bugs
**1. A name or label in Turkish capitals counts as a new one, so a retired mold can be cast from again.**
- Input: Sam records the mold `Kalıp 1` ("Mold 1") and reports it destroyed, and Wes confirms that. Sam sends `{"label": "KALIP 1"}` to `POST /editions/:id/molds`.
- Right answer: 409 `label_taken`, which `kalıp 1` does get. Rules 8 and 11 of NOTES.md say that case makes no difference, and these are the same word in two cases, not look-alike letters.
- What it did: 201, with the status `in_use`, and a cast from it got 201.
- Names do the same. `Ayşe Yılmaz` was enrolled as staff and `AYŞE YILMAZ` as a witness, and the second confirmed the first's report. `Ali` and `ALİ` both got 201 too.

**2. One artist can fill a server that has 96 MB, and staff's casts are then refused.** This takes a deliberate flood.
- Input: start with `STET_MEMORY=96M`. An artist whose name is 200 🗿 enters an edition with a title of 200 🗿, `cap` 999999999 and `proof_cap` 444444444. They send the same cap and split 10,000 times, and then enter 9,999 more such editions, each request under a new `Idempotency-Key`. Sam then records casts in another artist's edition, each under a new key.
- Right answer: 201 for every cast, as 5,000 got without the flood. README.md said that one artist can't fill such a server.
- What it did: after 1,000 to 1,300 casts, Sam got 507 `memory`, and still did a minute later. With 16 senders, the artist's own requests got 507 before they reached their limits.
- Casts with no key still got 201. It didn't happen with 256 MB, with names and titles in ASCII, or with a short name and an unsplit cap of 8. test/flood.stet has this flood, but tries only one cast after it.

### For the owner to decide
README.md or NOTES.md names each of these gaps. I tried them, and each could hurt someone.
1. **A sound piece can stay on record as destroyed for good.** With a cap of 2 and casts 1 and 2, Sam marks cast 2 as failed by mistake, and Ann lowers the cap to 1. Reinstating it gets 409 `cap_reached`, and raising the cap gets 409 `cap_fixed`. It's the same if staff have cast a replacement. That's the harm that the ticket set out to end, but the only other choice is to show a total over the cap. This is the open question in NOTES.md.
2. **One of the staff can free a place with no witness,** by recording a sound piece as destroyed. More pieces can then exist than the cap allows.
3. **A number can be stamped on two real pieces.** A failed cast 3 that's entered after its mold's retirement gets 409 `mold_retired`, and cast 3 from another mold then gets 201. Likewise, beside a proof with no number whose `note` is "AP 1", `next` offers 1, and proof 1 gets 201.
4. **Reinstating gets around `number_too_high`.** In a run of 8, cast 22 gets 409. Recorded as a failure and then reinstated, it stands as a sound cast 22. The ticket's case 3 asks for this.
5. **The registrar can confirm a report as any witness,** by making them a new token. The register then shows the witness's name and nothing else.
6. **Spellings that a reader takes for one are different names and labels.** Both of each pair got 201: `O'Neil` and `O’Neil`, which a phone's keyboard may swap, `M1` and `Ｍ１`, and `Νίκος` and `ΝΙΚΟΣ` (Greek capitals drop the accent). And if the first version saved two molds under one label, one can still be cast from after the other is retired.
7. **A journal that's cut short after a kill opens with only a line in the log.** Cut in half, it showed 3 casts of 20, so the other numbers were free again. After a clean stop, the server refuses to start on such a file.

## 2027-01-06, a second review, of 7447d4d
No new bug. The code hasn't changed since the review above, so its two bugs and seven gaps stand.

### What I tried
All of it was against the built server, in places that the review above left out.
- Kills and clean stops under load, kills in the middle of a rewrite of the journal, failed syncs, and a file that can't grow. Nothing that was acknowledged was lost, and no retry recorded a piece twice.
- Kills during the first start on data from before splits, and then retries and cursors from that version.
- A 96 MB server full of pieces, and restarting it. A restored copy of the data, a missing state.repeats, `DATA_THERE` with an empty folder, and `HOSTS`.
- Lists of 20,000 people, molds and reports. Paging through the pending ones while confirmations raced withdrawals for 4,000 of them.
- Races to replace a token, and a token or a role that's taken away halfway through a body. Wrong tokens in bulk, which locked nobody out and kept no replaced token out of the log.
- Odd methods, paths and headers, a body that's cut off, empty and 28 KB idempotency keys, names in more scripts, and the README's example.

I didn't try a change of clock, or the toolchain's own backups, whose page (`stet doc BACKUPS`) isn't in this copy.

### For the owner to decide
Each of these follows from what README.md or NOTES.md says. I tried them, and each could hurt someone.
1. **Restoring a backup brings back a revoked token and a higher cap.** After a copy of the data was taken, Tia's token was revoked and Ann lowered her cap from 8 to 2, which filled the edition. Once the copy was restored, Tia recorded a third piece, and got 201. README.md says to enter lost casts and retirements again, but not revocations, roles, lowerings, failures or reinstatements.
2. **A witness can't tell two artists' molds apart, and a confirmation is final.** Ann and Bea each have an edition `Untitled` with a `Mold 1`, and Sam reports both as "Cut up." The pending reports differ only in their ids and times, since neither names the artist, and Wes gets 404 for the edition. If he confirms the wrong one, it's retired on evidence about another mold.
3. **A mistyped number can only be put right by a false entry.** In a run of 8, Sam enters cast 1 as 7. The only way to stop that counting is to record it as destroyed. The real cast 7 then gets 409 `number_taken`, and cast 9 gets 201.
4. **A mistyped cap can cost an artist their edition.** With a cap of 80 and one cast, Ann sends 7 for 70. That gets 200, and 70 then gets 409 `cap_fixed`. Likewise, a cap of 1 that was meant to be 10 can't be raised once staff have recorded a single unstamped failure.
5. **Leaving out `proof_cap` removes the split, with no trace.** Before casting, Ann sends `{"cap": 12}` for an edition of 8 casts and 4 proofs. Casts 1 to 9 then get 201, and putting the split back gets 409 `cap_below_total`.
6. **A sound cast that's entered too late is never counted.** With a cap of 2 and cast 1 recorded, the mold is retired before its cast 2 is entered, which then gets 409 `mold_retired`. Cast 2 from a new mold gets 201, so three pieces exist and `total` is 2. NOTES.md only names the case of a failed cast (gap 3 above).
7. **Entering an edition again starts its cap, numbers and molds afresh.** `Heron` was full at a cap of 1, and its mold `Rubber A` was retired. A second `Heron` of Ann's took the mold `Rubber A` and cast 1, each with 201.

### Smaller things
- NOTES.md says that staff have no quota, but the server library gives each caller 100,000 idempotency keys a day. Past that, Sam's cast got 429 with a key, and 201 without one.
- With a `REGISTRAR_TOKEN` that ends in a newline or a space, the server starts, and the registrar gets 401.
- A few more characters make a new name (gap 6 above): a non-breaking hyphen in `Jo-Ann`, the blanks U+1D159 and U+16FE4, and `maS` after U+202E, which reverses it.
