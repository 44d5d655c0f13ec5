// Editions whose cap is split into a numbered run and proofs.
import tasks
import server/scenarios { kill, start }
import ./helpers {
  add_edition, add_mold, added_id, cast, cast_proof, enroll, fail_at_once, record_failure, refusal,
  set_cap, try_add_edition, with_foundry, with_split,
}

with scenarios

test "a run and its proofs each fill up" {
  with_split(it => {
    expect it.shown("run") == `{"cap":8,"total":0,"remaining":8,"highest":8,"next":1}`
    expect it.shown("proofs") == `{"cap":4,"total":0,"remaining":4,"highest":4,"next":1}`
    for number in 1..=8 { expect cast(it.sam, it.mold, number).status() == 201 }
    expect refusal(cast(it.sam, it.mold, 9)) == "409 run_full"
    expect it.shown("run") == `{"cap":8,"total":8,"remaining":0,"highest":8}`

    for number in 1..=3 { expect cast_proof(it.sam, it.mold, number).status() == 201 }
    expect cast_proof(it.sam, it.mold).status() == 201
    expect refusal(cast_proof(it.sam, it.mold, 4)) == "409 cap_reached"
  })
}

test "a proof_cap is a whole number from 0 to the cap" {
  with_split(it => {
    for proof_cap in ["13", "-1", "2.5", `"4"`, "99999999999999999999"] {
      caps = `"cap":12,"proof_cap":` + proof_cap + "}"
      expect it.ann.post("/editions", `{"title":"Heron",` + caps).status() == 400
      expect it.ann.put("/editions/{it.edition}/cap", "\{" + caps).status() == 400
    }
  })
}

test "a part may have no places" {
  with_split(it => {
    no_proofs = try_add_edition(it.ann, 12, 0)
    expect no_proofs.json_at("proofs") == `{"cap":0,"total":0,"remaining":0,"highest":0}`
    expect refusal(cast_proof(it.sam, add_mold(it.sam, added_id(no_proofs)))) == "409 proofs_full"

    expect set_cap(it.ann, it.edition, 12, 12).json_at("run") == no_proofs.json_at("proofs")
    expect refusal(cast(it.sam, it.mold, 1)) == "409 run_full"
  })
}

test "a full part takes a failure, and a destroyed piece frees a place in its own part alone" {
  with_foundry(cap: 3, proof_cap: 1, it => {
    (first, proof) = (added_id(cast(it.sam, it.mold, 1)), added_id(cast_proof(it.sam, it.mold)))
    expect fail_at_once(it.sam, it.mold, proof_number: 88).status() == 201
    expect record_failure(it.sam, first).status() == 200
    expect refusal(cast_proof(it.sam, it.mold, 88)) == "409 number_taken"
    expect refusal(cast_proof(it.sam, it.mold)) == "409 proofs_full"

    expect record_failure(it.sam, proof).status() == 200
    expect cast_proof(it.sam, it.mold, 1).status() == 201
  })
}

test "a number above its part's open numbers is refused" {
  with_split(it => {
    for number in [88, 9] {
      expect refusal(cast(it.sam, it.mold, number)) == "409 number_too_high"
    }

    expect refusal(cast_proof(it.sam, it.mold, 5)) == "409 number_too_high"
    expect it.ann.get("/editions/{it.edition}/pieces").json_at("items") == "[]"

    expect cast(it.sam, it.mold, 1).status() == 201
    expect cast_proof(it.sam, it.mold, 1).status() == 201
    expect refusal(cast_proof(it.sam, it.mold, 1)) == "409 number_taken"
    for number in 2..=4 { expect cast_proof(it.sam, it.mold, number).status() == 201 }
    expect refusal(cast_proof(it.sam, it.mold)) == "409 proofs_full"
    expect it.shown("remaining") == "7"
  })
}

test "a failure opens another number only if it bore an open one" {
  with_split(it => {
    casts = List.filled_by(8, i => added_id(cast(it.sam, it.mold, i + 1)))
    expect record_failure(it.sam, casts[2]).status() == 200
    expect it.shown("run") == `{"cap":8,"total":7,"remaining":1,"highest":9,"next":9}`
    expect it.shown("proofs.highest") == "4"
    expect refusal(cast(it.sam, it.mold, 3)) == "409 number_taken"
    expect refusal(cast(it.sam, it.mold, 10)) == "409 number_too_high"

    for number in [88, 10] { expect fail_at_once(it.sam, it.mold, number).status() == 201 }

    expect refusal(cast(it.sam, it.mold, 11)) == "409 number_too_high"
    expect it.shown("run.highest") == "9" and it.shown("proofs.highest") == "4"
    expect fail_at_once(it.sam, it.mold, number: 9).status() == 201
    expect it.shown("run.highest") == "11" and it.shown("run.next") == "11"

    kill()
    start([])
    expect cast(it.sam, it.mold, 11).status() == 201
    expect it.shown("proofs.highest") == "4"
    expect refusal(cast_proof(it.sam, it.mold, 5)) == "409 number_too_high"
  })
}

test "a proof that failed at once opens another proof's number" {
  with_split(it => {
    expect fail_at_once(it.sam, it.mold, proof_number: 1).status() == 201
    expect it.shown("proofs") == `{"cap":4,"total":0,"remaining":4,"highest":5,"next":2}`
    expect refusal(cast_proof(it.sam, it.mold, 1)) == "409 number_taken"
    expect cast_proof(it.sam, it.mold, 5).status() == 201
    expect cast(it.sam, it.mold, 1).status() == 201
    expect refusal(cast(it.sam, it.mold, 9)) == "409 number_too_high"
  })
}

test "a proof with no number takes a place, but not the number in its note" {
  with_split(it => {
    _ = added_id(it.sam.post("/molds/{it.mold}/proofs", `{"note":"AP 1"}`))
    expect it.shown("proofs") == `{"cap":4,"total":1,"remaining":3,"highest":4,"next":1}`
    expect cast_proof(it.sam, it.mold, 1).status() == 201
    expect it.shown("proofs") == `{"cap":4,"total":2,"remaining":2,"highest":4,"next":2}`
  })
}

test "a correction that leaves out the split is refused, even before anything is cast" {
  with_split(it => {
    path = "/editions/{it.edition}"
    before = it.ann.get(path).body
    for body in [
      `{"cap":12}`,
      `{"cap":10,"proof_cap":null}`,
      `{"cap":12,"remove_split":false}`,
      `{"cap":12,"remove_split":null}`,
    ] {
      expect refusal(it.ann.put("{path}/cap", body)) == "409 split_needed"
    }

    for proof_cap in [0, 4] {
      expect set_cap(it.ann, it.edition, 12, proof_cap, remove_split: true).status() == 400
    }

    remove_split: Bool? = each(none, some(true))
    expect set_cap(enroll("Bea", ["artist"]), it.edition, 12, none, remove_split).status() == 404
    expect set_cap(it.sam, it.edition, 12, none, remove_split).status() == 403
    expect it.ann.get(path).body == before
    expect it.shown("run.cap") == "8" and it.shown("proofs.cap") == "4"
  })
}

test "before anything is cast, the artist may set any split, or ask to remove it" {
  with_split(it => {
    expect set_cap(it.ann, it.edition, 14, 5).int_at("run.cap") == 9
    expect set_cap(it.ann, it.edition, 12, 6, remove_split: false).int_at("run.cap") == 6
    unsplit = set_cap(it.ann, it.edition, 10, remove_split: true)
    expect unsplit.status() == 200 and unsplit.int_at("cap") == 10
    expect not unsplit.body.contains(`"run"`) and not unsplit.body.contains(`"proofs"`)
    expect unsplit.json_at("cap_lowerings") == "[]"
    for body in [
      `{"cap":10,"remove_split":true}`,
      `{"cap":10,"proof_cap":null}`,
      `{"cap":10,"proof_cap":null,"remove_split":true}`,
    ] {
      expect it.ann.put("/editions/{it.edition}/cap", body).body == unsplit.body
    }

    expect set_cap(it.ann, it.edition, 11).int_at("cap") == 11
    expect set_cap(it.ann, it.edition, 12, 4).int_at("proofs.cap") == 4
    expect it.shown("cap_lowerings") == "[]"
  })
}

test "after casting, asking to remove a split makes no difference" {
  with_split(it => {
    unsplit = add_edition(it.ann, 12)
    for mold in [it.mold, add_mold(it.sam, unsplit)] { _ = added_id(cast(it.sam, mold, 1)) }
    expect refusal(set_cap(it.ann, it.edition, 12, remove_split: true)) == "409 split_needed"

    lowered = set_cap(it.ann, unsplit, 10, remove_split: true)
    expect lowered.status() == 200 and lowered.int_at("cap_lowerings.size") == 1
    expect lowered.json_at("cap_lowerings.0").starts_with(`{"from":12,"to":10,"recorded":`)
  })
}

test "a split can't be removed after an unstamped failure, even once it has no places for proofs" {
  with_split(it => {
    _ = added_id(fail_at_once(it.sam, it.mold))
    for cap in [12, 13] {
      expect refusal(set_cap(it.ann, it.edition, cap, remove_split: true)) == "409 split_needed"
    }

    lowered = set_cap(it.ann, it.edition, 8, 0)
    expect lowered.status() == 200 and lowered.int_at("total") == 0
    expect lowered.int_at("cap_lowerings.size") == 1 and lowered.int_at("run.cap") == 8
    expect lowered.json_at("proofs") == `{"cap":0,"total":0,"remaining":0,"highest":0}`
    expect refusal(set_cap(it.ann, it.edition, 8)) == "409 split_needed"
  })
}

test "when a split's removal races a cast, the cast isn't made under a split that then goes" {
  with_split(it => {
    (removal, first) = simulate(
      only: [],
      () => tasks.all(
        () => set_cap(it.ann, it.edition, 12, remove_split: true),
        () => cast(it.sam, it.mold, 1),
      ),
    )

    expect first.status() == 201
    if removal.status() == 200 {
      expect removal.int_at("total") == 0
    } else {
      expect refusal(removal) == "409 split_needed" and it.shown("run.total") == "1"
    }
  })
}

test "after casting, a split can only come down, and no further than each part's total" {
  with_split(it => {
    for number in [1, 2, 8] { _ = added_id(cast(it.sam, it.mold, number)) }
    _ = added_id(cast_proof(it.sam, it.mold, 1))

    for cap in [1, 12, 13] {
      expect refusal(set_cap(it.ann, it.edition, cap)) == "409 split_needed"
    }

    for (cap, proof_cap) in [(12, 3), (12, 5), (10, 1), (13, 4), (5, 5)] {
      expect refusal(set_cap(it.ann, it.edition, cap, proof_cap)) == "409 cap_fixed"
    }

    expect set_cap(it.ann, it.edition, 12, 4).json_at("cap_lowerings") == "[]"
    for (cap, proof_cap) in [(6, 4), (8, 0)] {
      expect refusal(set_cap(it.ann, it.edition, cap, proof_cap)) == "409 cap_below_total"
    }

    lowered = set_cap(it.ann, it.edition, 6, 2)
    expect lowered.int_at("cap_lowerings.size") == 1
    expect lowered.json_at("cap_lowerings.0")
      .starts_with(`{"from":12,"to":6,"proof_cap_from":4,"proof_cap_to":2,"recorded":`)
    expect it.shown("run") == `{"cap":4,"total":3,"remaining":1,"highest":4,"next":3}`
    expect refusal(cast(it.sam, it.mold, 5)) == "409 number_too_high"
    expect cast(it.sam, it.mold, 4).status() == 201
    expect refusal(cast(it.sam, it.mold, 3)) == "409 run_full"
  })
}

test "a first split after casting is one of the 10 lowerings, though the cap stays the same" {
  with_foundry(cap: 80, it => {
    _ = added_id(cast(it.sam, it.mold, 1))
    for cap in reverse 71..80 { expect set_cap(it.ann, it.edition, cap).status() == 200 }
    expect it.shown("cap_lowerings.0").starts_with(`{"from":80,"to":79,"recorded":`)
    expect refusal(set_cap(it.ann, it.edition, 72, 4)) == "409 cap_fixed"

    split = set_cap(it.ann, it.edition, 71, 4)
    expect split.json_at("cap_lowerings.9")
      .starts_with(`{"from":71,"to":71,"proof_cap_to":4,"recorded":`)
    expect set_cap(it.ann, it.edition, 71, 4).body == split.body
    expect refusal(set_cap(it.ann, it.edition, 4, 4)) == "409 cap_below_total"
    expect refusal(set_cap(it.ann, it.edition, 70, 4)) == "409 too_many_lowerings"
  })
}

test "an edition that has been lowered 10 times stays unsplit" {
  with_foundry(cap: 80, it => {
    _ = added_id(cast(it.sam, it.mold, 1))
    for cap in reverse 70..80 { expect set_cap(it.ann, it.edition, cap).status() == 200 }
    before = it.ann.get("/editions/{it.edition}").body

    expect set_cap(it.sam, it.edition, 70, 4).status() == 403
    expect set_cap(enroll("Bea", ["artist"]), it.edition, 70, 4).status() == 404
    expect refusal(set_cap(it.ann, it.edition, 70, 4)) == "409 too_many_lowerings"
    expect it.ann.get("/editions/{it.edition}").body == before
  })
}

test "a split that's set while staff are casting is never exceeded" {
  with_foundry(cap: 3, it => {
    (split, proofs) = simulate(
      only: [],
      () => tasks.all(
        () => set_cap(it.ann, it.edition, 3, 1).status(),
        () => tasks.map_index(2, _ => cast_proof(it.sam, it.mold).status()),
      ),
    )

    expect split is 200 | 409
    expect proofs.sorted() == if split == 200 { [201, 409] } else { [201, 201] }
  })
}

test "when staff race for a part's last place, only one gets it" {
  with_foundry(cap: 3, proof_cap: 1, it => {
    (plain, numbered) = simulate(
      only: [],
      () => tasks.all(() => cast_proof(it.sam, it.mold), () => cast_proof(it.dee, it.mold, 1)),
    )

    expect [plain.status(), numbered.status()].sorted() == [201, 409]
  })
}

test "of forty requests at once, just casts 1 to 8 and four proofs are recorded" {
  with_split(it => {
    statuses = simulate(only: [], () => tasks.map_index(40, max_tasks: 40, i => {
      reply = if i % 2 == 0 {
        cast(it.sam, it.mold, 20 - i / 2)
      } else {
        cast_proof(it.sam, it.mold)
      }

      reply.status()
    }))

    for number in 1..=20 {
      expect statuses[(20 - number) * 2] == if number <= 8 { 201 } else { 409 }
    }

    expect statuses.count(status => status == 201) == 12
    expect statuses.count(status => status == 409) == 28
    expect it.shown("proofs.total") == "4"
  })
}
