import tasks
import server/scenarios
import ./helpers {
  add_edition, add_mold, added_id, cast, cast_proof, enroll, fail_at_once, record_failure, refusal,
  with_foundry,
}

with scenarios

test "staff record casts and proofs, and the artist reviews them in order" {
  with_foundry(cap: 8, it => {
    seventh = it.sam.post("/molds/{it.mold}/casts", `{"number":7,"note":"green patina"}`)
    expect seventh.status() == 201
    expect seventh.text_at("kind") == "numbered" and seventh.int_at("number") == 7
    expect seventh.text_at("note") == "green patina"
    expect cast_proof(it.dee, it.mold).status() == 201

    pieces = it.ann.get("/editions/{it.edition}/pieces")
    expect pieces.int_at("items.size") == 2 and pieces.json_at("items.0") == seventh.body
    expect pieces.text_at("items.1.kind") == "proof"
    expect pieces.text_at("items.1.recorded.by.name") == "Dee"
    expect enroll("Bo", ["artist"]).get("/editions/{it.edition}/pieces").status() == 404
  })
}

test "a number is issued once in an edition, whichever mold is used" {
  with_foundry(cap: 8, it => {
    expect cast(it.sam, it.mold, 1).status() == 201
    expect refusal(cast(it.sam, it.mold, 1)) == "409 number_taken"
    expect refusal(cast(it.dee, add_mold(it.sam, it.edition, "Spare"), 1)) == "409 number_taken"
    expect cast(it.sam, add_mold(it.sam, add_edition(it.ann, 8)), 1).status() == 201
  })
}

test "proofs have a series of their own, in which a number is issued once" {
  with_foundry(cap: 8, it => {
    expect cast(it.sam, it.mold, 1).status() == 201
    first = cast_proof(it.sam, it.mold, 1)
    expect first.text_at("kind") == "proof" and first.int_at("number") == 1
    expect refusal(cast_proof(it.sam, it.mold, 1)) == "409 number_taken"

    expect record_failure(it.sam, added_id(first)).int_at("number") == 1
    spare = add_mold(it.sam, it.edition, "Spare")
    expect refusal(cast_proof(it.dee, spare, 1)) == "409 number_taken"
    expect cast_proof(it.sam, it.mold, 88).status() == 201
    expect cast(it.sam, it.mold, 88).status() == 201
    expect cast_proof(it.sam, add_mold(it.sam, add_edition(it.ann, 8)), 1).status() == 201
  })
}

test "a proof that failed at once is listed as a proof, and uses up its number" {
  with_foundry(cap: 8, it => {
    failed = fail_at_once(it.sam, it.mold, proof_number: 1)
    expect failed.status() == 201 and failed.text_at("failure.text") == "Short pour."
    expect failed.text_at("kind") == "proof" and failed.int_at("number") == 1
    expect it.ann.get("/editions/{it.edition}/pieces").json_at("items.0") == failed.body

    expect refusal(cast_proof(it.sam, it.mold, 1)) == "409 number_taken"
    expect refusal(fail_at_once(it.sam, it.mold, proof_number: 1)) == "409 number_taken"
    expect cast(it.sam, it.mold, 1).status() == 201

    expect fail_at_once(it.sam, it.mold, number: 2, proof_number: 2).status() == 400
  })
}

test "casts and proofs count together against the cap" {
  with_foundry(cap: 3, it => {
    spare = add_mold(it.sam, it.edition, "Spare")
    expect cast(it.sam, it.mold, 1).status() == 201
    expect cast_proof(it.sam, it.mold).status() == 201
    expect it.ann.get("/editions/{it.edition}").int_at("remaining") == 1
    expect cast_proof(it.sam, spare).status() == 201

    expect refusal(cast(it.sam, spare, 2)) == "409 cap_reached"
    expect refusal(cast_proof(it.sam, it.mold)) == "409 cap_reached"
    edition = it.ann.get("/editions/{it.edition}")
    expect edition.int_at("total") == 3 and edition.int_at("remaining") == 0
  })
}

test "a piece needs a mold, a number from 1 up, and someone on the staff" {
  with_foundry(cap: 3, it => {
    expect cast(it.sam, "nothing", 1).status() == 404
    for number in [0, -1, 1_000_000_001] { expect cast(it.sam, it.mold, number).status() == 400 }
    for client in [it.ann, it.wes] {
      expect refusal(cast(client, it.mold, 1)) == "403 wrong_role"
      expect refusal(cast_proof(client, it.mold)) == "403 wrong_role"
    }
  })
}

test "when staff race for a number or for the last place, only one gets it" {
  with_foundry(cap: 2, it => {
    staff = [it.sam, it.dee]
    simulate(only: [], () => {
      for_number = tasks.map_index(2, i => cast(staff[i], it.mold, 1).status())
      expect for_number.sorted() == [201, 409]

      (numbered, proof) =
        tasks.all(() => cast(it.sam, it.mold, 2), () => cast_proof(it.dee, it.mold))
      expect [numbered.status(), proof.status()].sorted() == [201, 409]
    })
  })
}

test "a destroyed cast frees its place under the cap, but never its number" {
  with_foundry(cap: 1, it => {
    first = added_id(cast(it.sam, it.mold, 1))
    failed = record_failure(it.dee, first)
    expect failed.status() == 200 and failed.int_at("number") == 1
    expect failed.text_at("recorded.by.name") == "Sam"
      and failed.text_at("failure.by.name") == "Dee"

    expect refusal(cast(it.sam, it.mold, 1)) == "409 number_taken"
    expect cast(it.sam, it.mold, 2).status() == 201
    expect it.ann.get("/editions/{it.edition}/pieces").json_at("items.0") == failed.body
  })
}

test "a destroyed proof frees one place, however often that's recorded" {
  with_foundry(cap: 1, it => {
    proof = added_id(cast_proof(it.sam, it.mold))
    expect record_failure(it.sam, proof).status() == 200
    expect refusal(record_failure(it.dee, proof)) == "409 already_destroyed"
    expect cast_proof(it.sam, it.mold).status() == 201
    expect refusal(cast_proof(it.sam, it.mold)) == "409 cap_reached"
  })
}

test "a cast that failed at once isn't counted, but uses up any number that it bore" {
  with_foundry(cap: 1, it => {
    expect fail_at_once(it.sam, it.mold, number: 1).status() == 201
    expect refusal(cast(it.sam, it.mold, 1)) == "409 number_taken"
    expect cast(it.sam, it.mold, 2).status() == 201
    expect refusal(fail_at_once(it.sam, it.mold, number: 2)) == "409 number_taken"

    unmarked = fail_at_once(it.sam, it.mold)
    expect unmarked.status() == 201 and unmarked.text_at("kind") == "unmarked"
    expect it.ann.get("/editions/{it.edition}").int_at("total") == 1
  })
}

test "a failure needs a piece, a reason and someone on the staff" {
  with_foundry(cap: 1, it => {
    piece = added_id(cast(it.sam, it.mold, 1))
    expect record_failure(it.sam, "nothing").status() == 404
    expect record_failure(it.sam, piece, " ").status() == 400
    for client in [it.ann, it.wes] {
      expect refusal(record_failure(client, piece)) == "403 wrong_role"
    }
  })
}
