// Undoing a failure that was recorded by mistake.
import tasks
import server/scenarios { Reply, kill, start, wait }
import ./helpers {
  Foundry, added_id, cast, cast_proof, enroll, fail_at_once, record_failure, refusal, reinstate,
  set_cap, with_foundry, with_split,
}

with scenarios

fn Foundry.pieces(self) -> Reply { @ann.get("/editions/{@edition}/pieces") }

// Records a cast and then its failure, and returns its id.
fn Foundry.failed_cast(self, number: Int) -> Text {
  piece = added_id(cast(@sam, @mold, number))
  expect record_failure(@sam, piece).status() == 200
  piece
}

test "a reinstated cast is sound again, and shows the failure that was undone" {
  with_foundry(cap: 5, it => {
    tia = enroll("Tia", ["staff"])
    casts = List.filled_by(3, i => added_id(cast(it.sam, it.mold, i + 1)))
    failed = record_failure(it.sam, casts[1], "Cracked.")
    wait(1h)

    sound = reinstate(tia, casts[1], "It was cast 3 that cracked.")
    expect sound.status() == 200 and sound.int_at("number") == 2
    expect sound.text_at("recorded.by.name") == "Sam"
    expect sound.body.contains(`"recorded":` + failed.json_at("recorded") + `,"reinstatements":[`)
    expect sound.body.count(`"failure"`) == 1 and sound.int_at("reinstatements.size") == 1
    expect sound.json_at("reinstatements.0.failure") == failed.json_at("failure")
    expect sound.text_at("reinstatements.0.failure.text") == "Cracked."
    expect sound.text_at("reinstatements.0.reason.text") == "It was cast 3 that cracked."
    expect sound.text_at("reinstatements.0.reason.by.name") == "Tia"
    expect sound.text_at("reinstatements.0.reason.at") > failed.text_at("failure.at")
    expect it.shown("total") == "3" and it.shown("remaining") == "2"
    expect refusal(cast(it.sam, it.mold, 2)) == "409 number_taken"

    expect record_failure(it.sam, casts[2]).status() == 200
    kill()
    start([])
    pieces = it.pieces()
    expect it.shown("total") == "2" and pieces.int_at("items.size") == 3
    expect pieces.json_at("items.1") == sound.body
    for at in 0..3 {
      expect pieces.int_at("items.{at}.number") == at + 1
      expect pieces.json_at("items.{at}").contains("reinstatements") == (at == 1)
    }
  })
}

test "a reinstated piece counts in its part, and its failure no longer opens a number" {
  with_split(it => {
    casts = List.filled_by(3, i => added_id(cast(it.sam, it.mold, i + 1)))
    mistaken = [
      casts[2],
      added_id(cast_proof(it.sam, it.mold, 1)),
      added_id(cast_proof(it.sam, it.mold)),
    ]
    for piece in mistaken { expect record_failure(it.sam, piece).status() == 200 }
    expect it.shown("run") == `{"cap":8,"total":2,"remaining":6,"highest":9,"next":4}`
    expect it.shown("proofs") == `{"cap":4,"total":0,"remaining":4,"highest":5,"next":2}`

    for piece in mistaken { expect reinstate(it.sam, piece).status() == 200 }
    expect it.shown("run") == `{"cap":8,"total":3,"remaining":5,"highest":8,"next":4}`
    expect it.shown("proofs") == `{"cap":4,"total":2,"remaining":2,"highest":4,"next":2}`
    expect refusal(cast(it.sam, it.mold, 9)) == "409 number_too_high"
  })
}

test "a piece that failed at once is reinstated with any number, unless it was never stamped" {
  with_split(it => {
    high = added_id(fail_at_once(it.sam, it.mold, number: 20))
    proof = added_id(fail_at_once(it.sam, it.mold, proof_number: 1))
    unmarked = added_id(fail_at_once(it.sam, it.mold))

    for piece in [high, proof] { expect reinstate(it.sam, piece).status() == 200 }
    expect refusal(reinstate(it.sam, unmarked)) == "409 unmarked_piece"
    expect it.shown("run") == `{"cap":8,"total":1,"remaining":7,"highest":8,"next":1}`
    expect it.shown("proofs") == `{"cap":4,"total":1,"remaining":3,"highest":4,"next":2}`
  })
}

test "a reinstatement needs a destroyed piece, a reason and someone on the staff" {
  with_split(it => {
    (first, second) = (it.failed_cast(1), added_id(cast(it.sam, it.mold, 2)))
    before = it.pieces().body
    for client in [it.ann, enroll("Bea", ["artist"]), it.wes] {
      expect refusal(reinstate(client, first)) == "403 wrong_role"
    }

    for body in [`{}`, `{"reason":" "}`] {
      expect it.sam.post("/pieces/{first}/reinstatement", body).status() == 400
    }

    expect reinstate(it.sam, "nothing").status() == 404
    expect refusal(reinstate(it.sam, second)) == "409 not_destroyed"
    expect it.pieces().body == before and not before.contains("reinstatements")
  })
}

test "a piece can be reinstated 3 times, and can still fail after that" {
  with_split(it => {
    piece = added_id(cast(it.sam, it.mold, 1))
    for round in 0..3 {
      expect record_failure(it.sam, piece, "Failure {round}").status() == 200
      expect reinstate(it.sam, piece, "Reason {round}").status() == 200
    }

    expect refusal(reinstate(it.sam, piece)) == "409 not_destroyed"
    failed = record_failure(it.sam, piece, "Failure 3")
    expect failed.status() == 200
    expect refusal(reinstate(it.sam, piece)) == "409 too_many_reinstatements"

    expect it.pieces().json_at("items.0") == failed.body and it.shown("total") == "0"
    expect failed.text_at("failure.text") == "Failure 3"
    expect failed.int_at("reinstatements.size") == 3
    for round in 0..3 {
      expect failed.text_at("reinstatements.{round}.failure.text") == "Failure {round}"
      expect failed.text_at("reinstatements.{round}.reason.text") == "Reason {round}"
    }
  })
}

test "of twenty requests at once, one reinstates a piece" {
  with_split(it => {
    piece = it.failed_cast(1)
    replies =
      simulate(only: [], () => tasks.map_index(20, max_tasks: 20, _ => reinstate(it.sam, piece)))
    expect replies.count(reply => reply.status() == 200) == 1
    for reply in replies {
      expect reply.status() == 200 or refusal(reply) == "409 not_destroyed"
    }

    expect it.pieces().int_at("items.0.reinstatements.size") == 1 and it.shown("total") == "1"
  })
}

// This is short enough to be tried in many more orders.
test "when two of the staff reinstate a piece at once, it names just the one who got 200" {
  with_split(it => {
    (piece, staff) = (it.failed_cast(1), [it.sam, it.dee])
    statuses =
      simulate(only: [], () => tasks.map_index(2, i => reinstate(staff[i], piece).status()))
    expect statuses.sorted() == [200, 409]

    pieces = it.pieces()
    expect pieces.int_at("items.0.reinstatements.size") == 1
    expect pieces.text_at("items.0.reinstatements.0.reason.by.name")
      == if statuses[0] == 200 { "Sam" } else { "Dee" }
  })
}

// ## When a piece's place is gone

test "a piece whose place was filled isn't reinstated until there's room" {
  with_foundry(cap: 2, it => {
    (mistaken, cracked) = (it.failed_cast(1), added_id(cast(it.sam, it.mold, 2)))
    _ = added_id(cast_proof(it.sam, it.mold))
    before = it.pieces().body
    expect refusal(reinstate(it.sam, mistaken)) == "409 cap_reached"
    expect it.pieces().body == before

    expect record_failure(it.sam, cracked).status() == 200
    expect reinstate(it.sam, mistaken).status() == 200 and it.shown("total") == "2"
  })
}

test "a piece isn't reinstated into a full part, though the edition has room" {
  with_foundry(cap: 2, proof_cap: 1, it => {
    (first, proof) = (it.failed_cast(1), added_id(fail_at_once(it.sam, it.mold, proof_number: 1)))
    second = added_id(cast(it.sam, it.mold, 2))
    expect refusal(reinstate(it.sam, first)) == "409 run_full"
    _ = added_id(cast_proof(it.sam, it.mold))
    expect refusal(reinstate(it.sam, first)) == "409 cap_reached"

    expect record_failure(it.sam, second).status() == 200
    expect refusal(reinstate(it.sam, proof)) == "409 proofs_full"
    expect reinstate(it.sam, first).status() == 200
  })
}

test "a piece isn't reinstated into a place that the artist gave up" {
  (cap, proof_cap, code) = each((1, none, "cap_reached"), (3, some(2), "run_full"))
  with_foundry(cap: 3, it => {
    mistaken = it.failed_cast(1)
    _ = added_id(cast(it.sam, it.mold, 2))
    expect set_cap(it.ann, it.edition, cap, proof_cap).status() == 200
    expect refusal(reinstate(it.sam, mistaken)) == "409 {code}"
  })
}

test "a piece that could never be reinstated is told why, even in a full edition" {
  with_foundry(cap: 1, it => {
    worn = it.failed_cast(1)
    for _ in 0..3 {
      expect reinstate(it.sam, worn).status() == 200
      expect record_failure(it.sam, worn).status() == 200
    }

    unmarked = added_id(fail_at_once(it.sam, it.mold))
    sound = added_id(cast(it.sam, it.mold, 2))
    expect refusal(reinstate(it.sam, sound)) == "409 not_destroyed"
    expect refusal(reinstate(it.sam, unmarked)) == "409 unmarked_piece"
    expect refusal(reinstate(it.sam, worn)) == "409 too_many_reinstatements"
  })
}

test "a cast stands when the failure that opened its number is undone" {
  with_split(it => {
    mistaken = it.failed_cast(1)
    ninth = cast(it.sam, it.mold, 9)
    expect reinstate(it.sam, mistaken).status() == 200
    expect it.pieces().json_at("items.1") == ninth.body
    expect it.shown("run") == `{"cap":8,"total":2,"remaining":6,"highest":8,"next":2}`
  })
}

type Rival = new_cast | other_reinstatement | lowering

test "when a reinstatement races for the last place, only one request gets it" {
  rival = each(Rival.all)
  with_foundry(cap: 2, it => {
    (first, second) = (it.failed_cast(1), it.failed_cast(2))
    _ = added_id(cast(it.sam, it.mold, 3))
    (reinstated, other) = simulate(
      only: [],
      () => tasks.all(
        () => reinstate(it.sam, first),
        () => match rival {
          :new_cast => cast(it.dee, it.mold, 4)
          :other_reinstatement => reinstate(it.dee, second)
          :lowering => set_cap(it.ann, it.edition, 1)
        },
      ),
    )

    if reinstated.status() == 200 {
      expect refusal(other)
        == if rival is :lowering { "409 cap_below_total" } else { "409 cap_reached" }
    } else {
      expect refusal(reinstated) == "409 cap_reached"
      expect other.status() == if rival is :new_cast { 201 } else { 200 }
    }

    expect it.shown("remaining") == "0"
  })
}
