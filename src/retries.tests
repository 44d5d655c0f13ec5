// Writes that are sent again under one Idempotency-Key. faults.tests retries them after faults.
import server/scenarios { kill, start }
import ./helpers {
  added_id, cast, enroll, record_failure, refusal, reinstate, set_cap, with_foundry, with_key,
  with_split,
}

with scenarios

test "a failure that's retried after a reinstatement and a kill doesn't destroy the piece again" {
  with_split(it => {
    piece = added_id(cast(it.sam, it.mold, 1))
    retrying = with_key(it.sam, "failure")
    failed = record_failure(retrying, piece)
    sound = reinstate(enroll("Tia", ["staff"]), piece)
    expect failed.status() == 200 and sound.status() == 200

    kill()
    start([])
    retry = record_failure(retrying, piece)
    expect retry.status() == 200 and retry.body == failed.body

    expect it.ann.get("/editions/{it.edition}/pieces").json_at("items") == "[{sound.body}]"
    expect sound.int_at("reinstatements.size") == 1
    expect sound.body.count(`"failure"`) == 1  // That's the one that was undone.
    expect it.shown("total") == "1"
  })
}

test "a seventh lowering makes a response too large to store, but its retry records nothing" {
  with_foundry(cap: 80, it => {
    _ = added_id(cast(it.sam, it.mold, 1))
    for lowering in 1..=10 {
      retrying = with_key(it.ann, "lowering-{lowering}")
      first = set_cap(retrying, it.edition, 80 - lowering)
      retry = set_cap(retrying, it.edition, 80 - lowering)
      expect first.status() == 200
      if lowering <= 6 {
        expect retry.status() == 200 and retry.body == first.body
      } else {
        expect refusal(retry) == "409 already_done"
      }

      expect it.ann.get("/editions/{it.edition}").body == first.body
    }

    expect it.shown("cap") == "70" and it.shown("cap_lowerings.size") == "10"
  })
}
