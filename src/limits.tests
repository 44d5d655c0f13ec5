// Tries each limit in NOTES.md and README.md at its edge, on every route that has it.
import json
import server/scenarios { Reply, TestClient, kill, start }
import ./helpers {
  add_edition, add_mold, added_id, cast, cast_proof, fail_at_once, refusal, registrar, report_mold,
  set_cap, try_add_mold, with_foundry, with_split,
}

with scenarios

// Expects 400 for a text that's blank or one character too long, and then sends the longest.
// `others` is the rest of the body.
fn send_longest(client: TestClient, path: Str, field: Str, limit: Int, others: Str = "") -> Reply {
  for text in ["", " \u{a0}\n", "\u{200b} \u{ad}\u{0}", "x".repeat(limit + 1)] {
    expect client.post(path, "\{{others}\"{field}\":{json.quote(text)}}").status() == 400
  }

  longest = "é".repeat(limit)
  reply = client.post(path, "\{{others}\"{field}\":\"{longest}\"}")
  expect reply.status() is 200 | 201 and reply.contains(longest)
  reply
}

test "names, titles and labels have 1 to 200 characters" {
  with_foundry(cap: 1, it => {
    _ = send_longest(registrar(), "/people", "name", 200, `"roles":[],`)
    _ = send_longest(it.ann, "/editions", "title", 200, `"cap":1,`)
    _ = send_longest(it.sam, "/editions/{it.edition}/molds", "label", 200)
  })
}

// Names and labels are compared in a form in which this one character is 18.
test "the label with the longest key is recorded once" {
  with_foundry(cap: 1, it => {
    label = "\u{fdfa}".repeat(200)
    expect try_add_mold(it.sam, it.edition, label).text_at("label") == label
    expect refusal(try_add_mold(it.sam, it.edition, label)) == "409 label_taken"
  })
}

test "other texts have 1 to 4,000 characters" {
  with_foundry(cap: 2, it => {
    mold = "/molds/{it.mold}"
    piece = added_id(send_longest(it.sam, "{mold}/casts", "note", 4_000, `"number":1,`))
    _ = send_longest(it.sam, "{mold}/proofs", "note", 4_000)
    _ = send_longest(it.sam, "{mold}/failures", "reason", 4_000)
    _ = send_longest(it.sam, "/pieces/{piece}/failure", "reason", 4_000)
    _ = send_longest(it.sam, "/pieces/{piece}/reinstatement", "reason", 4_000)

    mistaken = added_id(send_longest(it.sam, "{mold}/reports", "account", 4_000))
    _ = send_longest(it.sam, "/reports/{mistaken}/withdrawal", "reason", 4_000)
    report = added_id(report_mold(it.sam, it.mold))
    _ = send_longest(it.wes, "/reports/{report}/confirmation", "evidence", 4_000)
  })
}

test "caps and numbers run from 1 to 1,000,000,000" {
  with_foundry(cap: 1, it => {
    for beyond in [0, 1_000_000_001] {
      expect set_cap(it.ann, it.edition, beyond).status() == 400
      expect fail_at_once(it.sam, it.mold, number: beyond).status() == 400
      expect fail_at_once(it.sam, it.mold, proof_number: beyond).status() == 400
      expect cast_proof(it.sam, it.mold, beyond).status() == 400
    }

    expect set_cap(it.ann, it.edition, 1_000_000_000).int_at("cap") == 1_000_000_000
    mold = add_mold(it.sam, add_edition(it.ann, 1_000_000_000))
    expect cast(it.sam, mold, 1_000_000_000).int_at("number") == 1_000_000_000
    expect cast_proof(it.sam, mold, 1_000_000_000).int_at("number") == 1_000_000_000
  })
}

test "a part may have all of the largest cap, though a failure then opens a number too large to give" {
  with_foundry(cap: 1_000_000_000, proof_cap: 1_000_000_000, it => {
    expect cast_proof(it.sam, it.mold, 1_000_000_000).status() == 201
    expect fail_at_once(it.sam, it.mold, proof_number: 1).status() == 201
    edition = it.ann.get("/editions/{it.edition}")
    expect edition.int_at("proofs.highest") == 1_000_000_001 and edition.int_at("proofs.next") == 2
    expect cast_proof(it.sam, it.mold, 1_000_000_001).status() == 400
  })
}

test "a cap can be lowered 10 times after casting, and any number of times before" {
  with_foundry(cap: 99, it => {
    for cap in reverse 80..99 { expect set_cap(it.ann, it.edition, cap).status() == 200 }
    for number in [1, 2] { _ = added_id(cast(it.sam, it.mold, number)) }
    for cap in reverse 70..80 { expect set_cap(it.ann, it.edition, cap).status() == 200 }

    expect refusal(set_cap(it.ann, it.edition, 69)) == "409 too_many_lowerings"
    expect set_cap(it.ann, it.edition, 70).status() == 200
    expect refusal(set_cap(it.ann, it.edition, 71)) == "409 cap_fixed"
    expect refusal(set_cap(it.ann, it.edition, 1)) == "409 cap_below_total"

    edition = it.ann.get("/editions/{it.edition}")
    expect edition.int_at("cap") == 70 and edition.int_at("cap_lowerings.size") == 10
    for at in 0..10 {
      expect edition.int_at("cap_lowerings.{at}.from") == 80 - at
      expect edition.int_at("cap_lowerings.{at}.to") == 79 - at
    }
  })
}

test "refused corrections count toward an artist's 10,000 in a day, until a restart" {
  set_time_limit(5m)
  with_split(it => {
    for _ in 0..10_000 {
      expect refusal(set_cap(it.ann, it.edition, 12)) == "409 split_needed"
    }

    expect set_cap(it.ann, it.edition, 10, 2).status() == 429
    expect cast(it.sam, it.mold, 1).status() == 201

    kill()
    start([])
    expect set_cap(it.ann, it.edition, 10, 2).status() == 200
  })
}

test "a page has 1 to 200 rows" {
  with_foundry(cap: 1, it => {
    for limit in [0, 201] { expect it.ann.get("/editions?limit={limit}").status() == 400 }
    expect it.ann.get("/editions?limit=200").int_at("items.size") == 1
  })
}
