// Writes that are sent again under one Idempotency-Key. faults.tests retries them after faults.
import server/scenarios { Reply, TestClient, kill, start }
import ./helpers {
  Foundry, add_edition, add_mold, added_id, cast, enroll, id_of, record_failure, refusal, registrar,
  reinstate, set_cap, try_add_edition, with_foundry, with_key, with_server, with_split,
}

with scenarios

// ## What a retry repeats, and to whom

test "a lowering that's retried gets its first response, even after another cast" {
  with_foundry(cap: 80, it => {
    _ = added_id(cast(it.sam, it.mold, 1))
    for cap in reverse 76..80 { expect set_cap(it.ann, it.edition, cap).status() == 200 }
    retrying = with_key(it.ann, "fifth")
    first = set_cap(retrying, it.edition, 75)
    _ = added_id(cast(it.sam, it.mold, 2))
    expect first.status() == 200 and set_cap(retrying, it.edition, 75).body == first.body
  })
}

test "a failure that's retried after a reinstatement and a kill doesn't destroy the piece again" {
  with_split(it => {
    piece = added_id(cast(it.sam, it.mold, 1))
    retrying = with_key(it.sam, "failure")
    failed = record_failure(retrying, piece)
    sound = reinstate(enroll("Tia", ["staff"]), piece)
    expect failed.status() == 200 and sound.status() == 200

    kill()
    start([])
    retry = record_failure(retrying, piece)
    expect retry.status() == 200 and retry.body == failed.body

    expect it.ann.get("/editions/{it.edition}/pieces").json_at("items") == "[{sound.body}]"
    expect sound.int_at("reinstatements.size") == 1
    expect sound.body.count(`"failure"`) == 1  // That's the one that was undone.
    expect it.shown("total") == "1"
  })
}

test "someone who loses a role can't see its rows, even by repeating a request" {
  with_server(() => {
    ann = with_key(enroll("Ann", ["artist"]), "first")
    edition = add_edition(ann, 8)
    expect add_edition(ann, 8) == edition

    expect registrar().put("/people/{id_of(ann)}/roles", `{"roles":[]}`).status() == 200
    expect ann.get("/editions/{edition}").status() == 404
    expect refusal(try_add_edition(ann, 8)) == "409 already_done"
  })
}

test "an artist who repeats another's idempotency key isn't sent their edition" {
  with_server(() => {
    ann = with_key(enroll("Ann", ["artist"]), "first")
    bo = with_key(enroll("Bo", ["artist"]), "first")
    (anns, bos) = (add_edition(ann, 8), add_edition(bo, 8))
    expect anns != bos and bo.get("/editions/{bos}").text_at("artist.name") == "Bo"
  })
}

// ## What an artist's retries keep in memory

test "a seventh lowering makes a response too large to store, but its retry records nothing" {
  with_foundry(cap: 80, it => {
    _ = added_id(cast(it.sam, it.mold, 1))
    for lowering in 1..=10 {
      retrying = with_key(it.ann, "lowering-{lowering}")
      first = set_cap(retrying, it.edition, 80 - lowering)
      retry = set_cap(retrying, it.edition, 80 - lowering)
      expect first.status() == 200
      if lowering <= 6 {
        expect retry.status() == 200 and retry.body == first.body
      } else {
        expect refusal(retry) == "409 already_done"
      }

      expect it.ann.get("/editions/{it.edition}").body == first.body
    }

    expect it.shown("cap") == "70" and it.shown("cap_lowerings.size") == "10"
  })
}

test "with the longest name and title, even a first lowering's response is too large to store" {
  with_foundry(cap: 1, it => {
    artist = enroll("🗿".repeat(200), ["artist"])
    edition = add_edition(artist, 90, title: "🗿".repeat(200))
    _ = added_id(cast(it.sam, add_mold(it.sam, edition), 1))

    retrying = with_key(artist, "first")
    lowered = set_cap(retrying, edition, 8)
    expect refusal(set_cap(retrying, edition, 8)) == "409 already_done"
    expect artist.get("/editions/{edition}").body == lowered.body
  })
}

// Sends a write twice under one key. Its response has to be kept exactly if it has at most 1,000
// bytes.
fn send_twice(artist: TestClient, key: Str, send: fn(TestClient) -> Reply) -> Reply {
  retrying = with_key(artist, key)
  (first, retry) = (send(retrying), send(retrying))
  expect first.status() is 200 | 201
  if first.body.size <= 1_000 {
    expect retry.status() == first.status() and retry.body == first.body
  } else {
    expect refusal(retry) == "409 already_done"
  }

  first
}

// Retries each kind of write that an artist has, and returns the size of the first response.
fn Foundry.retry_each_write(self, artist: TestClient, title: Str, proof_cap: Int?) -> Int {
  entered = send_twice(artist, "enter", client => try_add_edition(client, 12, proof_cap, title))
  edition = added_id(entered)
  _ = send_twice(artist, "correct", client => set_cap(client, edition, 11, proof_cap))
  _ = added_id(cast(@sam, add_mold(@sam, edition), 1))
  lowered = send_twice(artist, "lower", client => set_cap(client, edition, 10, proof_cap))
  expect artist.get("/editions").json_at("items") == "[{lowered.body}]"
  entered.body.size
}

// These take 1, 2 and 4 bytes in JSON.
table Filler | text: Str {
  ascii      | "x"
  quote      | "\""
  statue     | "🗿"
}

type Length = Int where 1 <= it <= 200

test "no name or title makes an artist's stored response larger than 1,000 bytes" (
  name: (Filler, Length),
  title: (Filler, Length),
  is_split: Bool,
) {
  set_time_limit(2m)
  with_foundry(cap: 1, it => {
    artist = enroll(name.0.text.repeat(name.1), ["artist"])
    _ = it.retry_each_write(artist, title.0.text.repeat(title.1), if is_split { 4 } else { none })
  })
}

test "an edition is entered once, whether or not its response is small enough to repeat" {
  with_foundry(cap: 1, it => {
    longest = "🗿".repeat(200)
    expect it.retry_each_write(enroll("Bea", ["artist"]), "Heron", 4) <= 1_000
    expect it.retry_each_write(enroll(longest, ["artist"]), longest, 4) > 1_000
  })
}

test "a response of 1,000 bytes is repeated, and one of 1,001 isn't" {
  with_foundry(cap: 1, it => {
    title = "🗿".repeat(198)
    expect it.retry_each_write(enroll("Bo", ["artist"]), title, none) == 1_000
    expect it.retry_each_write(enroll("Bea", ["artist"]), title, none) == 1_001
  })
}
