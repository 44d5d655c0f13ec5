import tasks
import server/scenarios { TestClient, kill, start }
import ./helpers {
  Foundry, add_edition, add_mold, added_id, cast, cast_proof, confirm_report, enroll, fail_at_once,
  id_of, record_failure, refusal, registrar, report_mold, set_cap, try_add_edition, with_foundry,
  with_key, with_server,
}

with scenarios

test "an artist enters an edition with its cap" {
  with_server(() => {
    ann = enroll("Ann", ["artist"])
    added = try_add_edition(ann, 8)
    expect added.status() == 201
    shown = ann.get("/editions/{added.text_at("id")}")
    expect shown.body == added.body
    expect shown.text_at("title") == "Heron" and shown.int_at("cap") == 8
    expect shown.text_at("artist.name") == "Ann"
  })
}

test "two editions with one title are separate, each with its own cap and numbers" {
  with_foundry(cap: 1, it => {
    twin = add_edition(it.ann, 2)
    editions = it.ann.get("/editions")
    expect editions.text_at("items.0.title") == editions.text_at("items.1.title")
    for mold in [it.mold, add_mold(it.sam, twin)] { expect cast(it.sam, mold, 1).status() == 201 }
    expect it.ann.get("/editions/{twin}").int_at("remaining") == 1
  })
}

test "a cap is a whole number from 1 up" {
  with_server(() => {
    ann = enroll("Ann", ["artist"])
    for cap in ["0", "-1", "2.5", "null", "1000000001", "99999999999999999999"] {
      expect ann.post("/editions", `{"title":"Heron","cap":` + cap + "}").status() == 400
    }
  })
}

test "only an artist enters an edition" {
  with_server(() => {
    for client in [enroll("Dee", ["staff", "witness"]), registrar()] {
      expect refusal(try_add_edition(client, 8)) == "403 wrong_role"
    }
  })
}

test "an artist sees their own editions, and staff see them all" {
  with_server(() => {
    (ann, bo) = (enroll("Ann", ["artist"]), enroll("Bo", ["artist"]))
    (sam, wes) = (enroll("Sam", ["staff"]), enroll("Wes", ["witness"]))
    (anns, bos) = (add_edition(ann, 8), add_edition(bo, 3))

    expect bo.get("/editions").int_at("items.size") == 1
    expect bo.get("/editions").text_at("items.0.id") == bos
    expect sam.get("/editions").int_at("items.size") == 2
    expect wes.get("/editions").status() == 403

    expect sam.get("/editions/{anns}").status() == 200
    for outsider in [bo, wes, registrar()] {
      expect outsider.get("/editions/{anns}").status() == 404
    }
  })
}

test "someone who loses a role can't see its rows, even by repeating a request" {
  with_server(() => {
    ann = with_key(enroll("Ann", ["artist"]), "first")
    edition = add_edition(ann, 8)
    expect add_edition(ann, 8) == edition

    expect registrar().put("/people/{id_of(ann)}/roles", `{"roles":[]}`).status() == 200
    expect ann.get("/editions/{edition}").status() == 404
    expect refusal(try_add_edition(ann, 8)) == "409 already_done"
  })
}

test "an artist who repeats another's idempotency key isn't sent their edition" {
  with_server(() => {
    ann = with_key(enroll("Ann", ["artist"]), "first")
    bo = with_key(enroll("Bo", ["artist"]), "first")
    (anns, bos) = (add_edition(ann, 8), add_edition(bo, 8))
    expect anns != bos and bo.get("/editions/{bos}").text_at("artist.name") == "Bo"
  })
}

test "the artist can correct the cap, but can't raise it once something is cast" {
  with_foundry(cap: 80, it => {
    expect set_cap(it.ann, it.edition, 8).int_at("remaining") == 8

    first = added_id(cast(it.sam, it.mold, 1))
    expect refusal(set_cap(it.ann, it.edition, 9)) == "409 cap_fixed"
    expect record_failure(it.sam, first).status() == 200
    expect refusal(set_cap(it.ann, it.edition, 9)) == "409 cap_fixed"
    expect it.ann.get("/editions/{it.edition}").int_at("cap") == 8
  })
}

test "a cap that's lowered after casting is listed, and can't go back up" {
  with_foundry(cap: 80, it => {
    expect set_cap(it.ann, it.edition, 90).json_at("cap_lowerings") == "[]"
    _ = added_id(cast(it.sam, it.mold, 1))

    lowered = set_cap(it.ann, it.edition, 8)
    expect lowered.status() == 200 and lowered.int_at("cap") == 8
    expect lowered.int_at("total") == 1 and lowered.int_at("remaining") == 7
    expect lowered.int_at("cap_lowerings.size") == 1
    expect lowered.int_at("cap_lowerings.0.from") == 90
      and lowered.int_at("cap_lowerings.0.to") == 8
    expect lowered.text_at("cap_lowerings.0.recorded.by.name") == "Ann"

    again = set_cap(it.ann, it.edition, 8)
    expect again.status() == 200 and again.body == lowered.body
    for cap in [9, 90] {
      expect refusal(set_cap(it.ann, it.edition, cap)) == "409 cap_fixed"
    }

    kill()
    start([])
    expect it.sam.get("/editions").json_at("items.0") == lowered.body
    expect it.sam.get("/editions/{it.edition}").body == lowered.body
  })
}

test "a cap comes down as far as the total, and binds at once" {
  with_foundry(cap: 80, it => {
    casts = [1, 2, 40].map(number => added_id(cast(it.sam, it.mold, number)))
    _ = added_id(cast_proof(it.sam, it.mold))
    expect record_failure(it.sam, casts[1]).status() == 200

    expect refusal(set_cap(it.ann, it.edition, 2)) == "409 cap_below_total"
    expect it.ann.get("/editions/{it.edition}").int_at("cap") == 80
    lowered = set_cap(it.ann, it.edition, 3)
    expect lowered.status() == 200 and lowered.int_at("remaining") == 0

    expect refusal(cast(it.sam, it.mold, 3)) == "409 cap_reached"
    expect refusal(cast_proof(it.sam, it.mold)) == "409 cap_reached"
    expect record_failure(it.sam, casts[0]).status() == 200
    expect cast(it.sam, it.mold, 3).status() == 201
  })
}

test "a failure that was destroyed at once counts as casting, but not toward the total" {
  with_foundry(cap: 80, it => {
    _ = added_id(fail_at_once(it.sam, it.mold))
    expect refusal(set_cap(it.ann, it.edition, 81)) == "409 cap_fixed"
    expect set_cap(it.sam, it.edition, 8).status() == 403
    expect set_cap(enroll("Bea", ["artist"]), it.edition, 8).status() == 404
    expect set_cap(it.ann, it.edition, 0).status() == 400

    lowered = set_cap(it.ann, it.edition, 1)
    expect lowered.status() == 200 and lowered.int_at("total") == 0
    expect lowered.int_at("cap_lowerings.size") == 1
    expect lowered.int_at("cap_lowerings.0.from") == 80
      and lowered.int_at("cap_lowerings.0.to") == 1
  })
}

test "a cap can be lowered when every mold is retired, and binds the next mold" {
  with_foundry(cap: 80, it => {
    _ = added_id(cast(it.sam, it.mold, 1))
    expect confirm_report(it.wes, added_id(report_mold(it.sam, it.mold))).status() == 200
    expect set_cap(it.ann, it.edition, 1).status() == 200
    expect refusal(cast(it.sam, add_mold(it.sam, it.edition, "Rubber B"), 2)) == "409 cap_reached"
  })
}

test "nobody else can correct the cap" {
  with_foundry(cap: 8, it => {
    if each(false, true) { _ = added_id(cast(it.sam, it.mold, 1)) }
    expect refusal(set_cap(it.sam, it.edition, 9)) == "403 wrong_role"
    expect refusal(set_cap(enroll("Bo", ["artist"]), it.edition, 9)) == "404 not_found"
    expect refusal(set_cap(enroll("Cy", ["artist", "staff"]), it.edition, 9))
      == "403 not_its_artist"
  })
}

test "a cap that's lowered while staff are casting is never exceeded" {
  with_foundry(cap: 2, it => {
    (corrected, casts) = simulate(
      only: [],
      () => tasks.all(
        () => set_cap(it.ann, it.edition, 1).status(),
        () => tasks.map_index(2, i => cast(it.sam, it.mold, i + 1).status()),
      ),
    )

    expect corrected is 200 | 409
    expect casts.sorted() == if corrected == 200 { [201, 409] } else { [201, 201] }
  })
}

test "lowerings that race each other are listed in the order that they took effect" {
  with_foundry(cap: 80, it => {
    _ = added_id(cast(it.sam, it.mold, 1))
    replies = simulate(only: [], () => tasks.map_index(3, i => set_cap(it.ann, it.edition, 8 + i)))
    expect replies.all(reply => reply.status() == 200 or refusal(reply) == "409 cap_fixed")

    edition = it.ann.get("/editions/{it.edition}")
    var cap = 80
    for at in 0..replies.count(reply => reply.status() == 200) {
      expect edition.int_at("cap_lowerings.{at}.from") == cap
      cap = edition.int_at("cap_lowerings.{at}.to")
    }

    expect cap == 8 and edition.int_at("cap") == 8
  })
}

test "a lowering that's retried gets its first response, even after another cast" {
  with_foundry(cap: 80, it => {
    _ = added_id(cast(it.sam, it.mold, 1))
    for cap in reverse 76..80 { expect set_cap(it.ann, it.edition, cap).status() == 200 }
    retrying = with_key(it.ann, "fifth")
    first = set_cap(retrying, it.edition, 75)
    _ = added_id(cast(it.sam, it.mold, 2))
    expect first.status() == 200 and set_cap(retrying, it.edition, 75).body == first.body
  })
}

test "a response that lowerings have made too large isn't stored, but its retry records nothing" {
  with_foundry(cap: 1, it => {
    artist = enroll("🗿".repeat(200), ["artist"])
    edition = add_edition(artist, 90, title: "🗿".repeat(200))
    _ = added_id(cast(it.sam, add_mold(it.sam, edition), 1))

    retrying = with_key(artist, "first")
    lowered = set_cap(retrying, edition, 8)
    expect refusal(set_cap(retrying, edition, 8)) == "409 already_done"
    expect artist.get("/editions/{edition}").body == lowered.body
  })
}

// ## What an artist's retries keep in memory

// Sends a write twice under one key. Its response has to be kept exactly if it has at most 1,000
// bytes.
fn send_twice(
  artist: TestClient,
  key: Str,
  send: fn(TestClient) -> scenarios.Reply,
) -> scenarios.Reply {
  retrying = with_key(artist, key)
  (first, retry) = (send(retrying), send(retrying))
  expect first.status() is 200 | 201
  if first.body.size <= 1_000 {
    expect retry.status() == first.status() and retry.body == first.body
  } else {
    expect refusal(retry) == "409 already_done"
  }

  first
}

// Retries each kind of write that an artist has, and returns the size of the first response.
fn Foundry.retry_each_write(self, artist: TestClient, title: Str, proof_cap: Int?) -> Int {
  entered = send_twice(artist, "enter", client => try_add_edition(client, 12, proof_cap, title))
  edition = added_id(entered)
  _ = send_twice(artist, "correct", client => set_cap(client, edition, 11, proof_cap))
  _ = added_id(cast(@sam, add_mold(@sam, edition), 1))
  lowered = send_twice(artist, "lower", client => set_cap(client, edition, 10, proof_cap))
  expect artist.get("/editions").json_at("items") == "[{lowered.body}]"
  entered.body.size
}

// These take 1, 2 and 4 bytes in JSON.
table Filler | text: Str {
  ascii      | "x"
  quote      | "\""
  statue     | "🗿"
}

type Length = Int where 1 <= it <= 200

test "no name or title makes an artist's stored response larger than 1,000 bytes" (
  name: (Filler, Length),
  title: (Filler, Length),
  is_split: Bool,
) {
  set_time_limit(2m)
  with_foundry(cap: 1, it => {
    artist = enroll(name.0.text.repeat(name.1), ["artist"])
    _ = it.retry_each_write(artist, title.0.text.repeat(title.1), if is_split { 4 } else { none })
  })
}

test "an edition is entered once, whether or not its response is small enough to repeat" {
  with_foundry(cap: 1, it => {
    longest = "🗿".repeat(200)
    expect it.retry_each_write(enroll("Bea", ["artist"]), "Heron", 4) <= 1_000
    expect it.retry_each_write(enroll(longest, ["artist"]), longest, 4) > 1_000
  })
}

test "a response of 1,000 bytes is repeated, and one of 1,001 isn't" {
  with_foundry(cap: 1, it => {
    title = "🗿".repeat(198)
    expect it.retry_each_write(enroll("Bo", ["artist"]), title, none) == 1_000
    expect it.retry_each_write(enroll("Bea", ["artist"]), title, none) == 1_001
  })
}
