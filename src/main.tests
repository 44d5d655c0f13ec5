// Tests of the whole server. Most find every route by themselves, including any that's added later.
import json
import server/access_test { Customer }
import server/request_search
import server/scenarios { TestClient, run_command, served_routes, wait }
import ./helpers {
  add_edition, add_mold, added_id, cast, confirm_report, enroll, record_failure, registrar,
  reinstate, set_cap, with_key, with_server, withdraw_report,
}

with scenarios

// Sends one field of text that has the artist's name in it, which is how a leak is recognized.
fn add_named(client: TestClient, path: Str, field: Str, name: Str) -> Text {
  added_id(client.post(path, json.object().put(field, "made for {name}").finish()))
}

// The customers who are kept apart are artists.
fn set_up_artist(name: Str) -> Customer {
  artist = enroll(name, ["artist"])
  founder = enroll("{name}'s founder", ["staff", "witness"])
  witness = enroll("{name}'s witness", ["witness"])

  edition = add_edition(artist, 3)
  molds = List.filled_by(3, i => add_mold(founder, edition, "mold {i} made for {name}"))
  expect record_failure(founder, added_id(cast(founder, molds[0], 1))).status() == 200
  proof = add_named(founder, "/molds/{molds[0]}/proofs", "note", name)
  expect record_failure(founder, proof).status() == 200
  expect reinstate(founder, proof, "made for {name}").status() == 200
  expect set_cap(artist, edition, 2).status() == 200

  mistaken = add_named(founder, "/molds/{molds[1]}/reports", "account", name)
  expect withdraw_report(founder, mistaken).status() == 200
  report = add_named(founder, "/molds/{molds[1]}/reports", "account", name)
  expect confirm_report(witness, report).status() == 200
  _ = add_named(founder, "/molds/{molds[2]}/reports", "account", name)

  expect set_cap(artist, add_edition(artist, 5), 1).status() == 200
  expect set_cap(artist, add_edition(artist, 5, 2), 4, 1).status() == 200
  Customer {
    people: [artist],
    staff: [founder, witness, registrar()],
    staff_only: ["/people/*", "POST /editions/:id/molds", "/molds/*", "/pieces/*", "/reports/*"],
  }
}

test "each route keeps artists apart" {
  set_time_limit(5m)
  access_test.run(with_server, set_up_artist)
}

test "no sequence of requests breaks a rule" (seed: request_search.Seed) {
  set_time_limit(5m)
  request_search.run(with_server, seed, set_up_artist)
}

// A write that adds no row still stores its response, for a day. So each write has to be closed to
// artists, or stop them after one call for each edition that they may have, and no sooner.
test "no route lets an artist store without limit" {
  set_time_limit(20m)
  bodies = Map.of_pairs([
    ("/editions", `{"title":"Heron","cap":8}`),
    ("/editions/:id/cap", `{"cap":8}`),
    ("/editions/:id/molds", `{"label":"Rubber"}`),
    ("/molds/:id/casts", `{"number":1}`),
    ("/molds/:id/failures", `{"reason":"Cracked."}`),
    ("/pieces/:id/failure", `{"reason":"Cracked."}`),
    ("/pieces/:id/reinstatement", `{"reason":"A mistake."}`),
    ("/molds/:id/reports", `{"account":"Cut up."}`),
    ("/reports/:id/confirmation", `{"evidence":"I saw it."}`),
    ("/reports/:id/withdrawal", `{"reason":"A mistake."}`),
  ])

  with_server(() => {
    (ann, bo) = (enroll("Ann", ["artist"]), enroll("Bo", ["artist"]))
    edition = add_edition(ann, 8)
    for (method, pattern) in served_routes().filter(route => route.0 != "GET") {
      (path, body) = (pattern.replace(":id", edition), bodies.get(pattern) else "\{}")
      artist = if pattern.contains(":id") { ann } else { bo }  // Ann has used one of her quota.
      var done = 0, status = 0
      while done <= 10_000 {
        status = with_key(artist, "{path}-{done}").call(method, path, body).status()
        if status >= 400 { break }
        done += 1
      }

      // A 400 or a 404 means that a new route needs a body or an id here.
      expect status is 403 | 409 | 429
      expect done == if status == 403 { 0 } else { 10_000 }
    }

    // Ann's limit is hers alone, and only lasts a day.
    bos = bo.get("/editions").text_at("items.0.id")
    expect set_cap(bo, bos, 9).status() == 200
    wait(25h)
    expect set_cap(ann, edition, 9).status() == 200
  })
}

test "the server won't start with a registrar's token that's missing or under 16 bytes" {
  token = each("", "fifteen-bytes-.")
  scenarios.run(main, autostart: false, settings: ["REGISTRAR_TOKEN={token}"], () => {
    ended = run_command("")
    expect ended.exit_code == 2 and ended.stderr.contains("REGISTRAR_TOKEN")
  })
}
