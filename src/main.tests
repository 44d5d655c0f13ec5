// Tests of the whole server. Most find every route by themselves, including any that's added later.
import json
import server/access_test { Customer }
import server/request_search
import server/scenarios { TestClient, run_command }
import ./helpers {
  add_edition, added_id, cast, confirm_report, enroll, record_failure, registrar, with_server,
  withdraw_report,
}

with scenarios

// Sends one field of text that has the artist's name in it, which is how a leak is recognized.
fn add_named(client: TestClient, path: Str, field: Str, name: Str) -> Text {
  added_id(client.post(path, json.object().put(field, "made for {name}").finish()))
}

// The customers who are kept apart are artists.
fn set_up_artist(name: Str) -> Customer {
  artist = enroll(name, ["artist"])
  founder = enroll("{name}'s founder", ["staff", "witness"])
  witness = enroll("{name}'s witness", ["witness"])

  edition = add_edition(artist, 2)
  molds = List.filled_by(3, _ => add_named(founder, "/editions/{edition}/molds", "label", name))
  expect record_failure(founder, added_id(cast(founder, molds[0], 1))).status() == 200
  _ = add_named(founder, "/molds/{molds[0]}/proofs", "note", name)

  mistaken = add_named(founder, "/molds/{molds[1]}/reports", "account", name)
  expect withdraw_report(founder, mistaken).status() == 200
  report = add_named(founder, "/molds/{molds[1]}/reports", "account", name)
  expect confirm_report(witness, report).status() == 200
  _ = add_named(founder, "/molds/{molds[2]}/reports", "account", name)

  expect artist.put("/editions/{add_edition(artist, 5)}/cap", `{"cap":1}`).status() == 200
  Customer {
    people: [artist],
    staff: [founder, witness, registrar()],
    staff_only: ["/people/*", "POST /editions/:id/molds", "/molds/*", "/pieces/*", "/reports/*"],
  }
}

test "each route keeps artists apart" {
  set_time_limit(5m)
  access_test.run(with_server, set_up_artist)
}

test "no sequence of requests breaks a rule" (seed: request_search.Seed) {
  set_time_limit(5m)
  request_search.run(with_server, seed, set_up_artist)
}

test "the server won't start with a registrar's token that's missing or under 16 bytes" {
  token = each("", "fifteen-bytes-.")
  scenarios.run(main, autostart: false, settings: ["REGISTRAR_TOKEN={token}"], () => {
    ended = run_command("")
    expect ended.exit_code == 2 and ended.stderr.contains("REGISTRAR_TOKEN")
  })
}
