// Tests that find every route by themselves, including any that's added later.
import server/access_test { Customer }
import server/request_search
import server/scenarios
import ./helpers {
  add_edition, add_mold, added_id, cast, enroll, record_failure, registrar, with_server,
}

with scenarios

// The customers who are kept apart are artists.
fn set_up_artist(name: Str) -> Customer {
  (artist, founder) = (enroll(name, ["artist"]), enroll("{name}'s founder", ["staff"]))
  _ = add_edition(artist, 1)  // Nothing is cast from this one, so its cap can be corrected.
  edition = add_edition(artist, 2)
  mold = add_mold(founder, edition)
  expect record_failure(founder, added_id(cast(founder, mold, 1))).status() == 200
  _ = added_id(cast(founder, mold, 2))
  Customer {
    people: [artist],
    staff: [founder, registrar()],
    staff_only: ["/people/*", "POST /editions/:id/molds", "/molds/*", "/pieces/*"],
  }
}

test "each route keeps artists apart" {
  set_time_limit(5m)
  access_test.run(with_server, set_up_artist)
}

test "no sequence of requests breaks a rule" (seed: request_search.Seed) {
  set_time_limit(5m)
  request_search.run(with_server, seed, set_up_artist)
}
