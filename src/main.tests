// Tests that find every route by themselves, including any that's added later.
import server/access_test { Customer }
import server/request_search
import server/scenarios
import ./helpers { add_edition, enroll, registrar, with_server }

with scenarios

// The customers who are kept apart are artists.
fn set_up_artist(name: Str) -> Customer {
  artist = enroll(name, ["artist"])
  _ = add_edition(artist, 2)
  Customer {
    people: [artist],
    staff: [enroll("{name}'s founder", ["staff"]), registrar()],
    staff_only: ["/people/*"],
  }
}

test "each route keeps artists apart" {
  set_time_limit(5m)
  access_test.run(with_server, set_up_artist)
}

test "no sequence of requests breaks a rule" (seed: request_search.Seed) {
  set_time_limit(5m)
  request_search.run(with_server, seed, set_up_artist)
}
