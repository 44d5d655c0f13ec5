// Fills a split edition and an unsplit one with 20,000 pieces each, half of them failures. Checks
// the split one's parts, and that it was about as fast to fill.
import exec
import json { Json }
import tasks
import web
import ./common { Added, add_edition_and_mold, enroll, start }

const pieces = 20_000
const places = pieces / 4  // in each part

data Part is Json { total: Int, highest: Int, next: Int? }
data Edition is Json { run: Part, proofs: Part }

// In each series, a failure bears an odd number and a sound piece the next. So the later pieces are
// open only because of the failures before them. Returns how long these numbers took.
fn record(staff: web.Client, mold: Str, first_pair: Int, pairs: Int) -> Duration {
  began = Clock.monotonic()
  _ = tasks.map_index(pairs, max_tasks: 32, i => {
    even = (first_pair + i + 1) * 2
    for field in ["number", "proof_number"] {
      failure = json.object().put("reason", "Short pour.").put(field, even - 1).finish()
      _ = staff.post_json<Added>("/molds/{mold}/failures", failure)
    }
  })

  _ = tasks.map_index(pairs, max_tasks: 32, i => {
    sound = json.object().put("number", (first_pair + i + 1) * 2).finish()
    _ = staff.post_json<Added>("/molds/{mold}/casts", sound)
    _ = staff.post_json<Added>("/molds/{mold}/proofs", sound)
  })

  Clock.monotonic() - began
}

fn main() {
  var server = start()
  (artist, staff) = (enroll("Ann", "artist"), enroll("Sam", "staff"))
  (_, unsplit_mold) = add_edition_and_mold(artist, staff, places * 2)
  (edition, split_mold) = add_edition_and_mold(artist, staff, places * 2, proof_cap: places)

  // The two take turns, so that a busy machine slows both.
  var unsplit_time = 0s, split_time = 0s
  for first_pair in 0..places by 250 {
    unsplit_time += record(staff, unsplit_mold, first_pair, 250)
    split_time += record(staff, split_mold, first_pair, 250)
  }

  Log.line("unsplit took {unsplit_time}, and split took {split_time}")
  if split_time > unsplit_time * 2 { panic("the split edition was slow to fill") }

  _ = exec.stop(server, :kill, 0s)
  server = start()
  full = Part { total: places, highest: places * 2, next: none }
  if artist.get_json<Edition>("/editions/{edition}") != (Edition { run: full, proofs: full }) {
    panic("a part is wrong")
  }

  _ = exec.stop(server, :kill, 0s)
}
