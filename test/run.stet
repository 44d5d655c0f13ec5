// Checks the built server with real sockets and files: the largest texts and pages, a race of
// thousands of requests for one edition, and a kill.
import exec
import json { Json }
import tasks
import unix
import web
import ./common { Added, add_edition_and_mold, enroll, longest_name, read_pieces, set_cap, start }

const cap = 2_000

// This many casts have the longest note, so that whole pages are full of them.
const long_notes = 400

// These are four bytes a character, or twelve when they're escaped.
const longest_words = "🗿".repeat(4_000)
const longest_words_escaped = `\ud83d\uddff`.repeat(4_000)

data Lowering is Json { to: Int }
data Edition is Json { total: Int, cap_lowerings: List<Lowering> }
data Editions is Json { items: List<Edition> }
data Piece is Json { number: Int, note: Text? }
data Report is Json { status: Text }

// Returns the response's status.
fn cast(staff: web.Client, mold: Str, number: Int) -> u16 {
  note = if number <= long_notes { longest_words_escaped } else { "plain" }
  body = `{"number":` + "{number}" + `,"note":"` + note + `"}`
  request = web.Request { method: "POST", body: :bytes("application/json", body) }
  staff.send("/molds/{mold}/casts", request).status() else panic("a cast got no response")
}

// Enters an edition with the longest title, and lowers its cap from 11 to 1, a step at a time. The
// first step splits it.
fn add_lowered_edition(artist: web.Client, staff: web.Client) {
  (edition, mold) = add_edition_and_mold(artist, staff, 11, title: longest_name)
  _ = staff.post_json<Added>("/molds/{mold}/proofs", `{}`)
  for lower in reverse 1..11 { set_cap(artist, edition, lower, proof_cap: 1) }
}

fn main() {
  var server = start()
  (artist, staff) = (enroll(longest_name, "artist"), enroll("Sam", "staff"))
  witness = enroll("Wes", "witness")
  (edition, mold) =
    add_edition_and_mold(artist, staff, cap, title: longest_name, label: longest_name)

  // Each number is sent twice at once, and there are more numbers than places.
  statuses = tasks.map_index(cap * 3, max_tasks: 32, i => cast(staff, mold, i / 2 + 1))
  if statuses.count(status => status == 201) != cap { panic("the edition wasn't filled exactly") }
  if statuses.count(status => status == 409) != cap * 2 { panic("a refusal wasn't a 409") }

  account = json.object().put("account", longest_words).finish()
  report = staff.post_json<Added>("/molds/{mold}/reports", account).id
  evidence = json.object().put("evidence", longest_words).finish()
  if witness.post_json<Report>("/reports/{report}/confirmation", evidence).status != "confirmed" {
    panic("the report wasn't confirmed")
  }

  _ = tasks.map_index(199, max_tasks: 32, _ => add_lowered_edition(artist, staff))

  _ = exec.stop(server, :kill, 0s)
  server = start()
  pieces = read_pieces<Piece>(artist, edition)
  if pieces.size != cap or Set.of(pieces.map(piece => piece.number)).size != cap {
    panic("a piece was lost, or a number was repeated")
  }

  if pieces.any(piece => (piece.note == longest_words) != (piece.number <= long_notes)) {
    panic("a note was changed")
  }

  if artist.get_json<Edition>("/editions/{edition}").total != cap { panic("the total is wrong") }

  editions = artist.get_json<Editions>("/editions?limit=200").items
  if editions.count(it => it.cap_lowerings.size == 10) != 199 { panic("a lowering was lost") }

  // On Windows, :term is a kill.
  stopped = exec.stop(server, :term, 10s)
  if stopped is not :exited(0) and Process.system() is not :windows {
    panic("the server didn't stop cleanly")
  }
}
