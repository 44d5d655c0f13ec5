// Gives a full page of pieces the longest history that the limits allow, and reads it back after a
// kill.
import exec
import json { Json }
import tasks
import web
import ./common { Added, add_edition_and_mold, enroll, longest_name, read_pieces, start }

const pieces = 200

// The first takes the most memory, and the second grows the most when it's written as JSON.
const longest_texts: List<Text> = ["🗿".repeat(4_000), "x" + "\u{1}".repeat(3_999)]

data Said is Json { text: Text }
data Undone is Json { failure: Said, reason: Said }
data Piece is Json { note: Text, failure: Said?, reinstatements: List<Undone> = [] }

// Records a proof that fails four times, and is reinstated three.
fn add_piece(staff: web.Client, mold: Str, text: Str) {
  proof = json.object().put("note", text).finish()
  piece = staff.post_json<Added>("/molds/{mold}/proofs", proof).id
  reason = json.object().put("reason", text).finish()
  _ = staff.post_json<Added>("/pieces/{piece}/failure", reason)
  for _ in 0..3 {
    _ = staff.post_json<Added>("/pieces/{piece}/reinstatement", reason)
    _ = staff.post_json<Added>("/pieces/{piece}/failure", reason)
  }
}

// Returns the edition's id.
fn add_edition_with_pieces(artist: web.Client, staff: web.Client, text: Str) -> Text {
  (edition, mold) = add_edition_and_mold(artist, staff, pieces)
  _ = tasks.map_index(pieces, max_tasks: 32, _ => add_piece(staff, mold, text))
  edition
}

fn check_pieces(artist: web.Client, edition: Str, text: Str) {
  said = Said { text }
  undone = Undone { failure: said, reason: said }
  expected = Piece { note: text, failure: said, reinstatements: [undone, undone, undone] }
  listed = read_pieces<Piece>(artist, edition)
  if listed.any(piece => piece != expected) { panic("a piece's history was changed") }
  if listed.size != pieces { panic("a piece was lost") }
}

fn main() {
  var server = start()
  (artist, staff) = (enroll("Ann", "artist"), enroll(longest_name, "staff"))
  editions = longest_texts.map(text => add_edition_with_pieces(artist, staff, text))

  _ = exec.stop(server, :kill, 0s)
  server = start()
  for at, text in longest_texts { check_pieces(artist, editions[at], text) }
  _ = exec.stop(server, :kill, 0s)
}
