// Has one artist store all that they can in a server with little memory, and checks that staff can
// still record 5,000 casts in another's edition.
import exec
import json { Json }
import tasks
import web
import ./common {
  add_edition_and_mold, caps_json, edition_json, enroll, longest_name, set_cap, start,
}

const senders = 32

// Sends a write over and over until it's refused. Each has a new idempotency key, and so the server
// may store its response too. Returns how many were done.
fn flood(artist: web.Client, method: Str, path: Url, body: Str) -> Int {
  counts = tasks.map_index(senders, max_tasks: senders, sender => {
    var count = 0
    loop {
      key = "{method}-{sender}-{count}"
      headers: List<(Str, Str)> = [("idempotency-key", key)]
      request = web.Request { method, headers, body: :bytes("application/json", body) }
      status = artist.send(path, request).status() else panic("a write got no response")
      if status >= 400 { return count }
      count += 1
    }
  })

  counts.sum()
}

fn cast(staff: web.Client, mold: Str, number: Int) -> u16? {
  body = json.object().put("number", number).finish()
  key = "{mold}-{number}"
  headers: List<(Str, Str)> = [("idempotency-key", key)]
  request = web.Request { method: "POST", headers, body: :bytes("application/json", body) }
  staff.send("/molds/{mold}/casts", request).status()
}

// Each lowering repeats the artist's name in the edition's responses, and a split adds its parts.
fn flood_server(
  folder: Setting,
  artist_name: Str,
  lowerings: Int,
  cap: Int = 8,
  proof_cap: Int? = none,
  title: Str = longest_name,
) {
  var server = start([
    exec.EnvVar { name: "STET_MEMORY", value: "96M" },
    exec.EnvVar { name: "DATA", value: folder },
  ])

  (artist, staff) = (enroll(artist_name, "artist"), enroll("Sam", "staff"))
  (_, anns_mold) = add_edition_and_mold(enroll("Ann", "artist"), staff, 10_000)
  (edition, mold) = add_edition_and_mold(artist, staff, cap + lowerings, proof_cap, title)

  if lowerings > 0 and cast(staff, mold, 2) != 201 { panic("casting didn't begin") }
  for lower in reverse cap..cap + lowerings { set_cap(artist, edition, lower, proof_cap) }

  same_caps = caps_json(cap, proof_cap)
  corrected = lowerings + flood(artist, "PUT", "/editions/{edition}/cap", same_caps)
  entered = flood(artist, "POST", "/editions", edition_json(title, cap + lowerings, proof_cap))

  casts = tasks.map_index(5_000, max_tasks: senders, i => cast(staff, anns_mold, i + 1))
  if casts.any(status => status != 201) or cast(staff, mold, 1) != 201 {
    panic("a cast was kept out")
  }

  if corrected != 10_000 or entered != 9_999 { panic("the artist didn't stop at their limits") }

  _ = exec.stop(server, :kill, 0s)
}

fn main() {
  flood_server("uncast", "Bo", lowerings: 0)
  flood_server("lowered", longest_name, lowerings: 10)
  flood_server("split", longest_name, lowerings: 0, cap: 999_999_999, proof_cap: 444_444_444)

  // These responses have exactly 1,000 bytes, which is the most that's stored.
  flood_server("stored", "Bo", lowerings: 0, cap: 12, title: "🗿".repeat(198))
}
