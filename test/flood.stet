// Has one artist store all that they can in a server with little memory, and checks that staff can
// still record a cast.
import exec
import json
import tasks
import web
import ./common { Added, enroll, start }

const senders = 32

// Sends a write over and over until it's refused. If it's `keyed`, each has a new idempotency key,
// and so the server stores its response too. Returns how many were done.
fn flood(artist: web.Client, method: Str, path: Url, body: Str, keyed: Bool) -> Int {
  counts = tasks.map_index(senders, max_tasks: senders, sender => {
    var count = 0
    loop {
      key = "{method}-{sender}-{count}"
      headers: List<(Str, Str)> = if keyed { [("idempotency-key", key)] } else { [] }
      request = web.Request { method, headers, body: :bytes("application/json", body) }
      status = artist.send(path, request).status() else panic("a write got no response")
      if status >= 400 { return count }
      count += 1
    }
  })

  counts.sum()
}

fn main() {
  var server = start([exec.EnvVar { name: "STET_MEMORY", value: "96M" }])
  (artist, staff) = (enroll("Bo", "artist"), enroll("Sam", "staff"))
  new_edition = json.object().put("title", "🗿".repeat(200)).put("cap", 8).finish()
  edition = artist.post_json<Added>("/editions", new_edition).id
  mold = staff.post_json<Added>("/editions/{edition}/molds", `{"label":"Rubber"}`).id

  corrected = flood(artist, "PUT", "/editions/{edition}/cap", `{"cap":8}`, keyed: true)
  entered = flood(artist, "POST", "/editions", new_edition, keyed: true)
    + flood(artist, "POST", "/editions", new_edition, keyed: false)

  cast = web.Request { method: "POST", body: :bytes("application/json", `{"number":1}`) }
  if staff.send("/molds/{mold}/casts", cast).status() != 201 { panic("the cast was kept out") }
  if corrected != 10_000 or entered != 9_999 { panic("the artist didn't stop at their limits") }

  _ = exec.stop(server, :kill, 0s)
}
