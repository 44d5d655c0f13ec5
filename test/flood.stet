// Has one artist store all that they can in a server with little memory, and checks that staff can
// still record a cast.
import exec
import json
import tasks
import web
import ./common { Added, enroll, start }

const senders = 32

// Sends a write over and over until it's refused. If it's `keyed`, each has a new idempotency key,
// and so the server stores its response too.
fn flood(artist: web.Client, method: Str, path: Url, body: Str, keyed: Bool) {
  _ = tasks.map_index(senders, max_tasks: senders, sender => {
    var count = 0
    loop {
      key = "{method}-{sender}-{count}"
      headers: List<(Str, Str)> = if keyed { [("idempotency-key", key)] } else { [] }
      request = web.Request { method, headers, body: :bytes("application/json", body) }
      status = artist.send(path, request).status() else panic("a write got no response")
      if status >= 400 { return count }
      count += 1
    }
  })
}

fn main() {
  var server = start([exec.EnvVar { name: "STET_MEMORY", value: "96M" }])
  (artist, staff) = (enroll("Bo", "artist"), enroll("Sam", "staff"))
  new_edition = json.object().put("title", "🗿".repeat(200)).put("cap", 8).finish()
  edition = artist.post_json<Added>("/editions", new_edition).id
  mold = staff.post_json<Added>("/editions/{edition}/molds", `{"label":"Rubber"}`).id

  flood(artist, "PUT", "/editions/{edition}/cap", `{"cap":8}`, keyed: true)
  for keyed in [true, false] { flood(artist, "POST", "/editions", new_edition, keyed) }

  cast = web.Request { method: "POST", body: :bytes("application/json", `{"number":1}`) }
  if staff.send("/molds/{mold}/casts", cast).status() != 201 { panic("the cast was kept out") }

  _ = exec.stop(server, :kill, 0s)
}
