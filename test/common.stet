// What the scripts share. Each is run in an empty folder, with the program's path in PROGRAM, a
// free port in PORT, and its address in URL.
import exec
import json { Json }
import settings
import web

const registrar_token = "the-registrars-long-token"

// Each character has four bytes.
pub const longest_name = "🗿".repeat(200)

data Enrolled is Json { token: Text }
data NewEdition is Json { title: Text, cap: Int, proof_cap: Int? }
data Caps is Json { cap: Int, proof_cap: Int? }
pub data Added { id: Text }
pub Added is Json

// Starts the server, and waits until it says that it's ready.
pub fn start(more_settings: [exec.EnvVar] = []) -> exec.Child {
  program = settings.program("PROGRAM") else panic("PROGRAM isn't set")
  var all_settings = copy more_settings
  all_settings.push(exec.EnvVar { name: "REGISTRAR_TOKEN", value: registrar_token })
  options = exec.Start { output: :pipe, settings: all_settings, overrides: exec.any_environment() }

  :started(server) = exec.start(program, options) else panic("the server didn't start")
  if Exec.stream(server, :output)?.next() is none { panic("the server didn't start") }
  server
}

fn client(token: Str) -> web.Client {
  url = settings.url("URL") else panic("URL isn't set")
  web.Client { site: web.site(url), auth: web.bearer_from_secret(copy token, url) }
}

pub fn enroll(name: Str, role: Str) -> web.Client {
  body = json.object().put("name", name).put("roles", [role]).finish()
  client(client(registrar_token).post_json<Enrolled>("/people", body).token)
}

// The body that enters an edition.
pub fn edition_json(title: Str, cap: Int, proof_cap: Int?) -> Text {
  json.encode(NewEdition { title, cap, proof_cap })
}

// Returns the edition's id and its mold's.
pub fn add_edition_and_mold(
  artist: web.Client,
  staff: web.Client,
  cap: Int,
  proof_cap: Int? = none,
  title: Str = "Heron",
  label: Str = "Rubber",
) -> (Text, Text) {
  edition = artist.post_json<Added>("/editions", edition_json(title, cap, proof_cap)).id
  new_mold = json.object().put("label", label).finish()
  (edition, staff.post_json<Added>("/editions/{edition}/molds", new_mold).id)
}

// The body that sets a cap, and a split if there is one.
pub fn caps_json(cap: Int, proof_cap: Int?) -> Text { json.encode(Caps { cap, proof_cap }) }

pub fn set_cap(artist: web.Client, edition: Str, cap: Int, proof_cap: Int? = none) {
  body = caps_json(cap, proof_cap)
  request = web.Request { method: "PUT", body: :bytes("application/json", body) }
  _ = artist.request("/editions/{edition}/cap", request)
}

data Page<T> { items: List<T>, next: Text? }
Page<T: Json> is Json

// Reads all of an edition's pieces, in the largest pages. A T has the fields that the script needs.
pub fn read_pieces<T: Json + Owned>(artist: web.Client, edition: Str) -> List<T> {
  var pieces = List<T>(), cursor = ""
  loop {
    page = artist.get_json<Page<T>>("/editions/{edition}/pieces?limit=200&from={cursor}")
    pieces.append(take page.items)
    cursor = page.next else return pieces
  }
}
