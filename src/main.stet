// A registry of limited sculpture editions. NOTES.md lists what must never happen, and rules.stet
// is what stops it.

import codec
import cores
import keys { Keys }
import settings
import system
import server/auth
import server/config
import server/http
import server/saved_state
import ./editions
import ./molds
import ./people
import ./pieces
import ./reports
import ./state { database, registrar_rank }

fn add_routes(edit router: http.Router<Text>) {
  people.add_routes(edit router)
  editions.add_routes(edit router)
  molds.add_routes(edit router)
  pieces.add_routes(edit router)
  reports.add_routes(edit router)
  router.health("/healthz", () => true)
}

fn read_registrar_key() -> keys.Key {
  if Keys.get("REGISTRAR_TOKEN") is some(key) and keys.has_min_size(key, 16) { return key }
  fail settings.invalid("REGISTRAR_TOKEN", "set it to a random text of at least 16 bytes")
}

fn sign_in(registrar_key: keys.Key, request: http.SignInRequest) -> auth.SignIn<Text> {
  registrar = auth.verify_key("REGISTRAR_TOKEN", request.bearer(), registrar_key) catch e {
    return auth.key_unavailable(e)
  }

  if registrar is not none { return auth.by_proof(registrar, registrar_rank) }

  // A person's roles aren't part of signing in. They're looked up by each read and each change.
  auth.by_hash(request.bearer(), hash => {
    person_id = database.state().holder_of(codec.hex(hash)) else return :unknown
    :found(person_id, 0)
  })
}

fn main() {
  system.private_file_modes()  // so that this machine's other users can't read what it saves
  host = settings.host("HOST") else "127.0.0.1"
  port = settings.port("PORT") else 8080
  registrar_key = read_registrar_key()
  http_config = http.Config { max_body: 65_536, logged_params: ["id"] }

  // Check the settings first, since opening the data may upgrade it, and that can't be undone.
  http_config.validate(host)
  with saved_state.Store = database.open() {
    cores.each(config.core_count(port), _ => {
      http.serve(
        host,
        port,
        http_config,
        request => sign_in(registrar_key, request),
        http.coded_errors,
        add_routes,
        store: database.upkeep(),
      )
    })
  }
}
