// What the scenes share. They run the real server on a simulated network, disk and clock.
import json { Json }
import server/scenarios { Reply, TestClient, as_user }
import ./main

const registrar_token = "the-registrars-long-token"

pub fn with_server(scene: fn()) { with_saved_data([], scene) }

// `folder` has the name and the bytes of each file in the server's data folder.
pub fn with_saved_data(folder: [(Str, [u8])], scene: fn()) {
  paths = folder.map(((name, _)) => "data/{name}")
  var files = List<(Str, [u8])>()
  for at, (_, bytes) in folder { files.push((paths[at], bytes)) }
  scenarios.run(main.main, settings: ["REGISTRAR_TOKEN={registrar_token}"], files: files, scene)
}

pub fn registrar() -> TestClient {
  as_user("registrar").with_header("authorization", "Bearer {registrar_token}")
}

pub fn try_enroll(name: Str, roles: [Str]) -> Reply {
  registrar().post("/people", json.object().put("name", name).put("roles", roles).finish())
}

pub fn enroll(name: Str, roles: [Str]) -> TestClient {
  as_user(name).with_login(try_enroll(name, roles), token_at: "token")
}

pub fn id_of(person: TestClient) -> Text { person.get("/me").text_at("id") }

// Returns a client that sends this Idempotency-Key with each request.
pub fn with_key(client: TestClient, key: Str) -> TestClient {
  client.with_header("idempotency-key", key)
}

// Returns the id of what a request has added.
pub fn added_id(reply: Reply) -> Text {
  expect reply.status() == 201
  reply.text_at("id")
}

data NewEdition is Json { title: Text, cap: Int, proof_cap: Int? }
data NewCap is Json { cap: Int, proof_cap: Int?, remove_split: Bool? }

pub fn try_add_edition(
  artist: TestClient,
  cap: Int,
  proof_cap: Int? = none,
  title: Str = "Heron",
) -> Reply {
  artist.post("/editions", json.encode(NewEdition { title, cap, proof_cap }))
}

pub fn add_edition(
  artist: TestClient,
  cap: Int,
  proof_cap: Int? = none,
  title: Str = "Heron",
) -> Text {
  added_id(try_add_edition(artist, cap, proof_cap, title))
}

pub fn set_cap(
  artist: TestClient,
  edition: Str,
  cap: Int,
  proof_cap: Int? = none,
  remove_split: Bool? = none,
) -> Reply {
  artist.put("/editions/{edition}/cap", json.encode(NewCap { cap, proof_cap, remove_split }))
}

pub fn try_add_mold(staff: TestClient, edition: Str, label: Str) -> Reply {
  staff.post("/editions/{edition}/molds", json.object().put("label", label).finish())
}

pub fn add_mold(staff: TestClient, edition: Str, label: Str = "Rubber A") -> Text {
  added_id(try_add_mold(staff, edition, label))
}

pub fn cast(staff: TestClient, mold: Str, number: Int) -> Reply {
  staff.post("/molds/{mold}/casts", json.object().put("number", number).finish())
}

pub fn cast_proof(staff: TestClient, mold: Str, number: Int? = none) -> Reply {
  body = if number is some(n) { json.object().put("number", n) } else { json.object() }
  staff.post("/molds/{mold}/proofs", body.finish())
}

data FailedCast is Json { reason: Text = "Short pour.", number: Int?, proof_number: Int? }

// Records a failure that was destroyed at once. With neither number, it was never stamped.
pub fn fail_at_once(
  staff: TestClient,
  mold: Str,
  number: Int? = none,
  proof_number: Int? = none,
) -> Reply {
  staff.post("/molds/{mold}/failures", json.encode(FailedCast { number, proof_number }))
}

pub fn record_failure(
  staff: TestClient,
  piece: Str,
  reason: Str = "Cracked, and melted down.",
) -> Reply {
  staff.post("/pieces/{piece}/failure", json.object().put("reason", reason).finish())
}

pub fn reinstate(staff: TestClient, piece: Str, reason: Str = "It was another piece.") -> Reply {
  staff.post("/pieces/{piece}/reinstatement", json.object().put("reason", reason).finish())
}

pub fn report_mold(staff: TestClient, mold: Str) -> Reply {
  staff.post("/molds/{mold}/reports", `{"account":"Cut into strips."}`)
}

pub fn confirm_report(witness: TestClient, report: Str) -> Reply {
  witness.post("/reports/{report}/confirmation", `{"evidence":"I saw it cut up."}`)
}

pub fn withdraw_report(staff: TestClient, report: Str) -> Reply {
  staff.post("/reports/{report}/withdrawal", `{"reason":"It was another mold."}`)
}

// Ann is the artist of an edition that has one mold, "Rubber A". Sam is on the staff, Wes is a
// witness, and Dee does both of those jobs.
pub data Foundry {
  ann: TestClient,
  sam: TestClient,
  wes: TestClient,
  dee: TestClient,
  edition: Text,
  mold: Text,
}

pub fn with_foundry(cap: Int, proof_cap: Int? = none, scene: fn(Foundry)) {
  with_server(() => {
    (ann, sam) = (enroll("Ann", ["artist"]), enroll("Sam", ["staff"]))
    (wes, dee) = (enroll("Wes", ["witness"]), enroll("Dee", ["staff", "witness"]))
    edition = add_edition(ann, cap, proof_cap)
    scene(Foundry { ann, sam, wes, dee, edition, mold: add_mold(sam, edition) })
  })
}

// The edition has a cap of 12, which is a run of 8 and 4 proofs.
pub fn with_split(scene: fn(Foundry)) { with_foundry(cap: 12, proof_cap: 4, scene) }

// Returns a field of the edition, as JSON.
pub fn Foundry.shown(self, path: Str) -> Text { @ann.get("/editions/{@edition}").json_at(path) }

// Returns a refusal's status and code, as in "409 name_taken".
pub fn refusal(reply: Reply) -> Text { "{reply.status()} {reply.text_at("error")}" }
