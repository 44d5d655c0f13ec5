// Runs the server on data that an earlier version saved.
import server/scenarios { TestClient, as_user }
import ./helpers { cast, refusal, registrar, try_add_mold, with_saved_data }

with scenarios

// The build at commit 8631c80 wrote these files, and the zeros after the journal were then cut off.
// Ann's edition has a cap of 80 and two molds called "Rubber A". Sam reported the first one
// destroyed, and Wes confirmed that.
const first_file: [u8] = embed "../test/saved_twins/state.0"
const journal: [u8] = embed "../test/saved_twins/state.1"
const journal_end: [u8] = embed "../test/saved_twins/state.end"

// Gives a new token to the person who has this place in the registrar's list.
fn sign_in(at: Int) -> TestClient {
  people = registrar().get("/people")
  renewed = registrar().post("/people/{people.text_at("items.{at}.id")}/token", "")
  as_user(people.text_at("items.{at}.name")).with_login(renewed, token_at: "token")
}

test "molds that were saved with one label stay separate, and that label is taken" {
  files: List<(Str, [u8])> = [
    ("data/state.0", first_file),
    ("data/state.1", journal),
    ("data/state.end", journal_end),
  ]
  with_saved_data(files, () => {
    sam = sign_in(1)
    edition = sam.get("/editions").text_at("items.0.id")
    expect sam.get("/editions/{edition}").json_at("cap_lowerings") == "[]"
    molds = sam.get("/editions/{edition}/molds")
    expect molds.int_at("items.size") == 2
    for at in 0..2 { expect molds.text_at("items.{at}.label") == "Rubber A" }

    expect refusal(cast(sam, molds.text_at("items.0.id"), 1)) == "409 mold_retired"
    expect cast(sam, molds.text_at("items.1.id"), 1).status() == 201
    expect refusal(try_add_mold(sam, edition, "Rubber A")) == "409 label_taken"
  })
}
