// Runs the server on data that an earlier version saved. The zeros after each journal have been
// cut off.
import server/scenarios { TestClient, as_user, kill, start }
import ./helpers {
  cast, cast_proof, refusal, registrar, reinstate, set_cap, try_add_mold, try_enroll,
  with_saved_data,
}

with scenarios

// The build at commit 8631c80 wrote this folder.
// Ann's edition has a cap of 80 and two molds called "Rubber A". Sam reported the first one
// destroyed, and Wes confirmed that.
const saved_twins = embed "../test/saved_twins/"

// Gives a new token to the person who has this place in the registrar's list.
fn sign_in(at: Int) -> TestClient {
  people = registrar().get("/people")
  renewed = registrar().post("/people/{people.text_at("items.{at}.id")}/token", "")
  as_user(people.text_at("items.{at}.name")).with_login(renewed, token_at: "token")
}

test "molds that were saved with one label stay separate, and that label is taken" {
  with_saved_data(saved_twins, () => {
    sam = sign_in(1)
    edition = sam.get("/editions").text_at("items.0.id")
    expect sam.get("/editions/{edition}").json_at("cap_lowerings") == "[]"
    molds = sam.get("/editions/{edition}/molds")
    expect molds.int_at("items.size") == 2
    for at in 0..2 { expect molds.text_at("items.{at}.label") == "Rubber A" }

    expect refusal(cast(sam, molds.text_at("items.0.id"), 1)) == "409 mold_retired"
    expect cast(sam, molds.text_at("items.1.id"), 1).status() == 201
    expect refusal(try_add_mold(sam, edition, "Rubber A")) == "409 label_taken"
  })
}

// The build at commit 058970c wrote this folder.
// Ann's edition had a cap of 80. Sam recorded casts 1 and 88 and two proofs, and Ann then lowered
// the cap to 12.
const saved_unsplit = embed "../test/saved_unsplit/"

test "an edition that was saved before there were splits is unsplit, and may be given one" {
  with_saved_data(saved_unsplit, () => {
    (ann, sam) = (sign_in(0), sign_in(1))
    saved = ann.get("/editions")
    expect saved.json_at("items.0").ends_with(`"total":4,"remaining":8}`)
    expect saved.json_at("items.0.cap_lowerings.0").starts_with(`{"from":80,"to":12,"recorded":`)
    edition = saved.text_at("items.0.id")
    mold = sam.get("/editions/{edition}/molds").text_at("items.0.id")

    expect refusal(cast(sam, mold, 88)) == "409 number_taken"
    expect cast(sam, mold, 50).status() == 201
    expect cast_proof(sam, mold, 7).status() == 201
    expect refusal(cast_proof(sam, mold, 7)) == "409 number_taken"

    expect refusal(set_cap(ann, edition, 12, 2)) == "409 cap_below_total"
    split = set_cap(ann, edition, 12, 4)
    expect split.status() == 200 and split.int_at("cap_lowerings.size") == 2
    expect split.json_at("cap_lowerings.1")
      .starts_with(`{"from":12,"to":12,"proof_cap_to":4,"recorded":`)

    kill()
    start([])
    listed = ann.get("/editions")
    expect listed.json_at("items.0") == split.body
    expect listed.int_at("items.0.run.total") == 3 and listed.int_at("items.0.run.next") == 2
    expect listed.int_at("items.0.proofs.total") == 3 and listed.int_at("items.0.proofs.next") == 1
    expect refusal(cast(sam, mold, 51)) == "409 number_too_high"
  })
}

// The build at commit 0dc26c8 wrote this folder.
// Ann's edition has a cap of 12, with 4 places for proofs. Sam recorded cast 1 and then its
// failure, and its mold was retired.
const saved_failure = embed "../test/saved_failure/"

test "a failure that was saved before there were reinstatements is undone, and its mold stays retired" {
  with_saved_data(saved_failure, () => {
    sam = sign_in(1)
    edition = "/editions/{sam.get("/editions").text_at("items.0.id")}"
    saved = sam.get("{edition}/pieces")
    expect saved.text_at("items.0.failure.text") == "Cracked."
      and not saved.contains("reinstatements")

    sound = reinstate(sam, saved.text_at("items.0.id"))
    expect sound.status() == 200
    expect sound.json_at("reinstatements.0.failure") == saved.json_at("items.0.failure")

    kill()
    start([])
    expect sam.get("{edition}/pieces").json_at("items.0") == sound.body
    expect sam.get(edition).int_at("total") == 1
    expect sam.get("{edition}/molds").text_at("items.0.status") == "retired"
    expect refusal(cast(sam, sound.text_at("mold"), 2)) == "409 mold_retired"
  })
}

// The build at commit 0557ece wrote this folder.
// O'Neil and O’Neil are on the staff. Ann's edition has a cap of 5, and the molds "Kalıp 1" and
// "KALIP 1". Wes retired the first, with only U+1D159 as evidence. Νίκος is a witness too.
const saved_spellings = embed "../test/saved_spellings/"

fn holder_of(token: Str) -> TestClient {
  as_user(token).with_header("authorization", "Bearer {token}")
}

test "people and molds that were saved under spellings that now match stay separate, and work" {
  with_saved_data(saved_spellings, () => {
    straight = holder_of("9d61246636affe7562a4b079911e7866")
    curly = holder_of("4ec634970601908101e3fa3fc4c1c079")
    expect straight.get("/me").text_at("name") == "O'Neil"
    expect curly.get("/me").text_at("name") == "O’Neil"

    edition = curly.get("/editions").text_at("items.0.id")
    molds = curly.get("/editions/{edition}/molds")
    expect molds.text_at("items.0.label") == "Kalıp 1"
    expect molds.text_at("items.1.label") == "KALIP 1"
    reports = curly.get("/editions/{edition}/reports")
    expect reports.text_at("items.0.evidence.text") == "\u{1d159}"
    expect reports.text_at("items.0.artist.name") == "Ann"

    expect refusal(cast(straight, molds.text_at("items.0.id"), 1)) == "409 mold_retired"
    expect cast(straight, molds.text_at("items.1.id"), 1).status() == 201
    expect cast(curly, molds.text_at("items.1.id"), 2).text_at("recorded.by.name") == "O’Neil"
    expect sign_in(2).get("/me").text_at("name") == "O’Neil"

    for name in ["o'neil", "O\u{2bc}Neil"] {
      expect refusal(try_enroll(name, [])) == "409 name_taken"
    }

    // No saved name had this one's key before, so it's only found if the index is made afresh.
    expect refusal(try_enroll("ΝΙΚΟΣ", [])) == "409 name_taken"
    expect refusal(try_add_mold(straight, edition, "KALİP 1")) == "409 label_taken"
  })
}
