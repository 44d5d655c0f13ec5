// Runs the server on data that an earlier version saved.
import server/scenarios { TestClient, as_user, kill, start }
import ./helpers {
  cast, cast_proof, refusal, registrar, reinstate, set_cap, try_add_mold, try_enroll,
  with_saved_data,
}

with scenarios

// The build at commit 8631c80 wrote these files, and the zeros after the journal were then cut off.
// Ann's edition has a cap of 80 and two molds called "Rubber A". Sam reported the first one
// destroyed, and Wes confirmed that.
const first_file: [u8] = embed "../test/saved_twins/state.0"
const journal: [u8] = embed "../test/saved_twins/state.1"
const journal_end: [u8] = embed "../test/saved_twins/state.end"

// Gives a new token to the person who has this place in the registrar's list.
fn sign_in(at: Int) -> TestClient {
  people = registrar().get("/people")
  renewed = registrar().post("/people/{people.text_at("items.{at}.id")}/token", "")
  as_user(people.text_at("items.{at}.name")).with_login(renewed, token_at: "token")
}

test "molds that were saved with one label stay separate, and that label is taken" {
  files: List<(Str, [u8])> = [
    ("data/state.0", first_file),
    ("data/state.1", journal),
    ("data/state.end", journal_end),
  ]
  with_saved_data(files, () => {
    sam = sign_in(1)
    edition = sam.get("/editions").text_at("items.0.id")
    expect sam.get("/editions/{edition}").json_at("cap_lowerings") == "[]"
    molds = sam.get("/editions/{edition}/molds")
    expect molds.int_at("items.size") == 2
    for at in 0..2 { expect molds.text_at("items.{at}.label") == "Rubber A" }

    expect refusal(cast(sam, molds.text_at("items.0.id"), 1)) == "409 mold_retired"
    expect cast(sam, molds.text_at("items.1.id"), 1).status() == 201
    expect refusal(try_add_mold(sam, edition, "Rubber A")) == "409 label_taken"
  })
}

// The build at commit 058970c wrote these files, and the zeros after the journal were then cut off.
// Ann's edition had a cap of 80. Sam recorded casts 1 and 88 and two proofs, and Ann then lowered
// the cap to 12.
const unsplit_first_file: [u8] = embed "../test/saved_unsplit/state.0"
const unsplit_journal: [u8] = embed "../test/saved_unsplit/state.1"
const unsplit_journal_end: [u8] = embed "../test/saved_unsplit/state.end"

test "an edition that was saved before there were splits is unsplit, and may be given one" {
  files: List<(Str, [u8])> = [
    ("data/state.0", unsplit_first_file),
    ("data/state.1", unsplit_journal),
    ("data/state.end", unsplit_journal_end),
  ]
  with_saved_data(files, () => {
    (ann, sam) = (sign_in(0), sign_in(1))
    saved = ann.get("/editions")
    expect saved.json_at("items.0").ends_with(`"total":4,"remaining":8}`)
    expect saved.json_at("items.0.cap_lowerings.0").starts_with(`{"from":80,"to":12,"recorded":`)
    edition = saved.text_at("items.0.id")
    mold = sam.get("/editions/{edition}/molds").text_at("items.0.id")

    expect refusal(cast(sam, mold, 88)) == "409 number_taken"
    expect cast(sam, mold, 50).status() == 201
    expect cast_proof(sam, mold, 7).status() == 201
    expect refusal(cast_proof(sam, mold, 7)) == "409 number_taken"

    expect refusal(set_cap(ann, edition, 12, 2)) == "409 cap_below_total"
    split = set_cap(ann, edition, 12, 4)
    expect split.status() == 200 and split.int_at("cap_lowerings.size") == 2
    expect split.json_at("cap_lowerings.1")
      .starts_with(`{"from":12,"to":12,"proof_cap_to":4,"recorded":`)

    kill()
    start([])
    listed = ann.get("/editions")
    expect listed.json_at("items.0") == split.body
    expect listed.int_at("items.0.run.total") == 3 and listed.int_at("items.0.run.next") == 2
    expect listed.int_at("items.0.proofs.total") == 3 and listed.int_at("items.0.proofs.next") == 1
    expect refusal(cast(sam, mold, 51)) == "409 number_too_high"
  })
}

// The build at commit 0dc26c8 wrote these files, and the zeros after the journal were then cut off.
// Ann's edition has a cap of 12, with 4 places for proofs. Sam recorded cast 1 and then its
// failure, and its mold was retired.
const failure_first_file: [u8] = embed "../test/saved_failure/state.0"
const failure_journal: [u8] = embed "../test/saved_failure/state.1"
const failure_journal_end: [u8] = embed "../test/saved_failure/state.end"

test "a failure that was saved before there were reinstatements is undone, and its mold stays retired" {
  files: List<(Str, [u8])> = [
    ("data/state.0", failure_first_file),
    ("data/state.1", failure_journal),
    ("data/state.end", failure_journal_end),
  ]
  with_saved_data(files, () => {
    sam = sign_in(1)
    edition = "/editions/{sam.get("/editions").text_at("items.0.id")}"
    saved = sam.get("{edition}/pieces")
    expect saved.text_at("items.0.failure.text") == "Cracked."
      and not saved.contains("reinstatements")

    sound = reinstate(sam, saved.text_at("items.0.id"))
    expect sound.status() == 200
    expect sound.json_at("reinstatements.0.failure") == saved.json_at("items.0.failure")

    kill()
    start([])
    expect sam.get("{edition}/pieces").json_at("items.0") == sound.body
    expect sam.get(edition).int_at("total") == 1
    expect sam.get("{edition}/molds").text_at("items.0.status") == "retired"
    expect refusal(cast(sam, sound.text_at("mold"), 2)) == "409 mold_retired"
  })
}

// The build at commit 0557ece wrote these files, and the zeros after the journal were then cut off.
// O'Neil and O’Neil are on the staff. Ann's edition has a cap of 5, and the molds "Kalıp 1" and
// "KALIP 1". Wes retired the first, with only U+1D159 as evidence. Νίκος is a witness too.
const spellings_first_file: [u8] = embed "../test/saved_spellings/state.0"
const spellings_journal: [u8] = embed "../test/saved_spellings/state.1"
const spellings_journal_end: [u8] = embed "../test/saved_spellings/state.end"

fn holder_of(token: Str) -> TestClient {
  as_user(token).with_header("authorization", "Bearer {token}")
}

test "people and molds that were saved under spellings that now match stay separate, and work" {
  files: List<(Str, [u8])> = [
    ("data/state.0", spellings_first_file),
    ("data/state.1", spellings_journal),
    ("data/state.end", spellings_journal_end),
  ]
  with_saved_data(files, () => {
    straight = holder_of("9d61246636affe7562a4b079911e7866")
    curly = holder_of("4ec634970601908101e3fa3fc4c1c079")
    expect straight.get("/me").text_at("name") == "O'Neil"
    expect curly.get("/me").text_at("name") == "O’Neil"

    edition = curly.get("/editions").text_at("items.0.id")
    molds = curly.get("/editions/{edition}/molds")
    expect molds.text_at("items.0.label") == "Kalıp 1"
    expect molds.text_at("items.1.label") == "KALIP 1"
    reports = curly.get("/editions/{edition}/reports")
    expect reports.text_at("items.0.evidence.text") == "\u{1d159}"
    expect reports.text_at("items.0.artist.name") == "Ann"

    expect refusal(cast(straight, molds.text_at("items.0.id"), 1)) == "409 mold_retired"
    expect cast(straight, molds.text_at("items.1.id"), 1).status() == 201
    expect cast(curly, molds.text_at("items.1.id"), 2).text_at("recorded.by.name") == "O’Neil"
    expect sign_in(2).get("/me").text_at("name") == "O’Neil"

    for name in ["o'neil", "O\u{2bc}Neil"] {
      expect refusal(try_enroll(name, [])) == "409 name_taken"
    }

    // No saved name had this one's key before, so it's only found if the index is made afresh.
    expect refusal(try_enroll("ΝΙΚΟΣ", [])) == "409 name_taken"
    expect refusal(try_add_mold(straight, edition, "KALİP 1")) == "409 label_taken"
  })
}
