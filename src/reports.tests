import json
import tasks
import server/scenarios
import ./helpers {
  Foundry, add_edition, add_mold, added_id, cast, cast_proof, confirm_report, enroll, fail_at_once,
  id_of, record_failure, refusal, registrar, report_mold, try_enroll, with_foundry, with_split,
  withdraw_report,
}

with scenarios

fn Foundry.mold_status(self) -> Text {
  @ann.get("/editions/{@edition}/molds").text_at("items.0.status")
}

// Expects each way of casting from the mold to get this refusal.
fn Foundry.expect_no_casting(self, expected: Str) {
  expect refusal(cast(@sam, @mold, 2)) == expected
  expect refusal(cast_proof(@sam, @mold)) == expected
  expect refusal(fail_at_once(@sam, @mold)) == expected
}

test "a mold is retired once a witness confirms its destruction" {
  with_foundry(cap: 8, it => {
    expect it.mold_status() == "in_use"
    report = added_id(report_mold(it.sam, it.mold))
    expect it.mold_status() == "reported_destroyed"
    pending = it.wes.get("/reports/pending")
    expect pending.text_at("items.0.id") == report
      and pending.text_at("items.0.mold_label") == "Rubber A"

    confirmed = confirm_report(it.wes, report)
    expect confirmed.text_at("status") == "confirmed"
    expect confirmed.text_at("account.by.name") == "Sam"
      and confirmed.text_at("evidence.by.name") == "Wes"
    expect it.mold_status() == "retired"
    expect it.wes.get("/reports/pending").int_at("items.size") == 0
    expect it.ann.get("/editions/{it.edition}/reports").json_at("items.0") == confirmed.body
  })
}

test "a report names its edition's artist, so a witness can tell two artists' molds apart" {
  with_foundry(cap: 8, it => {
    artists = [it.ann, enroll("Bea", ["artist"])]
    named = List.filled_by(
      2,
      i => json.object().put("id", id_of(artists[i])).put("name", ["Ann", "Bea"][i]).finish(),
    )
    editions = artists.map(artist => add_edition(artist, 8, title: "Untitled"))
    made = editions.map(edition => report_mold(it.sam, add_mold(it.sam, edition, "Mold 1")))
    pending = it.wes.get("/reports/pending")
    confirmed = confirm_report(it.wes, added_id(made[1]))
    withdrawn = withdraw_report(it.sam, added_id(made[0]))

    for i, closed in [withdrawn, confirmed] {
      expect made[i].json_at("artist") == named[i]
      expect pending.json_at("items.{i}.artist") == named[i]
      expect closed.json_at("artist") == named[i]
      expect artists[i].get("/editions/{editions[i]}/reports").json_at("items.0.artist") == named[i]
      expect it.wes.get("/editions/{editions[i]}").status() == 404
    }

    expect it.ann.get("/editions/{editions[1]}").status() == 404
  })
}

test "nobody confirms their own report, even with a new token and other roles" {
  with_foundry(cap: 8, it => {
    (id, report) = (id_of(it.dee), added_id(report_mold(it.dee, it.mold)))
    expect refusal(confirm_report(it.dee, report)) == "403 own_report"

    expect registrar().put("/people/{id}/roles", `{"roles":["witness"]}`).status() == 200
    renewed = it.dee.with_login(registrar().post("/people/{id}/token", ""), token_at: "token")
    expect refusal(confirm_report(renewed, report)) == "403 own_report"
    expect it.mold_status() == "reported_destroyed"
  })
}

test "only staff report, and only a witness with evidence confirms" {
  with_foundry(cap: 8, it => {
    for client in [it.ann, it.wes] {
      expect refusal(report_mold(client, it.mold)) == "403 wrong_role"
    }

    expect report_mold(it.sam, "nothing").status() == 404
    report = added_id(report_mold(it.dee, it.mold))

    for client in [it.ann, it.sam, registrar()] {
      expect refusal(confirm_report(client, report)) == "403 wrong_role"
    }

    expect confirm_report(it.wes, "nothing").status() == 404
    expect it.wes.post("/reports/{report}/confirmation", `{"evidence":""}`).status() == 400
    expect enroll("Bo", ["artist"]).get("/reports/pending").status() == 403
    expect it.mold_status() == "reported_destroyed"
  })
}

test "a mold isn't retired on evidence that can't be seen" {
  with_foundry(cap: 8, it => {
    path = "/reports/{added_id(report_mold(it.sam, it.mold))}/confirmation"
    for evidence in ["\u{200b}", "\u{1d159}", "\u{16fe4}"] {
      expect it.wes.post(path, json.object().put("evidence", evidence).finish()).status() == 400
    }

    expect it.mold_status() == "reported_destroyed"
  })
}

test "nothing is cast from a mold that's reported destroyed or retired" {
  with_foundry(cap: 8, it => {
    first = added_id(cast(it.sam, it.mold, 1))
    report = added_id(report_mold(it.sam, it.mold))
    it.expect_no_casting("409 mold_reported_destroyed")
    expect refusal(report_mold(it.dee, it.mold)) == "409 mold_reported_destroyed"

    expect confirm_report(it.wes, report).status() == 200
    it.expect_no_casting("409 mold_retired")
    expect refusal(report_mold(it.dee, it.mold)) == "409 mold_retired"
    expect refusal(confirm_report(it.dee, report)) == "409 report_closed"
    expect refusal(withdraw_report(it.sam, report)) == "409 report_closed"

    // A flaw may only be found in finishing, and the edition's other molds still work.
    expect record_failure(it.sam, first).status() == 200
    expect cast(it.sam, add_mold(it.sam, it.edition, "Spare"), 2).status() == 201
  })
}

test "a withdrawn report stays in the register, and its mold is back in use" {
  with_foundry(cap: 8, it => {
    mistaken = added_id(report_mold(it.sam, it.mold))
    expect refusal(withdraw_report(it.wes, mistaken)) == "403 wrong_role"
    expect withdraw_report(it.dee, mistaken).text_at("withdrawal.by.name") == "Dee"
    expect it.mold_status() == "in_use"
    expect cast(it.sam, it.mold, 1).status() == 201

    // A witness who was shown the first report doesn't confirm the second by accident.
    _ = added_id(report_mold(it.sam, it.mold))
    expect refusal(confirm_report(it.wes, mistaken)) == "409 report_closed"
    reports = it.ann.get("/editions/{it.edition}/reports")
    expect reports.text_at("items.0.status") == "withdrawn"
    expect reports.text_at("items.1.status") == "pending"
  })
}

test "a report outlasts its author's token and roles, and others on the staff can withdraw it" {
  with_split(it => {
    tia = enroll("Tia", ["staff"])
    (id, report) = (id_of(tia), added_id(report_mold(tia, it.mold)))
    expect registrar().delete("/people/{id}/token").status() == 204
    expect registrar().put("/people/{id}/roles", `{"roles":[]}`).status() == 200

    withdrawn = withdraw_report(it.sam, report)
    expect withdrawn.status() == 200 and withdrawn.text_at("artist.name") == "Ann"
    expect withdrawn.text_at("account.by.name") == "Tia"
    expect withdrawn.text_at("withdrawal.by.name") == "Sam"
    expect cast(it.sam, it.mold, 1).status() == 201
    expect refusal(try_enroll("TIA", ["staff"])) == "409 name_taken"
  })
}

test "when a confirmation races a withdrawal and a cast, no cast comes from a retired mold" {
  with_foundry(cap: 8, it => {
    report = added_id(report_mold(it.sam, it.mold))
    statuses = simulate(
      only: [],
      () => tasks.all(
        () => confirm_report(it.wes, report).status(),
        () => withdraw_report(it.sam, report).status(),
        () => cast(it.dee, it.mold, 1).status(),
      ),
    )

    if it.mold_status() == "retired" {
      expect statuses == (200, 409, 409)
    } else {
      expect it.mold_status() == "in_use" and statuses is (409, 200, 201 | 409)
    }
  })
}
