// How a list is cut into pages.
import server/scenarios
import ./helpers {
  add_mold, added_id, cast, confirm_report, enroll, registrar, report_mold, with_foundry,
  with_server, with_split, withdraw_report,
}

with scenarios

test "a list comes in pages, oldest first" {
  with_server(() => {
    for name in ["Cy", "Ann", "Bo"] { _ = enroll(name, []) }
    first = registrar().get("/people?limit=2")
    expect first.int_at("items.size") == 2 and first.text_at("items.1.name") == "Ann"
    last = registrar().get("/people?limit=2&from={first.text_at("next")}")
    expect last.text_at("items.0.name") == "Bo" and last.json_at("next") == "null"
  })
}

test "a page has 50 rows by default, and a `from` that isn't a `next` gets the first page" {
  with_foundry(cap: 60, it => {
    for number in 1..=51 { _ = added_id(cast(it.sam, it.mold, number)) }
    path = "/editions/{it.edition}/pieces"
    first = it.ann.get(path)
    expect first.int_at("items.size") == 50
    for at in 0..50 { expect first.int_at("items.{at}.number") == at + 1 }

    last = it.ann.get("{path}?from={first.text_at("next")}")
    expect last.int_at("items.size") == 1 and last.int_at("items.0.number") == 51
    expect last.json_at("next") == "null"
    expect it.ann.get("{path}?from=nonsense").body == first.body
  })
}

test "the pending list goes on from its `next`, though the reports on both sides of it have closed" {
  with_split(it => {
    molds = [it.mold, add_mold(it.sam, it.edition, "B"), add_mold(it.sam, it.edition, "C")]
    reports = molds.map(mold => added_id(report_mold(it.sam, mold)))
    first = it.wes.get("/reports/pending?limit=1")
    expect first.int_at("items.size") == 1 and first.text_at("items.0.id") == reports[0]

    expect confirm_report(it.wes, reports[0]).status() == 200
    expect withdraw_report(it.sam, reports[1]).status() == 200
    last = it.wes.get("/reports/pending?limit=1&from={first.text_at("next")}")
    expect last.int_at("items.size") == 1 and last.text_at("items.0.id") == reports[2]
    expect last.json_at("next") == "null"
  })
}
