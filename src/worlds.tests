// Each of these plays a scene with and without something in Ann's register, and fails if another
// artist is sent one byte that differs, from any route. That covers counts, cursors and refusals.
import server/scenarios { TestClient, anonymous }
import server/two_worlds
import ./helpers {
  add_edition, add_mold, added_id, cast, cast_proof, confirm_report, enroll, record_failure,
  reinstate, report_mold, set_cap, with_server, withdraw_report,
}

with scenarios

data Register { edition: Text, mold: Text, piece: Text, report: Text, uncast: Text }

// Enters two of each kind of row, so that every list has a second page. Each artist's have the same
// titles, labels and numbers.
fn add_register(artist: TestClient, staff: TestClient) -> Register {
  edition = add_edition(artist, 3)
  (mold, torn) = (add_mold(staff, edition), add_mold(staff, edition, "Torn"))
  piece = added_id(cast(staff, mold, 1))
  _ = added_id(cast_proof(staff, mold))
  expect withdraw_report(staff, added_id(report_mold(staff, torn))).status() == 200
  report = added_id(report_mold(staff, torn))
  Register { edition, mold, piece, report, uncast: add_edition(artist, 3, proof_cap: 1) }
}

// Asks for each of an artist's lists a row at a time, and follows its cursor.
fn page_through(artist: TestClient, edition: Str) {
  for list in ["", "/{edition}/molds", "/{edition}/pieces", "/{edition}/reports"] {
    var page = artist.get("/editions{list}?limit=1")
    while page.json_at("next") != "null" {
      page = artist.get("/editions{list}?limit=1&from={page.text_at("next")}")
    }
  }
}

test "an artist can't tell that another has a register" {
  set_time_limit(5m)
  two_worlds.run(with_server, worlds => {
    (ann, bo, sam) = (enroll("Ann", ["artist"]), enroll("Bo", ["artist"]), enroll("Sam", ["staff"]))
    bos = add_register(bo, sam)
    hidden = worlds.secretly(
      owner: ann,
      outsiders: [bo, anonymous()],
      () => ann.get("/editions/{add_register(ann, sam).edition}"),
    )

    expect set_cap(bo, hidden.text_at("id"), 1).status() == 404

    // Bo's lists now end before Ann's rows, and then they go on after them.
    page_through(bo, bos.edition)
    _ = add_edition(bo, 1)
    _ = added_id(cast(sam, bos.mold, 2))
    _ = added_id(report_mold(sam, add_mold(sam, bos.edition, "Spare")))
    page_through(bo, bos.edition)
  })
}

// These are kept apart, or a new cast and a failure would cancel out in a count that leaked.
type Secret = new_rows | edited_rows

test "an artist can't tell what happens in another's register, even knowing its ids" {
  set_time_limit(5m)
  secret = each(Secret.all)
  two_worlds.run(with_server, worlds => {
    (ann, bo, sam) = (enroll("Ann", ["artist"]), enroll("Bo", ["artist"]), enroll("Sam", ["staff"]))
    wes = enroll("Wes", ["witness"])
    (bos, anns) = (add_register(bo, sam), add_register(ann, sam))
    _ = worlds.secretly(owner: ann, outsiders: [bo], () => match secret {
      :new_rows => {
        _ = added_id(cast(sam, anns.mold, 2))
        _ = added_id(cast(sam, add_mold(sam, anns.uncast), 2))
        report_mold(sam, anns.mold)
      }
      :edited_rows => {
        expect set_cap(ann, anns.uncast, 1, remove_split: true).status() == 200
        expect set_cap(ann, anns.edition, 2).status() == 200
        expect set_cap(ann, anns.edition, 2, proof_cap: 1).status() == 200
        expect record_failure(sam, anns.piece).status() == 200
        expect reinstate(sam, anns.piece).status() == 200
        expect record_failure(sam, anns.piece).status() == 200
        confirm_report(wes, anns.report)
      }
    })

    page_through(bo, bos.edition)
    for edition in [anns.uncast, anns.edition] { expect set_cap(bo, edition, 1).status() == 404 }
    expect set_cap(bo, bos.uncast, 1, remove_split: true).status() == 200
    expect set_cap(bo, bos.edition, 2).status() == 200
    expect set_cap(bo, bos.edition, 2, proof_cap: 1).status() == 200
  })
}
