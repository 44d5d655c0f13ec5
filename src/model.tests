// Compares the server with plain lists, over generated steps. The model is written from SPEC.md and
// NOTES.md, and calls none of the server's code.
import json
import server/scenarios { Reply, TestClient, kill, start }
import ./helpers {
  Foundry, add_edition, add_mold, cast, cast_proof, confirm_report, record_failure, report_mold,
  with_foundry, withdraw_report,
}

with scenarios

// The ranges are small, so that steps often meet at one number, mold or report.
type Who = sam | dee | wes
type Small = Int where 1 <= it <= 3
type Position = Int where 0 <= it <= 2

type Step =
  | cast(Who, Position, Small)
  | proof(Who, Position)
  | fail_at_once(Who, Position, Small?)
  | fail_later(Who, Position)
  | report(Who, Position)
  | confirm(Who, Position)
  | withdraw(Who, Position)
  | set_cap(Small)
  | crash

type Steps = List<Step> where it.size <= 30

data ModelEdition { id: Text, cap: Int }
data ModelMold { id: Text, edition: Int, status: Text = "in_use" }
data ModelPiece { id: Text, edition: Int, number: Int?, is_destroyed: Bool }
data ModelReport { id: Text, mold: Int, by: Who, is_open: Bool = true }

data Model {
  editions: List<ModelEdition>,
  molds: List<ModelMold>,
  pieces: List<ModelPiece> = [],
  reports: List<ModelReport> = [],
}

fn Who.is_staff(self) -> Bool { self != :wes }
fn Who.is_witness(self) -> Bool { self != :sam }

fn Foundry.client(self, who: Who) -> TestClient {
  match who {
    :sam => @sam
    :dee => @dee
    :wes => @wes
  }
}

// Expects 403 unless it's allowed, then 409 unless it's possible. Returns whether it was done.
fn expect_outcome(reply: Reply, is_allowed: Bool, is_possible: Bool, success: Int) -> Bool {
  expect reply.status()
    == if not is_allowed { 403 } else if not is_possible { 409 } else { success }
  is_allowed and is_possible
}

fn Model.total(self, edition: Int) -> Int {
  @pieces.count(piece => piece.edition == edition and not piece.is_destroyed)
}

fn Model.add_piece(edit self, reply: Reply, who: Who, mold: Int, number: Int?, is_destroyed: Bool) {
  edition = @molds[mold].edition
  is_repeat =
    number is not none and @pieces.any(piece => piece.edition == edition and piece.number == number)
  fits = is_destroyed or @total(edition) < @editions[edition].cap
  is_possible = @molds[mold].status == "in_use" and fits and not is_repeat
  if expect_outcome(reply, who.is_staff(), is_possible, 201) {
    @pieces.push(ModelPiece { id: reply.text_at("id"), edition, number, is_destroyed })
  }
}

fn Model.close_report(edit self, at: Int, mold_status: Str) {
  @reports[at].is_open = false
  @molds[@reports[at].mold].status = mold_status
}

fn Model.take_step(edit self, it: Foundry, step: Step) {
  match step {
    :cast(who, mold, number) =>
      @add_piece(cast(it.client(who), @molds[mold].id, number), who, mold, number, false)
    :proof(who, mold) =>
      @add_piece(cast_proof(it.client(who), @molds[mold].id), who, mold, none, false)
    :fail_at_once(who, mold, number) => {
      body = json.object().put("reason", "Short pour.").put("number", number).finish()
      reply = it.client(who).post("/molds/{@molds[mold].id}/failures", body)
      @add_piece(reply, who, mold, if number is some(n) { Int(n) } else { none }, true)
    }
    :fail_later(who, at) => if edit @pieces.get(at) is some(piece) {
      reply = record_failure(it.client(who), piece.id)
      if expect_outcome(reply, who.is_staff(), not piece.is_destroyed, 200) {
        piece.is_destroyed = true
      }
    }
    :report(who, mold) => {
      reply = report_mold(it.client(who), @molds[mold].id)
      if expect_outcome(reply, who.is_staff(), @molds[mold].status == "in_use", 201) {
        @reports.push(ModelReport { id: reply.text_at("id"), mold, by: who })
        @molds[mold].status = "reported_destroyed"
      }
    }
    :confirm(who, at) => if @reports.get(at) is some(report) {
      reply = confirm_report(it.client(who), report.id)
      is_allowed = who.is_witness() and not (report.is_open and report.by == who)
      if expect_outcome(reply, is_allowed, report.is_open, 200) { @close_report(at, "retired") }
    }
    :withdraw(who, at) => if @reports.get(at) is some(report) {
      reply = withdraw_report(it.client(who), report.id)
      if expect_outcome(reply, who.is_staff(), report.is_open, 200) { @close_report(at, "in_use") }
    }
    :set_cap(cap) => {
      reply = it.ann.put("/editions/{it.edition}/cap", json.object().put("cap", cap).finish())
      if expect_outcome(reply, true, @pieces.all(piece => piece.edition != 0), 200) {
        @editions[0].cap = cap
      }
    }
    :crash => {
      kill()
      start([])
    }
  }
}

fn Model.expect_registers(self, artist: TestClient) {
  for at, edition in @editions {
    shown = artist.get("/editions/{edition.id}")
    expect shown.int_at("cap") == edition.cap and shown.int_at("total") == @total(at)

    molds = artist.get("/editions/{edition.id}/molds")
    for i, mold in @molds.filter(mold => mold.edition == at) {
      expect molds.text_at("items.{i}.status") == mold.status
    }

    pieces = artist.get("/editions/{edition.id}/pieces")
    expected = @pieces.filter(piece => piece.edition == at)
    expect pieces.int_at("items.size") == expected.size
    for i, piece in expected {
      expect pieces.text_at("items.{i}.id") == piece.id
      expect pieces.json_at("items.{i}").contains(`"failure"`) == piece.is_destroyed
      if piece.number is some(number) { expect pieces.int_at("items.{i}.number") == number }
    }
  }
}

test "the server agrees with plain lists" (steps: Steps) {
  set_time_limit(2m)
  with_foundry(cap: 2, it => {
    second = add_edition(it.ann, 1)
    var model = Model {
      editions: [ModelEdition { id: it.edition, cap: 2 }, ModelEdition { id: second, cap: 1 }],
      molds: [
        ModelMold { id: it.mold, edition: 0 },
        ModelMold { id: add_mold(it.sam, it.edition), edition: 0 },
        ModelMold { id: add_mold(it.sam, second), edition: 1 },
      ],
    }

    for step in steps { model.take_step(it, step) }
    model.expect_registers(it.ann)
  })
}
