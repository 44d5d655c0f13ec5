// The terms that claims use, which are said of the rows alone. The rules and the changes both rely
// on the indexes, and would share a mistake in one. These don't, so a proof would notice it.
part of state

// An edition's casts and proofs, apart from the failures that are recorded as destroyed.
spec fn State.surviving(self, edition_id: Str) -> SpecMap<Text, Piece> {
  @pieces.contents().filter((_, piece) => piece.edition == edition_id and piece.failure is none)
}

spec fn State.numbers_are_unique(self) -> Bool {
  every one: Text, other: Text {
    if @pieces.row(one) is some(a) and @pieces.row(other) is some(b) {
      if a.edition == b.edition and a.mark is :numbered(_) and a.mark == b.mark { one == other }
    }
  }
}

spec fn State.has_report(self, mold_id: Str, status: ReportStatus) -> Bool {
  any id: Text {
    @reports.row(id) is some(report) and report.mold == mold_id and report.status() == status
  }
}

spec fn retired_molds_stay_unused(before: State, after: State) -> Bool {
  every report_id: Text, piece_id: Text {
    if before.reports.row(report_id) is some(report) and report.outcome is :confirmed(_) {
      if after.pieces.row(piece_id)?.mold == report.mold {
        before.pieces.row(piece_id)?.mold == report.mold
      }
    }
  }
}

pub proof fn new_state_is_valid() { claim State {}.numbers_are_unique() }
