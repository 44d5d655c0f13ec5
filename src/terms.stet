// The terms that claims use, which are said of the rows alone. The rules and the changes both rely
// on the indexes, and would share a mistake in one. These don't, so a proof would notice it.
part of state

// An edition's casts and proofs, apart from the failures that are recorded as destroyed.
spec fn State.surviving(self, edition_id: Str) -> SpecMap<Text, Piece> {
  @pieces.contents().filter((_, piece) => piece.edition == edition_id and piece.failure is none)
}

// An id that no edition has may have no pieces, since no cap would count them.
spec fn State.is_within_cap(self, edition_id: Str) -> Bool {
  edition = @editions.row(edition_id) else return @surviving(edition_id).size() == 0
  @surviving(edition_id).size() <= edition.cap
}

spec fn State.caps_hold(self) -> Bool {
  every edition_id: Text { @is_within_cap(edition_id) }
}

spec fn State.has_issued(self, edition_id: Str, number: Int) -> Bool {
  any id: Text {
    @pieces.row(id) is some(piece)
      and piece.edition == edition_id
      and piece.mark is :numbered(borne)
      and borne == number
  }
}

spec fn State.numbers_are_unique(self) -> Bool {
  every one: Text, other: Text {
    if @pieces.row(one) is some(a) and @pieces.row(other) is some(b) {
      if a.edition == b.edition and a.mark is :numbered(_) and a.mark == b.mark { one == other }
    }
  }
}

spec fn State.has_report(self, mold_id: Str, status: ReportStatus) -> Bool {
  any id: Text {
    @reports.row(id) is some(report) and report.mold == mold_id and report.status() == status
  }
}

spec fn State.may_record(self, person_id: Str, casting: Casting) -> Bool {
  person = @people.row(person_id) else return false
  mold = @molds.row(casting.mold) else return false
  edition = @editions.row(mold.edition) else return false
  is_destroyed = @has_report(casting.mold, :pending) or @has_report(casting.mold, :confirmed)
  is_repeat = casting.mark is :numbered(number) and @has_issued(mold.edition, number)
  fits = casting.failure is not none or @surviving(mold.edition).size() + 1 <= edition.cap
  person.roles.has(:staff) and not is_destroyed and not is_repeat and fits
}

spec fn State.may_confirm(self, person_id: Str, report_id: Str) -> Bool {
  person = @people.row(person_id) else return false
  report = @reports.row(report_id) else return false
  person.roles.has(:witness)
    and report.outcome is :pending
    and report.account.signed.by != person_id
}

spec fn retired_molds_stay_unused(before: State, after: State) -> Bool {
  every report_id: Text, piece_id: Text {
    if before.reports.row(report_id) is some(report) and report.outcome is :confirmed(_) {
      if after.pieces.row(piece_id)?.mold == report.mold {
        before.pieces.row(piece_id)?.mold == report.mold
      }
    }
  }
}

pub proof fn new_state_is_valid() {
  claim State {}.numbers_are_unique()
  claim State {}.caps_hold()
}
