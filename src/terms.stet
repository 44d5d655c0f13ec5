// The terms that claims use. The rules and the changes both rely on the indexes, and would share a
// mistake in one. The terms are said of the rows, so that a proof would notice it. The one
// exception is `has_open_number`, which takes a count from an index.
part of state

// ## Editions, pieces and reports

spec fn State.editions_of(self, artist_id: Str) -> SpecMap<Text, Edition> {
  @editions.contents().filter((_, edition) => edition.artist == artist_id)
}

spec fn has_caps(edition: Edition, caps: Caps) -> Bool {
  edition.cap == caps.cap and edition.proof_cap == caps.proof_cap
}

spec fn caps_asked(correction: Correction) -> Caps {
  match correction {
    :set(caps) => caps
    :remove_split(cap) => Caps { cap, proof_cap: none }
  }
}

// An edition's casts and proofs, apart from the failures that are recorded as destroyed.
spec fn State.surviving(self, edition_id: Str) -> SpecMap<Text, Piece> {
  @pieces.contents().filter((_, piece) => piece.edition == edition_id and piece.failure is none)
}

// An id that no edition has may have no pieces, since no cap would count them.
spec fn State.is_within_cap(self, edition_id: Str) -> Bool {
  edition = @editions.row(edition_id) else return @surviving(edition_id).size() == 0
  @surviving(edition_id).size() <= edition.cap
}

// This is kept apart from `Mark.series`, as `part_cap` is from `Caps.places`, so that a proof
// would notice a mistake in either.
spec fn series_of(mark: Mark) -> Series {
  match mark {
    :numbered(_) | :unmarked => :run
    :proof | :numbered_proof(_) => :proofs
  }
}

spec fn State.surviving_in(self, edition_id: Str, series: Series) -> SpecMap<Text, Piece> {
  @pieces.contents().filter((_, piece) => {
    piece.edition == edition_id and piece.failure is none and series_of(piece.mark) == series
  })
}

spec fn part_cap(cap: Int, proof_cap: Int, series: Series) -> Int {
  if series is :proofs { proof_cap } else { cap - proof_cap }
}

spec fn State.is_within_part(self, edition_id: Str, series: Series) -> Bool {
  edition = @editions.row(edition_id) else return @surviving_in(edition_id, series).size() == 0
  proof_cap = edition.proof_cap else return true
  @surviving_in(edition_id, series).size() <= part_cap(edition.cap, proof_cap, series)
}

// The number that a mark takes from this series, if any.
spec fn number_in(series: Series, mark: Mark) -> Int? {
  match (series, mark) {
    (:run, :numbered(number)) | (:proofs, :numbered_proof(number)) => number
    else => none
  }
}

spec fn State.has_issued(self, edition_id: Str, series: Series, number: Int) -> Bool {
  any id: Text {
    @pieces.row(id) is some(piece)
      and piece.edition == edition_id
      and number_in(series, piece.mark) == number
  }
}

spec fn State.failed_through(
  self,
  edition_id: Str,
  series: Series,
  last: Int,
) -> SpecMap<Text, Piece> {
  @pieces.contents().filter((_, piece) => {
    piece.edition == edition_id
      and piece.failure is not none
      and number_in(series, piece.mark) is some(number)
      and number <= last
  })
}

spec fn State.has_report(self, mold_id: Str, status: ReportStatus) -> Bool {
  any id: Text {
    @reports.row(id) is some(report) and report.mold == mold_id and report.status() == status
  }
}

// ## Who may see what

spec fn State.works_as(self, person_id: Str, role: Role) -> Bool {
  @people.row(person_id) is some(person) and person.roles.has(role)
}

spec fn State.may_review(self, person_id: Str, edition_id: Str) -> Bool {
  edition = @editions.row(edition_id) else return false
  @works_as(person_id, :staff) or (@works_as(person_id, :artist) and edition.artist == person_id)
}

pub spec fn State.is_artist_of(self, edition_id: Str, person_id: Str, name: Str) -> Bool {
  @editions.row(edition_id)?.artist == person_id and @people.row(person_id)?.name == name
}

// ## When each change is allowed

spec fn State.is_in_use(self, mold_id: Str) -> Bool {
  is_destroyed = @has_report(mold_id, :pending) or @has_report(mold_id, :confirmed)
  @molds.row(mold_id) is not none and not is_destroyed
}

spec fn State.is_name_taken(self, name: Str) -> Bool {
  any id: Text {
    @people.row(id) is some(person) and visible.name_key(person.name) == visible.name_key(name)
  }
}

spec fn State.may_add_edition(self, person_id: Str) -> Bool {
  @works_as(person_id, :artist) and @editions_of(person_id).size() < 10_000
}

// Whether these caps have a split that an edition may be given once its casting has begun.
spec fn State.may_split(self, edition_id: Str, edition: Edition, caps: Caps) -> Bool {
  proof_cap = caps.proof_cap else return edition.proof_cap is none
  every series: Series {
    places = part_cap(caps.cap, proof_cap, series)
    @surviving_in(edition_id, series).size() <= places
      and if edition.proof_cap is some(had) { places <= part_cap(edition.cap, had, series) }
  }
}

spec fn State.may_correct_cap(
  self,
  person_id: Str,
  edition_id: Str,
  correction: Correction,
) -> Bool {
  edition = @editions.row(edition_id) else return false
  caps = caps_asked(correction)
  is_uncast = every id: Text { @pieces.row(id)?.edition != edition_id }
  drops_split = edition.proof_cap is not none and caps.proof_cap is none
  may_lower = @surviving(edition_id).size() <= caps.cap <= edition.cap
    and @may_split(edition_id, edition, caps)
    and edition.cap_lowerings.size < 10
  @works_as(person_id, :artist)
    and edition.artist == person_id
    and (is_uncast or has_caps(edition, caps) or may_lower)
    and (correction is :remove_split(_) or not drops_split)
}

spec fn State.is_label_taken(self, edition_id: Str, label: Str) -> Bool {
  any id: Text {
    @molds.row(id) is some(mold)
      and mold.edition == edition_id
      and visible.name_key(mold.label) == visible.name_key(label)
  }
}

spec fn State.may_add_mold(self, person_id: Str, edition_id: Str, label: Str) -> Bool {
  @works_as(person_id, :staff)
    and @editions.row(edition_id) is not none
    and not @is_label_taken(edition_id, label)
}

// Whether one more piece with this mark fits under the edition's cap, and under its part's.
spec fn State.has_place(self, edition_id: Str, edition: Edition, mark: Mark) -> Bool {
  series = series_of(mark)
  @surviving(edition_id).size() + 1 <= edition.cap
    and if edition.proof_cap is some(proof_cap) {
      @surviving_in(edition_id, series).size() + 1 <= part_cap(edition.cap, proof_cap, series)
    }
}

// Whether this mark's number, if it has one, is no higher than its part's open numbers.
spec fn State.has_open_number(self, edition_id: Str, edition: Edition, mark: Mark) -> Bool {
  series = series_of(mark)
  proof_cap = edition.proof_cap else return true
  number = number_in(series, mark) else return true

  // A proof can't follow this count in an index, so it's tested against `failed_through`.
  failures = @failures_through(edition_id, series, number)
  number <= part_cap(edition.cap, proof_cap, series) + failures
}

spec fn State.may_record(self, person_id: Str, casting: Casting) -> Bool {
  mold = @molds.row(casting.mold) else return false
  edition = @editions.row(mold.edition) else return false
  is_repeat = match casting.mark {
    :numbered(number) => @has_issued(mold.edition, :run, number)
    :numbered_proof(number) => @has_issued(mold.edition, :proofs, number)
    :proof | :unmarked => false
  }

  fits = @has_place(mold.edition, edition, casting.mark)
    and @has_open_number(mold.edition, edition, casting.mark)
  @works_as(person_id, :staff)
    and @is_in_use(casting.mold)
    and not is_repeat
    and (casting.failure is not none or fits)
}

spec fn State.may_record_failure(self, person_id: Str, piece_id: Str) -> Bool {
  piece = @pieces.row(piece_id) else return false
  @works_as(person_id, :staff) and piece.failure is none
}

spec fn State.may_reinstate(self, person_id: Str, piece_id: Str) -> Bool {
  piece = @pieces.row(piece_id) else return false
  edition = @editions.row(piece.edition) else return false
  @works_as(person_id, :staff)
    and piece.failure is not none
    and piece.mark is not :unmarked
    and piece.reinstatements.size < 3
    and @has_place(piece.edition, edition, piece.mark)
}

spec fn State.may_report(self, person_id: Str, mold_id: Str) -> Bool {
  @works_as(person_id, :staff) and @is_in_use(mold_id)
}

spec fn State.may_confirm(self, person_id: Str, report_id: Str) -> Bool {
  report = @reports.row(report_id) else return false
  @works_as(person_id, :witness)
    and report.outcome is :pending
    and report.account.signed.by != person_id
}

spec fn State.may_withdraw(self, person_id: Str, report_id: Str) -> Bool {
  report = @reports.row(report_id) else return false
  @works_as(person_id, :staff) and report.outcome is :pending
}

// ## What's true of every state

spec fn State.numbers_are_unique(self) -> Bool {
  every one: Text, other: Text {
    if @pieces.row(one) is some(a) and @pieces.row(other) is some(b) {
      if a.edition == b.edition and a.mark == b.mark {
        one == other or a.mark is :proof | :unmarked
      }
    }
  }
}

spec fn State.caps_hold(self) -> Bool {
  every edition_id: Text { @is_within_cap(edition_id) }
}

spec fn State.parts_hold(self) -> Bool {
  every edition_id: Text, series: Series { @is_within_part(edition_id, series) }
}

spec fn State.retirements_are_witnessed(self) -> Bool {
  every id: Text {
    if @reports.row(id) is some(report) and report.outcome is :confirmed(evidence) {
      evidence.signed.by != report.account.signed.by
    }
  }
}

// So withdrawing a report does put its mold back in use, and no mold is retired twice.
spec fn State.one_report_stands_per_mold(self) -> Bool {
  every one: Text, other: Text {
    if @reports.row(one) is some(a) and @reports.row(other) is some(b) and a.mold == b.mold {
      one == other or a.outcome is :withdrawn(_) or b.outcome is :withdrawn(_)
    }
  }
}

// So a piece counts against the cap of the edition that it was cast for, and a report shows an
// artist no other's mold.
spec fn State.rows_belong_to_their_editions(self) -> Bool {
  every id: Text {
    (if @molds.row(id) is some(mold) { @editions.row(mold.edition) is not none })
      and (if @pieces.row(id) is some(piece) { @molds.row(piece.mold)?.edition == piece.edition })
      and (if @reports.row(id) is some(report) {
        @molds.row(report.mold)?.edition == report.edition
      })
  }
}

spec fn State.is_enrolled(self, person_id: Str) -> Bool { @people.row(person_id) is not none }

spec fn State.entries_name_enrolled_people(self) -> Bool {
  every id: Text {
    (if @editions.row(id) is some(edition) { @is_enrolled(edition.artist) })
      and (if @editions.row(id) is some(edition) {
        every lowering in edition.cap_lowerings { @is_enrolled(lowering.recorded.by) }
      })
      and (if @molds.row(id) is some(mold) { @is_enrolled(mold.recorded.by) })
      and (if @pieces.row(id) is some(piece) { @is_enrolled(piece.recorded.by) })
      and (if @pieces.row(id)?.failure is some(failure) { @is_enrolled(failure.signed.by) })
      and (if @pieces.row(id) is some(piece) {
        every undone in piece.reinstatements {
          @is_enrolled(undone.failure.signed.by) and @is_enrolled(undone.reason.signed.by)
        }
      })
      and (if @reports.row(id) is some(report) { @is_enrolled(report.account.signed.by) })
      and (if @reports.row(id)?.outcome is some(:confirmed(closing) | :withdrawn(closing)) {
        @is_enrolled(closing.signed.by)
      })
  }
}

pub proof fn new_state_is_valid() {
  claim State {}.numbers_are_unique()
  claim State {}.caps_hold()
  claim State {}.parts_hold()
  claim State {}.retirements_are_witnessed()
  claim State {}.one_report_stands_per_mold()
  claim State {}.rows_belong_to_their_editions()
  claim State {}.entries_name_enrolled_people()
}

// ## What's true of every change

spec fn retired_molds_stay_unused(before: State, after: State) -> Bool {
  every report_id: Text, piece_id: Text {
    if before.reports.row(report_id) is some(report) and report.outcome is :confirmed(_) {
      if after.pieces.row(piece_id)?.mold == report.mold {
        before.pieces.row(piece_id)?.mold == report.mold
      }
    }
  }
}

// So a retired mold can't come back as a new one, even in a register whose saved molds share
// labels.
spec fn new_molds_have_their_own_labels(before: State, after: State) -> Bool {
  every one: Text, other: Text {
    if before.molds.row(one) is none and after.molds.row(one) is some(a) {
      if after.molds.row(other) is some(b) and a.edition == b.edition {
        one == other or visible.name_key(a.label) != visible.name_key(b.label)
      }
    }
  }
}

// So nobody's cast is diluted.
spec fn caps_over_pieces_never_rise(before: State, after: State) -> Bool {
  every id: Text {
    if before.pieces.row(id) is some(piece) and before.editions.row(piece.edition) is some(was) {
      after.editions.row(piece.edition) is some(now) and now.cap <= was.cap
    }
  }
}

spec fn shows_cap(edition: Edition, cap: Int) -> Bool {
  edition.cap == cap or any lowering in edition.cap_lowerings { lowering.from == cap }
}

// So whoever has a piece can still find the cap that it was cast under.
spec fn caps_over_pieces_stay_shown(before: State, after: State) -> Bool {
  every id: Text, cap: Int {
    if before.pieces.row(id) is some(piece) and before.editions.row(piece.edition) is some(was) {
      if shows_cap(was, cap) {
        after.editions.row(piece.edition) is some(now) and shows_cap(now, cap)
      }
    }
  }
}

// So an edition that was sold as 8 casts and 4 proofs never has room for a ninth cast or a fifth
// proof.
spec fn parts_over_pieces_never_grow(before: State, after: State) -> Bool {
  every id: Text {
    if before.pieces.row(id) is some(piece) and before.editions.row(piece.edition) is some(was) {
      if was.proof_cap is some(had) {
        after.editions.row(piece.edition) is some(now)
          and now.proof_cap is some(has)
          and every series: Series {
            part_cap(now.cap, has, series) <= part_cap(was.cap, had, series)
          }
      }
    }
  }
}

// So no artist loses a contract's split without meaning to. A rule can't see what was asked, so the
// one edit that changes an edition claims this.
spec fn splits_go_only_when_asked(
  before: State,
  after: State,
  person_id: Str,
  correction: Correction,
) -> Bool {
  every id: Text, piece_id: Text {
    if before.editions.row(id) is some(was) and was.proof_cap is not none {
      after.editions.row(id)?.proof_cap is not none
        or (correction is :remove_split(_)
          and was.artist == person_id
          and before.pieces.row(piece_id)?.edition != id)
    }
  }
}

spec fn shows_split(edition: Edition, cap: Int, proof_cap: Int) -> Bool {
  (edition.cap == cap and edition.proof_cap == proof_cap) or any lowering in edition.cap_lowerings {
    lowering.from == cap and lowering.proof_cap_from == proof_cap
  }
}

// So whoever has a piece can still find the split that it was cast under.
spec fn splits_over_pieces_stay_shown(before: State, after: State) -> Bool {
  every id: Text, cap: Int, proof_cap: Int {
    if before.pieces.row(id) is some(piece) and before.editions.row(piece.edition) is some(was) {
      if shows_split(was, cap, proof_cap) {
        after.editions.row(piece.edition) is some(now) and shows_split(now, cap, proof_cap)
      }
    }
  }
}

spec fn shows_failure(piece: Piece, failure: Statement) -> Bool {
  piece.failure == failure or any undone in piece.reinstatements { undone.failure == failure }
}

// So nobody can hide that a piece was once said to be destroyed, or who said so and when.
spec fn failures_stay_shown(before: State, after: State) -> Bool {
  every id: Text, failure: Statement {
    if before.pieces.row(id) is some(was) and shows_failure(was, failure) {
      after.pieces.row(id) is some(now) and shows_failure(now, failure)
    }
  }
}

// So a piece that was written off can't come back without one of the staff answering for it.
spec fn only_staff_bring_pieces_back(before: State, after: State, person_id: Str) -> Bool {
  every id: Text {
    if before.pieces.row(id)?.failure is some(failure) and after.pieces.row(id) is some(now) {
      now.failure == failure
        or (before.works_as(person_id, :staff)
          and now.reinstatements.last() is some(latest)
          and latest.failure == failure
          and latest.reason.signed.by == person_id)
    }
  }
}
