// The counting that shows why every change keeps every edition within its cap, and each part of a
// split edition within its own.
part of state

// Which of an edition's pieces a cap is on. The argument is the same for each.
type Scope = whole | one_part(Series)

spec fn State.counted(self, edition_id: Str, scope: Scope) -> SpecMap<Text, Piece> {
  match scope {
    :whole => @surviving(edition_id)
    :one_part(series) => @surviving_in(edition_id, series)
  }
}

spec fn State.is_within(self, edition_id: Str, scope: Scope) -> Bool {
  match scope {
    :whole => @is_within_cap(edition_id)
    :one_part(series) => @is_within_part(edition_id, series)
  }
}

// Each piece that survives a change is either as it was, under the same cap and split, or is in an
// edition and a part that are within their caps afterward.
spec fn survivors_fit(before: State, after: State) -> Bool {
  every id: Text {
    if after.pieces.row(id) is some(piece) and piece.failure is none {
      fits = after.is_within_cap(piece.edition)
        and after.is_within_part(piece.edition, series_of(piece.mark))
      if before.pieces.row(id) != piece {
        fits
      } else if before.editions.row(piece.edition) is some(was) {
        now = after.editions.row(piece.edition)
        (now?.cap == was.cap and now?.proof_cap == was.proof_cap) or fits
      }
    }
  }
}

proof fn subset_is_no_larger(subset: SpecMap<Text, Piece>, whole: SpecMap<Text, Piece>) {
  require every id: Text {
    if subset.has(id) { whole.has(id) }
  }

  claim subset.size() <= whole.size()
  decreases subset.size()

  if subset.keys().first() is some(id) {
    subset_is_no_larger(subset.without(id), whole.without(id))
  }
}

proof fn one_piece_adds_at_most_one(
  before: State,
  after: State,
  id: Str,
  edition_id: Str,
  scope: Scope,
) {
  require after.pieces.differs_only_at(before.pieces, id)
  claim after.counted(edition_id, scope).size() <= before.counted(edition_id, scope).size() + 1

  subset_is_no_larger(
    after.counted(edition_id, scope).without(id),
    before.counted(edition_id, scope),
  )
}

proof fn cap_is_kept(before: State, after: State, edition_id: Str, scope: Scope) {
  require survivors_fit(before, after)
  claim if before.is_within(edition_id, scope) { after.is_within(edition_id, scope) }

  spec was = before.counted(edition_id, scope)
  spec now = after.counted(edition_id, scope)
  if now.keys().first() is some(id) {
    prove now.has(id)
    if every other: Text {
      if now.has(other) { was.has(other) }
    } {
      subset_is_no_larger(now, was)
    }
  }
}

proof fn caps_are_kept(before: State, after: State) {
  require survivors_fit(before, after)
  claim if before.caps_hold() { after.caps_hold() } by {
    prove every id: Text { after.is_within_cap(id) } by { cap_is_kept(before, after, id, :whole) }
  }

  claim if before.parts_hold() { after.parts_hold() } by {
    prove every id: Text, series: Series { after.is_within_part(id, series) } by {
      cap_is_kept(before, after, id, :one_part(series))
    }
  }
}
