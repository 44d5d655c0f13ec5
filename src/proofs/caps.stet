// The counting that shows why every change keeps every edition within its cap, and each part of a
// split edition within its own.
part of state

// Each piece that survives a change is either as it was, under the same cap, or is in an edition
// that's within its cap afterward.
spec fn survivors_fit(before: State, after: State) -> Bool {
  every id: Text {
    if after.pieces.row(id) is some(piece) and piece.failure is none {
      if before.pieces.row(id) != piece {
        after.is_within_cap(piece.edition)
      } else if before.editions.row(piece.edition) is some(edition) {
        after.editions.row(piece.edition)?.cap == edition.cap or after.is_within_cap(piece.edition)
      }
    }
  }
}

proof fn subset_is_no_larger(subset: SpecMap<Text, Piece>, whole: SpecMap<Text, Piece>) {
  require every id: Text {
    if subset.has(id) { whole.has(id) }
  }

  claim subset.size() <= whole.size()
  decreases subset.size()

  if subset.keys().first() is some(id) {
    subset_is_no_larger(subset.without(id), whole.without(id))
  }
}

proof fn one_piece_adds_at_most_one(before: State, after: State, id: Str, edition_id: Str) {
  require after.pieces.differs_only_at(before.pieces, id)
  claim after.surviving(edition_id).size() <= before.surviving(edition_id).size() + 1

  subset_is_no_larger(after.surviving(edition_id).without(id), before.surviving(edition_id))
}

proof fn cap_is_kept(before: State, after: State, edition_id: Str) {
  require survivors_fit(before, after), before.is_within_cap(edition_id)
  claim after.is_within_cap(edition_id)

  spec was = before.surviving(edition_id)
  spec now = after.surviving(edition_id)
  if now.keys().first() is some(id) {
    prove now.has(id)
    if every other: Text {
      if now.has(other) { was.has(other) }
    } {
      subset_is_no_larger(now, was)
    }
  }
}

proof fn caps_are_kept(before: State, after: State) {
  require survivors_fit(before, after)
  claim if before.caps_hold() { after.caps_hold() } by {
    prove every id: Text { after.is_within_cap(id) } by { cap_is_kept(before, after, id) }
  }
}

// ## Parts

// Each piece that survives a change is either as it was, under the same split, or is in a part
// that's within its cap afterward.
spec fn survivors_fit_their_parts(before: State, after: State) -> Bool {
  every id: Text {
    if after.pieces.row(id) is some(piece) and piece.failure is none {
      fits = after.is_within_part(piece.edition, piece.mark.series())
      if before.pieces.row(id) != piece {
        fits
      } else if before.editions.row(piece.edition) is some(was) {
        now = after.editions.row(piece.edition)
        (now?.cap == was.cap and now?.proof_cap == was.proof_cap) or fits
      }
    }
  }
}

proof fn one_piece_adds_at_most_one_to_a_part(
  before: State,
  after: State,
  id: Str,
  edition_id: Str,
  series: Series,
) {
  require after.pieces.differs_only_at(before.pieces, id)
  claim after.surviving_in(edition_id, series).size()
    <= before.surviving_in(edition_id, series).size() + 1

  subset_is_no_larger(
    after.surviving_in(edition_id, series).without(id),
    before.surviving_in(edition_id, series),
  )
}

proof fn part_is_kept(before: State, after: State, edition_id: Str, series: Series) {
  require survivors_fit_their_parts(before, after), before.is_within_part(edition_id, series)
  claim after.is_within_part(edition_id, series)

  spec was = before.surviving_in(edition_id, series)
  spec now = after.surviving_in(edition_id, series)
  if now.keys().first() is some(id) {
    prove now.has(id)
    if every other: Text {
      if now.has(other) { was.has(other) }
    } {
      subset_is_no_larger(now, was)
    }
  }
}

proof fn parts_are_kept(before: State, after: State) {
  require survivors_fit_their_parts(before, after)
  claim if before.parts_hold() { after.parts_hold() } by {
    prove every id: Text, series: Series { after.is_within_part(id, series) } by {
      part_is_kept(before, after, id, series)
    }
  }
}
