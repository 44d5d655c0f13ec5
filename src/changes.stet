// Every edit that can be made to the State. Each is made for `tx.user_id`, which a route can't set.
//
// The rules would all hold if every edit were refused, or saved something other than what was
// asked. So each edit claims exactly when it's accepted, what it saves, and that it leaves every
// other row and table alone.
part of state

fn sign(tx: Tx) -> Signature { Signature { by: tx.user_id, at: tx.now } }

fn statement(tx: Tx, text: VisibleWords) -> Statement { Statement { text, signed: sign(tx) } }

// ## People

pub fn State.enroll(
  edit self,
  tx: Tx,
  id: Str,
  name: VisibleName,
  roles: [Role],
  token_hash: Str,
) -> Person {
  claim succeeds == (tx.role == registrar_rank and not (old self).is_name_taken(name))
  claim @people.differs_only_at(old @people, id)
  claim identical(self, State { ..old self, people: @people })
  claim if succeeds { @people.row(id) == result and result.name == name }
  claim if succeeds { result.roles == roles and result.token_hash == token_hash }

  require_registrar(tx)
  if @people_named(name) > 0 {
    fail error.conflict("Someone of that name is already enrolled.", code: "name_taken")
  }

  person = Person { name, roles, token_hash }
  @people.insert(id, person)
  person
}

pub fn State.set_roles(edit self, tx: Tx, id: Str, roles: [Role]) -> Person {
  claim succeeds == (tx.role == registrar_rank and (old @people).row(id) is not none)
  claim @people.differs_only_at(old @people, id)
  claim identical(self, State { ..old self, people: @people })
  claim if succeeds { @people.row(id) == result and result.roles == roles }
  claim @people.row(id)?.token_hash == (old @people).row(id)?.token_hash

  require_registrar(tx)
  person = Person { ..error.found(@people.get(id)), roles }
  @people.put(id, person)
  person
}

// The person's earlier token stops working.
pub fn State.set_token(edit self, tx: Tx, id: Str, token_hash: Text?) -> Person {
  claim succeeds == (tx.role == registrar_rank and (old @people).row(id) is not none)
  claim @people.differs_only_at(old @people, id)
  claim identical(self, State { ..old self, people: @people })
  claim @people.row(id)?.roles == (old @people).row(id)?.roles
  claim if succeeds {
    @people.row(id) == result and result.token_hash == token_hash
  }

  require_registrar(tx)
  person = Person { ..error.found(@people.get(id)), token_hash }
  @people.put(id, person)
  person
}

// ## Editions

// Editions are the only rows that an artist adds, so this bounds their share of the tables.
pub const max_editions_per_artist = 10_000

pub fn State.add_edition(edit self, tx: Tx, id: Str, title: VisibleName, caps: Caps) -> Edition {
  claim succeeds == (old self).may_add_edition(tx.user_id)
  claim @editions.differs_only_at(old @editions, id)
  claim identical(self, State { ..old self, editions: @editions })
  claim if succeeds { @editions.row(id) == result and result.title == title }
  claim if succeeds { has_caps(result, caps) }

  @require_role(tx.user_id, :artist)
  if @edition_count(tx.user_id) >= max_editions_per_artist {
    fail error.conflict("You have too many editions.", code: "too_many_editions")
  }

  edition = Edition.new(title, tx.user_id, tx.now, caps)
  @editions.insert(id, edition)
  edition
}

pub fn State.correct_cap(edit self, tx: Tx, id: Str, correction: Correction) -> Edition {
  claim succeeds == (old self).may_correct_cap(tx.user_id, id, correction)
  claim splits_go_only_when_asked(old self, self, tx.user_id, correction)
  claim @editions.differs_only_at(old @editions, id)
  claim identical(self, State { ..old self, editions: @editions })
  claim if succeeds { @editions.row(id) == result }
  claim if succeeds { has_caps(result, caps_asked(correction)) }

  @require_role(tx.user_id, :artist)
  edition = @reviewable_edition(tx.user_id, id)
  if edition.artist != tx.user_id {
    fail error.forbidden("Only an edition's artist may set its cap.", code: "not_its_artist")
  }

  if @has_pieces(id) {
    @lower_after_casting(tx, id, edition, correction.caps())
  } else {
    @correct_before_casting(id, edition, correction)
  }
}

// Any cap and split may be set, and the earlier ones aren't kept.
fn State.correct_before_casting(
  edit self,
  id: Str,
  take edition: Edition,
  correction: Correction,
) -> Edition {
  if correction is :set(caps) { require_split_kept(edition, caps) }
  corrected = edition.with_caps(correction.caps())
  @editions.put(id, corrected)
  corrected
}

// The cap and the split can only come down, and each change is listed. It's too late to remove a
// split, so it makes no difference whether the artist asked to.
fn State.lower_after_casting(
  edit self,
  tx: Tx,
  id: Str,
  take edition: Edition,
  caps: Caps,
) -> Edition {
  if caps == edition.caps() { return edition }
  @require_lowering(id, edition, caps)

  lowering = Lowering.new(edition.caps(), caps, sign(tx))
  var lowered = edition.with_caps(caps)
  lowered.cap_lowerings.push(lowering)
  @editions.put(id, lowered)
  lowered
}

fn require_split_kept(edition: Edition, caps: Caps) {
  if edition.proof_cap is not none and caps.proof_cap is none {
    fail error.conflict("The edition is split, so give its proof_cap.", code: "split_needed")
  }
}

const max_lowerings = 10

// Fails unless an edition whose casting has begun may come down to these caps, which aren't its
// own. Clients are told the order of these refusals.
fn State.require_lowering(self, id: Str, edition: Edition, caps: Caps) {
  require_split_kept(edition, caps)

  if caps.cap > edition.cap {
    fail error.conflict("The cap can't be raised, since casting has begun.", code: "cap_fixed")
  }

  for series in Series.all {
    if edition.caps().places(series) is some(was)
        and caps.places(series) is some(now)
        and now > was {
      fail error.conflict("The {series} can't grow, since casting has begun.", code: "cap_fixed")
    }
  }

  total = @total(id)
  if caps.cap < total {
    fail error.conflict("The edition already has a total of {total}.", code: "cap_below_total")
  }

  for series in Series.all {
    part_total = @total_in(id, series)
    if caps.places(series) is some(places) and places < part_total {
      fail error.conflict(
        "The total of the {series} is already {part_total}.",
        code: "cap_below_total",
      )
    }
  }

  if edition.cap_lowerings.size >= max_lowerings {
    fail error.conflict(
      "The cap has been lowered {max_lowerings} times.",
      code: "too_many_lowerings",
    )
  }
}

// ## Molds

pub fn State.add_mold(edit self, tx: Tx, id: Str, edition_id: Str, label: VisibleName) -> Mold {
  claim succeeds == (old self).may_add_mold(tx.user_id, edition_id, label)
  claim @molds.differs_only_at(old @molds, id)
  claim identical(self, State { ..old self, molds: @molds })
  claim if succeeds {
    @molds.row(id) == result and result.edition == edition_id and result.label == label
  }

  @require_role(tx.user_id, :staff)
  if not @editions.has(edition_id) { fail error.not_found() }
  if @molds_labeled(edition_id, label) > 0 {
    fail error.conflict("The edition already has a mold with that label.", code: "label_taken")
  }

  mold = Mold { edition: edition_id, label, recorded: sign(tx) }
  @molds.insert(id, mold)
  mold
}

fn State.mold_in_use(self, id: Str) -> Mold {
  mold = error.found(@molds.get(id))
  match @mold_status(id) {
    :in_use => mold
    :reported_destroyed =>
      fail error.conflict("That mold is reported destroyed.", code: "mold_reported_destroyed")
    :retired => fail error.conflict("That mold is retired.", code: "mold_retired")
  }
}

// ## Pieces

// Fails unless one more piece in this series fits under the edition's cap, and under its part's.
fn State.require_place(self, edition_id: Str, edition: Edition, series: Series) {
  if @total(edition_id) >= edition.cap {
    fail error.conflict("The edition has reached its cap of {edition.cap}.", code: "cap_reached")
  }

  if edition.caps().places(series) is some(places) and @total_in(edition_id, series) >= places {
    fail match series {
      :run => error.conflict("The run has reached its cap of {places}.", code: "run_full")
      :proofs =>
        error.conflict("The proofs have reached their cap of {places}.", code: "proofs_full")
    }
  }
}

// Fails if the edition is split, and this mark's number is above its part's open numbers.
//
// The number must never have been issued. No failure bore it then, so `unfailed_through` is its
// rank among the unfailed numbers, and `highest_open` is the one whose rank is `places`. So the two
// agree, and deciding by rank spares an accepted piece the search.
fn State.require_open_number(self, edition_id: Str, edition: Edition, mark: Mark) {
  series = mark.series()
  if edition.caps().places(series) is some(places)
      and mark.number() is some(number)
      and @unfailed_through(edition_id, series, number) > places {
    highest = @highest_open(edition_id, series, places)
    fail error.conflict("The highest open number is {highest}.", code: "number_too_high")
  }
}

pub fn State.record_piece(edit self, tx: Tx, id: Str, casting: Casting) -> Piece {
  claim succeeds == (old self).may_record(tx.user_id, casting)
  claim @pieces.differs_only_at(old @pieces, id)
  claim identical(self, State { ..old self, pieces: @pieces })
  claim if succeeds {
    @pieces.row(id) == result and result.mold == casting.mold and result.mark == casting.mark
  }

  claim if succeeds {
    result.note == casting.note and result.failure?.text == casting.failure
  }

  claim if succeeds and casting.failure is none { @is_within_cap(result.edition) }
  claim if succeeds and casting.failure is none {
    @is_within_part(result.edition, casting.mark.series())
  }

  @require_role(tx.user_id, :staff)
  mold = @mold_in_use(casting.mold)
  edition = @editions.get(mold.edition) else panic("every mold has an edition")
  series = casting.mark.series()
  if casting.mark.number() is some(number) and @times_issued(mold.edition, series, number) > 0 {
    fail error.conflict("Number {number} has already been issued.", code: "number_taken")
  }

  if casting.failure is none {
    @require_place(mold.edition, edition, series)
    @require_open_number(mold.edition, edition, casting.mark)
  }

  piece = Piece {
    edition: mold.edition,
    mold: casting.mold,
    mark: casting.mark,
    note: casting.note,
    recorded: sign(tx),
    failure: casting.failure.map(reason => statement(tx, reason)),
  }

  @pieces.insert(id, piece)
  proof one_piece_adds_at_most_one(old self, self, id, piece.edition, :whole)
  proof one_piece_adds_at_most_one(old self, self, id, piece.edition, :one_part(series))
  piece
}

// Records that a cast or a proof turned out to have failed, and was destroyed. That frees its place
// under the cap, but not its number.
pub fn State.record_failure(edit self, tx: Tx, id: Str, reason: VisibleWords) -> Piece {
  claim succeeds == (old self).may_record_failure(tx.user_id, id)
  claim @pieces.differs_only_at(old @pieces, id)
  claim identical(self, State { ..old self, pieces: @pieces })
  claim if succeeds { @pieces.row(id) == result and result.failure?.text == reason }

  @require_role(tx.user_id, :staff)
  var piece = error.found(@pieces.get(id))
  if piece.failure is not none {
    fail error.conflict("That piece is already recorded as destroyed.", code: "already_destroyed")
  }

  piece.failure = statement(tx, reason)
  @pieces.put(id, piece)
  piece
}

const max_reinstatements = 3

// Undoes a failure that was recorded by mistake. The piece needs a place under the cap again, since
// its own may have been filled or given up. It keeps its number, however high that is.
pub fn State.reinstate(edit self, tx: Tx, id: Str, reason: VisibleWords) -> Piece {
  claim succeeds == (old self).may_reinstate(tx.user_id, id)
  claim @pieces.differs_only_at(old @pieces, id)
  claim identical(self, State { ..old self, pieces: @pieces })
  claim if succeeds { @pieces.row(id) == result and result.failure is none }
  claim if succeeds { result.reinstatements.last()?.reason.text == reason }
  claim if succeeds { @is_within_cap(result.edition) }
  claim if succeeds { @is_within_part(result.edition, result.mark.series()) }

  @require_role(tx.user_id, :staff)
  var piece = error.found(@pieces.get(id))
  failure = piece.failure
    else fail error.conflict("That piece isn't recorded as destroyed.", code: "not_destroyed")

  if piece.mark is :unmarked {
    fail error.conflict("That piece failed before it was stamped.", code: "unmarked_piece")
  }

  if piece.reinstatements.size >= max_reinstatements {
    fail error.conflict(
      "That piece has been reinstated {max_reinstatements} times.",
      code: "too_many_reinstatements",
    )
  }

  edition = @editions.get(piece.edition) else panic("every piece has an edition")
  series = piece.mark.series()
  @require_place(piece.edition, edition, series)

  piece.reinstatements.push(Reinstatement { failure, reason: statement(tx, reason) })
  piece.failure = none
  @pieces.put(id, piece)
  proof one_piece_adds_at_most_one(old self, self, id, piece.edition, :whole)
  proof one_piece_adds_at_most_one(old self, self, id, piece.edition, :one_part(series))
  piece
}

// ## Reports

pub fn State.report_destruction(
  edit self,
  tx: Tx,
  id: Str,
  mold_id: Str,
  account: VisibleWords,
) -> Report {
  claim succeeds == (old self).may_report(tx.user_id, mold_id)
  claim @reports.differs_only_at(old @reports, id)
  claim identical(self, State { ..old self, reports: @reports })
  claim if succeeds { @reports.row(id) == result and result.mold == mold_id }
  claim if succeeds {
    result.account.text == account and result.outcome is :pending
  }

  @require_role(tx.user_id, :staff)
  edition = @mold_in_use(mold_id).edition
  report = Report { edition, mold: mold_id, account: statement(tx, account), outcome: :pending }
  @reports.insert(id, report)
  report
}

fn State.pending_report(self, id: Str) -> Report {
  report = error.found(@reports.get(id))
  if report.outcome is not :pending {
    fail error.conflict("That report is already {report.status()}.", code: "report_closed")
  }

  report
}

// This retires the report's mold.
pub fn State.confirm_destruction(edit self, tx: Tx, id: Str, evidence: VisibleWords) -> Report {
  claim succeeds == (old self).may_confirm(tx.user_id, id)
  claim @reports.differs_only_at(old @reports, id)
  claim identical(self, State { ..old self, reports: @reports })
  claim if succeeds {
    @reports.row(id) == result and result.outcome is :confirmed(saved) and saved.text == evidence
  }

  @require_role(tx.user_id, :witness)
  var report = @pending_report(id)
  if report.account.signed.by == tx.user_id {
    fail error.forbidden("Someone else has to confirm your report.", code: "own_report")
  }

  report.outcome = :confirmed(statement(tx, evidence))
  @reports.put(id, report)
  report
}

// This puts the report's mold back in use. Any of the staff may, since its reporter may have left.
pub fn State.withdraw_report(edit self, tx: Tx, id: Str, reason: VisibleWords) -> Report {
  claim succeeds == (old self).may_withdraw(tx.user_id, id)
  claim @reports.differs_only_at(old @reports, id)
  claim identical(self, State { ..old self, reports: @reports })
  claim if succeeds {
    @reports.row(id) == result and result.outcome is :withdrawn(saved) and saved.text == reason
  }

  @require_role(tx.user_id, :staff)
  report = Report { ..@pending_report(id), outcome: :withdrawn(statement(tx, reason)) }
  @reports.put(id, report)
  report
}
