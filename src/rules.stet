// What every change has to obey, whichever route made it. Each rule is proved of every route, and
// is also tested before a change is saved. rules.tests breaks each one on purpose.
part of state

pub State is saved_state.Stored {
  fn rules(before: State, after: State, edit tx: Tx) {
    // A new table won't compile until it's listed here.
    State { people, editions, molds, pieces, reports } = after

    // ## People
    by_registrar = people.all_changes(before.people, (_, _, _) => tx.role == registrar_rank)
    kept_by_registrar = tx.keeps_rule("only the registrar changes people", by_registrar)
    proved require kept_by_registrar

    names_stay =
      people.all_changes(before.people, (_, was, now) => was is none or was?.name == now?.name)
    kept_names_stay = tx.keeps_rule("nobody is removed or renamed", names_stay)
    proved require kept_names_stay

    names_unique = people.all_changes(before.people, (_, was, now) => match (was, now) {
      (none, some(person)) => after.people_named(person.name) == 1
      else => true
    })

    kept_names_unique = tx.keeps_rule("nobody is enrolled under another's name", names_unique)
    proved require kept_names_unique

    // ## Editions
    by_artist = editions.all_changes(before.editions, (_, _, now) => {
      now?.artist == tx.user_id and before.has_role(tx.user_id, :artist)
    })

    kept_by_artist = tx.keeps_rule("only its artist enters an edition", by_artist)
    proved require kept_by_artist

    editions_stay = editions.all_changes(before.editions, (_, was, now) => match (was, now) {
      (none, _) => true
      (some(_), none) => false
      (some(earlier), some(edition)) => {
        Edition { cap, proof_cap, cap_lowerings, .. } = edition
        edition == Edition { ..earlier, cap, proof_cap, cap_lowerings }
      }
    })

    kept_editions_stay = tx.keeps_rule("only an edition's cap and split change", editions_stay)
    proved require kept_editions_stay

    caps_only_fall = editions.all_changes(before.editions, (id, was, now) => match (was, now) {
      (some(earlier), some(edition)) if after.has_pieces(id) =>
        after.total(id) <= edition.cap <= earlier.cap
      else => true
    })

    kept_caps_only_fall =
      tx.keeps_rule("after casting, a cap never rises or goes below its total", caps_only_fall)
    proved require kept_caps_only_fall

    parts_only_shrink = editions.all_changes(before.editions, (id, was, now) => match (was, now) {
      (some(earlier), some(edition)) if after.has_pieces(id) => Series.all.all(series => {
        match (earlier.caps().places(series), edition.caps().places(series)) {
          (had, none) => had is none
          (none, some(places)) => after.total_in(id, series) <= places
          (some(had), some(places)) => after.total_in(id, series) <= places <= had
        }
      })
      else => true
    })

    kept_parts_only_shrink = tx.keeps_rule(
      "after casting, a split stays, and no part grows or goes below its total",
      parts_only_shrink,
    )
    proved require kept_parts_only_shrink

    lowerings_listed = editions.all_changes(before.editions, (id, was, now) => match (was, now) {
      (_, none) => true
      (none, some(edition)) => edition.cap_lowerings.is_empty()
      (some(earlier), some(edition))
          if after.has_pieces(id) and edition.caps() != earlier.caps() => {
        lowering = Lowering {
          from: earlier.cap,
          to: edition.cap,
          recorded: Signature { by: tx.user_id, at: tx.now },
          proof_cap_from: earlier.proof_cap,
          proof_cap_to: edition.proof_cap,
        }

        edition.cap_lowerings == earlier.cap_lowerings + [lowering]
      }
      (some(earlier), some(edition)) => edition.cap_lowerings == earlier.cap_lowerings
    })

    kept_lowerings_listed =
      tx.keeps_rule("an edition lists just the changes to its cap since casting", lowerings_listed)
    proved require kept_lowerings_listed

    // ## Molds
    molds_by_staff = molds.all_changes(before.molds, (_, was, now) => {
      was is none
        and now is some(mold)
        and before.is_signed_as(:staff, mold.recorded, tx)
        and editions.has(mold.edition)
    })

    kept_molds_by_staff =
      tx.keeps_rule("staff add a mold to an edition, and it's never rewritten", molds_by_staff)
    proved require kept_molds_by_staff

    labels_unique = molds.all_changes(before.molds, (_, was, now) => match (was, now) {
      (none, some(mold)) => after.molds_labeled(mold.edition, mold.label) == 1
      else => true
    })

    kept_labels_unique = tx.keeps_rule("no label is recorded twice in an edition", labels_unique)
    proved require kept_labels_unique

    // ## Pieces
    pieces_by_staff = pieces.all_changes(before.pieces, (_, was, now) => match (was, now) {
      (none, some(piece)) => before.is_signed_as(:staff, piece.recorded, tx)
        and molds.get(piece.mold)?.edition == piece.edition
      else => true
    })

    kept_pieces_by_staff =
      tx.keeps_rule("staff record a piece, in the edition of its mold", pieces_by_staff)
    proved require kept_pieces_by_staff

    pieces_stay = pieces.all_changes(before.pieces, (_, was, now) => match (was, now) {
      (none, _) => true
      (some(_), none) => false
      (some(earlier), some(piece)) => {
        Piece { failure, reinstatements, .. } = piece
        (earlier.failure is none) != (failure is none)
          and piece == Piece { ..earlier, failure, reinstatements }
      }
    })

    kept_pieces_stay = tx.keeps_rule(
      "a piece stays as it was recorded, unless it fails or is reinstated",
      pieces_stay,
    )
    proved require kept_pieces_stay

    undone_listed = pieces.all_changes(before.pieces, (_, was, now) => match (was, now) {
      (_, none) => true
      (none, some(piece)) => piece.reinstatements.is_empty()
      (some(earlier), some(piece)) if earlier.failure is some(failure) =>
        piece.reinstatements.last() is some(Reinstatement { reason, .. })
          and piece.reinstatements == earlier.reinstatements + [Reinstatement { failure, reason }]
      (some(earlier), some(piece)) => piece.reinstatements == earlier.reinstatements
    })

    kept_undone_listed =
      tx.keeps_rule("a piece lists just the failures that were undone", undone_listed)
    proved require kept_undone_listed

    reinstated_by_staff = pieces.all_changes(before.pieces, (_, was, now) => match now {
      some(piece) if was?.failure is not none => piece.reinstatements.last() is some(latest)
        and before.is_signed_as(:staff, latest.reason.signed, tx)
      else => true
    })

    kept_reinstated_by_staff = tx.keeps_rule("staff reinstate a piece", reinstated_by_staff)
    proved require kept_reinstated_by_staff

    failures_by_staff = pieces.all_changes(before.pieces, (_, _, now) => match now?.failure {
      some(failure) => before.is_signed_as(:staff, failure.signed, tx)
      none => true
    })

    kept_failures_by_staff = tx.keeps_rule("staff record a failure", failures_by_staff)
    proved require kept_failures_by_staff

    numbers_unique = pieces.all_changes(before.pieces, (_, was, now) => match (was, now) {
      (none, some(Piece { edition, mark, .. })) if mark.number() is some(number) =>
        after.times_issued(edition, mark.series(), number) == 1
      else => true
    })

    kept_numbers_unique = tx.keeps_rule("no number is issued twice", numbers_unique)
    proved require kept_numbers_unique

    within_cap = pieces.all_changes(before.pieces, (_, _, now) => match now {
      some(Piece { edition: id, failure: none, .. }) =>
        editions.get(id) is some(edition) and after.total(id) <= edition.cap
      else => true
    })

    kept_within_cap = tx.keeps_rule("no edition goes over its cap", within_cap)
    proved require kept_within_cap

    within_part = pieces.all_changes(before.pieces, (_, _, now) => match now {
      some(Piece { edition: id, mark, failure: none, .. })
        if editions.get(id) is some(edition)
          and edition.caps().places(mark.series()) is some(places) =>
            after.total_in(id, mark.series()) <= places
      else => true
    })

    kept_within_part = tx.keeps_rule("no part of a split edition goes over its cap", within_part)
    proved require kept_within_part

    molds_in_use = pieces.all_new_values(
      before.pieces,
      piece => piece.mold,
      id => { before.mold_status(id) == :in_use },
    )
    kept_molds_in_use = tx.keeps_rule("nothing is cast from a destroyed mold", molds_in_use)
    proved require kept_molds_in_use

    // ## Reports
    reports_by_staff = reports.all_changes(before.reports, (_, was, now) => match (was, now) {
      (none, some(report)) => before.is_signed_as(:staff, report.account.signed, tx)
        and molds.get(report.mold)?.edition == report.edition
        and before.mold_status(report.mold) == :in_use
      else => true
    })

    kept_reports_by_staff = tx.keeps_rule("staff report a mold that's in use", reports_by_staff)
    proved require kept_reports_by_staff

    reports_stay = reports.all_changes(before.reports, (_, was, now) => match (was, now) {
      (none, _) => true
      (some(_), none) => false
      (some(earlier), some(report)) => earlier == Report { ..report, outcome: :pending }
    })

    kept_reports_stay =
      tx.keeps_rule("a report stays as it was made, and is closed once", reports_stay)
    proved require kept_reports_stay

    witnessed = reports.all_changes(before.reports, (_, _, now) => match now {
      some(Report { account, outcome: :confirmed(evidence), .. }) => {
        is_another_person = evidence.signed.by != account.signed.by
        is_another_person and before.is_signed_as(:witness, evidence.signed, tx)
      }
      else => true
    })

    kept_witnessed = tx.keeps_rule("a witness other than its reporter confirms a report", witnessed)
    proved require kept_witnessed

    withdrawn_by_staff = reports.all_changes(before.reports, (_, _, now) => match now?.outcome {
      some(:withdrawn(reason)) => before.is_signed_as(:staff, reason.signed, tx)
      else => true
    })

    kept_withdrawn_by_staff = tx.keeps_rule("staff withdraw a report", withdrawn_by_staff)
    proved require kept_withdrawn_by_staff

    // These are only proved. The tests that break a rule on purpose skip them.
    if not tx.skips_proof {
      proved require if before.numbers_are_unique() { after.numbers_are_unique() }
      proof caps_are_kept(before, after)
      proved require if before.caps_hold() { after.caps_hold() }
      proved require if before.parts_hold() { after.parts_hold() }
      proved require if before.retirements_are_witnessed() { after.retirements_are_witnessed() }
      proved require if before.one_report_stands_per_mold() { after.one_report_stands_per_mold() }
      proved require if before.rows_belong_to_their_editions() {
        after.rows_belong_to_their_editions()
      }

      proved require if before.entries_name_enrolled_people() {
        after.entries_name_enrolled_people()
      }

      proved require retired_molds_stay_unused(before, after)
      proved require new_molds_have_their_own_labels(before, after)
      proved require caps_over_pieces_never_rise(before, after)
      proved require caps_over_pieces_stay_shown(before, after)
      proved require parts_over_pieces_never_grow(before, after)
      proved require splits_over_pieces_stay_shown(before, after)
      proved require failures_stay_shown(before, after)
      proved require only_staff_bring_pieces_back(before, after, tx.user_id)
    }
  }

  // A token may be revoked after its request has signed in.
  fn check_caller(self, user: saved_state.AppUser, _now: Moment) {
    hash = user.key_hash else return
    if @holder_of(hash) != user.id { fail error.new(401, code: "token_revoked") }
  }
}

// Returns whether the signature is that of whoever is making this change, and they have the role.
fn State.is_signed_as(self, role: Role, signature: Signature, tx: Tx) -> Bool {
  signature.by == tx.user_id and signature.at == tx.now and @has_role(signature.by, role)
}
