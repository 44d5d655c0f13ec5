// Proves that a refusal tells an artist nothing about another's register, not even that an id is in
// use. Nothing calls this code. Add a case here for each new read or edit of a register.
part of state

// Each read that names an edition.
pub type Read = edition | molds | pieces | reports

fn State.refusal_of_read(
  self,
  caller: SignedIn<Text>,
  asked: Read,
  id: Str,
  wanted: Wanted,
) -> error.Error? {
  {
    match asked {
      :edition => _ = @edition_for(caller, id)
      :molds => _ = @molds_for(caller, id, wanted)
      :pieces => _ = @pieces_for(caller, id, wanted)
      :reports => _ = @reports_for(caller, id, wanted)
    }
  } catch refusal {
    return refusal
  }

  none
}

// Whoever may not review an edition gets the same refusal as from an empty registry.
pub fn refused_read_tells_nothing(
  state: State,
  caller: SignedIn<Text>,
  asked: Read,
  id: Str,
  wanted: Wanted,
) -> ProofOnly<Bool> fails nothing {
  claim result

  refusal = state.refusal_of_read(caller, asked, id, wanted)
  if_empty = State {}.refusal_of_read(caller, asked, id, wanted)
  proof_only(
    state.may_review(caller.id, id) or (refusal is not none and identical(refusal, if_empty))
  )
}

// Each edit that names a row of a register.
pub type Edit =
  | correct_cap(Correction)
  | add_mold(VisibleName)
  | record_piece(Casting)
  | record_failure(VisibleWords)
  | reinstate(VisibleWords)
  | report(VisibleWords)
  | confirm(VisibleWords)
  | withdraw(VisibleWords)

fn State.refusal_of_edit(edit self, tx: Tx, asked: Edit, id: Str, new_id: Str) -> error.Error? {
  {
    match asked {
      :correct_cap(correction) => _ = @correct_cap(tx, id, correction)
      :add_mold(label) => _ = @add_mold(tx, new_id, id, label)
      :record_piece(casting) => _ = @record_piece(tx, new_id, casting)
      :record_failure(reason) => _ = @record_failure(tx, id, reason)
      :reinstate(reason) => _ = @reinstate(tx, id, reason)
      :report(account) => _ = @report_destruction(tx, new_id, id, account)
      :confirm(evidence) => _ = @confirm_destruction(tx, id, evidence)
      :withdraw(reason) => _ = @withdraw_report(tx, id, reason)
    }
  } catch refusal {
    return refusal
  }

  none
}

// Someone who is neither staff nor a witness can edit no row but an edition of their own, and gets
// the same refusal as from any other registry that has the same people.
pub fn refused_edit_tells_nothing(
  edit one: State,
  edit other: State,
  tx: Tx,
  asked: Edit,
  id: Str,
  new_id: Str,
) -> ProofOnly<Bool> fails nothing {
  claim result

  spec is_outsider = identical(one.people, other.people)
    and not one.works_as(tx.user_id, :staff)
    and not one.works_as(tx.user_id, :witness)
    and one.editions.row(id)?.artist != tx.user_id
    and other.editions.row(id)?.artist != tx.user_id

  first = one.refusal_of_edit(tx, asked, id, new_id)
  second = other.refusal_of_edit(tx, asked, id, new_id)
  proof_only(not is_outsider or (first is not none and identical(first, second)))
}
