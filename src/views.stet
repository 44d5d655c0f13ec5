// The parts that several responses have in common.
import json { Json }
import ./rows { Signature, Statement }
import ./state { State }

pub data Named is Json { id: Text, name: Text }

pub fn named(state: State, person_id: Str) -> Named {
  Named { id: person_id, name: state.name_of(person_id) }
}

pub data SignatureView is Json { by: Named, at: Moment }

pub fn signature_view(state: State, signature: Signature) -> SignatureView {
  SignatureView { by: named(state, signature.by), at: signature.at }
}

pub data StatementView is Json { text: Text, by: Named, at: Moment }

pub fn statement_view(state: State, statement: Statement) -> StatementView {
  Statement { text, signed } = statement
  StatementView { text, by: named(state, signed.by), at: signed.at }
}
