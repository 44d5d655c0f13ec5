// Who may do and see what.
part of state

// The server library's role for whoever holds REGISTRAR_TOKEN. The registrar isn't a Person, and so
// has no Role in any register.
pub const registrar_rank = 1

pub type Registrar = verbs.HasRole<Text, registrar_rank>

fn require_registrar(tx: Tx) {
  if tx.role != registrar_rank { fail error.forbidden("Only the registrar may do this.") }
}

// ## People

pub fn State.holder_of(self, token_hash: Str) -> Text? {
  (person_id, _) = try @people.find(it => it.token_hash, token_hash)
  person_id
}

pub fn State.own_person(self, caller: SignedIn<Text>) -> Person {
  error.found(@people.get(caller.id))
}

pub fn State.people_for(self, _: Registrar, wanted: Wanted) -> store.Page<(Text, Person)> {
  @people.all().page(wanted.from, wanted.limit, (id, person) => (id, person))
}
