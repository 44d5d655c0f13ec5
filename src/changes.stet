// Every edit that can be made to the State. Each is made for `tx.user_id`, which a route can't set.
part of state

// ## People

pub fn State.enroll(edit self, tx: Tx, id: Str, take person: Person) {
  require_registrar(tx)
  if @people.count_by(it => it.name, unicode.name_key(person.name)) > 0 {
    fail error.conflict("Someone of that name is already enrolled.", code: "name_taken")
  }

  @people.insert(id, person)
}

pub fn State.set_roles(edit self, tx: Tx, id: Str, roles: [Role]) -> Person {
  require_registrar(tx)
  person = Person { ..error.found(@people.get(id)), roles }
  @people.put(id, person)
  person
}

// The person's earlier token stops working.
pub fn State.set_token(edit self, tx: Tx, id: Str, token_hash: Text?) -> Person {
  require_registrar(tx)
  person = Person { ..error.found(@people.get(id)), token_hash }
  @people.put(id, person)
  person
}
