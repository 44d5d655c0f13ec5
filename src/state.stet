// The stored data. Its tables are private, so routes read them through access.stet and edit them
// through changes.stet, and every edit then has to pass rules.stet.
part access, changes, rules

import error
import unicode
import server/saved_state { Tx }
import server/store
import ./rows { Name, Person, Role }

pub type State { people: store.Table<Text, Person, store.InMemory, PersonIndexes> = store.Table() }

pub State is store.Tables

pub const database = saved_state.Database<State>.new()

pub State is saved_state.Stored {
  fn rules(before: State, after: State, edit tx: Tx) {
    State { people: _ } = after  // A new table won't compile until it's listed here.
    keep_people_rules(before, after, edit tx)
  }
}

pub data PersonIndexes { name: store.Index<Text>, token_hash: store.Index<Text> }

pub PersonIndexes is store.Indexes<Text, Person> {
  fn add_keys(edit self, _id: Text, person: Person) {
    @name.add_unique(unicode.name_key(person.name))
    if person.token_hash is some(hash) { @token_hash.add_unique(hash) }
  }
}
