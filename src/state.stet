// The stored data. Its tables are private, so routes read them through access.stet and edit them
// through changes.stet, and every edit then has to pass rules.stet.
part access, changes, rules

import error
import unicode
import server/http { SignedIn }
import server/saved_state { Tx }
import server/store
import server/verbs
import ./paging { Wanted }
import ./rows { Name, Person, Role }

pub type State { people: store.Table<Text, Person, store.InMemory, PersonIndexes> = store.Table() }

pub State is store.Tables

pub const database = saved_state.Database<State>.new()

pub data PersonIndexes { name: store.Index<Text>, token_hash: store.Index<Text> }

pub PersonIndexes is store.Indexes<Text, Person> {
  fn add_keys(edit self, _id: Text, person: Person) {
    @name.add_unique(unicode.name_key(person.name))
    if person.token_hash is some(hash) { @token_hash.add_unique(hash) }
  }
}
