// The stored data. Its tables are private, so routes read them through access.stet and edit them
// through changes.stet, and every edit then has to pass rules.stet.
part access, changes, rules

import error
import unicode
import server/http { SignedIn }
import server/saved_state { Tx }
import server/store
import server/verbs
import ./paging { Wanted }
import ./rows { Cap, Edition, Mold, Name, Person, Role, Signature }

// Every table is keyed by an id from `tx.new_id()`, and so is in the order that rows were added.
pub type State {
  people: store.Table<Text, Person, store.InMemory, PersonIndexes> = store.Table(),
  editions: store.Table<Text, Edition, store.InMemory, EditionIndexes> = store.Table(),
  molds: store.Table<Text, Mold, store.InMemory, MoldIndexes> = store.Table(),
}

pub State is store.Tables

pub const database = saved_state.Database<State>.new()

pub data PersonIndexes { name: store.Index<Text>, token_hash: store.Index<Text> }

pub PersonIndexes is store.Indexes<Text, Person> {
  fn add_keys(edit self, _id: Text, person: Person) {
    @name.add_unique(unicode.name_key(person.name))
    if person.token_hash is some(hash) { @token_hash.add_unique(hash) }
  }
}

pub data EditionIndexes { artist: store.Index<Text> }

pub EditionIndexes is store.Indexes<Text, Edition> {
  fn add_keys(edit self, _id: Text, edition: Edition) { @artist.add(edition.artist) }
}

pub data MoldIndexes { edition: store.Index<Text> }

pub MoldIndexes is store.Indexes<Text, Mold> {
  fn add_keys(edit self, _id: Text, mold: Mold) { @edition.add(mold.edition) }
}
