// The parts that several responses have in common.
import json { Json }
import ./state { State }

pub data Named is Json { id: Text, name: Text }

pub fn named(state: State, person_id: Str) -> Named {
  Named { id: person_id, name: state.name_of(person_id) }
}
