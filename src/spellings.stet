// Finds a name or a label in any of its spellings. visible.stet says which count as the same.
part of state

fn State.people_named(self, name: Str) -> Int {
  claim (result > 0) == @is_name_taken(name)

  @people.count_by(it => it.name, visible.name_key(name))
}

// How many of an edition's molds have this label, whatever their status.
fn State.molds_labeled(self, edition_id: Str, label: Str) -> Int {
  claim (result > 0) == @is_label_taken(edition_id, label)

  @molds.count_by(it => it.label, (edition_id, visible.name_key(label)))
}
