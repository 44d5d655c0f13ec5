// Who may do and see what.
part of state

// The server library's role for whoever holds REGISTRAR_TOKEN. The registrar isn't a Person, and so
// has no Role in any register.
pub const registrar_rank = 1

pub type Registrar = verbs.HasRole<Text, registrar_rank>

fn require_registrar(tx: Tx) {
  if tx.role != registrar_rank { fail error.forbidden("Only the registrar may do this.") }
}

fn State.has_role(self, person_id: Str, role: Role) -> Bool {
  // The rules and the changes both call this, so only this claim would notice a mistake in it.
  claim result == (@people.row(person_id) is some(row) and row.roles.has(role))

  @people.get(person_id) is some(person) and person.roles.has(role)
}

fn State.require_role(self, person_id: Str, role: Role) {
  if not @has_role(person_id, role) {
    fail error.forbidden("This needs the role {role}.", code: "wrong_role")
  }
}

// ## People

pub fn State.name_of(self, person_id: Str) -> Text {
  @people.get(person_id)?.name else panic("nobody is removed")
}

pub fn State.holder_of(self, token_hash: Str) -> Text? {
  claim if result is some(id) { @people.row(id)?.token_hash == token_hash }
  claim if result is none {
    every id: Text { @people.row(id)?.token_hash != token_hash }
  }

  (person_id, _) = try @people.find(it => it.token_hash, token_hash)
  person_id
}

pub fn State.own_person(self, caller: SignedIn<Text>) -> Person {
  error.found(@people.get(caller.id))
}

pub fn State.people_for(self, _: Registrar, wanted: Wanted) -> store.Page<(Text, Person)> {
  @people.all().page(wanted.from, wanted.limit, (id, person) => (id, person))
}

// ## Editions

// An edition that this person may not review gets 404, as if it didn't exist.
fn State.reviewable_edition(self, person_id: Str, id: Str) -> Edition {
  claim if succeeds { @editions.row(id) == result }
  claim succeeds == @may_review(person_id, id)

  edition = error.found(@editions.get(id))
  is_own = edition.artist == person_id and @has_role(person_id, :artist)
  if not (is_own or @has_role(person_id, :staff)) { fail error.not_found() }
  edition
}

pub fn State.edition_for(self, caller: SignedIn<Text>, id: Str) -> Edition {
  claim succeeds == @may_review(caller.id, id)
  claim if succeeds { @editions.row(id) == result }

  @reviewable_edition(caller.id, id)
}

pub fn State.editions_for(
  self,
  caller: SignedIn<Text>,
  wanted: Wanted,
) -> store.Page<(Text, Edition)> {
  claim succeeds == (@works_as(caller.id, :staff) or @works_as(caller.id, :artist))
  claim if succeeds {
    every item in result.items {
      @editions.row(item.0) == item.1 and @may_review(caller.id, item.0)
    }
  }

  if @has_role(caller.id, :staff) {
    return @editions.all().page(wanted.from, wanted.limit, (id, edition) => (id, edition))
  }

  @require_role(caller.id, :artist)
  own = @editions.all_with_key(it => it.artist, caller.id)
  own.page(wanted.from, wanted.limit, (id, edition) => (id, edition))
}

// ## Molds

pub fn State.molds_for(
  self,
  caller: SignedIn<Text>,
  edition_id: Str,
  wanted: Wanted,
) -> store.Page<(Text, Mold)> {
  claim succeeds == @may_review(caller.id, edition_id)
  claim if succeeds {
    every item in result.items {
      @molds.row(item.0) == item.1 and item.1.edition == edition_id
    }
  }

  _ = @edition_for(caller, edition_id)
  molds = @molds.all_with_key(it => it.edition, edition_id)
  molds.page(wanted.from, wanted.limit, (id, mold) => (id, mold))
}

// ## Pieces

pub fn State.pieces_for(
  self,
  caller: SignedIn<Text>,
  edition_id: Str,
  wanted: Wanted,
) -> store.Page<(Text, Piece)> {
  claim succeeds == @may_review(caller.id, edition_id)
  claim if succeeds {
    every item in result.items {
      @pieces.row(item.0) == item.1 and item.1.edition == edition_id
    }
  }

  _ = @edition_for(caller, edition_id)
  pieces = @pieces.all_with_key(it => it.edition, edition_id)
  pieces.page(wanted.from, wanted.limit, (id, piece) => (id, piece))
}

// ## Reports

pub fn State.reports_for(
  self,
  caller: SignedIn<Text>,
  edition_id: Str,
  wanted: Wanted,
) -> store.Page<(Text, Report)> {
  claim succeeds == @may_review(caller.id, edition_id)
  claim if succeeds {
    every item in result.items {
      @reports.row(item.0) == item.1 and item.1.edition == edition_id
    }
  }

  _ = @edition_for(caller, edition_id)
  reports = @reports.all_with_key(it => it.edition, edition_id)
  reports.page(wanted.from, wanted.limit, (id, report) => (id, report))
}

pub fn State.pending_reports_for(
  self,
  caller: SignedIn<Text>,
  wanted: Wanted,
) -> store.Page<(Text, Report)> {
  claim succeeds == (@works_as(caller.id, :staff) or @works_as(caller.id, :witness))
  claim if succeeds {
    every item in result.items {
      @reports.row(item.0) == item.1 and item.1.outcome is :pending
    }
  }

  if not @has_role(caller.id, :staff) { @require_role(caller.id, :witness) }
  reports = @reports.all_with_key(it => it.is_pending, true)
  reports.page(wanted.from, wanted.limit, (id, report) => (id, report))
}

// What goes with a report to whoever may see it.
pub data Subject { artist: Text, edition_title: Text, mold_label: Text }

pub fn State.subject_of(self, report: Report) -> Subject {
  edition = @editions.get(report.edition) else panic("every report has an edition")
  mold = @molds.get(report.mold) else panic("every report has a mold")
  Subject { artist: edition.artist, edition_title: edition.title, mold_label: mold.label }
}
