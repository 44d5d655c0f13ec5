// A model of the server in plain lists. It's written from SPEC.md, README.md and NOTES.md, and
// calls none of the server's code. It keeps each entry as a client should be shown it, and takes
// nothing from the server but ids and times.
//
// Each write here sends a request, checks the reply and brings the model up to date.
// model_registry.tests and model_edition.tests generate the steps that call them.
import json { Json }
import server/scenarios { Reply, TestClient }
import ./helpers { enroll, id_of, refusal, registrar }

// ## The model

pub type Job = artist | staff | witness

// Everyone who's enrolled at the start, in that order.
pub table Who | full_name: Str | first_roles: Str {
  sam         | "Sam"          | "staff"
  dee         | "Dee"          | "staff witness"
  wes         | "Wes"          | "witness"
  ann         | "Ann"          | "artist"
  bo          | "Bo"           | "artist"
}

pub data Named is Json { id: Text, name: Text }
pub data Signed is Json { by: Named, at: Moment }
pub data Said is Json { text: Text, by: Named, at: Moment }

pub data Lowering is Json {
  from: Int,
  to: Int,
  proof_cap_from: Int?,
  proof_cap_to: Int?,
  recorded: Signed,
}

pub data Part is Json { cap: Int, total: Int, remaining: Int, highest: Int, next: Int? }

pub data Edition is Json {
  id: Text,
  title: Text,
  artist: Named,
  entered_at: Moment,
  cap: Int,
  cap_lowerings: List<Lowering> = [],
  total: Int = 0,
  remaining: Int,
  run: Part? = none,
  proofs: Part? = none,
}

pub data Mold is Json { id: Text, edition: Text, label: Text, status: Text, recorded: Signed }

pub data Undone is Json { failure: Said, reason: Said }

pub data Piece is Json {
  id: Text,
  edition: Text,
  mold: Text,
  kind: Text,
  number: Int?,
  note: Text?,
  recorded: Signed,
  failure: Said?,
  reinstatements: List<Undone>? = none,
}

pub data Report is Json {
  id: Text,
  edition: Text,
  edition_title: Text,
  artist: Named,
  mold: Text,
  mold_label: Text,
  status: Text,
  account: Said,
  evidence: Said? = none,
  withdrawal: Said? = none,
}

data Profile is Json { id: Text, name: Text, roles: List<Text>, has_token: Bool }

// `client` sends the last token that they were given, even if that has been revoked.
pub data Person { named: Named, roles: List<Text>, client: TestClient, has_token: Bool = true }

fn enrolled(name: Str, roles: [Str]) -> Person {
  client = enroll(name, roles)
  Person { named: Named { id: id_of(client), name }, roles: roles.map(role => copy role), client }
}

fn Person.profile(self) -> Profile {
  Profile { id: @named.id, name: @named.name, roles: @roles, has_token: @has_token }
}

pub data Model {
  people: List<Person>,  // one for each Who
  replaced_tokens: List<TestClient> = [],
  editions: List<Edition> = [],
  molds: List<Mold> = [],
  labels_read: List<(Text, Text)> = [],  // each mold's edition, and how its label reads
  pieces: List<Piece> = [],
  reports: List<Report> = [],
}

// Enrolls everyone, in a server that has nobody yet.
pub fn Model.new() -> Model {
  Model { people: Who.all.map(who => enrolled(who.full_name, who.first_roles.words().list())) }
}

pub fn Model.person(self, who: Who) -> Person { @people[Int(who)] }

fn Model.edition_at(self, id: Str) -> Int {
  @editions.find_where(edition => edition.id == id) else panic("the model has no such edition")
}

fn Model.series(self, edition_id: Str, kind: Str) -> List<Piece> {
  @pieces.filter(piece => piece.edition == edition_id and piece.kind == kind)
}

// Works a part out by trying each number in turn.
fn part_with(places: Int, series: [Piece]) -> Part {
  var open = List<Int>(), number = 1, next = 1
  while open.size < places {
    if not series.any(it => it.number == number and it.failure is not none) { open.push(number) }
    number += 1
  }

  while series.any(it => it.number == next) { next += 1 }

  total = series.count(it => it.failure is none)
  Part {
    cap: places,
    total,
    remaining: places - total,
    highest: open.last() else 0,
    next: if total == places { none } else { next },
  }
}

// The edition as it would be shown with this cap and split.
fn Model.capped(self, edition: Edition, cap: Int, proof_cap: Int?) -> Edition {
  total = @pieces.count(piece => piece.edition == edition.id and piece.failure is none)
  Edition {
    ..edition,
    cap,
    total,
    remaining: cap - total,
    run: proof_cap.map(places => part_with(cap - places, @series(edition.id, "numbered"))),
    proofs: proof_cap.map(places => part_with(places, @series(edition.id, "proof"))),
  }
}

pub fn Model.recount(edit self) {
  @editions = @editions.map(edition => @capped(edition, edition.cap, edition.proofs?.cap))
}

fn Model.set_mold_status(edit self, id: Str, status: Str) {
  for edit mold in @molds {
    if mold.id == id { mold.status = status }
  }
}

// ## Writes

type Verdict = accepted | refused

// Expects this person's write to get the first refusal whose condition holds, with that status and
// code, or else the status `success`. A missing token comes before them all, and then a missing
// role.
fn Person.expect_verdict(
  self,
  reply: Reply,
  role: Str,
  refusals: [(Bool, Str)],
  success: Int,
) -> Verdict {
  if not @has_token {
    expect reply.status() == 401
  } else if not @roles.has(role) {
    expect refusal(reply) == "403 wrong_role"
  } else if refusals.first_where(((applies, _)) => applies) is some((_, expected)) {
    expect refusal(reply) == expected
  } else {
    expect reply.status() == success
    return :accepted
  }

  :refused
}

// Returns a time from the reply to this step. Steps are a minute apart, so it's no other step's.
fn time_at(reply: Reply, path: Str) -> Moment {
  at = json.decode<Moment>(reply.json_at(path))
  expect Clock.now() - 10s <= at <= Clock.now()
  at
}

fn Person.said(self, text: Str, reply: Reply, field: Str) -> Said {
  Said { text, by: @named, at: time_at(reply, "{field}.at") }
}

fn Person.signed(self, reply: Reply) -> Signed {
  Signed { by: @named, at: time_at(reply, "recorded.at") }
}

fn Person.send(self, path: Str, field: Str, text: Str) -> Reply {
  @client.post(path, json.object().put(field, text).finish())
}

pub fn Model.add_edition(edit self, by: Person, title: Str, cap: Int, proof_cap: Int? = none) {
  reply = helpers.try_add_edition(by.client, cap, proof_cap, title)
  if by.expect_verdict(reply, "artist", [], 201) is :refused { return }

  (id, entered_at) = (reply.text_at("id"), time_at(reply, "entered_at"))
  edition = Edition { id, title, artist: by.named, entered_at, cap, remaining: cap }
  @editions.push(@capped(edition, cap, proof_cap))
  expect json.decode_strict<Edition>(reply.body) == @editions.last()
}

fn grows(was: Part?, now: Part?) -> Bool { was is some(a) and now is some(b) and b.cap > a.cap }

fn Model.correct(edit self, by: Person, at: Int, cap: Int, proof_cap: Int?, remove_split: Bool?) {
  was = copy @editions[at]
  reply = helpers.set_cap(by.client, was.id, cap, proof_cap, remove_split)
  var now = @capped(was, cap, proof_cap)
  is_cast = @pieces.any(piece => piece.edition == was.id)
  is_lowering = is_cast and now != was
  must_stay_split = was.proofs is not none and (is_cast or remove_split != true)
  would_grow = cap > was.cap or grows(was.run, now.run) or grows(was.proofs, now.proofs)
  remainders = [some(now.remaining), now.run?.remaining, now.proofs?.remaining]
  refusals = [
    (was.artist != by.named and not by.roles.has("staff"), "404 not_found"),
    (was.artist != by.named, "403 not_its_artist"),
    (must_stay_split and proof_cap is none, "409 split_needed"),
    (is_lowering and would_grow, "409 cap_fixed"),
    (is_lowering and remainders.any(it => it is some(n) and n < 0), "409 cap_below_total"),
    (is_lowering and was.cap_lowerings.size == 10, "409 too_many_lowerings"),
  ]

  if by.expect_verdict(reply, "artist", refusals, 200) is :refused { return }

  if is_lowering {
    when = time_at(reply, "cap_lowerings.{was.cap_lowerings.size}.recorded.at")
    now.cap_lowerings.push(Lowering {
      from: was.cap,
      to: cap,
      proof_cap_from: was.proofs?.cap,
      proof_cap_to: proof_cap,
      recorded: Signed { by: by.named, at: when },
    })
  }

  @editions[at] = now
  expect json.decode_strict<Edition>(reply.body) == @editions[at]
}

// What a correction with no `proof_cap` says about removing the split.
pub table Removal | remove_split: Bool? {
  unsaid          | none
  declined        | false
  asked           | true
}

pub fn Model.set_cap(edit self, by: Person, at: Int, cap: Int, removal: Removal) {
  @correct(by, at, cap, none, removal.remove_split)
}

pub fn Model.set_split(edit self, by: Person, at: Int, cap: Int, proof_cap: Int) {
  @correct(by, at, cap, proof_cap, none)
}

pub fn Model.add_mold(edit self, by: Person, at: Int, label: Str, reads_as: Str) {
  edition = @editions[at].id
  reply = by.send("/editions/{edition}/molds", "label", label)
  is_taken = @labels_read.any(((id, words)) => id == edition and words == reads_as)
  refusals = [(is_taken, "409 label_taken")]
  if by.expect_verdict(reply, "staff", refusals, 201) is :refused { return }

  id = reply.text_at("id")
  @labels_read.push((edition, reads_as))
  @molds.push(Mold { id, edition, label, status: "in_use", recorded: by.signed(reply) })
  expect json.decode_strict<Mold>(reply.body) == @molds.last()
}

// Each way to record a piece, and the fields in which it sends its number and its text.
pub table Entry | route: Str | number_field: Str | text_field: Str | kind: Str {
  cast          | "casts"    | "number"          | "note"          | "numbered"
  proof         | "proofs"   | "number"          | "note"          | "proof"
  failed_cast   | "failures" | "number"          | "reason"        | "numbered"
  failed_proof  | "failures" | "proof_number"    | "reason"        | "proof"
}

pub fn Model.add_piece(edit self, by: Person, at: Int, entry: Entry, number: Int?, text: Str) {
  mold = @molds[at]
  fields = json.object().put(entry.text_field, text)
  body = if number is some(n) { fields.put(entry.number_field, n) } else { fields }
  reply = by.client.post("/molds/{mold.id}/{entry.route}", body.finish())

  is_failure = entry.route == "failures"
  kind = if is_failure and number is none { "unmarked" } else { entry.kind }
  edition = @editions[@edition_at(mold.edition)]
  its_part = if is_failure { none } else if kind == "proof" { edition.proofs } else { edition.run }
  refusals = [
    (mold.status == "retired", "409 mold_retired"),
    (mold.status == "reported_destroyed", "409 mold_reported_destroyed"),
    (
      number is not none and @series(edition.id, kind).any(it => it.number == number),
      "409 number_taken",
    ),
    (not is_failure and edition.remaining == 0, "409 cap_reached"),
    (its_part?.remaining == 0, if kind == "proof" { "409 proofs_full" } else { "409 run_full" }),
    (its_part is some(found) and number is some(n) and n > found.highest, "409 number_too_high"),
  ]

  if by.expect_verdict(reply, "staff", refusals, 201) is :refused { return }

  @pieces.push(Piece {
    id: reply.text_at("id"),
    edition: mold.edition,
    mold: mold.id,
    kind,
    number,
    note: if is_failure { none } else { text },
    recorded: by.signed(reply),
    failure: if is_failure { by.said(text, reply, "failure") } else { none },
  })

  expect json.decode_strict<Piece>(reply.body) == @pieces.last()
}

pub fn Model.fail_later(edit self, by: Person, at: Int, reason: Str) {
  edit piece = @pieces[at]
  reply = by.send("/pieces/{piece.id}/failure", "reason", reason)
  refusals = [(piece.failure is not none, "409 already_destroyed")]
  if by.expect_verdict(reply, "staff", refusals, 200) is :refused { return }

  piece.failure = by.said(reason, reply, "failure")
  expect json.decode_strict<Piece>(reply.body) == piece
}

pub fn Model.reinstate(edit self, by: Person, at: Int, text: Str) {
  piece = copy @pieces[at]
  reply = by.send("/pieces/{piece.id}/reinstatement", "reason", text)
  earlier = piece.reinstatements else []
  edition = @editions[@edition_at(piece.edition)]
  refusals = [
    (piece.failure is none, "409 not_destroyed"),
    (piece.kind == "unmarked", "409 unmarked_piece"),
    (earlier.size == 3, "409 too_many_reinstatements"),
    (edition.remaining == 0, "409 cap_reached"),
    (piece.kind == "numbered" and edition.run?.remaining == 0, "409 run_full"),
    (piece.kind == "proof" and edition.proofs?.remaining == 0, "409 proofs_full"),
  ]

  if by.expect_verdict(reply, "staff", refusals, 200) is :refused { return }

  undone = Undone {
    failure: piece.failure else panic("a sound piece was reinstated"),
    reason: by.said(text, reply, "reinstatements.{earlier.size}.reason"),
  }

  @pieces[at] = Piece { ..piece, failure: none, reinstatements: earlier + [undone] }
  expect json.decode_strict<Piece>(reply.body) == @pieces[at]
}

pub fn Model.report(edit self, by: Person, at: Int, account: Str) {
  mold = @molds[at]
  reply = by.send("/molds/{mold.id}/reports", "account", account)
  refusals = [
    (mold.status == "retired", "409 mold_retired"),
    (mold.status == "reported_destroyed", "409 mold_reported_destroyed"),
  ]

  if by.expect_verdict(reply, "staff", refusals, 201) is :refused { return }

  edition = @editions[@edition_at(mold.edition)]
  @reports.push(Report {
    id: reply.text_at("id"),
    edition: mold.edition,
    edition_title: edition.title,
    artist: edition.artist,
    mold: mold.id,
    mold_label: mold.label,
    status: "pending",
    account: by.said(account, reply, "account"),
  })

  @molds[at].status = "reported_destroyed"
  expect json.decode_strict<Report>(reply.body) == @reports.last()
}

pub fn Model.confirm(edit self, by: Person, at: Int, text: Str) {
  report = copy @reports[at]
  reply = by.send("/reports/{report.id}/confirmation", "evidence", text)
  refusals = [
    (report.status != "pending", "409 report_closed"),
    (report.account.by == by.named, "403 own_report"),
  ]

  if by.expect_verdict(reply, "witness", refusals, 200) is :refused { return }

  @reports[at] = Report {
    ..report,
    status: "confirmed",
    evidence: by.said(text, reply, "evidence"),
  }

  @set_mold_status(report.mold, "retired")
  expect json.decode_strict<Report>(reply.body) == @reports[at]
}

pub fn Model.withdraw(edit self, by: Person, at: Int, reason: Str) {
  report = copy @reports[at]
  reply = by.send("/reports/{report.id}/withdrawal", "reason", reason)
  refusals = [(report.status != "pending", "409 report_closed")]
  if by.expect_verdict(reply, "staff", refusals, 200) is :refused { return }

  withdrawal = by.said(reason, reply, "withdrawal")
  @reports[at] = Report { ..report, status: "withdrawn", withdrawal }
  @set_mold_status(report.mold, "in_use")
  expect json.decode_strict<Report>(reply.body) == @reports[at]
}

pub fn Model.toggle_job(edit self, who: Who, toggled: Job) {
  edit person = @people[Int(who)]
  jobs = Job.all.filter(job => person.roles.has(job.name) != (job == toggled))
  person.roles = jobs.map(job => "{job.name}")
  body = json.object().put("roles", person.roles).finish()
  reply = registrar().put("/people/{person.named.id}/roles", body)
  expect json.decode_strict<Profile>(reply.body) == person.profile()
}

pub fn Model.replace_token(edit self, who: Who) {
  edit person = @people[Int(who)]
  @replaced_tokens.push(person.client)
  reply = registrar().post("/people/{person.named.id}/token", "")
  person.client = person.client.with_login(reply, token_at: "token")
  person.has_token = true
}

pub fn Model.revoke_token(edit self, who: Who) {
  edit person = @people[Int(who)]
  expect registrar().delete("/people/{person.named.id}/token").status() == 204
  person.has_token = false
}

// ## Reads

data Page<T> { items: List<T>, next: Text? }
Page<T: Json> is Json

// Reads a whole list, three rows at a time.
fn read_all<T: Json + Owned>(client: TestClient, path: Str) -> List<T> {
  var items = List<T>(), cursor = ""
  loop {
    reply = client.get("{path}?limit=3&from={cursor}")
    expect reply.status() == 200
    page = json.decode_strict<Page<T>>(reply.body)
    items.append(take page.items)
    cursor = page.next else return items
  }
}

pub fn expect_edition(client: TestClient, edition: Edition) {
  expect json.decode_strict<Edition>(client.get("/editions/{edition.id}").body) == edition
}

fn Model.expect_register(self, client: TestClient, edition: Edition) {
  (id, path) = (edition.id, "/editions/{edition.id}")
  expect_edition(client, edition)
  expect read_all<Mold>(client, "{path}/molds") == @molds.filter(it => it.edition == id)
  expect read_all<Piece>(client, "{path}/pieces") == @pieces.filter(it => it.edition == id)
  expect read_all<Report>(client, "{path}/reports") == @reports.filter(it => it.edition == id)
}

fn expect_refused(client: TestClient, edition: Edition, status: Int) {
  for list in ["", "/molds", "/pieces", "/reports"] {
    expect client.get("/editions/{edition.id}{list}").status() == status
  }
}

fn Person.may_review(self, edition: Edition) -> Bool {
  @roles.has("staff") or (@roles.has("artist") and edition.artist == @named)
}

// Expects this person to be shown all that their roles allow, and to be refused the rest.
pub fn Model.expect_view_of(self, person: Person) {
  Person { client, roles, .. } = person
  if not person.has_token {
    for path in ["/me", "/editions", "/reports/pending"] { expect client.get(path).status() == 401 }
    return expect_refused(client, @editions[0], 401)
  }

  expect json.decode_strict<Profile>(client.get("/me").body) == person.profile()
  if roles.has("staff") or roles.has("artist") {
    expect read_all<Edition>(client, "/editions") == @editions.filter(it => person.may_review(it))
  } else {
    expect client.get("/editions").status() == 403
  }

  if roles.has("staff") or roles.has("witness") {
    pending = @reports.filter(it => it.status == "pending")
    expect read_all<Report>(client, "/reports/pending") == pending
  } else {
    expect client.get("/reports/pending").status() == 403
  }

  for edition in @editions {
    if person.may_review(edition) {
      @expect_register(client, edition)
    } else {
      expect_refused(client, edition, 404)
    }
  }
}

pub fn Model.expect_every_view(self) {
  expect read_all<Profile>(registrar(), "/people") == @people.map(person => person.profile())
  for client in @replaced_tokens { expect client.get("/me").status() == 401 }
  for edition in @editions { expect_refused(registrar(), edition, 404) }
  for person in @people { @expect_view_of(person) }

  // The steps may have left nobody who can see everything.
  @expect_view_of(enrolled("Newcomer", ["staff"]))
}
