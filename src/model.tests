// Compares the server with plain lists, over generated steps. The model is written from SPEC.md and
// NOTES.md, and calls none of the server's code. It keeps each entry as a client should be shown
// it, and takes nothing from the server but ids and times.
import json { Json }
import server/scenarios { Reply, TestClient, kill, start, wait }
import ./helpers { enroll, id_of, with_server }

with scenarios

// ## Steps

// The ranges are small, so that steps often meet at one number, mold or report. A position counts
// round and round its list.
type Who = sam | dee | wes | ann
type Small = Int where 1 <= it <= 3
type Position = Int where 0 <= it <= 3

// `anyone_fit` is the first who has the role for it, which keeps most steps from being refused.
type Actor = anyone_fit | just(Who)

type Step =
  | add_edition(Actor, Small)
  | set_cap(Actor, Position, Small)
  | add_mold(Actor, Position)
  | cast(Actor, Position, Small)
  | proof(Actor, Position)
  | fail_at_once(Actor, Position, Small?)
  | fail_later(Actor, Position)
  | report(Actor, Position)
  | confirm(Actor, Position)
  | withdraw(Actor, Position)
  | crash

type Steps = List<Step> where it.size <= 30

// ## The model

data Named is Json { id: Text, name: Text }
data Signed is Json { by: Named, at: Moment }
data Said is Json { text: Text, by: Named, at: Moment }

data Edition is Json {
  id: Text,
  title: Text,
  artist: Named,
  entered_at: Moment,
  cap: Int,
  total: Int = 0,
  remaining: Int,
}

data Mold is Json { id: Text, edition: Text, label: Text, status: Text, recorded: Signed }

data Piece is Json {
  id: Text,
  edition: Text,
  mold: Text,
  kind: Text,
  number: Int?,
  note: Text?,
  recorded: Signed,
  failure: Said?,
}

data Report is Json {
  id: Text,
  edition: Text,
  edition_title: Text,
  mold: Text,
  mold_label: Text,
  status: Text,
  account: Said,
  evidence: Said? = none,
  withdrawal: Said? = none,
}

data Person { named: Named, roles: List<Text>, client: TestClient }

data Model {
  people: List<Person>,
  editions: List<Edition> = [],
  molds: List<Mold> = [],
  pieces: List<Piece> = [],
  reports: List<Report> = [],
}

fn Model.actor(self, actor: Actor, role: Str) -> Person {
  match actor {
    :just(who) => @people[Int(who)]
    :anyone_fit => @people.first_where(person => person.roles.has(role)) else @people[0]
  }
}

fn Model.edition_at(self, id: Str) -> Int {
  @editions.find_where(edition => edition.id == id) else panic("the model has no such edition")
}

fn Model.recount(edit self) {
  for edit edition in @editions {
    edition.total = @pieces.count(piece => piece.edition == edition.id and piece.failure is none)
    edition.remaining = edition.cap - edition.total
  }
}

fn Model.set_mold_status(edit self, id: Str, status: Str) {
  for edit mold in @molds {
    if mold.id == id { mold.status = status }
  }
}

// ## Writes

// Returns whether a write was done. It has to get the first status whose condition holds.
fn Person.is_done(self, reply: Reply, role: Str, refusals: [(Bool, Int)], success: Int) -> Bool {
  refusal = refusals.first_where(((applies, _)) => applies)?.1
  expected = if not @roles.has(role) { 403 } else { refusal else success }
  expect reply.status() == expected
  expected == success
}

// Returns a time from the reply to this step. Steps are a minute apart, so it's no other step's.
fn time_at(reply: Reply, path: Str) -> Moment {
  at = json.decode<Moment>(reply.json_at(path))
  expect Clock.now() - 10s <= at <= Clock.now()
  at
}

fn Person.said(self, text: Str, reply: Reply, field: Str) -> Said {
  Said { text, by: @named, at: time_at(reply, "{field}.at") }
}

fn Person.signed(self, reply: Reply) -> Signed {
  Signed { by: @named, at: time_at(reply, "recorded.at") }
}

fn Person.send(self, path: Str, field: Str, text: Str) -> Reply {
  @client.post(path, json.object().put(field, text).finish())
}

fn Model.add_edition(edit self, by: Person, title: Str, cap: Int) {
  reply = by.client.post("/editions", json.object().put("title", title).put("cap", cap).finish())
  if not by.is_done(reply, "artist", [], 201) { return }

  (id, entered_at) = (reply.text_at("id"), time_at(reply, "entered_at"))
  @editions.push(Edition { id, title, artist: by.named, entered_at, cap, remaining: cap })
  expect json.decode_strict<Edition>(reply.body) == @editions.last()
}

fn Model.set_cap(edit self, by: Person, at: Int, cap: Int) {
  edition = copy @editions[at]
  reply = by.client.put("/editions/{edition.id}/cap", json.object().put("cap", cap).finish())
  is_anothers = edition.artist != by.named
  refusals = [
    (is_anothers, if by.roles.has("staff") { 403 } else { 404 }),
    (@pieces.any(piece => piece.edition == edition.id), 409),
  ]

  if not by.is_done(reply, "artist", refusals, 200) { return }

  @editions[at] = Edition { ..edition, cap, remaining: cap }
  expect json.decode_strict<Edition>(reply.body) == @editions[at]
}

fn Model.add_mold(edit self, by: Person, at: Int, label: Str) {
  edition = @editions[at].id
  reply = by.send("/editions/{edition}/molds", "label", label)
  if not by.is_done(reply, "staff", [], 201) { return }

  id = reply.text_at("id")
  @molds.push(Mold { id, edition, label, status: "in_use", recorded: by.signed(reply) })
  expect json.decode_strict<Mold>(reply.body) == @molds.last()
}

// `text` is the reason for a failure, and otherwise a note.
fn Model.add_piece(edit self, by: Person, at: Int, number: Small?, is_failure: Bool, text: Str) {
  mold = @molds[at]
  route = if is_failure { "failures" } else if number is none { "proofs" } else { "casts" }
  fields = json.object().put(if is_failure { "reason" } else { "note" }, text)
  body = if number is some(n) { fields.put("number", n).finish() } else { fields.finish() }
  reply = by.client.post("/molds/{mold.id}/{route}", body)

  borne = number.map(n => Int(n))
  is_repeat = borne is not none
    and @pieces.any(piece => piece.edition == mold.edition and piece.number == borne)
  fits = is_failure or @editions[@edition_at(mold.edition)].remaining > 0
  is_possible = mold.status == "in_use" and fits and not is_repeat
  if not by.is_done(reply, "staff", [(not is_possible, 409)], 201) { return }

  @pieces.push(Piece {
    id: reply.text_at("id"),
    edition: mold.edition,
    mold: mold.id,
    kind: if borne is not none { "numbered" } else if is_failure { "unmarked" } else { "proof" },
    number: borne,
    note: if is_failure { none } else { text },
    recorded: by.signed(reply),
    failure: if is_failure { by.said(text, reply, "failure") } else { none },
  })

  expect json.decode_strict<Piece>(reply.body) == @pieces.last()
}

fn Model.fail_later(edit self, by: Person, at: Int, reason: Str) {
  edit piece = @pieces[at]
  reply = by.send("/pieces/{piece.id}/failure", "reason", reason)
  if not by.is_done(reply, "staff", [(piece.failure is not none, 409)], 200) { return }

  piece.failure = by.said(reason, reply, "failure")
  expect json.decode_strict<Piece>(reply.body) == piece
}

fn Model.report(edit self, by: Person, at: Int, account: Str) {
  mold = @molds[at]
  reply = by.send("/molds/{mold.id}/reports", "account", account)
  if not by.is_done(reply, "staff", [(mold.status != "in_use", 409)], 201) { return }

  @reports.push(Report {
    id: reply.text_at("id"),
    edition: mold.edition,
    edition_title: @editions[@edition_at(mold.edition)].title,
    mold: mold.id,
    mold_label: mold.label,
    status: "pending",
    account: by.said(account, reply, "account"),
  })

  @molds[at].status = "reported_destroyed"
  expect json.decode_strict<Report>(reply.body) == @reports.last()
}

fn Model.confirm(edit self, by: Person, at: Int, text: Str) {
  report = copy @reports[at]
  reply = by.send("/reports/{report.id}/confirmation", "evidence", text)
  refusals = [(report.status != "pending", 409), (report.account.by == by.named, 403)]
  if not by.is_done(reply, "witness", refusals, 200) { return }

  @reports[at] = Report {
    ..report,
    status: "confirmed",
    evidence: by.said(text, reply, "evidence"),
  }

  @set_mold_status(report.mold, "retired")
  expect json.decode_strict<Report>(reply.body) == @reports[at]
}

fn Model.withdraw(edit self, by: Person, at: Int, reason: Str) {
  report = copy @reports[at]
  reply = by.send("/reports/{report.id}/withdrawal", "reason", reason)
  if not by.is_done(reply, "staff", [(report.status != "pending", 409)], 200) { return }

  withdrawal = by.said(reason, reply, "withdrawal")
  @reports[at] = Report { ..report, status: "withdrawn", withdrawal }
  @set_mold_status(report.mold, "in_use")
  expect json.decode_strict<Report>(reply.body) == @reports[at]
}

// `text` is this step's alone, so an entry that shows another's text is noticed.
fn Model.take_step(edit self, step: Step, text: Str) {
  match step {
    :add_edition(by, cap) => @add_edition(@actor(by, "artist"), text, cap)
    :set_cap(by, at, cap) => @set_cap(@actor(by, "artist"), at % @editions.size, cap)
    :add_mold(by, at) => @add_mold(@actor(by, "staff"), at % @editions.size, text)
    :cast(by, at, number) => @add_piece(@actor(by, "staff"), at % @molds.size, number, false, text)
    :proof(by, at) => @add_piece(@actor(by, "staff"), at % @molds.size, none, false, text)
    :fail_at_once(by, at, number) =>
      @add_piece(@actor(by, "staff"), at % @molds.size, number, true, text)
    :fail_later(by, at) => if @pieces.size > 0 {
      @fail_later(@actor(by, "staff"), at % @pieces.size, text)
    }
    :report(by, at) => @report(@actor(by, "staff"), at % @molds.size, text)
    :confirm(by, at) => if @reports.size > 0 {
      @confirm(@actor(by, "witness"), at % @reports.size, text)
    }
    :withdraw(by, at) => if @reports.size > 0 {
      @withdraw(@actor(by, "staff"), at % @reports.size, text)
    }
    :crash => {
      kill()
      start([])
    }
  }

  @recount()
}

// ## Reads

data Page<T> { items: List<T>, next: Text? }
Page<T: Json> is Json

// Reads a whole list, three rows at a time.
fn read_all<T: Json + Owned>(client: TestClient, path: Str) -> List<T> {
  var items = List<T>(), cursor = ""
  loop {
    reply = client.get("{path}?limit=3&from={cursor}")
    expect reply.status() == 200
    page = json.decode_strict<Page<T>>(reply.body)
    items.append(take page.items)
    cursor = page.next else return items
  }
}

fn Model.expect_register(self, client: TestClient, edition: Edition) {
  (id, path) = (edition.id, "/editions/{edition.id}")
  expect json.decode_strict<Edition>(client.get(path).body) == edition
  expect read_all<Mold>(client, "{path}/molds") == @molds.filter(it => it.edition == id)
  expect read_all<Piece>(client, "{path}/pieces") == @pieces.filter(it => it.edition == id)
  expect read_all<Report>(client, "{path}/reports") == @reports.filter(it => it.edition == id)
}

fn Model.expect_registers(self) {
  artist = @people[Int(Who.ann)].client
  expect read_all<Edition>(artist, "/editions") == @editions
  for edition in @editions { @expect_register(artist, edition) }
  expect read_all<Report>(@people[Int(Who.wes)].client, "/reports/pending")
    == @reports.filter(report => report.status == "pending")
}

// ## Tests

fn enrolled(name: Str, roles: [Str]) -> Person {
  client = enroll(name, roles)
  Person { named: Named { id: id_of(client), name }, roles: roles.map(role => copy role), client }
}

// Ann has an edition of two with two molds, and an edition of one with one.
const opening: List<Step> = [
  :add_edition(:just(:ann), 2),
  :add_edition(:just(:ann), 1),
  :add_mold(:just(:sam), 0),
  :add_mold(:just(:dee), 0),
  :add_mold(:just(:sam), 1),
]

fn expect_agreement(steps: [Step]) {
  with_server(() => {
    var model = Model {
      people: [
        enrolled("Sam", ["staff"]),
        enrolled("Dee", ["staff", "witness"]),
        enrolled("Wes", ["witness"]),
        enrolled("Ann", ["artist"]),
      ],
    }

    for i, step in opening + steps {
      wait(1m)
      model.take_step(step, " Step {i}: \"Héron\"\n")
    }

    model.expect_registers()
  })
}

test "the server agrees with plain lists" (steps: Steps) {
  set_time_limit(2m)
  expect_agreement(steps)
}

// A short search may miss the later states, so this passes through each of them.
test "the server agrees with plain lists about a register that has every kind of entry" {
  expect_agreement([
    :set_cap(:just(:ann), 0, 3),
    :cast(:just(:sam), 0, 1),
    :proof(:just(:dee), 1),
    :fail_at_once(:just(:sam), 0, 2),
    :fail_at_once(:just(:dee), 2, none),
    :fail_later(:just(:dee), 0),
    :cast(:just(:sam), 1, 3),
    :report(:just(:sam), 0),
    :withdraw(:just(:dee), 0),
    :report(:just(:dee), 0),
    :confirm(:just(:dee), 1),
    :confirm(:just(:wes), 1),
    :report(:just(:sam), 2),
    :crash,
  ])
}
