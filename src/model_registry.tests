// Compares the server with the model, over steps by several people in several editions.
import server/scenarios { kill, start, wait }
import ./helpers { with_server }
import ./model { Job, Model, Person, Removal, Who }

with scenarios

// ## Steps

// The ranges are small, so that steps often meet at one number, mold or report. A position counts
// round and round its list.
type Small = Int where 1 <= it <= 3
type Position = Int where 0 <= it <= 4

table Label | typed: Str           | reads_as: Str {
  rubber    | "Rubber A"           | "rubber a"
  retyped   | " rubber  A\u{200b}" | "rubber a"
  plaster   | "Plaster"            | "plaster"
}

// `anyone_fit` is the first who has the role for it, which keeps most steps from being refused.
type Actor = anyone_fit | just(Who)

type Step =
  | add_edition(Actor, Small)
  | add_split_edition(Actor, Small, Position)
  | set_cap(Actor, Position, Small, Removal)
  | set_split(Actor, Position, Small, Position)
  | add_mold(Actor, Position, Label?)  // With none, its label is the step's own text.
  | cast(Actor, Position, Small)
  | proof(Actor, Position, Small?)
  | fail_at_once(Actor, Position, Small?)
  | fail_proof_at_once(Actor, Position, Small)
  | fail_later(Actor, Position)
  | reinstate(Actor, Position)
  | report(Actor, Position)
  | confirm(Actor, Position)
  | withdraw(Actor, Position)
  | toggle_job(Who, Job)
  | replace_token(Who)
  | revoke_token(Who)
  | crash

type Steps = List<Step> where it.size <= 40

fn Model.actor(self, actor: Actor, role: Str) -> Person {
  match actor {
    :just(who) => @person(who)
    :anyone_fit =>
      @people.first_where(person => person.has_token and person.roles.has(role)) else @person(:sam)
  }
}

// `text` is this step's alone, so an entry that shows another's text is noticed.
fn Model.take_step(edit self, step: Step, text: Str) {
  match step {
    :add_edition(by, cap) => @add_edition(@actor(by, "artist"), text, cap)
    :add_split_edition(by, cap, proofs) =>
      @add_edition(@actor(by, "artist"), text, cap, proofs % (cap + 1))
    :set_cap(by, at, cap, removal) =>
      @set_cap(@actor(by, "artist"), at % @editions.size, cap, removal)
    :set_split(by, at, cap, proofs) =>
      @set_split(@actor(by, "artist"), at % @editions.size, cap, proofs % (cap + 1))
    :add_mold(by, at, some(label)) =>
      @add_mold(@actor(by, "staff"), at % @editions.size, label.typed, label.reads_as)
    :add_mold(by, at, none) => @add_mold(@actor(by, "staff"), at % @editions.size, text, text)
    :cast(by, at, number) => @add_piece(@actor(by, "staff"), at % @molds.size, :cast, number, text)
    :proof(by, at, number) =>
      @add_piece(@actor(by, "staff"), at % @molds.size, :proof, number, text)
    :fail_at_once(by, at, number) =>
      @add_piece(@actor(by, "staff"), at % @molds.size, :failed_cast, number, text)
    :fail_proof_at_once(by, at, number) =>
      @add_piece(@actor(by, "staff"), at % @molds.size, :failed_proof, number, text)
    :fail_later(by, at) => if @pieces.size > 0 {
      @fail_later(@actor(by, "staff"), at % @pieces.size, text)
    }
    :reinstate(by, at) => if @pieces.size > 0 {
      @reinstate(@actor(by, "staff"), at % @pieces.size, text)
    }
    :report(by, at) => @report(@actor(by, "staff"), at % @molds.size, text)
    :confirm(by, at) => if @reports.size > 0 {
      @confirm(@actor(by, "witness"), at % @reports.size, text)
    }
    :withdraw(by, at) => if @reports.size > 0 {
      @withdraw(@actor(by, "staff"), at % @reports.size, text)
    }
    :toggle_job(who, job) => {
      @toggle_job(who, job)
      @expect_view_of(@person(who))
    }
    :replace_token(who) => @replace_token(who)
    :revoke_token(who) => @revoke_token(who)
    :crash => {
      kill()
      start([])
    }
  }

  @recount()
}

// ## Tests

// Ann has an edition of two with two molds, and an edition of one with one. Bo has an edition
// of one with one mold.
const opening: List<Step> = [
  :add_edition(:just(:ann), 2),
  :add_edition(:just(:ann), 1),
  :add_mold(:just(:sam), 0, :rubber),
  :add_mold(:just(:dee), 0, none),
  :add_mold(:just(:sam), 1, :plaster),
  :add_edition(:just(:bo), 1),
  :add_mold(:just(:sam), 2, :retyped),
]

fn expect_agreement(steps: [Step]) {
  with_server(() => {
    var model = Model.new()
    for i, step in opening + steps {
      wait(1m)
      model.take_step(step, " Step {i}: \"Héron\"\n")
    }

    model.expect_every_view()
  })
}

test "the server agrees with plain lists" (steps: Steps) {
  set_time_limit(2m)
  expect_agreement(steps)
}

// A short search may miss the later states, so this passes through each of them.
test "the server agrees with plain lists about a register that has every kind of entry" {
  expect_agreement([
    :set_cap(:just(:ann), 0, 3, :unsaid),
    :cast(:just(:sam), 0, 1),
    :proof(:just(:dee), 1, none),
    :fail_at_once(:just(:sam), 0, 2),
    :fail_at_once(:just(:dee), 2, none),
    :fail_proof_at_once(:just(:sam), 0, 2),
    :proof(:just(:dee), 1, 2),
    :proof(:just(:dee), 3, 2),
    :fail_later(:just(:sam), 0),
    :reinstate(:just(:dee), 0),
    :reinstate(:just(:sam), 2),
    :reinstate(:just(:sam), 4),
    :fail_later(:just(:dee), 0),
    :reinstate(:just(:sam), 3),
    :fail_later(:just(:dee), 2),
    :cast(:just(:sam), 1, 3),
    :set_cap(:just(:ann), 0, 1, :unsaid),
    :set_cap(:just(:ann), 0, 2, :unsaid),
    :set_cap(:just(:ann), 0, 2, :unsaid),
    :set_cap(:just(:ann), 0, 3, :unsaid),
    :fail_later(:just(:sam), 1),
    :set_cap(:just(:ann), 0, 1, :unsaid),
    :set_split(:just(:ann), 0, 1, 0),
    :set_cap(:just(:ann), 0, 1, :asked),
    :add_split_edition(:just(:bo), 3, 1),
    :set_cap(:just(:bo), 3, 3, :unsaid),
    :set_cap(:just(:bo), 3, 2, :asked),
    :set_split(:just(:bo), 3, 3, 1),
    :report(:just(:sam), 0),
    :withdraw(:just(:dee), 0),
    :report(:just(:dee), 0),
    :confirm(:just(:dee), 1),
    :confirm(:just(:wes), 1),
    :add_mold(:just(:sam), 0, :retyped),
    :add_mold(:just(:sam), 0, :plaster),
    :report(:just(:sam), 2),
    :report(:just(:sam), 3),
    :crash,
  ])
}

test "the server agrees with plain lists when people change jobs and tokens" {
  expect_agreement([
    // Sam can't witness Sam's own report, in a new job and with a new token.
    :cast(:just(:sam), 0, 1),
    :report(:just(:sam), 0),
    :toggle_job(:sam, :witness),
    :toggle_job(:sam, :staff),
    :replace_token(:sam),
    :confirm(:just(:sam), 0),
    :withdraw(:just(:sam), 0),

    // A new job doesn't bring back a revoked token, and Wes's confirmation outlasts Wes's job.
    :revoke_token(:wes),
    :toggle_job(:wes, :artist),
    :confirm(:just(:wes), 0),
    :replace_token(:wes),
    :confirm(:just(:wes), 0),
    :toggle_job(:wes, :witness),

    // Bo sees Ann's editions only while on the staff, and can't set their caps even then.
    :toggle_job(:bo, :staff),
    :set_cap(:just(:bo), 1, 3, :unsaid),
    :proof(:just(:bo), 1, none),
    :toggle_job(:bo, :staff),
    :toggle_job(:ann, :artist),
    :set_cap(:just(:ann), 1, 3, :unsaid),
    :revoke_token(:dee),
    :crash,
  ])
}
