// A sample register, which the tests of this module's parts share, and the test of the searches for
// a part's `highest` and `next`.
import ./rows { Cap, Name, Number, Outcome, ProofCap }

// ## The sample

// Ann and Bo are artists, Sam is on the staff, Wes is a witness, and Dee does both of those jobs.
fn sample() -> State {
  var state = State {}
  for name in ["ann", "bo"] { state.add_person(name, [:artist]) }
  state.add_person("sam", [:staff])
  state.add_person("wes", [:witness])
  state.add_person("dee", [:staff, :witness])
  for id in ["heron", "uncast"] { state.editions.put(id, edition_by("ann")) }
  state.editions.put("egret", lowered_edition())
  state.molds.put("rubber", mold_by("sam", "Rubber"))
  state.molds.put("plaster", Mold { ..mold_by("sam", "Plaster"), edition: "egret" })
  for id in ["one proof", "another"] {
    state.pieces.put(id, Piece { ..piece_by("sam", :proof), edition: "egret", mold: "plaster" })
  }

  state.editions.put("crane", split_edition())
  state.molds.put("sand", Mold { ..mold_by("sam", "Sand"), edition: "crane" })
  state.pieces.put("crane 1", crane_piece(:numbered(1)))
  state.pieces.put("crane proof", crane_piece(:proof))
  state.pieces.put("first", piece_by("sam", :numbered(1)))
  state.pieces.put("cracked", piece_by("sam", :numbered(5)).failed("sam"))
  state.editions.put("swan", edition_by("ann"))
  state.molds.put("clay", Mold { ..mold_by("sam", "Clay"), edition: "swan" })
  state.pieces.put("restored", restored_piece())
  state.pieces.put("cracked again", twice_failed_piece())
  for id in ["torn", "cut"] { state.molds.put(id, mold_by("sam", id)) }
  state.reports.put("open", report_by("dee", "torn", :pending))
  state.reports.put("closed", report_by("sam", "cut", :confirmed(stated("wes"))))
  state
}

fn State.add_person(edit self, name: Name, roles: [Role]) {
  @people.put(name, Person { name, roles, token_hash: none })
}

fn edition_by(artist: Str) -> Edition {
  Edition { title: "Heron", artist, entered_at: Moment.epoch(), cap: 2 }
}

// Changes the cap and the split, and lists that as Ann's doing.
fn Edition.moved_to(self, cap: Cap, proof_cap: ProofCap? = none) -> Edition {
  lowering = Lowering {
    from: @cap,
    to: cap,
    recorded: signed("ann"),
    proof_cap_from: @proof_cap,
    proof_cap_to: proof_cap,
  }

  Edition { ..self, cap, proof_cap, cap_lowerings: @cap_lowerings + [lowering] }
}

// The sample has this as "egret", with two proofs.
fn lowered_edition() -> Edition { Edition { ..edition_by("ann"), cap: 8 }.moved_to(4) }

// The sample has this as "crane", with one cast and one proof.
fn split_edition() -> Edition { Edition { ..edition_by("ann"), cap: 5, proof_cap: 2 } }

fn crane_piece(mark: Mark) -> Piece {
  Piece { ..piece_by("sam", mark), edition: "crane", mold: "sand" }
}

fn signed(by: Str) -> Signature { Signature { by, at: Moment.epoch() } }

fn mold_by(by: Str, label: Name = "Spare") -> Mold {
  Mold { edition: "heron", label, recorded: signed(by) }
}

fn piece_by(by: Str, mark: Mark) -> Piece {
  Piece { edition: "heron", mold: "rubber", mark, note: none, recorded: signed(by), failure: none }
}

fn stated(by: Str) -> Statement { Statement { text: "I saw it.", signed: signed(by) } }

fn Piece.failed(self, by: Str) -> Piece { Piece { ..self, failure: stated(by) } }

// Undoes the piece's failure, and lists that as this person's doing.
fn Piece.reinstated(self, by: Str) -> Piece {
  failure = @failure else panic("the piece hasn't failed")
  undone = Reinstatement { failure, reason: stated(by) }
  Piece { ..self, failure: none, reinstatements: @reinstatements + [undone] }
}

fn once_reinstated(number: Number) -> Piece {
  piece = Piece { ..piece_by("sam", :numbered(number)), edition: "swan", mold: "clay" }
  piece.failed("sam").reinstated("sam")
}

// The sample has these as "restored" and "cracked again", in an edition of two.
fn restored_piece() -> Piece { once_reinstated(1) }
fn twice_failed_piece() -> Piece { once_reinstated(2).failed("dee") }

fn report_by(by: Str, mold: Str, outcome: Outcome) -> Report {
  Report { edition: "heron", mold, account: stated(by), outcome }
}

// ## The searches

type Fate = unissued | standing | destroyed

// This has the runs of failures that generated steps seldom make.
test "a part's highest and next numbers are right, whatever became of its first six" {
  fates = List.filled_by(6, _ => each(Fate.all))
  var state = sample()
  for i, fate in fates {
    proof = crane_piece(:numbered_proof(i + 1))
    if fate is :standing { state.pieces.put("{i}", proof) }
    if fate is :destroyed { state.pieces.put("{i}", proof.failed("sam")) }
  }

  numbers = List.filled_by(13, i => i + 1)
  open = numbers.filter(number => fates.get(number - 1) != :destroyed)
  for places in 0..=7 {
    expect state.highest_open("crane", :proofs, places) == (open[..places].last() else 0)
    expect state.highest_open("crane", :run, places) == places
  }

  expect state.next_number("crane", :proofs) == (fates.find(:unissued) else 6) + 1
  expect state.next_number("crane", :run) == 2
}
