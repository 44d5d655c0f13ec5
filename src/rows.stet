// The rows that the registry stores. None of them is Json, so a field that's added here isn't sent
// to clients by accident.
import unicode
import ./visible { shows_something }

pub type Name = Text
  where not unicode.trim(it).is_empty() and it.char_count() <= 200,
    "must be 1 to 200 characters, and not blank"

pub type Words = Text
  where not unicode.trim(it).is_empty() and it.char_count() <= 4_000,
    "must be 1 to 4000 characters, and not blank"

// What an edit accepts. Rows have the wider types above, since a saved row that didn't fit its type
// couldn't be loaded.
pub type VisibleName = Name where shows_something(it), "must have a character that can be seen"
pub type VisibleWords = Words where shows_something(it), "must have a character that can be seen"

pub type Role = artist | staff | witness

// Someone who does several jobs is still one Person, so they can't be their own witness.
pub data Person { name: Name, roles: List<Role>, token_hash: Text? }

pub type Cap = Int where 1 <= it <= 1_000_000_000

pub type ProofCap = Int where 0 <= it <= 1_000_000_000

pub fn fits_cap(proof_cap: ProofCap?, cap: Cap) -> Bool {
  if proof_cap is some(places) { places <= cap } else { true }
}

// What a contract allows. With a `proof_cap`, the edition is split into two parts, one for each
// Series.
pub data Caps { cap: Cap, proof_cap: ProofCap? = none } where fits_cap(proof_cap, cap)

// How many places a part has, or none if the edition is unsplit.
pub fn Caps.places(self, series: Series) -> Int? {
  proof_cap = try @proof_cap
  match series {
    :run => @cap - proof_cap
    :proofs => proof_cap
  }
}

// What an artist asks of an edition's caps. Setting caps that have no split never removes one.
pub type Correction = set(Caps) | remove_split(Cap)

// The caps that the edition has if the correction is accepted.
pub fn Correction.caps(self) -> Caps {
  match self {
    :set(caps) => caps
    :remove_split(cap) => Caps { cap }
  }
}

// An Edition and a Lowering are saved with each cap and split in fields of their own. Edits go
// through the functions beside them, which take and give a Caps.
pub data Edition {
  title: Name,
  artist: Text,
  entered_at: Moment,
  cap: Cap,
  cap_lowerings: List<Lowering> = [],  // oldest first
  proof_cap: ProofCap? = none,
} where fits_cap(proof_cap, cap)

pub fn Edition.new(title: Name, artist: Str, entered_at: Moment, caps: Caps) -> Edition {
  Edition { title, artist, entered_at, cap: caps.cap, proof_cap: caps.proof_cap }
}

pub fn Edition.caps(self) -> Caps { Caps { cap: @cap, proof_cap: @proof_cap } }

pub fn Edition.with_caps(take self, caps: Caps) -> Edition {
  Edition { ..self, cap: caps.cap, proof_cap: caps.proof_cap }
}

// A change to a cap or its split that was made once something had been cast.
pub data Lowering {
  from: Cap,
  to: Cap,
  recorded: Signature,
  proof_cap_from: ProofCap? = none,
  proof_cap_to: ProofCap? = none,
}

pub fn Lowering.new(from: Caps, to: Caps, take recorded: Signature) -> Lowering {
  Lowering {
    from: from.cap,
    to: to.cap,
    recorded,
    proof_cap_from: from.proof_cap,
    proof_cap_to: to.proof_cap,
  }
}

// Who made an entry, and when.
pub data Signature { by: Text, at: Moment }

// An entry in which someone says what they did or saw.
pub data Statement { text: Words, signed: Signature }

pub data Mold { edition: Text, label: Name, recorded: Signature }

pub type Number = Int where 1 <= it <= 1_000_000_000

// What's stamped on a piece. An artist proof is outside the numbered run, and may have a number or
// not. Only a cast that failed before it was stamped is unmarked.
pub type Mark = numbered(Number) | proof | unmarked | numbered_proof(Number)

pub fn Mark.number(self) -> Number? {
  if self is :numbered(number) | :numbered_proof(number) { number } else { none }
}

// The numbered run and the proofs each have their own numbers.
pub type Series = run | proofs

pub fn Mark.series(self) -> Series {
  if self is :proof | :numbered_proof(_) { :proofs } else { :run }
}

// Anything that was cast from a mold. A `failure` says that it failed and was destroyed.
pub data Piece {
  edition: Text,
  mold: Text,
  mark: Mark,
  note: Words?,
  recorded: Signature,
  failure: Statement?,
  reinstatements: List<Reinstatement> = [],  // oldest first
} where mark is not :unmarked or failure is not none

// A failure that was recorded by mistake, and the reason that was given for undoing it.
pub data Reinstatement { failure: Statement, reason: Statement }

// What staff say of a new piece.
pub data Casting {
  mold: Text,
  mark: Mark,
  note: VisibleWords? = none,
  failure: VisibleWords? = none,
} where mark is not :unmarked or failure is not none

// A report that a mold was destroyed. A confirmation has the witness's evidence, and a
// withdrawal has its reason.
pub data Report { edition: Text, mold: Text, account: Statement, outcome: Outcome }
pub type Outcome = pending | confirmed(Statement) | withdrawn(Statement)
pub type ReportStatus = pending | confirmed | withdrawn

pub fn Report.status(self) -> ReportStatus {
  match @outcome {
    :pending => :pending
    :confirmed(_) => :confirmed
    :withdrawn(_) => :withdrawn
  }
}

pub fn Report.evidence(self) -> Statement? {
  if @outcome is :confirmed(evidence) { evidence } else { none }
}

pub fn Report.withdrawal(self) -> Statement? {
  if @outcome is :withdrawn(reason) { reason } else { none }
}

// This isn't stored. It follows from the mold's reports, so nothing else can retire a mold.
pub type MoldStatus = in_use | reported_destroyed | retired
