// The stored data. Its tables are private, so routes read them through access.stet and edit them
// through changes.stet, and every edit then has to pass rules.stet.
part access, changes, privacy, rules, spellings, terms, proofs/caps

import error
import server/http { SignedIn }
import server/saved_state { Tx }
import server/store
import server/verbs
import ./paging { Wanted }
import ./rows {
  Caps, Casting, Correction, Edition, Lowering, Mark, Mold, MoldStatus, Person, Piece,
  Reinstatement, Report, ReportStatus, Role, Series, Signature, Statement, VisibleName,
  VisibleWords,
}
import ./visible

// Every table is keyed by an id from `tx.new_id()`, and so is in the order that rows were added.
pub type State {
  people: store.Table<Text, Person, store.InMemory, PersonIndexes> = store.Table(),
  editions: store.Table<Text, Edition, store.InMemory, EditionIndexes> = store.Table(),
  molds: store.Table<Text, Mold, store.InMemory, MoldIndexes> = store.Table(),
  pieces: store.Table<Text, Piece, store.InMemory, PieceIndexes> = store.Table(),
  reports: store.Table<Text, Report, store.InMemory, ReportIndexes> = store.Table(),
}

pub State is store.Tables

pub const database = saved_state.Database<State>.new()

// The store promises proofs an index's count only up to this, which no register comes near.
const max_index_count = 1 << 50

pub data PersonIndexes { name: store.Index<Text>, token_hash: store.Index<Text> }

pub PersonIndexes is store.Indexes<Text, Person> {
  fn add_keys(edit self, _id: Text, person: Person) {
    // A rule keeps new names apart. If this were unique, a store that already had two names with
    // one key wouldn't load, and nobody can be renamed.
    @name.add(visible.name_key(person.name))
    if person.token_hash is some(hash) { @token_hash.add_unique(hash) }
  }
}

pub data EditionIndexes { artist: store.Index<Text> }

pub EditionIndexes is store.Indexes<Text, Edition> {
  fn add_keys(edit self, _id: Text, edition: Edition) { @artist.add(edition.artist) }
}

fn State.edition_count(self, artist_id: Str) -> Int {
  claim result == min(@editions_of(artist_id).size(), max_index_count)

  @editions.count_by(it => it.artist, artist_id)
}

pub data MoldIndexes { edition: store.Index<Text>, label: store.Index<(Text, Text)> }

pub MoldIndexes is store.Indexes<Text, Mold> {
  fn add_keys(edit self, _id: Text, mold: Mold) {
    @edition.add(mold.edition)

    // A rule keeps new labels apart. This isn't unique, since saved molds may share one.
    @label.add((mold.edition, visible.name_key(mold.label)))
  }
}

// A key can't hold a variant, so these hold `Int(series)`, which is its case's position. That's
// safe even if the cases move, since indexes in memory are made afresh at each start.
pub data PieceIndexes {
  edition: store.Index<Text>,
  counted: store.Index<Text>,
  counted_in: store.Index<(Text, Int)>,          // by edition and series
  number: store.Index<(Text, Int, Int)>,         // by edition, series and number
  failed_number: store.Index<(Text, Int, Int)>,  // the same, of destroyed failures alone
}

pub PieceIndexes is store.Indexes<Text, Piece> {
  fn add_keys(edit self, _id: Text, piece: Piece) {
    series = Int(piece.mark.series())
    @edition.add(piece.edition)
    if piece.failure is none {
      @counted.add(piece.edition)
      @counted_in.add((piece.edition, series))
    }

    if piece.mark.number() is some(number) {
      @number.add_unique((piece.edition, series, number))
      if piece.failure is not none { @failed_number.add((piece.edition, series, number)) }
    }
  }
}

fn State.has_pieces(self, edition_id: Str) -> Bool {
  claim result == any id: Text { @pieces.row(id)?.edition == edition_id }

  @pieces.count_by(it => it.edition, edition_id) > 0
}

// How many of an edition's pieces count against its cap.
pub fn State.total(self, edition_id: Str) -> Int {
  claim result == min(@surviving(edition_id).size(), max_index_count)

  @pieces.count_by(it => it.counted, edition_id)
}

// How many of them are in this series.
pub fn State.total_in(self, edition_id: Str, series: Series) -> Int {
  claim result == min(@surviving_in(edition_id, series).size(), max_index_count)

  @pieces.count_by(it => it.counted_in, (edition_id, Int(series)))
}

// How many pieces in this series have borne this number, including those that were destroyed.
fn State.times_issued(self, edition_id: Str, series: Series, number: Int) -> Int {
  claim (result > 0) == @has_issued(edition_id, series, number)

  @pieces.count_by(it => it.number, (edition_id, Int(series), number))
}

// How many of this series' numbers up to `last` are in the index. This visits no rows.
inline fn State.count_through(
  self,
  index: pure fn(PieceIndexes) -> store.Index<(Text, Int, Int)>,
  edition_id: Str,
  series: Series,
  last: Int,
) -> Int {
  numbers = @pieces.all_by(index).under((edition_id, Int(series)))
  numbers.through((edition_id, Int(series), last)).count()
}

// How many numbers up to `last` this series has issued.
fn State.issued_through(self, edition_id: Str, series: Series, last: Int) -> Int {
  @count_through(it => it.number, edition_id, series, last)
}

// How many numbers up to `last` were borne by this series' destroyed failures.
fn State.failures_through(self, edition_id: Str, series: Series, last: Int) -> Int {
  // The store promises proofs nothing about the count of a range in an index.
  tested claim result == @failed_through(edition_id, series, last).size()

  @count_through(it => it.failed_number, edition_id, series, last)
}

// How many of the numbers from 1 to `last` no destroyed failure bore. No two failures share a
// number, so this never falls as `last` rises.
fn State.unfailed_through(self, edition_id: Str, series: Series, last: Int) -> Int {
  last - @failures_through(edition_id, series, last)
}

// A part's highest open number, or 0 if it has no places. That's the first number at which
// `unfailed_through` reaches `places`.
pub fn State.highest_open(self, edition_id: Str, series: Series, places: Int) -> Int {
  // Each failure puts it at most one further above `places`. A binary search is valid because the
  // count never falls, so it's short of `places` at every number below that one, and none above.
  failures = @failures_through(edition_id, series, Int.max_value())
  places + failures.partition_point(
    extra => @unfailed_through(edition_id, series, places + extra) < places
  )
}

// The lowest number that this series has never issued.
pub fn State.next_number(self, edition_id: Str, series: Series) -> Int {
  // Numbers start at 1 and are never repeated, so n of them are issued through n just when there's
  // no gap up to n. A binary search is valid because that's true below the first gap, and false
  // from there on.
  issued = @issued_through(edition_id, series, Int.max_value())
  1 + issued.partition_point(i => @issued_through(edition_id, series, i + 1) == i + 1)
}

pub data ReportIndexes {
  edition: store.Index<Text>,
  is_pending: store.Index<Bool>,
  pending_for: store.Index<Text>,    // by mold
  confirmed_for: store.Index<Text>,  // by mold
}

pub ReportIndexes is store.Indexes<Text, Report> {
  fn add_keys(edit self, _id: Text, report: Report) {
    @edition.add(report.edition)
    @is_pending.add(report.outcome is :pending)
    if report.outcome is :pending { @pending_for.add(report.mold) }
    if report.outcome is :confirmed(_) { @confirmed_for.add(report.mold) }
  }
}

pub fn State.mold_status(self, mold_id: Str) -> MoldStatus {
  claim (result == :retired) == @has_report(mold_id, :confirmed)
  claim (result == :in_use)
    == not (@has_report(mold_id, :confirmed) or @has_report(mold_id, :pending))

  if @reports.count_by(it => it.confirmed_for, mold_id) > 0 { return :retired }
  if @reports.count_by(it => it.pending_for, mold_id) > 0 { :reported_destroyed } else { :in_use }
}
