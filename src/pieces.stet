// The routes for what has been cast from an edition's molds.
import json { Json }
import server/http { Created, Reply, Request, Response, SignedIn }
import server/verbs { Verbs }
import ./paging { Listing, Wanted, listing }
import ./rows { Casting, Mark, Number, Piece, VisibleWords }
import ./state { database, State }
import ./views { SignatureView, StatementView, signature_view, statement_view }

pub fn add_routes(edit router: http.Router<Text>) {
  router.read("GET /editions/:id/pieces", list)
  router.write("POST /molds/:id/casts", record_cast)
  router.write("POST /molds/:id/proofs", record_proof)
  router.write("POST /molds/:id/failures", record_failed_cast)
  router.write("POST /pieces/:id/failure", record_later_failure)
  router.write("POST /pieces/:id/reinstatement", reinstate)
}

type Kind = numbered | proof | unmarked

data ReinstatementView is Json { failure: StatementView, reason: StatementView }

data PieceView is Json {
  id: Text,
  edition: Text,
  mold: Text,
  kind: Kind,
  number: Int?,
  note: Text?,
  recorded: SignatureView,
  failure: StatementView?,
  reinstatements: List<ReinstatementView>?,  // left out if there are none
}

fn view(state: State, id: Str, piece: Piece) -> PieceView {
  reinstatements = piece.reinstatements.map(undone => ReinstatementView {
    failure: statement_view(state, undone.failure),
    reason: statement_view(state, undone.reason),
  })

  PieceView {
    id,
    edition: piece.edition,
    mold: piece.mold,
    kind: match piece.mark {
      :numbered(_) => :numbered
      :proof | :numbered_proof(_) => :proof
      :unmarked => :unmarked
    },
    number: piece.mark.number(),
    note: piece.note,
    recorded: signature_view(state, piece.recorded),
    failure: piece.failure.map(failure => statement_view(state, failure)),
    reinstatements: if reinstatements.is_empty() { none } else { reinstatements },
  }
}

fn list(caller: SignedIn<Text>, request: Request, id: Str, wanted: Wanted) -> Listing<PieceView> {
  database.read(request, state => {
    listing(state.pieces_for(caller, id, wanted), (piece_id, piece) => view(state, piece_id, piece))
  })
}

fn record(caller: SignedIn<Text>, request: Request, casting: Casting) -> Response {
  database.write(request, caller, (state, tx) => {
    id = tx.new_id()
    piece = state.record_piece(tx, id, casting)
    Created(view(state, id, piece)).respond()
  })
}

data NewCast is Json { number: Number, note: VisibleWords? }

fn record_cast(caller: SignedIn<Text>, request: Request, id: Str, new: NewCast) -> Response {
  record(caller, request, Casting { mold: id, mark: :numbered(new.number), note: new.note })
}

data NewProof is Json { number: Number?, note: VisibleWords? }

fn record_proof(caller: SignedIn<Text>, request: Request, id: Str, new: NewProof) -> Response {
  mark: Mark = if new.number is some(number) { :numbered_proof(number) } else { :proof }
  record(caller, request, Casting { mold: id, mark, note: new.note })
}

// If the piece had been given a number, that's `number` for a cast and `proof_number` for a proof.
data FailedCast is Json { reason: VisibleWords, number: Number?, proof_number: Number? }
  where number is none or proof_number is none, "can't have both a number and a proof_number"

fn record_failed_cast(
  caller: SignedIn<Text>,
  request: Request,
  id: Str,
  new: FailedCast,
) -> Response {
  mark: Mark = match (new.number, new.proof_number) {
    (some(number), _) => :numbered(number)
    (none, some(number)) => :numbered_proof(number)
    (none, none) => :unmarked
  }

  record(caller, request, Casting { mold: id, mark, failure: new.reason })
}

data LaterFailure is Json { reason: VisibleWords }

fn record_later_failure(
  caller: SignedIn<Text>,
  request: Request,
  id: Str,
  new: LaterFailure,
) -> Response {
  database.write(request, caller, (state, tx) => {
    piece = state.record_failure(tx, id, new.reason)
    http.json_of(200, view(state, id, piece))
  })
}

data NewReinstatement is Json { reason: VisibleWords }

fn reinstate(caller: SignedIn<Text>, request: Request, id: Str, new: NewReinstatement) -> Response {
  database.write(request, caller, (state, tx) => {
    piece = state.reinstate(tx, id, new.reason)
    http.json_of(200, view(state, id, piece))
  })
}
