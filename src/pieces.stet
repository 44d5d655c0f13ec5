// The routes for what has been cast from an edition's molds.
import json { Json }
import server/http { Created, Reply, Request, Response, SignedIn }
import server/verbs { Verbs }
import ./paging { Listing, Wanted, listing }
import ./rows { Casting, Number, Piece, Words }
import ./state { database, State }
import ./views { SignatureView, signature_view }

pub fn add_routes(edit router: http.Router<Text>) {
  router.read("GET /editions/:id/pieces", list)
  router.write("POST /molds/:id/casts", record_cast)
  router.write("POST /molds/:id/proofs", record_proof)
}

type Kind = numbered | proof

data PieceView is Json {
  id: Text,
  edition: Text,
  mold: Text,
  kind: Kind,
  number: Int?,
  note: Text?,
  recorded: SignatureView,
}

fn view(state: State, id: Str, piece: Piece) -> PieceView {
  PieceView {
    id,
    edition: piece.edition,
    mold: piece.mold,
    kind: match piece.mark {
      :numbered(_) => :numbered
      :proof => :proof
    },
    number: piece.mark.number(),
    note: piece.note,
    recorded: signature_view(state, piece.recorded),
  }
}

fn list(caller: SignedIn<Text>, request: Request, id: Str, wanted: Wanted) -> Listing<PieceView> {
  database.read(request, state => {
    listing(state.pieces_for(caller, id, wanted), (piece_id, piece) => view(state, piece_id, piece))
  })
}

fn record(caller: SignedIn<Text>, request: Request, casting: Casting) -> Response {
  database.write(request, caller, (state, tx) => {
    id = tx.new_id()
    piece = state.record_piece(tx, id, casting)
    Created(view(state, id, piece)).respond()
  })
}

data NewCast is Json { number: Number, note: Words? }

fn record_cast(caller: SignedIn<Text>, request: Request, id: Str, new: NewCast) -> Response {
  record(caller, request, Casting { mold: id, mark: :numbered(new.number), note: new.note })
}

data NewProof is Json { note: Words? }

fn record_proof(caller: SignedIn<Text>, request: Request, id: Str, new: NewProof) -> Response {
  record(caller, request, Casting { mold: id, mark: :proof, note: new.note })
}
