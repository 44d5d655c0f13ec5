// The routes by which artists enter editions, and they and the staff review them.
import json { Json }
import server/http { Created, Reply, Request, Response, SignedIn }
import server/rate
import server/saved_state { Tx }
import server/verbs { Verbs }
import ./paging { Listing, Wanted, listing }
import ./rows { Cap, Caps, Correction, Edition, ProofCap, Series, VisibleName, fits_cap }
import ./state { database, max_editions_per_artist, State }
import ./views { Named, SignatureView, named, signature_view }

pub fn add_routes(edit router: http.Router<Text>) {
  router.read("GET /editions", list)
  router.read("GET /editions/:id", show)
  router.write("POST /editions", add)
  router.write("PUT /editions/:id/cap", correct_cap)
}

data LoweringView is Json {
  from: Int,
  to: Int,
  proof_cap_from: Int?,
  proof_cap_to: Int?,
  recorded: SignatureView,
}

data PartView is Json { cap: Int, total: Int, remaining: Int, highest: Int, next: Int? }

// Returns none if the edition is unsplit.
fn part_view(state: State, id: Str, edition: Edition, series: Series) -> PartView? {
  cap = try edition.caps().places(series)
  total = state.total_in(id, series)
  PartView {
    cap,
    total,
    remaining: cap - total,
    highest: state.highest_open(id, series, cap),
    next: if total < cap { state.next_number(id, series) } else { none },
  }
}

data EditionView is Json {
  id: Text,
  title: Text,
  artist: Named,
  entered_at: Moment,
  cap: Int,
  cap_lowerings: List<LoweringView>,
  total: Int,
  remaining: Int,
  run: PartView?,
  proofs: PartView?,
}

fn view(state: State, id: Str, edition: Edition) -> EditionView {
  total = state.total(id)
  EditionView {
    id,
    title: edition.title,
    artist: named(state, edition.artist),
    entered_at: edition.entered_at,
    cap: edition.cap,
    cap_lowerings: edition.cap_lowerings.map(lowering => LoweringView {
      from: lowering.from,
      to: lowering.to,
      proof_cap_from: lowering.proof_cap_from,
      proof_cap_to: lowering.proof_cap_to,
      recorded: signature_view(state, lowering.recorded),
    }),
    total,
    remaining: edition.cap - total,
    run: part_view(state, id, edition, :run),
    proofs: part_view(state, id, edition, :proofs),
  }
}

fn list(caller: SignedIn<Text>, request: Request, wanted: Wanted) -> Listing<EditionView> {
  database.read(request, state => {
    listing(state.editions_for(caller, wanted), (id, edition) => view(state, id, edition))
  })
}

fn show(caller: SignedIn<Text>, request: Request, id: Str) -> EditionView {
  database.read(request, state => view(state, id, state.edition_for(caller, id)))
}

// A write's response is kept in memory for a day, under its idempotency key. With a long name or
// title, one artist's could fill a small server and keep staff's casts out.
const max_stored_bytes = 1_000

// A larger response is sent but not stored. Its key still is, so a retry records nothing.
fn store_if_small(edit tx: Tx, take response: Response) -> Response {
  if response.bytes() is some(body) and body.size > max_stored_bytes { tx.mark_response_secret() }
  response
}

data NewEdition is Json { title: VisibleName, cap: Cap, proof_cap: ProofCap? }
  where fits_cap(proof_cap, cap), "can't have a proof_cap that's over its cap"

fn NewEdition.caps(self) -> Caps { Caps { cap: @cap, proof_cap: @proof_cap } }

fn add(caller: SignedIn<Text>, request: Request, new: NewEdition) -> Response {
  database.write(request, caller, (state, tx) => {
    id = tx.new_id()
    edition = state.add_edition(tx, id, new.title, new.caps())
    store_if_small(edit tx, Created(view(state, id, edition)).respond())
  })
}

data NewCap is Json { cap: Cap, proof_cap: ProofCap?, remove_split: Bool? }
  where fits_cap(proof_cap, cap), "can't have a proof_cap that's over its cap",
    proof_cap is none or remove_split != true, "can't both have a proof_cap and remove_split"

fn NewCap.correction(self) -> Correction {
  if @remove_split == true { return :remove_split(@cap) }
  :set(Caps { cap: @cap, proof_cap: @proof_cap })
}

// A correction adds no row, but its response is stored for a day under its idempotency key. This
// bounds those, and still lets an artist correct every cap that they have.
const corrections = rate.Rate { name: "cap corrections", n: max_editions_per_artist, per: 24h }

fn correct_cap(caller: SignedIn<Text>, request: Request, id: Str, new: NewCap) -> Response {
  claim before State.correct_cap(correction: asked) {
    (asked is :remove_split(_)) == (new.remove_split is some(true))
  }

  rate.enforce(corrections, caller.id)
  database.write(request, caller, (state, tx) => {
    edition = state.correct_cap(tx, id, new.correction())
    store_if_small(edit tx, http.json_of(200, view(state, id, edition)))
  })
}
