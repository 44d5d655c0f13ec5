// The routes for an edition's molds.
import json { Json }
import server/http { Created, Reply, Request, Response, SignedIn }
import server/verbs { Verbs }
import ./paging { Listing, Wanted, listing }
import ./rows { Mold, MoldStatus, VisibleName }
import ./state { database, State }
import ./views { SignatureView, signature_view }

pub fn add_routes(edit router: http.Router<Text>) {
  router.read("GET /editions/:id/molds", list)
  router.write("POST /editions/:id/molds", add)
}

data MoldView is Json {
  id: Text,
  edition: Text,
  label: Text,
  status: MoldStatus,
  recorded: SignatureView,
}

fn view(state: State, id: Str, mold: Mold) -> MoldView {
  MoldView {
    id,
    edition: mold.edition,
    label: mold.label,
    status: state.mold_status(id),
    recorded: signature_view(state, mold.recorded),
  }
}

fn list(caller: SignedIn<Text>, request: Request, id: Str, wanted: Wanted) -> Listing<MoldView> {
  database.read(request, state => {
    listing(state.molds_for(caller, id, wanted), (mold_id, mold) => view(state, mold_id, mold))
  })
}

data NewMold is Json { label: VisibleName }

fn add(caller: SignedIn<Text>, request: Request, id: Str, new: NewMold) -> Response {
  database.write(request, caller, (state, tx) => {
    mold_id = tx.new_id()
    mold = state.add_mold(tx, mold_id, id, new.label)
    Created(view(state, mold_id, mold)).respond()
  })
}
