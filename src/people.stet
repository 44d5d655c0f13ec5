// The routes by which the registrar enrolls people, and gives them roles and tokens.
import codec
import json { Json }
import server/auth
import server/http { Created, Reply, Request, Response, SignedIn }
import server/verbs { Verbs }
import ./paging { Listing, Wanted, listing }
import ./rows { Person, Role, VisibleName }
import ./state { database, Registrar }

pub fn add_routes(edit router: http.Router<Text>) {
  router.read("GET /me", show_own)
  router.read("GET /people", list)
  router.write("POST /people", add)
  router.write("PUT /people/:id/roles", set_roles)
  router.write("POST /people/:id/token", replace_token)
  router.write("DELETE /people/:id/token", revoke_token)
}

data PersonView is Json { id: Text, name: Text, roles: List<Role>, has_token: Bool }

fn view(id: Str, person: Person) -> PersonView {
  PersonView {
    id,
    name: person.name,
    roles: person.roles,
    has_token: person.token_hash is not none,
  }
}

fn show_own(caller: SignedIn<Text>, request: Request) -> PersonView {
  database.read(request, state => view(caller.id, state.own_person(caller)))
}

fn list(registrar: Registrar, request: Request, wanted: Wanted) -> Listing<PersonView> {
  database.read(request, state => listing(state.people_for(registrar, wanted), view))
}

fn without_repeats(roles: [Role]) -> List<Role> { Role.all.filter(role => roles.has(role)) }

data NewPerson is Json { name: VisibleName, roles: List<Role> }

fn add(registrar: Registrar, request: Request, new: NewPerson) -> Response {
  token = auth.new_token()
  response = database.write(request, registrar.caller, (state, tx) => {
    id = tx.new_id()
    person = state.enroll(tx, id, new.name, without_repeats(new.roles), codec.hex(token.hash))
    Created(view(id, person)).respond()
  })

  response.with_token("token", token)
}

data NewRoles is Json { roles: List<Role> }

fn set_roles(registrar: Registrar, request: Request, id: Str, new: NewRoles) -> Response {
  database.write(request, registrar.caller, (state, tx) => {
    person = state.set_roles(tx, id, without_repeats(new.roles))
    tx.withhold_stored_responses(id)  // They may show what a lost role allowed.
    http.json_of(200, view(id, person))
  })
}

fn replace_token(registrar: Registrar, request: Request, id: Str) -> Response {
  token = auth.new_token()
  response = database.write(request, registrar.caller, (state, tx) => {
    Created(view(id, state.set_token(tx, id, codec.hex(token.hash)))).respond()
  })

  response.with_token("token", token)
}

fn revoke_token(registrar: Registrar, request: Request, id: Str) -> Response {
  database.write(request, registrar.caller, (state, tx) => {
    tx.allow_when_full()
    _ = state.set_token(tx, id, none)
    http.empty(204)
  })
}
