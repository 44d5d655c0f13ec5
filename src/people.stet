// The routes by which the registrar enrolls people.
import codec
import json { Json }
import server/auth
import server/http { Created, Reply, Request, Response }
import server/verbs { Verbs }
import ./rows { Name, Person, Role }
import ./state { database, registrar_rank }

type Registrar = verbs.HasRole<Text, registrar_rank>

pub fn add_routes(edit router: http.Router<Text>) { router.write("POST /people", enroll) }

data PersonView is Json { id: Text, name: Text, roles: List<Role>, has_token: Bool }

fn view(id: Str, person: Person) -> PersonView {
  PersonView {
    id,
    name: person.name,
    roles: person.roles,
    has_token: person.token_hash is not none,
  }
}

fn without_repeats(roles: [Role]) -> List<Role> { Role.all.filter(role => roles.has(role)) }

data NewPerson is Json { name: Name, roles: List<Role> }

fn enroll(registrar: Registrar, request: Request, new: NewPerson) -> Response {
  token = auth.new_token()
  person = Person {
    name: new.name,
    roles: without_repeats(new.roles),
    token_hash: codec.hex(token.hash),
  }

  response = database.write(request, registrar.caller, (state, tx) => {
    id = tx.new_id()
    state.enroll(tx, id, person)
    Created(view(id, person)).respond()
  })

  response.with_token("token", token)
}
