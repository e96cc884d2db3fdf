// The routes for productions and their crews.
import json { Json }
import server/http { Created, Reply, Request, Response, SignedIn }
import server/verbs { Verbs }
import ./paging { Listing, Paging }
import ./state { CurrentRole, database, Person, Role, Title, write_as_crew }
import ./stray_input
import ./thread { Rank }

pub fn add_routes(edit router: http.Router<Text>) {
  router.write("POST /productions", create)
  router.read("GET /productions", list)
  router.read("GET /productions/:production/crew", list_crew)
  router.write("PUT /productions/:production/crew/:name", put_person)
  router.write("DELETE /productions/:production/crew/:name", remove_person)
}

data NewProduction is Json { title: Title }
data ProductionView is Json { id: Text, title: Text }

fn create(caller: SignedIn<Text>, request: Request, new: NewProduction) -> Response {
  stray_input.refuse_query(request)
  database.write(request, caller, (state, tx) => {
    id = state.add_production(edit tx, new.title)
    Created(ProductionView { id, title: new.title }).respond()
  })
}

fn list(caller: SignedIn<Text>, request: Request, paging: Paging) -> Listing<ProductionView> {
  database.read(request, state => {
    state.productions_of(caller, paging, (id, title) => ProductionView { id, title })
  })
}

data PersonView is Json { name: Text, role: Role, rank: Int }
data CrewView is Json { crew: List<PersonView> }

fn view_of(person: Person) -> PersonView {
  PersonView { name: person.name, role: person.role, rank: person.rank }
}

// The crew is listed in its order of authority.
fn list_crew(caller: SignedIn<Text>, request: Request, production: Str) -> CrewView {
  database.read(request, state => {
    crew = state.current_crew(state.viewer(caller, production))
    CrewView { crew: crew.sorted_by(person => (-person.rank, person.name[..])).map(view_of) }
  })
}

data Seat { role: CurrentRole, rank: Rank? }
Seat is Json { null_is_none = false }

fn put_person(
  caller: SignedIn<Text>,
  request: Request,
  production: Str,
  name: Str,
  seat: Seat,
) -> Response {
  write_as_crew(request, caller, production, (state, tx, viewer) => {
    http.json_of(200, view_of(state.put_person(tx, viewer, name, seat.role, seat.rank)))
  })
}

fn remove_person(caller: SignedIn<Text>, request: Request, production: Str, name: Str) -> Response {
  write_as_crew(request, caller, production, (state, tx, viewer) => {
    state.remove_person(edit tx, viewer, name)
    http.empty(204)
  })
}
