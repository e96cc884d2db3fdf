// Who may do what. State's tables are private, and the methods that reach them take a Viewer and
// use only the keys under its production.
part of state

// Someone who is on a production's crew now. Only this module can make one.
pub check Viewer { pub readonly production: Text, pub readonly id: Text, person: Person }

pub fn State.viewer(self, caller: http.SignedIn<Text>, production: Str) -> Viewer {
  @admit(caller.id, production)
}

// Makes a route's change to a production, as one of its crew.
pub inline fn write_as_crew(
  request: http.Request,
  caller: http.SignedIn<Text>,
  production: Str,
  change: pure fn(edit State, edit Tx, Viewer) -> http.Response fails error.Error,
) -> http.Response {
  stray_input.refuse_query(request)

  // A repeat of an idempotency key skips the change, so it's only stopped by this first check.
  _ = database.state().viewer(caller, production)
  database.write(request, caller, (state, tx) => {
    viewer = state.writer(tx, production)
    change(edit state, edit tx, viewer)
  })
}

// The Viewer that a change is made for.
fn State.writer(self, tx: Tx, production: Str) -> Viewer { @admit(tx.user_id, production) }

// An outsider gets 404, as if the production didn't exist.
fn State.admit(self, id: Str, production: Str) -> Viewer {
  claim succeeds == (@crew.get((production, id)) is some(person) and person.role != :former)
  claim if succeeds { result.production == production and result.id == id }

  person = error.found(@crew.get((production, id)))
  if person.role == :former { fail error.not_found() }
  Viewer { production, id, person }
}

// Everyone on the crew may read. These are the things that take more.
type Action = set_up | review | rule | work

table may(role: Role, action: Action) -> Bool {
  :supervisor | _       => true
  :reviewer   | :review => true
  :artist     | :work   => true
  _           | _       => false
}

fn Viewer.permit(self, action: Action) {
  if not may(@person.role, action) {
    fail error.forbidden("Your role doesn't allow that.", code: "not_allowed")
  }
}

fn Viewer.permit_excusing(self, note: Note) {
  @permit(if note.author == @id { :review } else { :rule })
}

fn Viewer.permit_withdrawing(self, note: Note) {
  if note.author != @id {
    fail error.forbidden("Only its author can withdraw a note.", code: "not_allowed")
  }
}

fn Viewer.permit_work_on(self, shot: Shot) {
  @permit(:work)
  if not shot.artists.any((_, artist) => artist == @id) { fail not_assigned() }
}

fn Viewer.permit_work_on_element(self, shot: Shot, element: Str) {
  if shot.artists.get(element) != @id { fail not_assigned() }
}

fn not_assigned() -> error.Error {
  error.forbidden("That work is assigned to someone else.", code: "not_assigned")
}
