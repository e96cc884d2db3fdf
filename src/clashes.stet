// The route that lists the clashes which are waiting for a supervisor.
import json { Json }
import server/http { Request, SignedIn }
import server/verbs { Verbs }
import ./note_view
import ./paging { Listing, Paging }
import ./state { database, State, Topic, Viewer }
import ./thread { Direction, sides, Thread }
import ./voices { Voice, voices_just, voices_of }

pub fn add_routes(edit router: http.Router<Text>) {
  router.read("GET /productions/:production/clashes", list)
}

// The held notes that agree with each other. Approvals have no direction.
data Side { direction: Text?, notes: List<Voice> }
Side is Json { writes_null = true }

data Clash is Json { shot: Text, element: Text, quality: Text, sides: List<Side> }

// Returns none if the thread has no open note on that side.
fn side_in(
  state: State,
  viewer: Viewer,
  quality: Str,
  thread: Thread,
  direction: Direction?,
) -> Side? {
  claim (result is none) == thread.side(direction).is_empty()
  claim if result is some(side) {
    side.direction == note_view.of_direction(state, viewer, quality, direction)
      and voices_just(side.notes, thread.side(direction))
  }

  entries = thread.side(direction)
  if entries.is_empty() { return none }
  Side {
    direction: note_view.of_direction(state, viewer, quality, direction),
    notes: voices_of(state, viewer, entries),
  }
}

fn clash_in(state: State, viewer: Viewer, topic: Topic, thread: Thread) -> Clash {
  require thread.has_clash()

  (_, shot, element, quality) = topic
  held = sides.filter_map(direction => side_in(state, viewer, quality, thread, direction))
  Clash { shot, element, quality, sides: held }
}

// The supervisors' queue. The rest of the crew may read it too, to see what's being held.
fn list(
  caller: SignedIn<Text>,
  request: Request,
  production: Str,
  paging: Paging,
) -> Listing<Clash> {
  database.read(request, state => {
    viewer = state.viewer(caller, production)
    paging.page(state.clashing_threads(viewer), (topic, thread) => {
      clash_in(state, viewer, topic, thread)
    })
  })
}
