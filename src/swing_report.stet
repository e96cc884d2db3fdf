// The route that lists what keeps going back and forth.
import json { Json }
import server/http { Request, SignedIn }
import server/verbs { Verbs }
import ./brackets { BracketView, is_up_to_date, latest_bracket, Verdict, verdict_of }
import ./paging { Listing, Paging }
import ./state { database, State, Topic, Viewer }
import ./swings
import ./thread { Thread }

pub fn add_routes(edit router: http.Router<Text>) {
  router.read("GET /productions/:production/swings", list)
}

// `is_open` says whether requests are still waiting, or the swinging has stopped for now.
data Swing is Json {
  shot: Text,
  element: Text,
  quality: Text,
  reversals: Int,
  is_open: Bool,
  course: List<Verdict>,
  bracket: BracketView?,
  approved: Int??,  // always sent, and null if no approval is live
}

fn swing_in(state: State, viewer: Viewer, topic: Topic, thread: Thread) -> Swing {
  claim result.is_open == (thread.has_clash() or not thread.live_requests().is_empty())
  claim result.bracket == latest_bracket(state, viewer, topic.3, thread, swings.course(thread))
  claim is_up_to_date(result.bracket, thread, swings.course(thread))
  claim result.approved is some(shown) and match thread.approved_version() {
    some(version) => shown == version and not result.is_open
    none => shown is none
  }

  (_, shot, element, quality) = topic
  course = swings.course(thread)
  Swing {
    shot,
    element,
    quality,
    reversals: swings.reversals(thread),
    is_open: thread.entries.any(entry => entry.is_open_request()),
    course: course.map(entry => verdict_of(state, viewer, quality, entry)),
    bracket: latest_bracket(state, viewer, quality, thread, course),
    approved: some(thread.approved_version().map(version => Int(version))),
  }
}

fn list(
  caller: SignedIn<Text>,
  request: Request,
  production: Str,
  paging: Paging,
) -> Listing<Swing> {
  database.read(request, state => {
    viewer = state.viewer(caller, production)
    paging.page(state.swinging_threads(viewer), (topic, thread) => {
      swing_in(state, viewer, topic, thread)
    })
  })
}
