// The route that lists the approved looks. An approval is posted like any note, in notes.stet.
import json { Json }
import server/http { Request, SignedIn }
import server/verbs { Verbs }
import ./paging { Filter, Listing, Paging }
import ./state { database, State, Topic, Viewer }
import ./thread { Thread }
import ./voices { Voice, voices_just, voices_of }

pub fn add_routes(edit router: http.Router<Text>) {
  router.read("GET /productions/:production/approvals", list)
}

data ApprovedLook is Json {
  shot: Text,
  element: Text,
  quality: Text,
  version: Int,
  notes: List<Voice>,
}

// Returns none if the thread has no live approval.
fn look_in(state: State, viewer: Viewer, topic: Topic, thread: Thread) -> ApprovedLook? {
  claim (result is none) == thread.live_approvals().is_empty()
  claim if result is some(look) {
    (look.shot, look.element, look.quality) == (topic.1, topic.2, topic.3)
      and look.version == thread.approved_version()
      and voices_just(look.notes, thread.live_approvals())
  }

  (_, shot, element, quality) = topic
  version = try thread.approved_version()
  ApprovedLook {
    shot,
    element,
    quality,
    version,
    notes: voices_of(state, viewer, thread.live_approvals()),
  }
}

fn list(
  caller: SignedIn<Text>,
  request: Request,
  production: Str,
  filter: Filter,
  paging: Paging,
) -> Listing<ApprovedLook> {
  database.read(request, state => {
    viewer = state.viewer(caller, production)
    paging.page(
      state.approved_threads(viewer, filter.shot),
      (topic, thread) => look_in(state, viewer, topic, thread),
    )
  })
}
