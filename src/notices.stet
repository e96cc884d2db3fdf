// The route by which authors learn what has happened to their notes.
import json { Json }
import server/http { Request, SignedIn }
import server/verbs { Verbs }
import ./note_view { ProgressView }
import ./paging { Listing, Paging }
import ./state { database, Event }

pub fn add_routes(edit router: http.Router<Text>) {
  router.read("GET /productions/:production/notices", list)
}

// `progress` is where the note stands now, on the shot that the notice is about.
data NoticeView {
  at: Moment,
  event: Event,
  note: Text,
  element: Text,
  quality: Text,
  direction: Text?,
  progress: ProgressView,
}

NoticeView is Json { writes_null = true }

fn list(
  caller: SignedIn<Text>,
  request: Request,
  production: Str,
  paging: Paging,
) -> Listing<NoticeView> {
  database.read(request, state => {
    viewer = state.viewer(caller, production)
    paging.page(state.newest_notices(viewer), ((_, _, id, shot, _), notice) => {
      note = state.cited_note(viewer, id)
      NoticeView {
        at: notice.at,
        event: notice.event,
        note: id,
        element: note.element,
        quality: note.quality,
        direction: note_view.of_direction(state, viewer, note.quality, note.direction),
        progress: note_view.of_progress(state, viewer, id, note, shot),
      }
    })
  })
}
