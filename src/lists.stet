// The route that gives an artist's list.
import error
import json { Json }
import server/http { Request, SignedIn }
import server/verbs { Verbs }
import ./brackets { BracketView, is_up_to_date, latest_bracket }
import ./paging { Listing, Paging }
import ./state { database, State, Topic, Viewer }
import ./swings
import ./thread { Thread }
import ./voices { Voice, voices_just, voices_of }

pub fn add_routes(edit router: http.Router<Text>) {
  router.read("GET /productions/:production/lists/:artist", artist_list)
}

data Item is Json {
  shot: Text,
  element: Text,
  quality: Text,
  direction: Text,
  notes: List<Voice>,
  is_swinging: Bool,
  bracket: BracketView?,
  keep: List<Text>,  // the element's qualities that are approved
}

// Returns none if the thread has nothing for its artist to do.
fn item_for(state: State, viewer: Viewer, topic: Topic, thread: Thread) -> Item? {
  claim (result is none) == thread.live_requests().is_empty()
  claim if result is some(item) {
    (item.shot, item.element, item.quality) == (topic.1, topic.2, topic.3)
      and voices_just(item.notes, thread.live_requests())
  }

  // Nobody who is still waiting has asked for anything but what the artist is told.
  claim if result is some(item) {
    every entry in thread.entries {
      if entry.is_open() {
        entry.direction is some(way) and item.direction == state.word_for(viewer, topic.3, way)
      }
    }
  }

  claim if result is some(item) {
    item.bracket == latest_bracket(state, viewer, topic.3, thread, thread.live_requests())
  }

  claim if result is some(item) { is_up_to_date(item.bracket, thread, thread.live_requests()) }

  (_, shot, element, quality) = topic
  live = thread.live_requests()
  if live.is_empty() { return none }
  direction = live[0].direction else panic("a request has a direction")
  bracket = latest_bracket(state, viewer, quality, thread, live)
  Item {
    shot,
    element,
    quality,
    direction: state.word_for(viewer, quality, direction),
    notes: voices_of(state, viewer, live),
    is_swinging: swings.is_swinging(thread),
    bracket,
    keep: state.approved_qualities(viewer, shot, element),
  }
}

fn artist_list(
  caller: SignedIn<Text>,
  request: Request,
  production: Str,
  artist: Str,
  paging: Paging,
) -> Listing<Item> {
  accounts = database.members()
  database.read(request, state => {
    viewer = state.viewer(caller, production)
    (artist_id, _) = error.found(state.person_named(viewer, accounts, artist))
    threads = state.threads_with_live_requests(
      viewer,
      artist_id,
      read_cursor(paging.from),
      paging.limit + 1,
    )
    paging.page_of(
      threads,
      ((topic, _)) => cursor_after(topic),
      ((topic, thread)) => {
        item_for(state, viewer, topic, thread) else panic("a live request makes an item")
      },
    )
  })
}

// No name has a dot in it.
fn cursor_after(topic: Topic) -> Text { "{topic.1}.{topic.2}.{topic.3}" }

// Anything but a cursor gets the first page, as it does in the store's lists.
fn read_cursor(cursor: Str) -> (Text, Text, Text) {
  [shot, element, quality] = cursor.split('.').list() else return ("", "", "")
  (shot, element, quality)
}
