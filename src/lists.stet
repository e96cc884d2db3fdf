// The routes that say what needs attention, and what's settled.
import error
import json { Json }
import server/http { Request, SignedIn }
import server/verbs { Verbs }
import ./brackets { BracketView, is_up_to_date, latest_bracket, Verdict, verdict_of }
import ./note_view
import ./paging { Filter, Listing, Paging }
import ./state { database, State, Topic, Viewer }
import ./swings
import ./thread { Direction, Entry, sides, Thread }

pub fn add_routes(edit router: http.Router<Text>) {
  router.read("GET /productions/:production/lists/:artist", artist_list)
  router.read("GET /productions/:production/clashes", clashes)
  router.read("GET /productions/:production/swings", swinging_shots)
  router.read("GET /productions/:production/approvals", approvals)
}

// One reviewer's part in an item, a clash or an approved look.
data Voice is Json { id: Text, author: Text, rank: Int, version: Int, text: Text, reverses: Text? }

// Notes that agree are listed with the highest rank first.
fn voices_of(state: State, viewer: Viewer, entries: [Entry]) -> List<Voice> {
  claim voices_just(result, entries)

  entries.sorted_by(entry => -entry.rank).map(entry => Voice {
    id: entry.note,
    author: state.name_of(viewer, entry.author),
    rank: entry.rank,
    version: entry.seen,
    text: state.cited_note(viewer, entry.note).text,
    reverses: entry.reverses,
  })
}

spec fn voices_just(voices: [Voice], entries: [Entry]) -> Bool {
  voices.size == entries.size
    and every voice in voices { entries.any(entry => entry.note == voice.id) }
    and every entry in entries { voices.any(voice => voice.id == entry.note) }
}

data Item is Json {
  shot: Text,
  element: Text,
  quality: Text,
  direction: Text,
  notes: List<Voice>,
  is_swinging: Bool,
  bracket: BracketView?,
  keep: List<Text>,  // the element's qualities that are approved
}

// Returns none if the thread has nothing for its artist to do.
fn item_for(state: State, viewer: Viewer, topic: Topic, thread: Thread) -> Item? {
  claim (result is none) == thread.live_requests().is_empty()
  claim if result is some(item) {
    (item.shot, item.element, item.quality) == (topic.1, topic.2, topic.3)
      and voices_just(item.notes, thread.live_requests())
  }

  // Nobody who is still waiting has asked for anything but what the artist is told.
  claim if result is some(item) {
    every entry in thread.entries {
      if entry.is_open() {
        entry.direction is some(way) and item.direction == state.word_for(viewer, topic.3, way)
      }
    }
  }

  claim if result is some(item) {
    item.bracket == latest_bracket(state, viewer, topic.3, thread, thread.live_requests())
  }

  claim if result is some(item) { is_up_to_date(item.bracket, thread, thread.live_requests()) }

  (_, shot, element, quality) = topic
  live = thread.live_requests()
  if live.is_empty() { return none }
  direction = live[0].direction else panic("a request has a direction")
  bracket = latest_bracket(state, viewer, quality, thread, live)
  Item {
    shot,
    element,
    quality,
    direction: state.word_for(viewer, quality, direction),
    notes: voices_of(state, viewer, live),
    is_swinging: swings.is_swinging(thread),
    bracket,
    keep: state.approved_qualities(viewer, shot, element),
  }
}

fn artist_list(
  caller: SignedIn<Text>,
  request: Request,
  production: Str,
  artist: Str,
  paging: Paging,
) -> Listing<Item> {
  accounts = database.members()
  database.read(request, state => {
    viewer = state.viewer(caller, production)
    (artist_id, _) = error.found(state.person_named(viewer, accounts, artist))
    threads = state.threads_with_live_requests(
      viewer,
      artist_id,
      read_cursor(paging.from),
      paging.limit + 1,
    )
    paging.page_of(
      threads,
      ((topic, _)) => cursor_after(topic),
      ((topic, thread)) => {
        item_for(state, viewer, topic, thread) else panic("a live request makes an item")
      },
    )
  })
}

// No name has a dot in it.
fn cursor_after(topic: Topic) -> Text { "{topic.1}.{topic.2}.{topic.3}" }

// Anything but a cursor gets the first page, as it does in the store's lists.
fn read_cursor(cursor: Str) -> (Text, Text, Text) {
  [shot, element, quality] = cursor.split('.').list() else return ("", "", "")
  (shot, element, quality)
}

// The held notes that agree with each other. Approvals have no direction.
data Side { direction: Text?, notes: List<Voice> }
Side is Json { writes_null = true }

data Clash is Json { shot: Text, element: Text, quality: Text, sides: List<Side> }

// Returns none if the thread has no open note on that side.
fn side_in(
  state: State,
  viewer: Viewer,
  quality: Str,
  thread: Thread,
  direction: Direction?,
) -> Side? {
  claim (result is none) == thread.side(direction).is_empty()
  claim if result is some(side) {
    side.direction == note_view.of_direction(state, viewer, quality, direction)
      and voices_just(side.notes, thread.side(direction))
  }

  entries = thread.side(direction)
  if entries.is_empty() { return none }
  Side {
    direction: note_view.of_direction(state, viewer, quality, direction),
    notes: voices_of(state, viewer, entries),
  }
}

fn clash_in(state: State, viewer: Viewer, topic: Topic, thread: Thread) -> Clash {
  require thread.has_clash()

  (_, shot, element, quality) = topic
  held = sides.filter_map(direction => side_in(state, viewer, quality, thread, direction))
  Clash { shot, element, quality, sides: held }
}

// The supervisors' queue. The rest of the crew may read it too, to see what's being held.
fn clashes(
  caller: SignedIn<Text>,
  request: Request,
  production: Str,
  paging: Paging,
) -> Listing<Clash> {
  database.read(request, state => {
    viewer = state.viewer(caller, production)
    paging.page(state.clashing_threads(viewer), (topic, thread) => {
      clash_in(state, viewer, topic, thread)
    })
  })
}

// `is_open` says whether requests are still waiting, or the swinging has stopped for now.
data Swing is Json {
  shot: Text,
  element: Text,
  quality: Text,
  reversals: Int,
  is_open: Bool,
  course: List<Verdict>,
  bracket: BracketView?,
  approved: Int??,  // always sent, and null if no approval is live
}

fn swing_in(state: State, viewer: Viewer, topic: Topic, thread: Thread) -> Swing {
  claim result.is_open == (thread.has_clash() or not thread.live_requests().is_empty())
  claim result.bracket == latest_bracket(state, viewer, topic.3, thread, swings.course(thread))
  claim is_up_to_date(result.bracket, thread, swings.course(thread))
  claim result.approved is some(shown) and match thread.approved_version() {
    some(version) => shown == version and not result.is_open
    none => shown is none
  }

  (_, shot, element, quality) = topic
  course = swings.course(thread)
  Swing {
    shot,
    element,
    quality,
    reversals: swings.reversals(thread),
    is_open: thread.entries.any(entry => entry.is_open_request()),
    course: course.map(entry => verdict_of(state, viewer, quality, entry)),
    bracket: latest_bracket(state, viewer, quality, thread, course),
    approved: some(thread.approved_version().map(version => Int(version))),
  }
}

fn swinging_shots(
  caller: SignedIn<Text>,
  request: Request,
  production: Str,
  paging: Paging,
) -> Listing<Swing> {
  database.read(request, state => {
    viewer = state.viewer(caller, production)
    paging.page(state.swinging_threads(viewer), (topic, thread) => {
      swing_in(state, viewer, topic, thread)
    })
  })
}

data ApprovedLook is Json {
  shot: Text,
  element: Text,
  quality: Text,
  version: Int,
  notes: List<Voice>,
}

// Returns none if the thread has no live approval.
fn look_in(state: State, viewer: Viewer, topic: Topic, thread: Thread) -> ApprovedLook? {
  claim (result is none) == thread.live_approvals().is_empty()
  claim if result is some(look) {
    (look.shot, look.element, look.quality) == (topic.1, topic.2, topic.3)
      and look.version == thread.approved_version()
      and voices_just(look.notes, thread.live_approvals())
  }

  (_, shot, element, quality) = topic
  version = try thread.approved_version()
  ApprovedLook {
    shot,
    element,
    quality,
    version,
    notes: voices_of(state, viewer, thread.live_approvals()),
  }
}

fn approvals(
  caller: SignedIn<Text>,
  request: Request,
  production: Str,
  filter: Filter,
  paging: Paging,
) -> Listing<ApprovedLook> {
  database.read(request, state => {
    viewer = state.viewer(caller, production)
    paging.page(
      state.approved_threads(viewer, filter.shot),
      (topic, thread) => look_in(state, viewer, topic, thread),
    )
  })
}
