// Looking up notes, threads, decisions and notices, for the routes that show them.
part of state

pub fn State.decision(self, viewer: Viewer, id: Str) -> Decision {
  @decisions.get((viewer.production, id)) else panic("a decision is never removed")
}

// The viewer's own notices.
pub fn State.newest_notices(
  self,
  viewer: Viewer,
) -> store.Iter<NoticeKey, Notice, store.InMemory, store.ByIndex<(Text, Text, Moment)>> {
  from self
  claim not result.has_started

  @notices.all_by(it => it.inbox).under((viewer.production, viewer.id)).reversed()
}

pub fn State.note(self, viewer: Viewer, id: Str) -> Note {
  error.found(@notes.get((viewer.production, id)))
}

// The note behind an id that one of the production's rows holds.
pub fn State.cited_note(self, viewer: Viewer, id: Str) -> Note {
  @notes.get((viewer.production, id)) else panic("a note is never removed")
}

pub fn State.newest_notes(self, viewer: Viewer) -> store.Iter<(Text, Text), Note> {
  from self
  claim not result.has_started

  @notes.all().under(viewer.production).reversed()
}

// The ids of the notes that cover a shot, newest first.
pub fn State.notes_on(self, viewer: Viewer, shot: Str) -> List<Text> {
  threads = @threads.all().under((viewer.production, shot)).values()
  threads.flat_map(thread => thread.entries.map(entry => entry.note)).sorted().reversed()
}

// The thread that a note joined on one of the shots that it covers.
pub fn State.thread_of(self, viewer: Viewer, note: Note, shot: Str) -> Thread {
  claim @threads.row((viewer.production, shot, note.element, note.quality)) == result

  @threads.get(note.topic(viewer.production, shot)) else panic("a note has a thread on each shot")
}

// The first `limit` of the threads on an artist's list that come after a shot, an element and a
// quality. This visits only their own elements.
pub fn State.threads_with_live_requests(
  self,
  viewer: Viewer,
  artist: Str,
  after: (Text, Text, Text),
  limit: Int,
) -> List<(Topic, Thread)> {
  var found = List<(Topic, Thread)>()
  work = @shots.all_by(it => it.work).under((viewer.production, artist))
  for row in work.from((viewer.production, artist, after.0, after.1)) {
    (production, _, shot, element) = row.walk_key()
    live =
      @threads.all_with_key(it => it.live_requests, production).under((production, shot, element))
    rest = live.after((production, after.0, after.1, after.2))
    found.append(rest.limit(limit - found.size).to_list())
    if found.size == limit { break }
  }

  found
}

pub fn State.clashing_threads(self, viewer: Viewer) -> Threads {
  from self
  claim not result.has_started

  @threads.all_with_key(it => it.clashing, viewer.production)
}

pub fn State.swinging_threads(self, viewer: Viewer) -> Threads {
  from self
  claim not result.has_started

  @threads.all_with_key(it => it.swinging, viewer.production)
}

// Those that have a live approval, on one shot or else on all of them.
pub fn State.approved_threads(self, viewer: Viewer, only_shot: Text?) -> Threads {
  from self
  claim not result.has_started

  approved = @threads.all_with_key(it => it.approved, viewer.production)
  if only_shot is some(shot) { approved.under((viewer.production, shot)) } else { approved }
}

// The qualities of a shot's element that have a live approval, in the order of their names.
pub fn State.approved_qualities(self, viewer: Viewer, shot: Str, element: Str) -> List<Text> {
  approved = @threads.all_with_key(it => it.approved, viewer.production)
  approved.under((viewer.production, shot, element)).keys().map(topic => topic.3)
}

// The production's word for a direction of a quality that a note has named.
pub fn State.word_for(self, viewer: Viewer, quality: Str, direction: Direction) -> Text {
  claim @qualities.row((viewer.production, quality)) is some(named)
    and result == if direction == :more { named.more } else { named.less }

  words = @qualities.get((viewer.production, quality)) else panic("a quality is never removed")
  match direction {
    :more => words.more
    :less => words.less
  }
}
