// Posting notes, and what then becomes of them.
part of state

// What a reviewer asks for, in the production's words. An approval has no direction.
pub data Remark { element: Name, quality: Name, direction: Name?, text: Comment }

// A note on one shot may be about an earlier version than the latest.
pub type Target = shot(Name, Version?) | sequence(Name)

// Returns the new note's id.
pub fn State.post_note(
  edit self,
  edit tx: Tx,
  viewer: Viewer,
  target: Target,
  remark: Remark,
) -> Text {
  claim if target is :shot(name, _) { only_changes_shot(old self, self, name) }

  viewer.permit(:review)
  check_quota(:notes, @notes.count_under(viewer.production))
  direction = @direction_of(viewer, remark)
  covered = @shots_covered(viewer, target, remark.element)
  error.check(not covered.is_empty(), "No shot there has that element.", code: "unknown_element")

  id = tx.new_id()
  note = Note {
    author: viewer.id,
    rank: viewer.person.rank,
    posted_at: tx.now,
    sequence: if target is :sequence(name) { name } else { none },
    shots: covered.map(((shot, _)) => shot),
    element: remark.element,
    quality: remark.quality,
    direction,
    text: remark.text,
  }

  prove every i, (name, _) in covered { note.shots[i] == name }
  prove every name: Text {
    if @shots.row((viewer.production, name)) is some(shot)
        and is_covered(target, note.element, name, shot) {
      note.shots.has(name)
    }
  }

  prove if note.sequence is some(sequence) {
    @shots
      .all_with_key(it => it.sequence, (viewer.production, sequence))
      .to_list()
      .all((((_, name), shot)) => not shot.artists.has(note.element) or note.shots.has(name))
  }

  @notes.insert((viewer.production, id), note)

  // Each thread is read as it was before the loop, so that the rules' proofs can see that it takes
  // just one step. The copy shares its rows.
  start = copy self
  for at, (shot, seen) in covered {
    invariant every i in 0..at {
      @threads.row(note.topic(viewer.production, covered[i].0)) is some(thread)
        and thread.entries.last() is some(last)
        and last.note == id
        and last.seen == covered[i].1
    }

    invariant every topic: Topic {
      identical(@threads.row(topic), start.threads.row(topic))
        or (topic.0 == viewer.production
          and @threads.row(topic) is some(now)
          and only_adds(start.threads.row(topic) else Thread(), now, id, note, topic))
    }

    invariant every topic: Topic {
      identical(@threads.row(topic), start.threads.row(topic))
        or (@threads.row(topic) is some(now)
          and overrulings_are_fair(
            start,
            start,
            viewer.id,
            topic,
            start.threads.row(topic) else Thread(),
            now.entries,
          ))
    }

    topic = note.topic(viewer.production, shot)
    entry = Entry { note: id, author: note.author, rank: note.rank, direction, seen }
    @add_entry(tx, topic, start.threads.get(topic) else Thread(), entry)
  }

  // These put it as the rules do, which keeps their proofs short.
  prove covers_its_shots(old self, self, viewer.production, id, note)
  prove every topic: Topic {
    identical(@threads.row(topic), (old @threads).row(topic))
      or (@threads.row(topic) is some(now)
        and follows_rules(
          old self,
          self,
          viewer.id,
          topic,
          (old @threads).row(topic) else Thread(),
          now,
        ))
  }

  id
}

// On every other shot, each note stands where it did.
spec fn only_changes_shot(before: State, after: State, shot: Str) -> Bool {
  every topic: Topic {
    topic.1 == shot or identical(after.threads.row(topic), before.threads.row(topic))
  }
}

spec fn follows_rules(
  before: State,
  after: State,
  user: Str,
  topic: Topic,
  was: Thread,
  now: Thread,
) -> Bool {
  gains_are_faithful(before, after, topic, was, now)
    and overrulings_are_fair(before, after, user, topic, was, now.entries)
    and upholdings_are_real(before, after, user, topic, was, now.entries)
    and rulings_stand(was, now)
    and work_is_real(before, after, user, topic, was, now.entries)
    and releases_are_allowed(before, after, user, topic, was, now.entries)
}

// A thread has gained this note's entry. Nothing else has changed, except by an overruling.
spec fn only_adds(was: Thread, now: Thread, id: Str, note: Note, topic: Topic) -> Bool {
  now.entries.size == was.entries.size + 1
    and now.continues(was)
    and now.entries[was.entries.size].note == id
    and says_the_same(note, topic, now.entries[was.entries.size])
    and gains_are_still_needed(was, now)
    and rulings_stand(was, now)
    and every i, entry in now.entries {
      entry.upheld_by == was.entries.get(i)?.upheld_by
        and entry.excuse == was.entries.get(i)?.excuse
        and (entry.outcome == was.entries.get(i)?.outcome or entry.is_overruled())
    }
}

// The target's shots that have this element, each with the version that the note is about.
fn State.shots_covered(
  self,
  viewer: Viewer,
  target: Target,
  element: Str,
) -> List<(Text, Version)> {
  claim if succeeds {
    every (name, seen) in result {
      @shots.row((viewer.production, name)) is some(shot)
        and is_covered(target, element, name, shot)
        and seen <= shot.version
        and seen == if target is :shot(_, some(given)) { given } else { shot.version }
    }
  }

  claim if succeeds {
    every name: Text {
      if @shots.row((viewer.production, name)) is some(shot)
          and is_covered(target, element, name, shot) {
        result.any(((found, _)) => found == name)
      }
    }
  }

  claim if succeeds and target is :shot(_, _) { result.size <= 1 }

  var covered = List<(Text, Version)>()
  match target {
    :shot(name, seen) => {
      shot = @shots.get((viewer.production, name))
        else fail error.bad_request("There's no such shot.", code: "unknown_shot")
      version = seen else shot.version
      error.check(version <= shot.version, "The shot has no such version.", code: "unknown_version")
      if shot.artists.has(element) { covered.push((name, version)) }
    }
    :sequence(name) => {
      shots = @shots.all_with_key(it => it.sequence, (viewer.production, name)).to_list()
      error.check(not shots.is_empty(), "There's no such sequence.", code: "unknown_sequence")
      for ((_, shot_name), shot) in shots {
        if shot.artists.has(element) { covered.push((shot_name, shot.version)) }
      }
    }
  }

  covered
}

spec fn is_covered(target: Target, element: Str, name: Str, shot: Shot) -> Bool {
  shot.artists.has(element) and match target {
    :shot(wanted, _) => name == wanted
    :sequence(wanted) => shot.sequence == wanted
  }
}

fn State.direction_of(self, viewer: Viewer, remark: Remark) -> Direction? {
  claim if succeeds {
    remark.direction
      == if result is some(way) { some(@word_for(viewer, remark.quality, way)) } else { none }
  }

  quality = @qualities.get((viewer.production, remark.quality))
    else fail error.bad_request("There's no such quality.", code: "unknown_quality")
  word = try remark.direction
  if word == quality.more { return :more }
  if word == quality.less { return :less }
  fail error.bad_request("Use one of the quality's two words.", code: "unknown_direction")
}

fn State.add_entry(edit self, tx: Tx, topic: Topic, take thread: Thread, take entry: Entry) {
  require entry.is_open()

  if not @threads.has(topic) { check_quota(:threads, @threads.count_under(topic.0)) }
  check_quota(:notes_in_thread, thread.entries.size)
  if thread.has_overtaken(entry) {
    fail error.conflict("A later version has changed that quality.", code: "changed_since")
  }

  thread.add(Entry { ..entry, reverses: swings.reversed_by(thread, entry.direction) })
  @save_thread(tx, topic, thread)
}

// Rules for a note's side of its clash on one shot, or else on every shot where it's held.
pub fn State.uphold(
  edit self,
  edit tx: Tx,
  viewer: Viewer,
  id: Str,
  only_shot: Text?,
  reason: Reason,
) {
  claim if only_shot is some(name) { only_changes_shot(old self, self, name) }

  viewer.permit(:rule)
  note = @note(viewer, id)
  decision = @add_decision(edit tx, viewer, reason)
  var has_ruled = false
  start = copy self  // as in `post_note`
  for shot in note.shots {
    invariant every topic: Topic {
      identical(@threads.row(topic), start.threads.row(topic))
        or (topic.0 == viewer.production
          and start.threads.row(topic) is some(was)
          and @threads.row(topic) is some(now)
          and only_rules_on(was, now, decision))
    }

    if only_shot is some(wanted) and wanted != shot { continue }
    var thread = start.thread_of(viewer, note, shot)
    if thread.has_clash() and thread.entry_of(id).is_open() {
      thread.uphold(note.direction, decision)
      @save_thread(tx, note.topic(viewer.production, shot), thread)
      has_ruled = true
    }
  }

  if not has_ruled {
    fail error.conflict("That note isn't in a clash there.", code: "no_clash")
  }
}

spec fn only_rules_on(was: Thread, now: Thread, decision: Str) -> Bool {
  was.has_clash() and now.entries.size == was.entries.size and every i, entry in was.entries {
    now.entries[i] == entry
      or (entry.is_open() and now.entries[i] == Entry { ..entry, upheld_by: decision })
      or (entry.is_open()
        and now.entries[i] == Entry { ..entry, outcome: :overruled(:by_ruling(decision)) })
  }
}

// Lets one shot off a note, which then no longer waits for it.
pub fn State.excuse(edit self, edit tx: Tx, viewer: Viewer, id: Str, shot: Name, reason: Reason) {
  claim only_changes_shot(old self, self, shot)

  note = @note(viewer, id)
  viewer.permit_excusing(note)
  error.check(note.shots.has(shot), "The note doesn't cover that shot.", code: "unknown_shot")
  var thread = @thread_of(viewer, note, shot)
  spec was = thread
  decision = @add_decision(edit tx, viewer, reason)
  if not thread.excuse(id, decision) {
    fail error.conflict("The note is already closed on that shot.", code: "closed")
  }

  prove every i, entry in thread.entries {
    (entry.outcome != :withdrawn or was.entries[i].outcome is not none)
      and (entry.excuse == was.entries[i].excuse or (entry.note == id and entry.excuse == decision))
  }

  topic = note.topic(viewer.production, shot)
  if note.author != viewer.id { @tell_once(tx, topic, thread.entry_of(id), :excused) }
  spec now = thread
  @save_thread(tx, topic, thread)

  // This puts it as the rules do, as in `post_note`.
  prove if (old @crew).row((viewer.production, viewer.id)) == viewer.person {
    follows_rules(old self, self, viewer.id, topic, was, now)
  }
}

// Takes a note back on every shot where it's still open.
pub fn State.withdraw(edit self, tx: Tx, viewer: Viewer, id: Str) {
  note = @note(viewer, id)
  viewer.permit_withdrawing(note)
  var was_open = false
  start = copy self  // as in `post_note`
  for shot in note.shots {
    invariant every topic: Topic {
      identical(@threads.row(topic), start.threads.row(topic))
        or (topic.0 == viewer.production
          and start.threads.row(topic) is some(was)
          and @threads.row(topic) is some(now)
          and only_withdraws(was, now, id))
    }

    var thread = start.thread_of(viewer, note, shot)
    if thread.withdraw(id) {
      @save_thread(tx, note.topic(viewer.production, shot), thread)
      was_open = true
    }
  }

  if not was_open {
    fail error.conflict("The note is already closed.", code: "closed")
  }
}

spec fn only_withdraws(was: Thread, now: Thread, id: Str) -> Bool {
  now.entries.size == was.entries.size and every i, entry in was.entries {
    now.entries[i] == entry
      or (entry.is_open()
        and entry.note == id
        and now.entries[i] == Entry { ..entry, outcome: :withdrawn })
      or (entry.is_open() and any j, winner in now.entries {
        was.entries[j].is_open()
          and winner.direction != entry.direction
          and winner.rank > entry.rank
          and now.entries[i] == Entry { ..entry, outcome: :overruled(:by_rank(winner.note)) }
      })
  }
}

fn State.add_decision(edit self, edit tx: Tx, viewer: Viewer, reason: Reason) -> Text {
  id = tx.new_id()
  @decisions.insert((viewer.production, id), Decision { by: viewer.id, reason, at: tx.now })
  id
}

pub fn State.decision(self, viewer: Viewer, id: Str) -> Decision {
  @decisions.get((viewer.production, id)) else panic("a decision is never removed")
}

// Adds a shot's next version, which carries out the notes in `done`. Returns its number.
pub fn State.submit_version(
  edit self,
  tx: Tx,
  viewer: Viewer,
  shot_name: Str,
  done: Set<Text>,
) -> Version {
  claim only_changes_shot(old self, self, shot_name)

  // A note that the version doesn't name keeps its status, on every shot.
  claim every topic: Topic {
    if (old @threads).row(topic) is some(was) {
      @threads.row(topic) is some(now)
        and now.entries.size == was.entries.size
        and every i, entry in was.entries {
          done.has(entry.note)
            or (now.entries[i] == entry and now.status_of(entry) == was.status_of(entry))
        }
    }
  }

  var shot = @shot(viewer, shot_name)
  viewer.permit_work_on(shot)
  if done.any(id => @has_approval(viewer, id)) {
    fail error.conflict("An approval can't be carried out.", code: "is_approval")
  }

  shot.version = Version.of(shot.version + 1)
    else fail error.conflict("A shot's last version is 99,999.", code: "over_quota")
  spec start = self
  for id in done {
    // Several of the notes may be in one thread.
    invariant every topic: Topic {
      identical(@threads.row(topic), start.threads.row(topic))
        or (topic.0 == viewer.production
          and topic.1 == shot_name
          and shot.artists.get(topic.2) == viewer.id
          and start.threads.row(topic) is some(was)
          and @threads.row(topic) is some(now)
          and only_carries_out(was, now, done, shot.version))
    }

    note = @note(viewer, id)
    if not note.shots.has(shot_name) { fail not_live() }
    viewer.permit_work_on_element(shot, note.element)
    var thread = @thread_of(viewer, note, shot_name)
    spec partway = thread
    if not thread.mark_done(id, shot.version) { fail not_live() }
    topic = note.topic(viewer.production, shot_name)
    proof carries_out_one_more(
      start.threads.row(topic) else Thread(),
      partway,
      thread,
      done,
      shot.version,
    )
    @save_thread(tx, topic, thread)
  }

  @shots.put((viewer.production, shot_name), shot)
  shot.version
}

fn State.has_approval(self, viewer: Viewer, id: Str) -> Bool {
  @notes.read((viewer.production, id), note => note.is_approval()) == true
}

spec fn only_carries_out(was: Thread, now: Thread, done: Set<Text>, version: Version) -> Bool {
  now.entries.size == was.entries.size
    and now.has_clash() == was.has_clash()
    and every i, entry in was.entries {
      now.entries[i] == entry
        or (done.has(entry.note)
          and (was.status_of(entry) == :live or is_overruled_but_free(was.entries, i))
          and now.entries[i]
            == Entry { ..entry, outcome: :done(version), done_despite: entry.overruling() })
    }
}

// A version's notes are marked one by one, but the rules judge each by the thread before any were.
proof fn carries_out_one_more(
  was: Thread,
  partway: Thread,
  now: Thread,
  done: Set<Text>,
  version: Version,
) {
  require only_carries_out(was, partway, done, version)
  require now.entries.size == partway.entries.size and now.has_clash() == partway.has_clash()
  require every i, entry in partway.entries {
    now.entries[i] == entry
      or (done.has(entry.note)
        and may_be_named(partway, i, version)
        and now.entries[i]
          == Entry { ..entry, outcome: :done(version), done_despite: entry.overruling() })
  }

  claim only_carries_out(was, now, done, version)
}

fn not_live() -> error.Error {
  error.conflict("One of those notes isn't live on this shot.", code: "not_live")
}

// Every change to a thread is saved here, along with the notices that it calls for.
fn State.save_thread(edit self, tx: Tx, topic: Topic, take thread: Thread) {
  for at, entry in thread.entries {
    invariant every told in thread.entries[..at] {
      if told.is_overruled() { @notices.has(notice_key(topic, told, :overruled)) }
    }

    if entry.is_overruled() { @tell_once(tx, topic, entry, :overruled) }
  }

  @threads.put(topic, thread)
}

fn State.tell_once(edit self, tx: Tx, topic: Topic, entry: Entry, event: Event) {
  key = notice_key(topic, entry, event)
  if not @notices.has(key) { @notices.insert(key, Notice { event, at: tx.now }) }
}

// The viewer's own notices.
pub fn State.newest_notices(
  self,
  viewer: Viewer,
) -> store.Iter<NoticeKey, Notice, store.InMemory, store.ByIndex<(Text, Text, Moment)>> {
  from self
  claim not result.has_started

  @notices.all_by(it => it.inbox).under((viewer.production, viewer.id)).reversed()
}

pub fn State.note(self, viewer: Viewer, id: Str) -> Note {
  error.found(@notes.get((viewer.production, id)))
}

// The note behind an id that one of the production's rows holds.
pub fn State.cited_note(self, viewer: Viewer, id: Str) -> Note {
  @notes.get((viewer.production, id)) else panic("a note is never removed")
}

pub fn State.newest_notes(self, viewer: Viewer) -> store.Iter<(Text, Text), Note> {
  from self
  claim not result.has_started

  @notes.all().under(viewer.production).reversed()
}

// The ids of the notes that cover a shot, newest first.
pub fn State.notes_on(self, viewer: Viewer, shot: Str) -> List<Text> {
  threads = @threads.all().under((viewer.production, shot)).values()
  threads.flat_map(thread => thread.entries.map(entry => entry.note)).sorted().reversed()
}

// The thread that a note joined on one of the shots that it covers.
pub fn State.thread_of(self, viewer: Viewer, note: Note, shot: Str) -> Thread {
  claim @threads.row((viewer.production, shot, note.element, note.quality)) == result

  @threads.get(note.topic(viewer.production, shot)) else panic("a note has a thread on each shot")
}

// The first `limit` of the threads on an artist's list that come after a shot, an element and a
// quality. This visits only their own elements.
pub fn State.threads_with_live_requests(
  self,
  viewer: Viewer,
  artist: Str,
  after: (Text, Text, Text),
  limit: Int,
) -> List<(Topic, Thread)> {
  var found = List<(Topic, Thread)>()
  work = @shots.all_by(it => it.work).under((viewer.production, artist))
  for row in work.from((viewer.production, artist, after.0, after.1)) {
    (production, _, shot, element) = row.walk_key()
    live =
      @threads.all_with_key(it => it.live_requests, production).under((production, shot, element))
    rest = live.after((production, after.0, after.1, after.2))
    found.append(rest.limit(limit - found.size).to_list())
    if found.size == limit { break }
  }

  found
}

pub fn State.clashing_threads(self, viewer: Viewer) -> Threads {
  from self
  claim not result.has_started

  @threads.all_with_key(it => it.clashing, viewer.production)
}

pub fn State.swinging_threads(self, viewer: Viewer) -> Threads {
  from self
  claim not result.has_started

  @threads.all_with_key(it => it.swinging, viewer.production)
}

// Those that have a live approval, on one shot or else on all of them.
pub fn State.approved_threads(self, viewer: Viewer, only_shot: Text?) -> Threads {
  from self
  claim not result.has_started

  approved = @threads.all_with_key(it => it.approved, viewer.production)
  if only_shot is some(shot) { approved.under((viewer.production, shot)) } else { approved }
}

// The qualities of a shot's element that have a live approval, in the order of their names.
pub fn State.approved_qualities(self, viewer: Viewer, shot: Str, element: Str) -> List<Text> {
  approved = @threads.all_with_key(it => it.approved, viewer.production)
  approved.under((viewer.production, shot, element)).keys().map(topic => topic.3)
}

// The production's word for a direction of a quality that a note has named.
pub fn State.word_for(self, viewer: Viewer, quality: Str, direction: Direction) -> Text {
  claim @qualities.row((viewer.production, quality)) is some(named)
    and result == if direction == :more { named.more } else { named.less }

  words = @qualities.get((viewer.production, quality)) else panic("a quality is never removed")
  match direction {
    :more => words.more
    :less => words.less
  }
}
