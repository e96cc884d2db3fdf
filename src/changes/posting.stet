// Posting a note, which joins a thread on each shot that it covers.
part of state

// What a reviewer asks for, in the production's words. An approval has no direction.
pub data Remark { element: Name, quality: Name, direction: Name?, text: Comment }

// A note on one shot may be about an earlier version than the latest.
pub type Target = shot(Name, Version?) | sequence(Name)

// Returns the new note's id.
pub fn State.post_note(
  edit self,
  edit tx: Tx,
  viewer: Viewer,
  target: Target,
  remark: Remark,
) -> Text {
  claim if target is :shot(name, _) { only_changes_shot(old self, self, name) }

  viewer.permit(:review)
  check_quota(:notes, @notes.count_under(viewer.production))
  direction = @direction_of(viewer, remark)
  covered = @shots_covered(viewer, target, remark.element)
  error.check(not covered.is_empty(), "No shot there has that element.", code: "unknown_element")

  id = tx.new_id()
  note = Note {
    author: viewer.id,
    rank: viewer.person.rank,
    posted_at: tx.now,
    sequence: if target is :sequence(name) { name } else { none },
    shots: covered.map(((shot, _)) => shot),
    element: remark.element,
    quality: remark.quality,
    direction,
    text: remark.text,
  }

  proof lists_every_shot(self, viewer.production, target, covered, note)
  @notes.insert((viewer.production, id), note)
  @join_threads(tx, viewer, id, note, covered)

  // These put it as the rules do, which keeps their proofs short.
  prove covers_its_shots(old self, self, viewer.production, id, note)
  proof posting_follows_rules(old self, self, viewer.id, viewer.production, id, note)
  id
}

fn State.direction_of(self, viewer: Viewer, remark: Remark) -> Direction? {
  claim if succeeds {
    remark.direction
      == if result is some(way) { some(@word_for(viewer, remark.quality, way)) } else { none }
  }

  quality = @qualities.get((viewer.production, remark.quality))
    else fail error.bad_request("There's no such quality.", code: "unknown_quality")
  word = try remark.direction
  if word == quality.more { return :more }
  if word == quality.less { return :less }
  fail error.bad_request("Use one of the quality's two words.", code: "unknown_direction")
}

// The target's shots that have this element, each with the version that the note is about.
fn State.shots_covered(
  self,
  viewer: Viewer,
  target: Target,
  element: Str,
) -> List<(Text, Version)> {
  claim if succeeds {
    every (name, seen) in result {
      @shots.row((viewer.production, name)) is some(shot)
        and is_covered(target, element, name, shot)
        and seen <= shot.version
        and seen == if target is :shot(_, some(given)) { given } else { shot.version }
    }
  }

  claim if succeeds {
    every name: Text {
      if @shots.row((viewer.production, name)) is some(shot)
          and is_covered(target, element, name, shot) {
        result.any(((found, _)) => found == name)
      }
    }
  }

  claim if succeeds and target is :shot(_, _) { result.size <= 1 }

  var covered = List<(Text, Version)>()
  match target {
    :shot(name, seen) => {
      shot = @shots.get((viewer.production, name))
        else fail error.bad_request("There's no such shot.", code: "unknown_shot")
      version = seen else shot.version
      error.check(version <= shot.version, "The shot has no such version.", code: "unknown_version")
      if shot.artists.has(element) { covered.push((name, version)) }
    }
    :sequence(name) => {
      shots = @shots.all_with_key(it => it.sequence, (viewer.production, name)).to_list()
      error.check(not shots.is_empty(), "There's no such sequence.", code: "unknown_sequence")
      for ((_, shot_name), shot) in shots {
        if shot.artists.has(element) { covered.push((shot_name, shot.version)) }
      }
    }
  }

  covered
}

// Adds a new note's entry to its thread on each of the shots that it covers.
fn State.join_threads(
  edit self,
  tx: Tx,
  viewer: Viewer,
  id: Str,
  note: Note,
  covered: [(Text, Version)],
) {
  proved require note.author == viewer.id
  proved require every (shot, _) in covered { note.shots.has(shot) }
  proved require every a in covered {
    every b in covered { a.0 != b.0 or a.1 == b.1 }
  }

  claim if succeeds { only_gains_note(old self, self, viewer.production, id, note) }
  claim if succeeds { only_overrules_fairly(old self, self, viewer.id) }

  // Each thread is read as it was before the loop, so that the rules' proofs can see that it takes
  // just one step. The copy shares its rows.
  start = copy self
  for at, (shot, seen) in covered {
    invariant every i in 0..at {
      ends_with(self, note.topic(viewer.production, covered[i].0), id, covered[i].1)
    }

    invariant only_gains_note(start, self, viewer.production, id, note)
    invariant only_overrules_fairly(start, self, viewer.id)

    topic = note.topic(viewer.production, shot)
    entry = Entry {
      note: id,
      author: note.author,
      rank: note.rank,
      direction: note.direction,
      seen,
    }

    @add_entry(tx, topic, start.threads.get(topic) else Thread(), entry)
  }
}

fn State.add_entry(edit self, tx: Tx, topic: Topic, take thread: Thread, take entry: Entry) {
  require entry.is_open()

  if not @threads.has(topic) { check_quota(:threads, @threads.count_under(topic.0)) }
  check_quota(:notes_in_thread, thread.entries.size)
  if thread.has_overtaken(entry) {
    fail error.conflict("A later version has changed that quality.", code: "changed_since")
  }

  thread.add(Entry { ..entry, reverses: swings.reversed_by(thread, entry.direction) })
  @save_thread(tx, topic, thread)
}

// The rest is for the proofs.

spec fn is_covered(target: Target, element: Str, name: Str, shot: Shot) -> Bool {
  shot.artists.has(element) and match target {
    :shot(wanted, _) => name == wanted
    :sequence(wanted) => shot.sequence == wanted
  }
}

// A sequence note lists each shot of its sequence that has its element.
proof fn lists_every_shot(
  state: State,
  production: Str,
  target: Target,
  covered: [(Text, Version)],
  note: Note,
) {
  require note.shots == covered.map(((shot, _)) => shot)
  require note.sequence == if target is :sequence(name) { some(Text(name)) } else { none }
  require every name: Text {
    if state.shots.row((production, name)) is some(shot)
        and is_covered(target, note.element, name, shot) {
      covered.any(((found, _)) => found == name)
    }
  }

  claim if note.sequence is some(sequence) {
    state.shots
      .all_with_key(it => it.sequence, (production, sequence))
      .to_list()
      .all((((_, name), shot)) => not shot.artists.has(note.element) or note.shots.has(name))
  }

  prove every i, (name, _) in covered { note.shots[i] == name }
  prove every name: Text {
    if state.shots.row((production, name)) is some(shot)
        and is_covered(target, note.element, name, shot) {
      note.shots.has(name)
    }
  }
}

// A thread's newest entry is this note's, about this version.
spec fn ends_with(state: State, topic: Topic, id: Str, seen: Version) -> Bool {
  state.threads.row(topic) is some(thread)
    and thread.entries.last() is some(last)
    and last.note == id
    and last.seen == seen
}

spec fn only_gains_note(before: State, after: State, production: Str, id: Str, note: Note) -> Bool {
  every topic: Topic {
    identical(after.threads.row(topic), before.threads.row(topic))
      or (topic.0 == production
        and after.threads.row(topic) is some(now)
        and only_adds(before.threads.row(topic) else Thread(), now, id, note, topic))
  }
}

// A thread has gained this note's entry. Nothing else has changed, except by an overruling.
spec fn only_adds(was: Thread, now: Thread, id: Str, note: Note, topic: Topic) -> Bool {
  now.entries.size == was.entries.size + 1
    and now.continues(was)
    and now.entries[was.entries.size].note == id
    and says_the_same(note, topic, now.entries[was.entries.size])
    and gains_are_still_needed(was, now)
    and rulings_stand(was, now)
    and every i, entry in now.entries {
      entry.upheld_by == was.entries.get(i)?.upheld_by
        and entry.excuse == was.entries.get(i)?.excuse
        and (entry.outcome == was.entries.get(i)?.outcome or entry.is_overruled())
    }
}

spec fn only_overrules_fairly(before: State, after: State, user: Str) -> Bool {
  every topic: Topic {
    was = before.threads.row(topic) else Thread()
    identical(after.threads.row(topic), before.threads.row(topic))
      or (after.threads.row(topic) is some(now)
        and overrulings_are_fair(before, before, user, topic, was, now.entries))
  }
}

proof fn posting_follows_rules(
  before: State,
  after: State,
  user: Str,
  production: Str,
  id: Str,
  note: Note,
) {
  require before.notes.row((production, id)) is none and after.notes.row((production, id)) == note
  require identical(after.decisions, before.decisions)
  require only_gains_note(before, after, production, id, note)
  require only_overrules_fairly(before, after, user)
  claim every topic: Topic {
    was = before.threads.row(topic) else Thread()
    identical(after.threads.row(topic), before.threads.row(topic))
      or (after.threads.row(topic) is some(now)
        and follows_rules(before, after, user, topic, was, now))
  }
}
