// Posting a note, which joins a thread on each shot that it covers.
part of state

// What a reviewer asks for, in the production's words. An approval has no direction.
pub data Remark { element: Name, quality: Name, direction: Name?, text: Comment }

// A note on one shot may be about an earlier version than the latest.
pub type Target = shot(Name, Version?) | sequence(Name)

// Returns the new note's id.
pub fn State.post_note(
  edit self,
  edit tx: Tx,
  viewer: Viewer,
  target: Target,
  remark: Remark,
) -> Text {
  claim if target is :shot(name, _) { only_changes_shot(old self, self, name) }

  viewer.permit(:review)
  check_quota(:notes, @notes.count_under(viewer.production))
  direction = @direction_of(viewer, remark)
  covered = @shots_covered(viewer, target, remark.element)
  error.check(not covered.is_empty(), "No shot there has that element.", code: "unknown_element")

  id = tx.new_id()
  note = Note {
    author: viewer.id,
    rank: viewer.person.rank,
    posted_at: tx.now,
    sequence: if target is :sequence(name) { name } else { none },
    shots: covered.map(((shot, _)) => shot),
    element: remark.element,
    quality: remark.quality,
    direction,
    text: remark.text,
  }

  prove every i, (name, _) in covered { note.shots[i] == name }
  prove every name: Text {
    if @shots.row((viewer.production, name)) is some(shot)
        and is_covered(target, note.element, name, shot) {
      note.shots.has(name)
    }
  }

  prove if note.sequence is some(sequence) {
    @shots
      .all_with_key(it => it.sequence, (viewer.production, sequence))
      .to_list()
      .all((((_, name), shot)) => not shot.artists.has(note.element) or note.shots.has(name))
  }

  @notes.insert((viewer.production, id), note)

  // Each thread is read as it was before the loop, so that the rules' proofs can see that it takes
  // just one step. The copy shares its rows.
  start = copy self
  for at, (shot, seen) in covered {
    invariant every i in 0..at {
      @threads.row(note.topic(viewer.production, covered[i].0)) is some(thread)
        and thread.entries.last() is some(last)
        and last.note == id
        and last.seen == covered[i].1
    }

    invariant every topic: Topic {
      identical(@threads.row(topic), start.threads.row(topic))
        or (topic.0 == viewer.production
          and @threads.row(topic) is some(now)
          and only_adds(start.threads.row(topic) else Thread(), now, id, note, topic))
    }

    invariant every topic: Topic {
      identical(@threads.row(topic), start.threads.row(topic))
        or (@threads.row(topic) is some(now)
          and overrulings_are_fair(
            start,
            start,
            viewer.id,
            topic,
            start.threads.row(topic) else Thread(),
            now.entries,
          ))
    }

    topic = note.topic(viewer.production, shot)
    entry = Entry { note: id, author: note.author, rank: note.rank, direction, seen }
    @add_entry(tx, topic, start.threads.get(topic) else Thread(), entry)
  }

  // These put it as the rules do, which keeps their proofs short.
  prove covers_its_shots(old self, self, viewer.production, id, note)
  prove every topic: Topic {
    identical(@threads.row(topic), (old @threads).row(topic))
      or (@threads.row(topic) is some(now)
        and follows_rules(
          old self,
          self,
          viewer.id,
          topic,
          (old @threads).row(topic) else Thread(),
          now,
        ))
  }

  id
}

// A thread has gained this note's entry. Nothing else has changed, except by an overruling.
spec fn only_adds(was: Thread, now: Thread, id: Str, note: Note, topic: Topic) -> Bool {
  now.entries.size == was.entries.size + 1
    and now.continues(was)
    and now.entries[was.entries.size].note == id
    and says_the_same(note, topic, now.entries[was.entries.size])
    and gains_are_still_needed(was, now)
    and rulings_stand(was, now)
    and every i, entry in now.entries {
      entry.upheld_by == was.entries.get(i)?.upheld_by
        and entry.excuse == was.entries.get(i)?.excuse
        and (entry.outcome == was.entries.get(i)?.outcome or entry.is_overruled())
    }
}

// The target's shots that have this element, each with the version that the note is about.
fn State.shots_covered(
  self,
  viewer: Viewer,
  target: Target,
  element: Str,
) -> List<(Text, Version)> {
  claim if succeeds {
    every (name, seen) in result {
      @shots.row((viewer.production, name)) is some(shot)
        and is_covered(target, element, name, shot)
        and seen <= shot.version
        and seen == if target is :shot(_, some(given)) { given } else { shot.version }
    }
  }

  claim if succeeds {
    every name: Text {
      if @shots.row((viewer.production, name)) is some(shot)
          and is_covered(target, element, name, shot) {
        result.any(((found, _)) => found == name)
      }
    }
  }

  claim if succeeds and target is :shot(_, _) { result.size <= 1 }

  var covered = List<(Text, Version)>()
  match target {
    :shot(name, seen) => {
      shot = @shots.get((viewer.production, name))
        else fail error.bad_request("There's no such shot.", code: "unknown_shot")
      version = seen else shot.version
      error.check(version <= shot.version, "The shot has no such version.", code: "unknown_version")
      if shot.artists.has(element) { covered.push((name, version)) }
    }
    :sequence(name) => {
      shots = @shots.all_with_key(it => it.sequence, (viewer.production, name)).to_list()
      error.check(not shots.is_empty(), "There's no such sequence.", code: "unknown_sequence")
      for ((_, shot_name), shot) in shots {
        if shot.artists.has(element) { covered.push((shot_name, shot.version)) }
      }
    }
  }

  covered
}

spec fn is_covered(target: Target, element: Str, name: Str, shot: Shot) -> Bool {
  shot.artists.has(element) and match target {
    :shot(wanted, _) => name == wanted
    :sequence(wanted) => shot.sequence == wanted
  }
}

fn State.direction_of(self, viewer: Viewer, remark: Remark) -> Direction? {
  claim if succeeds {
    remark.direction
      == if result is some(way) { some(@word_for(viewer, remark.quality, way)) } else { none }
  }

  quality = @qualities.get((viewer.production, remark.quality))
    else fail error.bad_request("There's no such quality.", code: "unknown_quality")
  word = try remark.direction
  if word == quality.more { return :more }
  if word == quality.less { return :less }
  fail error.bad_request("Use one of the quality's two words.", code: "unknown_direction")
}

fn State.add_entry(edit self, tx: Tx, topic: Topic, take thread: Thread, take entry: Entry) {
  require entry.is_open()

  if not @threads.has(topic) { check_quota(:threads, @threads.count_under(topic.0)) }
  check_quota(:notes_in_thread, thread.entries.size)
  if thread.has_overtaken(entry) {
    fail error.conflict("A later version has changed that quality.", code: "changed_since")
  }

  thread.add(Entry { ..entry, reverses: swings.reversed_by(thread, entry.direction) })
  @save_thread(tx, topic, thread)
}
