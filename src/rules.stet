// The longer conditions in `State.rules`. Of the helpers that the routes decide with, they call
// only those whose claims say what they return, so that a slip in one can't be in a rule too.
part of state

// Whether no thread was removed, and `rule` holds of each changed one as it was and as it's now.
// This copies no thread, as `was else Thread()` would.
inline fn all_thread_changes(
  before: State,
  after: State,
  rule: fn(Topic, Thread, Thread) -> Bool,
) -> Bool {
  after.threads.all_changes(before.threads, (topic, was, now) => {
    now is some(thread)
      and if was is some(earlier) {
        rule(topic, earlier, thread)
      } else {
        rule(topic, Thread(), thread)
      }
  })
}

// Whether `user` may post this note in their own name and with their own rank.
fn State.may_sign(self, production: Str, user: Str, note: Note) -> Bool {
  note.author == user
    and @crew.get((production, user)) is some(person)
    and person.role is :reviewer | :supervisor
    and note.rank == person.rank
}

// Whether each entry that a thread has gained is of a new note, and asks just what that note does.
fn gains_are_faithful(before: State, after: State, topic: Topic, was: Thread, now: Thread) -> Bool {
  every i, entry in now.entries {
    i < was.entries.size
      or (not before.notes.has((topic.0, entry.note))
        and after.notes.read((topic.0, entry.note), note => says_the_same(note, topic, entry))
          == true)
  }
}

fn says_the_same(note: Note, topic: Topic, entry: Entry) -> Bool {
  entry.author == note.author
    and entry.rank == note.rank
    and entry.direction == note.direction
    and entry.done_despite is none
    and note.shots.has(topic.1)
    and note.element == topic.2
    and note.quality == topic.3
}

// Whether no entry that a thread has gained asks for what was carried out after the version that
// it's about. Older entries may, since the work can come after them.
fn gains_are_still_needed(was: Thread, now: Thread) -> Bool {
  every i, new in now.entries {
    i < was.entries.size or was.entries.all(work => {
      work.direction != new.direction or match work.outcome {
        some(:done(version)) => version <= new.seen
        else => true
      }
    })
  }
}

// Whether each entry that this change overrules has lost in a way that rule 2 of NOTES.md allows.
fn overrulings_are_fair(
  before: State,
  after: State,
  user: Str,
  topic: Topic,
  was: Thread,
  now: [Entry],
) -> Bool {
  may_rule = was.has_clash() and before.is_supervisor(topic.0, user)
  every i, loser in now {
    was.entries.get(i)?.outcome is not none or match loser.outcome {
      some(:overruled(:by_rank(id))) => any j, winner in now {
        winner.rank > loser.rank
          and winner.direction != loser.direction
          and winner.note == id
          and (j >= was.entries.size or was.entries[j].is_open())
      }
      some(:overruled(:by_author(id))) => loser.author == user and any j, winner in now {
        j >= was.entries.size and winner.direction != loser.direction and winner.note == id
      }
      some(:overruled(:by_ruling(id))) => if i < was.entries.size {
        may_rule and after.decisions.get((topic.0, id))?.by == user
      } else {
        any j, winner in was.entries {
          winner.upheld_by == id
            and winner.rank == loser.rank
            and winner.direction != loser.direction
            and now.get(j)?.is_open() == true
        }
      }
      none | some(:done(_) | :withdrawn) => true
    }
  }
}

// Whether each entry that this change upholds was held, and is upheld by a supervisor's own ruling.
fn upholdings_are_real(
  before: State,
  after: State,
  user: Str,
  topic: Topic,
  was: Thread,
  now: [Entry],
) -> Bool {
  may_rule = was.has_clash() and before.is_supervisor(topic.0, user)
  every i, entry in now {
    entry.upheld_by == was.entries.get(i)?.upheld_by
      or (may_rule
        and was.entries.get(i)?.is_open() == true
        and entry.upheld_by is some(id)
        and after.decisions.get((topic.0, id))?.by == user)
  }
}

// Whether each upheld entry that was live still is, if this change only posts other people's notes
// at its rank.
fn rulings_stand(was: Thread, now: Thread) -> Bool {
  if now.entries.size <= was.entries.size or was.has_clash() { return true }
  posted = now.entries[was.entries.size..]
  is_held = now.has_clash()
  every i, entry in was.entries {
    not entry.is_open()
      or entry.upheld_by is none
      or posted.any(new => new.rank != entry.rank or new.author == entry.author)
      or (now.entries[i].is_open() and not is_held)
  }
}

// Whether each entry that this change marks done was live, or overruled with nothing in its way,
// and was carried out by its element's artist in the shot's next version.
fn work_is_real(
  before: State,
  after: State,
  user: Str,
  topic: Topic,
  was: Thread,
  now: [Entry],
) -> Bool {
  every i, entry in now {
    was.entries.get(i)?.outcome is some(:done(_)) or match entry.outcome {
      some(:done(version)) => i < was.entries.size
        and (was.status_of(was.entries[i]) == :live or is_overruled_but_free(was.entries, i))
        and before.crew.get((topic.0, user))?.role is some(:artist | :supervisor)
        and before.shots.get((topic.0, topic.1)) is some(shot)
        and shot.artists.get(topic.2) == user
        and version == shot.version + 1
        and after.shots.get((topic.0, topic.1))?.version == version
      else => true
    }
  }
}

// Whether an entry is overruled, no note that opposes it is open from before it, and none has been
// carried out since the version that it's about.
fn is_overruled_but_free(entries: [Entry], at: Size) -> Bool {
  require at < entries.size

  entry = entries[at]
  entry is Entry { outcome: some(:overruled(_)), excuse: none, .. } and every i, other in entries {
    other.direction == entry.direction or match other.outcome {
      some(:done(version)) => version <= entry.seen
      else => i > at or not other.is_open()
    }
  }
}

// Whether each entry that this change withdraws or excuses was `user`'s to let go.
fn releases_are_allowed(
  before: State,
  after: State,
  user: Str,
  topic: Topic,
  was: Thread,
  now: [Entry],
) -> Bool {
  role = before.crew.get((topic.0, user))?.role
  every i, entry in now {
    (entry.outcome != :withdrawn
        or was.entries.get(i)?.outcome is not none
        or before.is_author(topic.0, user, entry))
      and (was.entries.get(i)?.excuse is not none or match entry.excuse {
        some(id) => after.decisions.get((topic.0, id))?.by == user
          and (role == :supervisor
            or (role == :reviewer and before.is_author(topic.0, user, entry)))
        none => true
      })
  }
}

fn State.is_author(self, production: Str, user: Str, entry: Entry) -> Bool {
  @notes.read((production, entry.note), note => note.author == user) == true
}

// Whether a new note has an entry on each shot that it lists, about a version that exists. A
// sequence note has to list just its sequence's shots that have its element, each at its latest
// version.
fn covers_its_shots(before: State, after: State, production: Str, id: Str, note: Note) -> Bool {
  not note.shots.is_empty()
    and note.shots.all(name => {
      before.shots.get((production, name)) is some(shot)
        and shot.artists.has(note.element)
        and (note.sequence is none or note.sequence == shot.sequence)
        and after.threads.get((production, name, note.element, note.quality)) is some(thread)
        and thread.entries.last() is some(entry)
        and entry.note == id
        and entry.seen <= shot.version
        and (note.sequence is none or entry.seen == shot.version)
    })
    and match note.sequence {
      none => note.shots.size == 1
      some(sequence) => before.shots
        .all_with_key(it => it.sequence, (production, sequence))
        .to_list()
        .all((((_, name), shot)) => not shot.artists.has(note.element) or note.shots.has(name))
    }
}
