// The conditions behind `State.rules`. Of the helpers that the routes decide with, they call only
// those whose claims say what they return, so that a slip in one can't be in a rule too.
//
// A new rule about how one thread may change is a row of `ThreadRule`, and the compiler then asks
// for its condition. Any other rule is a function here, which `State.rules` names.
part of state

// Whether no thread was removed, and `rule` holds of each changed one as it was and as it's now.
// This copies no thread, as `was else Thread()` would.
inline fn all_thread_changes(
  before: State,
  after: State,
  rule: fn(Topic, Thread, Thread) -> Bool,
) -> Bool {
  after.threads.all_changes(before.threads, (topic, was, now) => {
    now is some(thread)
      and if was is some(earlier) {
        rule(topic, earlier, thread)
      } else {
        rule(topic, Thread(), thread)
      }
  })
}

fn State.is_supervisor(self, production: Str, id: Str) -> Bool {
  @crew.get((production, id))?.role == :supervisor
}

fn State.is_on_crew(self, production: Str, id: Str) -> Bool {
  @crew.get((production, id)) is some(person) and person.role != :former
}

fn productions_stay(before: State, after: State) -> Bool {
  after.productions.all_old_rows(before.productions, _ => false)
}

fn supervisors_set_up(before: State, after: State, user: Str) -> Bool {
  after.crew.all_changes(before.crew, ((production, _), _, _) => {
    before.is_supervisor(production, user) or not before.productions.has(production)
  })
    and after.qualities.all_changes(before.qualities, ((production, _), _, _) => {
      before.is_supervisor(production, user)
    })
    and after.shots.all_changes(before.shots, ((production, _), was, now) => {
      before.is_supervisor(production, user)
        or (was?.sequence == now?.sequence and was?.artists == now?.artists)
    })
}

fn only_crew_changes(before: State, after: State, user: Str) -> Bool {
  after.notes.all_changes(before.notes, (key, _, _) => before.is_on_crew(key.0, user))
    and after.threads.all_changes(before.threads, (key, _, _) => before.is_on_crew(key.0, user))
    and after.shots.all_changes(before.shots, (key, _, _) => before.is_on_crew(key.0, user))
    and after.decisions.all_changes(before.decisions, (key, _, _) => before.is_on_crew(key.0, user))
    and after.notices.all_changes(before.notices, (key, _, _) => before.is_on_crew(key.0, user))
}

// A note's direction is shown in its quality's words, so those are part of the record.
fn record_is_kept(before: State, after: State) -> Bool {
  after.notes.all_old_rows(before.notes, _ => false)
    and after.qualities.all_old_rows(before.qualities, _ => false)
    and after.decisions.all_old_rows(before.decisions, _ => false)
    and all_thread_changes(before, after, (_, was, now) => now.continues(was))
}

// This spells the key out, so that it can't share a slip with `notice_key`.
fn authors_are_told(before: State, after: State) -> Bool {
  after.notices.all_old_rows(before.notices, _ => false)
    and all_thread_changes(before, after, (topic, _, now) => {
      now.entries.all(entry => {
        entry.outcome is not some(:overruled(_))
          or after.notices.has((topic.0, entry.author, entry.note, topic.1, Event.overruled.name))
      })
    })
}

// This is half of its rule. `ThreadRule.own_rank` adds that a note's entries say what it does.
fn notes_are_signed(before: State, after: State, user: Str) -> Bool {
  after.notes.all_changes(before.notes, (key, _, now) => {
    now is some(note) and before.may_sign(key.0, user, note)
  })
}

// Whether `user` may post this note in their own name and with their own rank.
fn State.may_sign(self, production: Str, user: Str, note: Note) -> Bool {
  note.author == user
    and @crew.get((production, user)) is some(person)
    and person.role is :reviewer | :supervisor
    and note.rank == person.rank
}

fn shots_are_covered(before: State, after: State) -> Bool {
  after.notes.all_changes(before.notes, ((production, id), _, now) => {
    now is some(note) and covers_its_shots(before, after, production, id, note)
  })
}

// Whether a new note has an entry on each shot that it lists, about a version that exists. A
// sequence note has to list just its sequence's shots that have its element, each at its latest
// version.
fn covers_its_shots(before: State, after: State, production: Str, id: Str, note: Note) -> Bool {
  not note.shots.is_empty()
    and note.shots.all(name => {
      before.shots.get((production, name)) is some(shot)
        and shot.artists.has(note.element)
        and (note.sequence is none or note.sequence == shot.sequence)
        and after.threads.get((production, name, note.element, note.quality)) is some(thread)
        and thread.entries.last() is some(entry)
        and entry.note == id
        and entry.seen <= shot.version
        and (note.sequence is none or entry.seen == shot.version)
    })
    and match note.sequence {
      none => note.shots.size == 1
      some(sequence) => before.shots
        .all_with_key(it => it.sequence, (production, sequence))
        .to_list()
        .all((((_, name), shot)) => not shot.artists.has(note.element) or note.shots.has(name))
    }
}

// Otherwise a bracket's version could come to mean another picture.
fn versions_count_up(before: State, after: State) -> Bool {
  after.shots.all_changes(before.shots, (_, was, now) => match (was, now) {
    (some(earlier), some(shot)) => earlier.version <= shot.version <= earlier.version + 1
    (_, _) => now is not none
  })
}

// Rules about one thread

table ThreadRule  | text: Literal {
  own_rank        | "a note counts with its author's own rank"
  still_needed    | "no new request asks for work that's been done"
  fair_overruling | "only rank, a supervisor or its author overrules a note"
  real_upholding  | "only a supervisor's ruling upholds a note"
  standing_ruling | "no equal takes an upheld note off the list"
  real_work       | "only its artist's next version carries out a note"
  allowed_release | "only its author or a supervisor lets a note go"
}

// Whether `user`'s change follows this rule, in a thread that it takes from `was` to `now`.
fn ThreadRule.holds(
  self,
  before: State,
  after: State,
  user: Str,
  topic: Topic,
  was: Thread,
  now: Thread,
) -> Bool {
  match self {
    :own_rank => gains_are_faithful(before, after, topic, was, now)
    :still_needed => gains_are_still_needed(was, now)
    :fair_overruling => overrulings_are_fair(before, after, user, topic, was, now.entries)
    :real_upholding => upholdings_are_real(before, after, user, topic, was, now.entries)
    :standing_ruling => rulings_stand(was, now)
    :real_work => work_is_real(before, after, user, topic, was, now.entries)
    :allowed_release => releases_are_allowed(before, after, user, topic, was, now.entries)
  }
}

fn follows_rules(
  before: State,
  after: State,
  user: Str,
  topic: Topic,
  was: Thread,
  now: Thread,
) -> Bool {
  ThreadRule.all.all(rule => rule.holds(before, after, user, topic, was, now))
}

// Each pass over the threads copies every one that has changed, so these rules share one.
fn threads_follow_rules(before: State, after: State, user: Str) -> Bool {
  all_thread_changes(before, after, (topic, was, now) => {
    follows_rules(before, after, user, topic, was, now)
  })
}

// Once the shared pass has failed, this makes one for each rule, to name the first that's broken.
fn broken_thread_rule(before: State, after: State, user: Str) -> ThreadRule {
  ThreadRule.all.first_where(rule => {
    not all_thread_changes(before, after, (topic, was, now) => {
      rule.holds(before, after, user, topic, was, now)
    })
  }) else panic("one of them has failed")
}

// Whether each entry that a thread has gained is of a new note, and asks just what that note does.
fn gains_are_faithful(before: State, after: State, topic: Topic, was: Thread, now: Thread) -> Bool {
  every i, entry in now.entries {
    i < was.entries.size
      or (not before.notes.has((topic.0, entry.note))
        and after.notes.read((topic.0, entry.note), note => says_the_same(note, topic, entry))
          == true)
  }
}

fn says_the_same(note: Note, topic: Topic, entry: Entry) -> Bool {
  entry.author == note.author
    and entry.rank == note.rank
    and entry.direction == note.direction
    and entry.done_despite is none
    and note.shots.has(topic.1)
    and note.element == topic.2
    and note.quality == topic.3
}

// Whether no entry that a thread has gained asks for what was carried out after the version that
// it's about. Older entries may, since the work can come after them.
fn gains_are_still_needed(was: Thread, now: Thread) -> Bool {
  every i, new in now.entries {
    i < was.entries.size or was.entries.all(work => {
      work.direction != new.direction or match work.outcome {
        some(:done(version)) => version <= new.seen
        else => true
      }
    })
  }
}

// Whether each entry that this change overrules has lost in a way that rule 2 of NOTES.md allows.
fn overrulings_are_fair(
  before: State,
  after: State,
  user: Str,
  topic: Topic,
  was: Thread,
  now: [Entry],
) -> Bool {
  may_rule = was.has_clash() and before.is_supervisor(topic.0, user)
  every i, loser in now {
    was.entries.get(i)?.outcome is not none or match loser.outcome {
      some(:overruled(:by_rank(id))) => any j, winner in now {
        winner.rank > loser.rank
          and winner.direction != loser.direction
          and winner.note == id
          and (j >= was.entries.size or was.entries[j].is_open())
      }
      some(:overruled(:by_author(id))) => loser.author == user and any j, winner in now {
        j >= was.entries.size and winner.direction != loser.direction and winner.note == id
      }
      some(:overruled(:by_ruling(id))) => if i < was.entries.size {
        may_rule and after.decisions.get((topic.0, id))?.by == user
      } else {
        any j, winner in was.entries {
          winner.upheld_by == id
            and winner.rank == loser.rank
            and winner.direction != loser.direction
            and now.get(j)?.is_open() == true
        }
      }
      none | some(:done(_) | :withdrawn) => true
    }
  }
}

// Whether each entry that this change upholds was held, and is upheld by a supervisor's own ruling.
fn upholdings_are_real(
  before: State,
  after: State,
  user: Str,
  topic: Topic,
  was: Thread,
  now: [Entry],
) -> Bool {
  may_rule = was.has_clash() and before.is_supervisor(topic.0, user)
  every i, entry in now {
    entry.upheld_by == was.entries.get(i)?.upheld_by
      or (may_rule
        and was.entries.get(i)?.is_open() == true
        and entry.upheld_by is some(id)
        and after.decisions.get((topic.0, id))?.by == user)
  }
}

// Whether each upheld entry that was live still is, if this change only posts other people's notes
// at its rank.
fn rulings_stand(was: Thread, now: Thread) -> Bool {
  if now.entries.size <= was.entries.size or was.has_clash() { return true }
  posted = now.entries[was.entries.size..]
  is_held = now.has_clash()
  every i, entry in was.entries {
    not entry.is_open()
      or entry.upheld_by is none
      or posted.any(new => new.rank != entry.rank or new.author == entry.author)
      or (now.entries[i].is_open() and not is_held)
  }
}

// Whether each entry that this change marks done was live, or overruled with nothing in its way,
// and was carried out by its element's artist in the shot's next version.
fn work_is_real(
  before: State,
  after: State,
  user: Str,
  topic: Topic,
  was: Thread,
  now: [Entry],
) -> Bool {
  every i, entry in now {
    was.entries.get(i)?.outcome is some(:done(_)) or match entry.outcome {
      some(:done(version)) => i < was.entries.size
        and (was.status_of(was.entries[i]) == :live or is_overruled_but_free(was.entries, i))
        and before.crew.get((topic.0, user))?.role is some(:artist | :supervisor)
        and before.shots.get((topic.0, topic.1)) is some(shot)
        and shot.artists.get(topic.2) == user
        and version == shot.version + 1
        and after.shots.get((topic.0, topic.1))?.version == version
      else => true
    }
  }
}

// Whether an entry is overruled, no note that opposes it is open from before it, and none has been
// carried out since the version that it's about.
fn is_overruled_but_free(entries: [Entry], at: Size) -> Bool {
  require at < entries.size

  entry = entries[at]
  entry is Entry { outcome: some(:overruled(_)), excuse: none, .. } and every i, other in entries {
    other.direction == entry.direction or match other.outcome {
      some(:done(version)) => version <= entry.seen
      else => i > at or not other.is_open()
    }
  }
}

// Whether each entry that this change withdraws or excuses was `user`'s to let go.
fn releases_are_allowed(
  before: State,
  after: State,
  user: Str,
  topic: Topic,
  was: Thread,
  now: [Entry],
) -> Bool {
  role = before.crew.get((topic.0, user))?.role
  every i, entry in now {
    (entry.outcome != :withdrawn
        or was.entries.get(i)?.outcome is not none
        or before.is_author(topic.0, user, entry))
      and (was.entries.get(i)?.excuse is not none or match entry.excuse {
        some(id) => after.decisions.get((topic.0, id))?.by == user
          and (role == :supervisor
            or (role == :reviewer and before.is_author(topic.0, user, entry)))
        none => true
      })
  }
}

fn State.is_author(self, production: Str, user: Str, entry: Entry) -> Bool {
  @notes.read((production, entry.note), note => note.author == user) == true
}
