// The longer conditions in `State.rules`. They call nothing that the routes decide with, so that a
// slip there can't be in a rule too.
part of state

// Whether `user` may post this note in their own name and with their own rank.
fn State.may_sign(self, production: Str, user: Str, note: Note) -> Bool {
  note.author == user
    and @crew.get((production, user)) is some(person)
    and person.role is :reviewer | :supervisor
    and note.rank == person.rank
}

// Whether each entry that a thread has gained is of a new note, and asks just what that note does.
fn gains_are_faithful(before: State, after: State, topic: Topic, thread: Thread) -> Bool {
  old_size = before.threads.get(topic)?.entries.size else 0
  every i, entry in thread.entries {
    i < old_size
      or (not before.notes.has((topic.0, entry.note))
        and after.notes.get((topic.0, entry.note)) is some(note)
        and says_the_same(note, topic, entry))
  }
}

fn says_the_same(note: Note, topic: Topic, entry: Entry) -> Bool {
  entry.author == note.author
    and entry.rank == note.rank
    and entry.direction == note.direction
    and note.shots.has(topic.1)
    and note.element == topic.2
    and note.quality == topic.3
}
