// Excusing a shot from a note.
part of state

// Lets one shot off a note, which then no longer waits for it.
pub fn State.excuse(edit self, edit tx: Tx, viewer: Viewer, id: Str, shot: Name, reason: Reason) {
  claim only_changes_shot(old self, self, shot)

  note = @note(viewer, id)
  viewer.permit_excusing(note)
  error.check(note.shots.has(shot), "The note doesn't cover that shot.", code: "unknown_shot")
  var thread = @thread_of(viewer, note, shot)
  spec was = thread
  decision = @add_decision(edit tx, viewer, reason)
  if not thread.excuse(id, decision) {
    fail error.conflict("The note is already closed on that shot.", code: "closed")
  }

  prove every i, entry in thread.entries {
    (entry.outcome != :withdrawn or was.entries[i].outcome is not none)
      and (entry.excuse == was.entries[i].excuse or (entry.note == id and entry.excuse == decision))
  }

  topic = note.topic(viewer.production, shot)
  if note.author != viewer.id { @tell_once(tx, topic, thread.entry_of(id), :excused) }
  spec now = thread
  @save_thread(tx, topic, thread)

  // This puts it as the rules do, as in `post_note`.
  prove if (old @crew).row((viewer.production, viewer.id)) == viewer.person {
    follows_rules(old self, self, viewer.id, topic, was, now)
  }
}
