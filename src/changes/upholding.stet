// A supervisor's ruling on a clash.
part of state

// Rules for a note's side of its clash on one shot, or else on every shot where it's held.
pub fn State.uphold(
  edit self,
  edit tx: Tx,
  viewer: Viewer,
  id: Str,
  only_shot: Text?,
  reason: Reason,
) {
  claim if only_shot is some(name) { only_changes_shot(old self, self, name) }

  viewer.permit(:rule)
  note = @note(viewer, id)
  decision = @add_decision(edit tx, viewer, reason)
  var has_ruled = false
  start = copy self  // as in `join_threads`
  for shot in note.shots {
    invariant every topic: Topic {
      identical(@threads.row(topic), start.threads.row(topic))
        or (topic.0 == viewer.production
          and start.threads.row(topic) is some(was)
          and @threads.row(topic) is some(now)
          and only_rules_on(was, now, decision))
    }

    if only_shot is some(wanted) and wanted != shot { continue }
    var thread = start.thread_of(viewer, note, shot)
    if thread.has_clash() and thread.entry_of(id).is_open() {
      thread.uphold(note.direction, decision)
      @save_thread(tx, note.topic(viewer.production, shot), thread)
      has_ruled = true
    }
  }

  if not has_ruled {
    fail error.conflict("That note isn't in a clash there.", code: "no_clash")
  }
}

spec fn only_rules_on(was: Thread, now: Thread, decision: Str) -> Bool {
  was.has_clash() and now.entries.size == was.entries.size and every i, entry in was.entries {
    now.entries[i] == entry
      or (entry.is_open() and now.entries[i] == Entry { ..entry, upheld_by: decision })
      or (entry.is_open()
        and now.entries[i] == Entry { ..entry, outcome: :overruled(:by_ruling(decision)) })
  }
}
