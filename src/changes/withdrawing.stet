// Withdrawing a note.
part of state

// Takes a note back on every shot where it's still open.
pub fn State.withdraw(edit self, tx: Tx, viewer: Viewer, id: Str) {
  note = @note(viewer, id)
  viewer.permit_withdrawing(note)
  var was_open = false
  start = copy self  // as in `join_threads`
  for shot in note.shots {
    invariant every topic: Topic {
      identical(@threads.row(topic), start.threads.row(topic))
        or (topic.0 == viewer.production
          and start.threads.row(topic) is some(was)
          and @threads.row(topic) is some(now)
          and only_withdraws(was, now, id))
    }

    var thread = start.thread_of(viewer, note, shot)
    if thread.withdraw(id) {
      @save_thread(tx, note.topic(viewer.production, shot), thread)
      was_open = true
    }
  }

  if not was_open {
    fail error.conflict("The note is already closed.", code: "closed")
  }
}

spec fn only_withdraws(was: Thread, now: Thread, id: Str) -> Bool {
  now.entries.size == was.entries.size and every i, entry in was.entries {
    now.entries[i] == entry
      or (entry.is_open()
        and entry.note == id
        and now.entries[i] == Entry { ..entry, outcome: :withdrawn })
      or (entry.is_open() and any j, winner in now.entries {
        was.entries[j].is_open()
          and winner.direction != entry.direction
          and winner.rank > entry.rank
          and now.entries[i] == Entry { ..entry, outcome: :overruled(:by_rank(winner.note)) }
      })
  }
}
