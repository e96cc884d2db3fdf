// How the changes in this folder save a thread, its notices and the decision behind it.
part of state

// Every change to a thread is saved here, along with the notices that it calls for.
fn State.save_thread(edit self, tx: Tx, topic: Topic, take thread: Thread) {
  for at, entry in thread.entries {
    invariant every told in thread.entries[..at] {
      if told.is_overruled() { @notices.has(notice_key(topic, told, :overruled)) }
    }

    if entry.is_overruled() { @tell_once(tx, topic, entry, :overruled) }
  }

  @threads.put(topic, thread)
}

fn State.tell_once(edit self, tx: Tx, topic: Topic, entry: Entry, event: Event) {
  key = notice_key(topic, entry, event)
  if not @notices.has(key) { @notices.insert(key, Notice { event, at: tx.now }) }
}

fn State.add_decision(edit self, edit tx: Tx, viewer: Viewer, reason: Reason) -> Text {
  id = tx.new_id()
  @decisions.insert((viewer.production, id), Decision { by: viewer.id, reason, at: tx.now })
  id
}

// On every other shot, each note stands where it did.
spec fn only_changes_shot(before: State, after: State, shot: Str) -> Bool {
  every topic: Topic {
    topic.1 == shot or identical(after.threads.row(topic), before.threads.row(topic))
  }
}
