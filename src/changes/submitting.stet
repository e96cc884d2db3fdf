// Submitting a version, which carries out notes.
part of state

// Adds a shot's next version, which carries out the notes in `done`. Returns its number.
pub fn State.submit_version(
  edit self,
  tx: Tx,
  viewer: Viewer,
  shot_name: Str,
  done: Set<Text>,
) -> Version {
  claim only_changes_shot(old self, self, shot_name)

  // A note that the version doesn't name keeps its status, on every shot.
  claim every topic: Topic {
    if (old @threads).row(topic) is some(was) {
      @threads.row(topic) is some(now)
        and now.entries.size == was.entries.size
        and every i, entry in was.entries {
          done.has(entry.note)
            or (now.entries[i] == entry and now.status_of(entry) == was.status_of(entry))
        }
    }
  }

  var shot = @shot(viewer, shot_name)
  viewer.permit_work_on(shot)
  if done.any(id => @has_approval(viewer, id)) {
    fail error.conflict("An approval can't be carried out.", code: "is_approval")
  }

  shot.version = Version.of(shot.version + 1)
    else fail error.conflict("A shot's last version is 99,999.", code: "over_quota")
  spec start = self
  for id in done {
    // Several of the notes may be in one thread.
    invariant every topic: Topic {
      identical(@threads.row(topic), start.threads.row(topic))
        or (topic.0 == viewer.production
          and topic.1 == shot_name
          and shot.artists.get(topic.2) == viewer.id
          and start.threads.row(topic) is some(was)
          and @threads.row(topic) is some(now)
          and only_carries_out(was, now, done, shot.version))
    }

    note = @note(viewer, id)
    if not note.shots.has(shot_name) { fail not_live() }
    viewer.permit_work_on_element(shot, note.element)
    var thread = @thread_of(viewer, note, shot_name)
    spec partway = thread
    if not thread.mark_done(id, shot.version) { fail not_live() }
    topic = note.topic(viewer.production, shot_name)
    proof carries_out_one_more(
      start.threads.row(topic) else Thread(),
      partway,
      thread,
      done,
      shot.version,
    )
    @save_thread(tx, topic, thread)
  }

  @shots.put((viewer.production, shot_name), shot)
  shot.version
}

fn State.has_approval(self, viewer: Viewer, id: Str) -> Bool {
  @notes.read((viewer.production, id), note => note.is_approval()) == true
}

fn not_live() -> error.Error {
  error.conflict("One of those notes isn't live on this shot.", code: "not_live")
}

spec fn only_carries_out(was: Thread, now: Thread, done: Set<Text>, version: Version) -> Bool {
  now.entries.size == was.entries.size
    and now.has_clash() == was.has_clash()
    and every i, entry in was.entries {
      now.entries[i] == entry
        or (done.has(entry.note)
          and (was.status_of(entry) == :live or is_overruled_but_free(was.entries, i))
          and now.entries[i]
            == Entry { ..entry, outcome: :done(version), done_despite: entry.overruling() })
    }
}

// A version's notes are marked one by one, but the rules judge each by the thread before any were.
proof fn carries_out_one_more(
  was: Thread,
  partway: Thread,
  now: Thread,
  done: Set<Text>,
  version: Version,
) {
  require only_carries_out(was, partway, done, version)
  require now.entries.size == partway.entries.size and now.has_clash() == partway.has_clash()
  require every i, entry in partway.entries {
    now.entries[i] == entry
      or (done.has(entry.note)
        and may_be_named(partway, i, version)
        and now.entries[i]
          == Entry { ..entry, outcome: :done(version), done_despite: entry.overruling() })
  }

  claim only_carries_out(was, now, done, version)
}
