// Builds a thread from (author, rank, direction), where none is an approval. Its notes are named
// "0", "1" and so on.
fn thread_of(notes: [(Str, Int, Direction?)]) -> Thread {
  var thread = Thread {}
  for i, (author, rank, direction) in notes {
    thread.add(Entry { note: "{i}", author, rank, direction, seen: 1 })
  }

  thread
}

fn Thread.live_request_ids(self) -> List<Text> { @live_requests().map(entry => entry.note) }
fn Thread.outcomes(self) -> List<Outcome?> { @entries.map(entry => entry.outcome) }

test "notes that agree are all live, whatever their ranks" {
  expect Thread {}.live_requests().is_empty()
  expect thread_of([("ann", 1, :less), ("dee", 9, :less)]).live_request_ids() == ["0", "1"]
}

test "the higher rank wins, whether it comes first or last" {
  expect thread_of([("ann", 1, :less), ("dee", 9, :more)]).outcomes()
    == [:overruled(:by_rank("1")), none]
  expect thread_of([("dee", 9, :more), ("ann", 1, :less)]).outcomes()
    == [none, :overruled(:by_rank("0"))]
}

test "a side is as strong as its highest rank, and numbers don't count" {
  backed = thread_of([("ann", 1, :less), ("dee", 9, :less), ("bo", 5, :more)])
  expect backed.live_request_ids() == ["0", "1"]
  outnumbered = thread_of([("ann", 1, :less), ("bo", 1, :less), ("dee", 2, :more)])
  expect outnumbered.live_request_ids() == ["2"]
}

test "equals clash, and a lower rank doesn't break the tie" {
  thread = thread_of([("ann", 5, :less), ("bo", 5, :more), ("cy", 1, :more)])
  expect thread.has_clash() and thread.live_requests().is_empty()
  expect thread.outcomes() == [none, none, none]
}

test "a higher rank settles a clash" {
  thread = thread_of([("ann", 5, :less), ("bo", 5, :more), ("dee", 9, :less)])
  expect thread.live_request_ids() == ["0", "2"]
}

test "an author who changes their mind replaces their own note, even from a lower rank" {
  expect thread_of([("ann", 5, :less), ("ann", each(1, 5, 9), :more)]).outcomes()
    == [:overruled(:by_author("1")), none]
}

test "an author who changes sides ends the clash that their rank kept up" {
  thread = thread_of([("cy", 1, :less), ("ann", 5, :less), ("bo", 5, :more), ("ann", 5, :more)])
  expect thread.live_request_ids() == ["2", "3"]
}

// Bo's note is upheld over Ann's. Then Dee backs it, and clashes with Eve at a higher rank.
fn upheld_in_higher_clash() -> Thread {
  var thread = thread_of([("ann", 5, :less), ("bo", 5, :more)])
  thread.uphold(:more, "ruling")
  thread.add(Entry { note: "2", author: "dee", rank: 9, direction: :more, seen: 1 })
  thread.add(Entry { note: "3", author: "eve", rank: 9, direction: :less, seen: 1 })
  thread
}

test "a ruling doesn't overrule a note that joins a clash of a higher rank" {
  var thread = upheld_in_higher_clash()
  thread.add(Entry { note: "4", author: "ann", rank: 5, direction: :less, seen: 1 })
  expect thread.status_of(thread.entry_of("4")) == :held
}

test "a ruling doesn't overrule a change of mind that lets a higher rank win" {
  var thread = upheld_in_higher_clash()
  thread.add(Entry { note: "4", author: "dee", rank: 5, direction: :less, seen: 1 })
  expect thread.live_request_ids() == ["3", "4"]
}

test "a thread that has reopened an overruled note doesn't continue the old one" {
  overruled = thread_of([("ann", 1, :less), ("dee", 9, :more)])
  reopened = Thread { entries: [Entry { ..overruled.entries[0], outcome: none }] }
  expect overruled.continues(reopened)
  expect not reopened.entries[0].continues(overruled.entries[0])
}

test "an overruled note only continues as one that's done if it keeps what overruled it" {
  was = thread_of([("ann", 1, :less), ("dee", 9, :more)]).entry_of("0")
  done = Entry { ..was, outcome: :done(2), done_despite: :by_rank("1") }
  expect done.continues(was) and not was.continues(done)
  for rewritten in [
    Entry { ..done, done_despite: none },
    Entry { ..done, done_despite: :by_author("1") },
    Entry { ..done, outcome: :withdrawn },
  ] {
    expect not rewritten.continues(was) and not rewritten.continues(done)
  }
}

test "excusing the note that kept up a clash lets rank settle the rest" {
  var thread = thread_of([("cy", 1, :less), ("ann", 5, :less), ("bo", 5, :more)])
  expect thread.excuse("1", "decision")
  expect thread.live_request_ids() == ["2"]
  expect thread.outcomes() == [:overruled(:by_rank("2")), none, none]
}

fn Thread.statuses(self) -> List<Status> { @entries.map(entry => @status_of(entry)) }

test "approvals agree with each other, and are never work" {
  var thread = thread_of([("ann", 1, none), ("dee", 9, none)])
  expect thread.statuses() == [:live, :live] and thread.live_requests().is_empty()
  expect not thread.mark_done("0", 2)
}

test "any two sides clash between equals, and otherwise the higher rank wins" {
  (first, second) = (each(sides), each(sides))
  if first == second { return }
  expect thread_of([("ann", 5, first), ("bo", 5, second)]).statuses() == [:held, :held]
  expect thread_of([("ann", 5, first), ("dee", 9, second)]).statuses() == [:overruled, :live]
  expect thread_of([("dee", 9, first), ("ann", 5, second)]).statuses() == [:live, :overruled]
  expect thread_of([("ann", 9, first), ("ann", 5, second)]).outcomes()
    == [:overruled(:by_author("1")), none]
}

test "a third side of a lower rank is held, until one side alone is highest" {
  var thread = thread_of([("ann", 5, :less), ("bo", 5, :more), ("cy", 1, none)])
  expect thread.statuses() == [:held, :held, :held]
  expect thread.withdraw("0")
  expect thread.statuses() == [:withdrawn, :live, :overruled]
}

test "a ruling for a lower third side stands against its equals, but not against a higher rank" {
  var thread = thread_of([("ann", 5, :less), ("bo", 5, :more), ("cy", 1, none)])
  thread.uphold(none, "ruling")
  thread.add(Entry { note: "3", author: "eve", rank: 1, direction: :less, seen: 1 })
  expect thread.statuses() == [:overruled, :overruled, :live, :overruled]
  thread.add(Entry { note: "4", author: "ann", rank: 5, direction: :less, seen: 1 })
  expect thread.live_request_ids() == ["4"]
}
