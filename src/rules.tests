// These tests break each rule in `State.rules` on purpose. The routes never do, so nothing else
// would notice if a rule were weakened.
import ./thread { Overruling }

// The production "p", where Sue supervises, and Ann has asked Art for darker smoke in s1. Bo is
// Ann's equal, and Dee outranks both.
fn sample() -> State {
  var state = State {}
  state.productions.insert("p", Production { title: "Ashfall", founder: "sue" })
  crew = [
    ("sue", Role.supervisor, 0),
    ("ann", :reviewer, 1),
    ("bo", :reviewer, 1),
    ("dee", :reviewer, 9),
    ("art", :artist, 0),
  ]

  for (name, role, rank) in crew { state.crew.insert(("p", name), Person { name, role, rank }) }
  artists: Map<Text, Text> = Map.of_pairs([("smoke", "art")])
  state.shots.insert(("p", "s1"), Shot { sequence: "chase", version: 2, artists })
  state.record(darker())
  state
}

fn note_for(entry: Entry) -> Note {
  Note {
    author: entry.author,
    rank: entry.rank,
    posted_at: Moment.epoch(),
    sequence: none,
    shots: ["s1"],
    element: "smoke",
    quality: "brightness",
    direction: entry.direction,
    text: "",
  }
}

fn State.thread(self) -> Thread { @threads.get(topic()) else Thread() }

// Stores a note on s1 with its entry, and checks nothing.
fn State.record(edit self, entry: Entry, note: Note? = none) {
  @notes.insert(("p", entry.note), note else note_for(entry))
  var thread = @thread()
  thread.add(entry)
  @threads.put(topic(), thread)
}

fn topic() -> Topic { ("p", "s1", "smoke", "brightness") }

fn darker() -> Entry {
  Entry { note: "darker", author: "ann", rank: 1, direction: :less, seen: 1 }
}

fn thread_of(entries: [Entry]) -> Thread {
  var thread = Thread()
  for entry in entries { thread.add(entry) }
  thread
}

// Returns the name of the rule that refuses this edit of the sample, or none if it's allowed.
fn broken_rule(user_id: Str, make_edit: fn(edit State)) -> Text? {
  broken_from(sample(), user_id, make_edit)
}

fn broken_from(before: State, user_id: Str, make_edit: fn(edit State)) -> Text? {
  var after = copy before, tx = saved_state.fake_tx(user_id, Moment.epoch())
  make_edit(edit after)
  saved_state.run_rules(before, after, edit tx)
  tx.broken_rule.map(broken => "{broken.text()}")
}

test "a production is never changed or removed" {
  expect broken_rule("sue", state => state.productions.remove("p"))
    == "a production is never changed or removed"
}

test "only a supervisor sets up a production" {
  promoted = Person { name: "ann", role: :reviewer, rank: 9 }
  expect broken_rule("sue", state => state.crew.put(("p", "ann"), promoted)) is none
  expect broken_rule(each("ann", "outsider"), state => state.crew.put(("p", "ann"), promoted))
    == "only a supervisor sets up a production"
  expect broken_rule("ann", state => state.qualities.put(("p", "size"), Quality {
    more: "a",
    less: "b",
  })) == "only a supervisor sets up a production"

  expect broken_rule("ann", state => state.shots.put(("p", "s9"), Shot {
    sequence: "a",
    version: 1,
  })) == "only a supervisor sets up a production"
}

test "only its crew changes a production" {
  longer = thread_of([darker(), Entry { ..darker(), note: "again" }])
  expect broken_rule(each("outsider", ""), state => state.threads.put(topic(), longer))
    == "only its crew changes a production"
}

test "every note stays on record" {
  rule = "every note stays on record"
  rewritten = thread_of([Entry { ..darker(), direction: :more }])
  expect broken_rule("ann", state => state.record(Entry { ..darker(), note: "again" })) is none
  expect broken_rule("ann", state => state.threads.put(topic(), rewritten)) == rule
  expect broken_rule("ann", state => state.threads.put(topic(), Thread())) == rule
  expect broken_rule("ann", state => state.threads.remove(topic())) == rule
  expect broken_rule("ann", state => state.notes.remove(("p", "darker"))) == rule
}

test "a quality keeps its words, since swapping them would turn its notes around" {
  rule = "every note stays on record"
  key = ("p", "brightness")
  var before = sample()
  before.qualities.insert(key, Quality { more: "lighter", less: "darker" })
  swapped = Quality { more: "darker", less: "lighter" }
  expect broken_rule("sue", state => state.qualities.put(key, swapped)) is none
  expect broken_from(before, "sue", state => state.qualities.put(key, swapped)) == rule
  expect broken_from(before, "sue", state => state.qualities.remove(key)) == rule
}

test "an overruled note's author is told" {
  recipient = each("ann", "sue", "")
  broken = broken_rule("dee", state => {
    state.record(lighter("dee", 9))
    notice = Notice { event: :overruled, at: Moment.epoch() }
    if recipient != "" {
      state.notices.insert(("p", recipient, "darker", "s1", "overruled"), notice)
    }
  })

  expect broken == if recipient == "ann" { none } else { "an overruled note's author is told" }
}

test "a note counts with its author's own rank" {
  rule = "a note counts with its author's own rank"
  fair = Entry { ..darker(), note: "again", author: "bo" }
  expect broken_rule("bo", state => state.record(fair)) is none
  expect broken_rule("ann", state => state.record(fair)) == rule
  expect broken_rule("bo", state => state.record(Entry { ..fair, rank: each(0, 9) })) == rule
  expect broken_rule("art", state => state.record(Entry { ..fair, author: "art", rank: 0 })) == rule
}

test "a thread only gains an entry that says what its new note does" {
  rule = "a note counts with its author's own rank"
  entry = Entry { ..darker(), note: "again", author: "bo" }
  note = note_for(entry)
  for forged in [
    Entry { ..entry, rank: 9 },
    Entry { ..entry, author: "dee" },
    Entry { ..entry, done_despite: :by_rank("darker") },
  ] {
    expect broken_rule("bo", state => state.record(forged, note)) == rule
  }

  others = [
    Note { ..note, direction: :more },
    Note { ..note, shots: ["s2"] },
    Note { ..note, element: "fire" },
    Note { ..note, quality: "density" },
  ]

  for other in others {
    expect broken_rule("bo", state => state.record(entry, other)) == rule
  }

  for second in [entry, darker()] {
    expect broken_rule("bo", state => state.threads.put(topic(), thread_of([darker(), second])))
      == rule
  }
}

fn lighter(author: Text, rank: Rank) -> Entry {
  Entry { note: "lighter", author, rank, direction: :more, seen: 1 }
}

// The sample, once Bo has opposed Ann.
fn clash() -> State {
  var state = sample()
  state.record(lighter("bo", 1))
  state
}

// Stores the decision "d", which is said to be by `name`.
fn State.decide(edit self, name: Text) {
  @decisions.insert(("p", "d"), Decision { by: name, reason: "Why not", at: Moment.epoch() })
}

// Stores a change to the thread, with the notices that it calls for.
fn State.change_thread(edit self, change: fn(edit Thread)) {
  var thread = @thread()
  change(edit thread)
  @save_thread(saved_state.fake_tx("", Moment.epoch()), topic(), thread)
}

test "a ruling is a supervisor's, and is recorded in their name" {
  (user, named) = (each("sue", "dee", "bo"), each("sue", "dee", ""))
  broken = broken_from(clash(), user, state => {
    if named != "" { state.decide(named) }
    state.change_thread(thread => thread.uphold(:more, "d"))
  })

  is_fair = user == "sue" and named == "sue"
  expect broken
    == if is_fair { none } else { "only rank, a supervisor or its author overrules a note" }
}

// A Thread can't be made to overrule unfairly, so these give the rule its entries directly.
fn is_fair(before: State, user: Str, why: Overruling, others: [Entry]) -> Bool {
  var after = copy before
  after.decide(user)
  loser = Entry { ..darker(), outcome: :overruled(why) }
  overrulings_are_fair(before, after, user, topic(), before.thread(), [loser] + others)
}

test "a ruling needs a clash" {
  expect is_fair(clash(), "sue", :by_ruling("d"), [lighter("bo", 1)])
  expect not is_fair(sample(), "sue", :by_ruling("d"), [])
}

// The clash, once Sue has upheld Bo's note by the decision "d".
fn ruled() -> State {
  var state = clash()
  state.decide("sue")
  state.change_thread(thread => thread.uphold(:more, "d"))
  state
}

fn is_fair_to_add(before: State, loser: Entry) -> Bool {
  was = before.thread()
  overrulings_are_fair(before, before, "ann", topic(), was, was.entries + [loser])
}

test "a new note only loses to the ruling that upheld an open, opposing note of its rank" {
  loser = Entry { ..darker(), note: "again", outcome: :overruled(:by_ruling("d")) }
  expect is_fair_to_add(ruled(), loser)
  for other in [
    Entry { ..loser, rank: 0 },
    Entry { ..loser, rank: 9 },
    Entry { ..loser, direction: :more },
    Entry { ..loser, outcome: :overruled(:by_ruling("other")) },
  ] {
    expect not is_fair_to_add(ruled(), other)
  }

  var closed = ruled()
  closed.change_thread(thread => { expect thread.withdraw("lighter") })
  expect not is_fair_to_add(closed, loser) and not is_fair_to_add(clash(), loser)
}

test "only a supervisor's ruling on a clash upholds a note" {
  rule = "only a supervisor's ruling upholds a note"
  forged = Entry { ..darker(), note: "again", author: "sue", rank: 0, upheld_by: "d" }
  expect broken_from(clash(), "sue", state => {
    state.decide("sue")
    state.record(forged)
  }) == rule

  (user, named, is_clash) = (each("sue", "ann"), each("sue", "ann"), each(true, false))
  before = if is_clash { clash() } else { sample() }
  var entries = copy before.thread().entries
  entries[entries.size - 1].upheld_by = "d"
  broken = broken_from(before, user, state => {
    state.decide(named)
    state.threads.put(topic(), thread_of(entries))
  })

  expect broken == if is_clash and user == "sue" and named == "sue" { none } else { rule }
}

// A Thread won't let an equal do that, so these posts are made as if the ruling were forgotten.
test "no equal takes an upheld note off the list" {
  was = ruled().thread()
  rival = Entry { ..darker(), note: "again" }
  var now = copy was
  now.add(rival)
  expect rulings_stand(was, now)

  var forgetful = thread_of([darker()])
  expect forgetful.withdraw("darker")
  forgetful.add(lighter("bo", 1))
  (author, rank) = (each("ann", "bo"), each(1, 9))
  forgetful.add(Entry { ..rival, author, rank })
  expect rulings_stand(was, forgetful) == (author == "bo" or rank == 9)

  // Closing the upheld note is no better than holding it.
  if forgetful.withdraw("lighter") { expect not rulings_stand(was, forgetful) }
}

test "the note that wins by rank is higher, opposed, and wasn't closed already" {
  winner = lighter("dee", 9)
  expect is_fair(sample(), "dee", :by_rank("lighter"), [winner])
  for other in [
    lighter("bo", 1),
    Entry { ..winner, direction: :less },
    Entry { ..winner, note: "x" },
  ] {
    expect not is_fair(sample(), "dee", :by_rank("lighter"), [other])
  }

  var before = sample()
  before.threads.put(topic(), thread_of([Entry { ..darker(), rank: 9 }, winner]))
  expect is_fair(before, "dee", :by_rank("lighter"), [winner])
  before.change_thread(thread => { expect thread.withdraw("lighter") })
  expect not is_fair(before, "dee", :by_rank("lighter"), [winner])
}

test "a change of mind is a new, opposing note by the same author" {
  own = lighter("ann", 1)
  expect is_fair(sample(), "ann", :by_author("lighter"), [own])
  expect not is_fair(sample(), "bo", :by_author("lighter"), [lighter("bo", 1)])
  expect not is_fair(sample(), "ann", :by_author("lighter"), [Entry { ..own, direction: :less }])
  expect not is_fair(sample(), "ann", :by_author("other"), [own])
  expect not is_fair(clash(), "ann", :by_author("lighter"), [lighter("bo", 1)])
}

// Marks Ann's note done in `done_in`, and moves s1 on to `version`.
fn State.carry_out(edit self, done_in: Version, version: Version) {
  @change_thread(thread => { expect thread.mark_done("darker", done_in) })
  expect @shots.update(("p", "s1"), shot => { shot.version = version })
}

test "only its artist's next version carries out a note" {
  rule = "only its artist's next version carries out a note"
  expect broken_rule("art", state => state.carry_out(3, 3)) is none
  expect broken_rule(each("sue", "ann"), state => state.carry_out(3, 3)) == rule
  for (done_in, version) in [(2, 2), (3, 2), (2, 3), (4, 4)] {
    expect broken_rule("art", state => state.carry_out(done_in, version)) == rule
  }

  var moved = sample()
  moved.crew.put(("p", "art"), Person { name: "art", role: :reviewer, rank: 0 })
  expect broken_from(moved, "art", state => state.carry_out(3, 3)) == rule

  // A Thread won't mark a held note done, so the rule is given one directly.
  var after = sample()
  after.carry_out(3, 3)
  done = [Entry { ..darker(), outcome: :done(3) }]
  expect work_is_real(sample(), after, "art", topic(), sample().thread(), done)
  expect not work_is_real(clash(), after, "art", topic(), clash().thread(), done)
}

test "only its artist carries out an overruled note, and only if nothing is in its way" {
  expect broken_from(ruled(), "art", state => state.carry_out(3, 3)) is none
  expect broken_from(ruled(), each("sue", "ann"), state => state.carry_out(3, 3))
    == "only its artist's next version carries out a note"

  var excused = ruled(), undone = ruled(), late = ruled()
  excused.change_thread(thread => { expect thread.excuse("darker", "d") })
  undone.change_thread(thread => { expect thread.mark_done("lighter", 2) })
  late.record(Entry { ..darker(), note: "again" })
  expect is_real_work(late, 0)
  expect not is_real_work(late, 2) and not is_real_work(excused, 0) and not is_real_work(undone, 0)
}

// Gives the rule the entry at `at` as done in version 3, whether or not a Thread would allow that.
fn is_real_work(before: State, at: Size) -> Bool {
  var after = copy before, entries = copy before.thread().entries
  expect after.shots.update(("p", "s1"), shot => { shot.version = 3 })
  entries[at].outcome = :done(3)
  work_is_real(before, after, "art", topic(), before.thread(), entries)
}

test "no new request asks for work that's been done" {
  var before = sample()
  before.carry_out(2, 2)
  (direction, seen) = (each(Direction.all), each(1, 2))
  late = Entry { ..darker(), note: "late", direction, seen }
  expect broken_from(before, "ann", state => state.record(late))
    == if direction == :less and seen == 1 {
      "no new request asks for work that's been done"
    } else {
      none
    }
}

test "a saved request for work that had been done stays live, and can be carried out" {
  var before = sample()
  before.carry_out(2, 2)
  before.record(Entry { ..darker(), note: "late" })
  expect before.thread().live_requests().map(entry => entry.note) == ["late"]
  expect broken_from(before, "ann", state => {
    state.record(Entry { ..darker(), note: "again", seen: 2 })
  }) is none

  expect broken_from(before, "art", state => {
    tx = saved_state.fake_tx("art", Moment.epoch())
    expect state.submit_version(tx, state.writer(tx, "p"), "s1", Set.of([Text("late")])) == 3
  }) is none
}

test "only its author withdraws a note" {
  user = each("ann", "sue", "dee")
  broken = broken_rule(user, state => {
    state.change_thread(thread => { expect thread.withdraw("darker") })
  })

  expect broken
    == if user == "ann" { none } else { "only its author or a supervisor lets a note go" }
}

test "only its author or a supervisor excuses a shot, in their own name" {
  (user, named) = (each("ann", "sue", "dee", "art"), each("ann", "sue", "dee", "art"))
  var before = sample()
  role = each(Role.reviewer, :artist)
  before.crew.put(("p", "ann"), Person { name: "ann", role, rank: 1 })
  broken = broken_from(before, user, state => {
    state.decide(named)
    state.change_thread(thread => { expect thread.excuse("darker", "d") })
  })

  is_allowed = user == named and (user == "sue" or (user == "ann" and role == :reviewer))
  expect broken == if is_allowed { none } else { "only its author or a supervisor lets a note go" }
}

test "a note reaches each shot that it covers" {
  rule = "a note reaches each shot that it covers"
  entry = Entry { ..darker(), note: "again", seen: 2 }
  on_shot = note_for(entry)
  on_sequence = Note { ..on_shot, sequence: "chase" }
  expect broken_rule("ann", state => state.record(entry, each(on_shot, on_sequence))) is none
  expect broken_rule("ann", state => state.notes.insert(("p", "again"), on_shot)) == rule
  expect broken_rule("ann", state => state.record(entry, Note { ..on_shot, sequence: "finale" }))
    == rule
  expect broken_rule("ann", state => state.record(entry, Note { ..on_shot, shots: ["s1", "s1"] }))
    == rule

  // It would be complete at once.
  empty = Note { ..on_shot, sequence: "finale", shots: [] }
  expect broken_rule("ann", state => state.notes.insert(("p", "again"), empty)) == rule
}

test "a sequence note lists just the shots that have its element" {
  rule = "a note reaches each shot that it covers"
  entry = Entry { ..darker(), note: "again", seen: 2 }
  note = Note { ..note_for(entry), sequence: "chase" }
  (name, element) = (each("s1", "s2"), each("smoke", "fire"))
  var before = sample()
  artists: Map<Text, Text> = Map.of_pairs([(element, "art")])
  before.shots.put(("p", name), Shot { sequence: "chase", version: 2, artists })
  is_right = (name == "s1") == (element == "smoke")
  expect broken_from(before, "ann", state => state.record(entry, note))
    == if is_right { none } else { rule }
}

test "a note is about a version that exists, and a sequence note about the latest" {
  rule = "a note reaches each shot that it covers"
  entry = Entry { ..darker(), note: "again", seen: 1 }
  expect broken_rule("ann", state => state.record(entry)) is none
  expect broken_rule("ann", state => state.record(Entry { ..entry, seen: 3 })) == rule
  expect broken_rule("ann", state => state.record(entry, Note {
    ..note_for(entry),
    sequence: "chase",
  })) == rule
}

test "a shot stays, and its versions only count up" {
  rule = "a shot stays, and its versions only count up"
  version: Version = each(1, 2, 3, 4)
  broken = broken_rule("sue", state => {
    expect state.shots.update(("p", "s1"), shot => { shot.version = version })
  })

  expect broken == if version is 2 | 3 { none } else { rule }
  expect broken_rule("sue", state => state.shots.remove(("p", "s1"))) == rule
}
