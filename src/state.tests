// These tests break each rule in `State.rules` on purpose. The routes never do, so nothing else
// would notice if a rule were weakened.

// The production "p", where Sue supervises and Ann has asked for darker smoke.
fn sample() -> State {
  var state = State {}
  state.productions.insert("p", Production { title: "Ashfall", founder: "sue" })
  state.crew.insert(("p", "sue"), Person { name: "sue", role: :supervisor, rank: 0 })
  state.crew.insert(("p", "ann"), Person { name: "ann", role: :reviewer, rank: 1 })
  state.notes.insert(("p", "darker"), Note {
    author: "ann",
    rank: 1,
    posted_at: Moment.epoch(),
    sequence: none,
    shots: ["s1"],
    element: "smoke",
    quality: "brightness",
    direction: :less,
    text: "",
  })

  state.threads.insert(topic(), thread_of([darker()]))
  state
}

fn topic() -> Topic { ("p", "s1", "smoke", "brightness") }

fn darker() -> Entry {
  Entry { note: "darker", author: "ann", rank: 1, direction: :less, seen: 1 }
}

fn thread_of(entries: [Entry]) -> Thread {
  var thread = Thread()
  for entry in entries { thread.add(entry) }
  thread
}

// Returns the name of the rule that refuses this edit of the sample, or none if it's allowed.
fn broken_rule(user_id: Str, make_edit: fn(edit State)) -> Text? {
  before = sample()
  var after = copy before, tx = saved_state.fake_tx(user_id, Moment.epoch())
  make_edit(edit after)
  saved_state.run_rules(before, after, edit tx)
  tx.broken_rule.map(broken => "{broken.text()}")
}

test "a production is never changed or removed" {
  expect broken_rule("sue", state => state.productions.remove("p"))
    == "a production is never changed or removed"
}

test "only a supervisor sets up a production" {
  promoted = Person { name: "ann", role: :reviewer, rank: 9 }
  expect broken_rule("sue", state => state.crew.put(("p", "ann"), promoted)) is none
  expect broken_rule(each("ann", "outsider"), state => state.crew.put(("p", "ann"), promoted))
    == "only a supervisor sets up a production"
  expect broken_rule("ann", state => state.qualities.put(("p", "size"), Quality {
    more: "a",
    less: "b",
  })) == "only a supervisor sets up a production"

  expect broken_rule("ann", state => state.shots.put(("p", "s9"), Shot {
    sequence: "a",
    version: 1,
  })) == "only a supervisor sets up a production"
}

test "only its crew changes a production" {
  longer = thread_of([darker(), Entry { ..darker(), note: "again" }])
  expect broken_rule(each("outsider", ""), state => state.threads.put(topic(), longer))
    == "only its crew changes a production"
}

test "every note stays on record" {
  rule = "every note stays on record"
  longer = thread_of([darker(), Entry { ..darker(), note: "again" }])
  rewritten = thread_of([Entry { ..darker(), direction: :more }])
  expect broken_rule("ann", state => state.threads.put(topic(), longer)) is none
  expect broken_rule("ann", state => state.threads.put(topic(), rewritten)) == rule
  expect broken_rule("ann", state => state.threads.put(topic(), Thread())) == rule
  expect broken_rule("ann", state => state.threads.remove(topic())) == rule
  expect broken_rule("ann", state => state.notes.remove(("p", "darker"))) == rule
}

test "an overruled note's author is told" {
  lighter = Entry { note: "lighter", author: "sue", rank: 9, direction: :more, seen: 1 }
  recipient = each("ann", "sue", "")
  broken = broken_rule("sue", state => {
    state.threads.put(topic(), thread_of([darker(), lighter]))
    notice = Notice { event: :overruled, at: Moment.epoch() }
    if recipient != "" {
      state.notices.insert(("p", recipient, "darker", "s1", "overruled"), notice)
    }
  })

  expect broken == if recipient == "ann" { none } else { "an overruled note's author is told" }
}
