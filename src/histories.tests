// Looks for harm in many long histories of one thread. These tests say what must never happen to
// the people who use it, and know nothing of how a note is judged.
import random
import ./swings
import ./thread { Direction, Entry, Thread, sides }

// Half of the notes are of the middle rank, so that many of them tie. `side_count` is 2 in a
// history that has no approvals.
fn any_note(edit rng: random.Rng, id: Text, latest: Int, side_count: Int) -> Entry {
  Entry {
    note: id,
    author: ["ann", "bo", "cy", "dee"][rng.below(4)],
    rank: [1, 5, 5, 9][rng.below(4)],
    direction: sides[rng.below(side_count)],
    seen: max(latest - [0, 0, 0, 1, 2][rng.below(5)], 1),
  }
}

// A note's arrival, with the notes that were on the winning side of a ruling before it.
data Post { before: Thread, new: Entry, after: Thread, upheld: Set<Text> }

// An artist's try at a version. `after` is none if it was refused.
data Submission { before: Thread, version: Int, done: List<Text>, after: Thread? }

data History { posts: List<Post> = [], submissions: List<Submission> = [] }

fn after_version(take thread: Thread, version: Int, done: [Text]) -> Thread? {
  for note in done {
    if not thread.mark_done(note, version) { return none }
  }

  thread
}

// Names some of the latest notes, whatever has become of them.
fn any_submission(edit rng: random.Rng, before: Thread, version: Int) -> Submission {
  done = before.entries.last_items(5).map(entry => entry.note).filter(_ => rng.below(3) == 0)
  Submission { before, version, done, after: after_version(before, version, done) }
}

// Posts, rules on, carries out and closes notes at random.
fn play(edit rng: random.Rng, side_count: Int) -> History {
  var thread = Thread(), upheld = Set<Text>(), version = 1, history = History {}
  for step in 0..40 {
    if rng.below(3) == 0 {
      submission = any_submission(edit rng, thread, version + 1)
      if submission.after is some(after) { (thread, version) = (after, submission.version) }
      history.submissions.push(submission)
    }

    open = thread.entries.filter(entry => entry.is_open())
    if open.is_empty() or rng.below(2) == 0 {
      (before, new) = (copy thread, any_note(edit rng, "note {step}", version, side_count))

      // Overtaken requests are drawn on purpose, since saved threads may have them.
      if new.is_approval() and thread.has_overtaken(new) { continue }
      thread.add(new)
      history.posts.push(Post { before, new, after: thread, upheld })
      continue
    }

    chosen = open[rng.below(open.size)]
    match rng.below(6) {
      0 => { expect thread.withdraw(chosen.note) }
      1 => { expect thread.excuse(chosen.note, "excuse {step}") }
      _ if thread.has_clash() => {
        upheld.extend(thread.side(chosen.direction).map(entry => entry.note))
        thread.uphold(chosen.direction, "ruling {step}")
      }
      else => {
        version += 1
        expect thread.mark_done(chosen.note, version) == not chosen.is_approval()
      }
    }
  }

  history
}

fn live_notes(thread: Thread) -> List<Entry> { thread.live_requests() + thread.live_approvals() }

fn many_histories(seed: u64) -> List<History> {
  var rng = random.new(seed)
  List.filled_by(40, i => play(edit rng, 2 + i % 2))
}

fn many_posts(seed: u64) -> List<Post> { many_histories(seed).flat_map(history => history.posts) }

fn many_submissions(seed: u64) -> List<Submission> {
  many_histories(seed).flat_map(history => history.submissions)
}

test "nobody else takes an upheld note off the list by posting at its rank" (seed: u64) {
  for post in many_posts(seed) {
    for entry in live_notes(post.before) {
      is_equal = post.new.rank == entry.rank and post.new.author != entry.author
      if is_equal and post.upheld.has(entry.note) {
        expect live_notes(post.after).any(live => live.note == entry.note)
      }
    }
  }
}

// Whether the author has changed their mind about a request that nobody else was making, and left
// the other direction in a clash with an approval. Their request is then overruled, and not held.
fn gives_up_a_request(post: Post) -> Bool {
  post.after.entries.any(entry => entry.is_open() and entry.is_approval())
    and Direction.all.any(way => {
      asking = post.before.side(way)
      way != post.new.direction
        and not asking.is_empty()
        and asking.all(entry => entry.author == post.new.author)
    })
}

test "a note that leaves a thread in a clash never lowers its count of reversals" (seed: u64) {
  for post in many_posts(seed) {
    if post.after.has_clash() and not gives_up_a_request(post) {
      expect swings.reversals(post.after) >= swings.reversals(post.before)
    }
  }
}

test "a look that's approved has no work asked for or done on it since" (seed: u64) {
  for post in many_posts(seed) {
    for thread in [post.before, post.after] {
      for approval in thread.live_approvals() {
        expect thread.live_requests().is_empty()
        expect thread.entries
          .filter_map(entry => entry.done_in())
          .all(done => done <= approval.seen)
      }
    }
  }
}

test "the order in which a version names its notes decides nothing" (seed: u64) {
  for tried in many_submissions(seed) {
    expect after_version(tried.before, tried.version, tried.done.reversed()) == tried.after
  }
}

test "a version changes no other note's status, and erases no overruling" (seed: u64) {
  for tried in many_submissions(seed) {
    after = tried.after else continue
    for was in tried.before.entries {
      now = after.entry_of(was.note)
      expect now.overruling() == was.overruling()
      expect after.status_of(now)
        == if tried.done.has(was.note) { :done } else { tried.before.status_of(was) }
    }
  }
}

// The course is in the order of posting, so it would otherwise show turns that the shot never took.
test "opposing requests in the course are carried out in its order, and never together" (
  seed: u64,
) {
  for tried in many_submissions(seed) {
    course = swings.course(tried.after else continue)
    for at, later in course {
      for earlier in course[..at].filter(entry => entry.direction != later.direction) {
        expect earlier.done_in() is some(version)
          and version < (later.done_in() else tried.version + 1)
      }
    }
  }
}
