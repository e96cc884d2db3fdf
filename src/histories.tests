// Looks for harm in many long histories of one thread. These tests say what must never happen to
// the people who use it, and know nothing of how a note is judged.
import random
import ./swings
import ./thread { Direction, Entry, Thread }

// Half of the notes are of the middle rank, so that many of them tie.
fn any_note(edit rng: random.Rng, id: Text, latest: Int) -> Entry {
  Entry {
    note: id,
    author: ["ann", "bo", "cy", "dee"][rng.below(4)],
    rank: [1, 5, 5, 9][rng.below(4)],
    direction: Direction.all[rng.below(2)],
    seen: max(latest - [0, 0, 0, 1, 2][rng.below(5)], 1),
  }
}

// A note's arrival, with the notes that were on the winning side of a ruling before it.
data Post { before: Thread, new: Entry, after: Thread, upheld: Set<Text> }

// Posts, rules on, carries out and closes notes at random. Returns the posts.
fn play(edit rng: random.Rng) -> List<Post> {
  var thread = Thread(), upheld = Set<Text>(), version = 1, posts = List<Post>()
  for step in 0..40 {
    open = thread.entries.filter(entry => entry.is_open())
    if open.is_empty() or rng.below(2) == 0 {
      (before, new) = (copy thread, any_note(edit rng, "note {step}", version))
      thread.add(new)
      posts.push(Post { before, new, after: thread, upheld })
      continue
    }

    chosen = open[rng.below(open.size)]
    match rng.below(6) {
      0 => { expect thread.withdraw(chosen.note) }
      1 => { expect thread.excuse(chosen.note, "excuse {step}") }
      _ if thread.has_clash() => {
        upheld.extend(thread.side(chosen.direction).map(entry => entry.note))
        thread.uphold(chosen.direction, "ruling {step}")
      }
      else => {
        version += 1
        expect thread.mark_done(chosen.note, version)
      }
    }
  }

  posts
}

fn many_posts(seed: u64) -> List<Post> {
  var rng = random.new(seed)
  List.filled_by(20, _ => play(edit rng)).flat_map(posts => posts)
}

test "nobody else takes an upheld note off the list by posting at its rank" (seed: u64) {
  for post in many_posts(seed) {
    for entry in post.before.live() {
      is_equal = post.new.rank == entry.rank and post.new.author != entry.author
      if is_equal and post.upheld.has(entry.note) {
        expect post.after.live().any(live => live.note == entry.note)
      }
    }
  }
}

test "a note that leaves a thread in a clash never lowers its count of reversals" (seed: u64) {
  for post in many_posts(seed) {
    if post.after.has_clash() {
      expect swings.reversals(post.after) >= swings.reversals(post.before)
    }
  }
}
