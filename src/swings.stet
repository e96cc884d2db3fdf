// Finds requests that undo earlier work, and the threads that keep going back and forth.
import ./thread { Direction, Entry, sides, Thread }

// The note that a new request would undo: the last to be carried out, if it went the other way.
// An approval undoes nothing.
pub fn reversed_by(thread: Thread, direction: Direction?) -> Text? {
  claim if direction is none {
    result is none
  } else if result is some(note) {
    any entry in thread.entries {
      entry.note == note and entry.direction != direction and is_latest_work(thread, entry)
    }
  } else {
    thread.entries.all(entry => entry.outcome is not some(:done(_)))
      or any entry in thread.entries {
        entry.direction == direction and is_latest_work(thread, entry)
      }
  }

  way = try direction

  // Notes can be carried out in any order. Of those in one version, this takes the newest.
  latest = try thread.entries.filter_map(entry => entry.done_in()).max()
  last_done = try thread.entries.last_where(entry => entry.done_in() == latest)
  if last_done.direction == way { none } else { last_done.note }
}

spec fn is_latest_work(thread: Thread, entry: Entry) -> Bool {
  entry.outcome is some(:done(version)) and every other in thread.entries {
    if other.outcome is some(:done(other_version)) { other_version <= version }
  }
}

// The requests that steer the shot, oldest first: those that are done or live, and in a clash,
// those that would undo the latest work.
pub fn course(thread: Thread) -> List<Entry> {
  claim result == thread.entries.filter(entry => steers(thread, entry))

  is_held = thread.has_clash()
  counted = sides.filter(way => not is_held or reversed_by(thread, way) is not none)
  thread.entries.filter(entry => {
    entry.done_in() is not none or (entry.is_open_request() and counted.has(entry.direction))
  })
}

spec fn steers(thread: Thread, entry: Entry) -> Bool {
  entry.outcome is some(:done(_))
    or (thread.status_of(entry) == :live and entry.direction is not none)
    or (thread.status_of(entry) == :held and reversed_by(thread, entry.direction) is not none)
}

// If a new note does no more than hold a live reversal, the course is just as it was. So is the
// count of reversals, which decides whether the shot is on /swings.
pub proof fn holding_keeps_the_course(before: Thread, after: Thread, rival: Entry) {
  require after.entries == before.entries + [rival]
  require not before.has_clash() and after.has_clash()
  require reversed_by(before, rival.direction) is none
  require every entry in before.entries {
    if entry.is_open_request() { reversed_by(before, entry.direction) is not none }
  }

  claim course(after) == course(before)

  prove rival.is_open()
  prove after.entries.filter_map(entry => entry.done_in())
    == before.entries.filter_map(entry => entry.done_in())
  prove every way: Direction? { reversed_by(after, way) == reversed_by(before, way) }
  prove not steers(after, rival)
  prove every entry in before.entries { steers(after, entry) == steers(before, entry) }
  prove before.entries.filter(entry => steers(after, entry))
    == before.entries.filter(entry => steers(before, entry))
}

// How often the course has changed direction. Notes that agree on a reversal count once.
pub fn reversals(thread: Thread) -> Size {
  steps = course(thread)
  var count = 0
  for i in 1..steps.size {
    if steps[i].direction != steps[i - 1].direction { count += 1 }
  }

  count
}

// One reversal is an ordinary overshoot. A second means that the shot is going back and forth.
pub fn is_swinging(thread: Thread) -> Bool { reversals(thread) >= 2 }
