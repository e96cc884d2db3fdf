// Reversals and the course, on threads that are built by hand. swing_report.tests covers /swings.
import ./brackets

// Builds a thread in which each request is made on the latest version, and carried out in the next.
// Each note is named after the version that it saw.
pub fn carried_out(directions: [Direction]) -> Thread {
  var thread = Thread()
  for i, direction in directions {
    thread.add(request(direction, i + 1))
    expect thread.mark_done("v{i + 1}", i + 2)
  }

  thread
}

pub fn request(direction: Direction, seen: Int) -> Entry {
  Entry { note: "v{seen}", author: "ann", rank: 5, direction, seen }
}

test "a request reverses the last one that was carried out, if that went the other way" {
  expect reversed_by(Thread(), :more) is none
  expect reversed_by(carried_out([:less, :less]), :more) == "v2"
  expect reversed_by(carried_out([:less, :more]), :more) is none
}

test "notes that are carried out of order are reversed by when they were done, not posted" {
  var thread = Thread()
  for note in ["first", "second", "third"] { thread.add(Entry { ..request(:less, 1), note }) }
  expect thread.mark_done("third", 2) and thread.mark_done("first", 3)
  expect reversed_by(thread, :more) == "first"

  // Of those that one version carried out, it's the newest.
  expect thread.mark_done("second", 3)
  expect reversed_by(thread, :more) == "second"
}

test "a note that was never carried out is neither reversed nor the end of a bracket" {
  var thread = Thread()
  thread.add(request(:less, 1))
  expect reversed_by(thread, :more) is none
  expect brackets.other_end(thread, request(:more, 2)) is none
}

test "a thread swings from its second reversal" {
  expect reversals(Thread()) == 0
  expect not is_swinging(carried_out([:less, :less, :more, :more]))
  expect is_swinging(carried_out([:less, :more, :less]))
}

test "a reversal counts while it's live or held, but not once it's withdrawn" {
  var thread = carried_out([:less, :more])
  thread.add(request(:less, 3))
  expect reversals(thread) == 2
  thread.add(Entry { ..request(:more, 3), note: "rival", author: "bo" })
  expect reversals(thread) == 2
  expect thread.withdraw("v3")
  expect reversals(thread) == 1
}

test "neither side of a clash counts if nothing has been carried out" {
  var thread = Thread()
  thread.add(request(:less, 1))
  thread.add(Entry { ..request(:more, 1), note: "rival", author: "bo" })
  expect thread.has_clash() and course(thread).is_empty()
}

fn approval(seen: Int) -> Entry {
  Entry { note: "approval", author: "bo", rank: 5, direction: none, seen }
}

test "an approval reverses nothing, has no bracket, and isn't in the course" {
  var thread = carried_out([:less, :more])
  thread.add(approval(3))
  expect reversed_by(thread, none) is none and brackets.other_end(thread, approval(3)) is none
  expect course(thread).map(entry => entry.note) == ["v1", "v2"]
}

test "a request that's held against an approval counts only if it's a reversal" {
  var thread = carried_out([:less, :more])
  direction = each(Direction.all)
  thread.add(approval(3))
  thread.add(request(direction, 3))
  expect course(thread).map(entry => entry.note)
    == if direction == :less { ["v1", "v2", "v3"] } else { ["v1", "v2"] }
}

test "a reversal stops counting when its author approves instead, even if the clash goes on" {
  var thread = carried_out([:less, :more])
  thread.add(request(:less, 3))
  thread.add(Entry { ..request(:more, 3), note: "rival", author: "bo" })
  expect reversals(thread) == 2
  thread.add(Entry { ..approval(3), author: "ann" })
  expect thread.has_clash() and thread.entry_of("v3").is_overruled() and reversals(thread) == 1
}
