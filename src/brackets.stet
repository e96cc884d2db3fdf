// A bracket is two versions that were judged to be off in opposite directions, so that the wanted
// look lies between them. This module finds a note's bracket, and chooses one for several notes.
import json { Json }
import ./state { State, Viewer }
import ./thread { Entry, Thread }

pub data BracketView is Json { earlier: Verdict, later: Verdict }

// A note's finding that a version had to be, say, darker.
pub data Verdict is Json { version: Int, needs: Text, note: Text }

// Finds the other end of a bracket. If `later` says that its version is too dark, this is the note
// on the latest version that was found too light and then darkened. The wanted look is between
// the versions that the two notes saw. An approval is never either end.
pub fn other_end(thread: Thread, later: Entry) -> Entry? {
  claim if result is some(earlier) {
    thread.entries.has(earlier)
      and was_overshot(earlier, later)
      and earlier.seen < later.seen
      and every entry in thread.entries {
        if was_overshot(entry, later) { entry.seen <= earlier.seen }
      }
  } else {
    every entry in thread.entries { not was_overshot(entry, later) }
  }

  if later.is_approval() { return none }
  thread.entries
    .filter(entry => {
      entry.direction != later.direction
        and entry.done_in() is some(version)
        and entry.seen < version <= later.seen
    })
    .max_by(entry => entry.seen)
}

// `earlier` was carried out, and `later` saw the result and asked to go back.
spec fn was_overshot(earlier: Entry, later: Entry) -> Bool {
  earlier.outcome is some(:done(version))
    and earlier.seen < version <= later.seen
    and (earlier.direction, later.direction) is (some(:more), some(:less))
      | (some(:less), some(:more))
}

pub fn bracket_of(
  state: State,
  viewer: Viewer,
  quality: Str,
  thread: Thread,
  later: Entry,
) -> BracketView? {
  claim (result is none) == (other_end(thread, later) is none)
  claim if result is some(bracket) {
    bracket.earlier.version < bracket.later.version
      and bracket.later == verdict_of(state, viewer, quality, later)
      and other_end(thread, later) is some(entry)
      and entry.direction != later.direction
      and bracket.earlier == verdict_of(state, viewer, quality, entry)
  }

  earlier = try other_end(thread, later)
  BracketView {
    earlier: verdict_of(state, viewer, quality, earlier),
    later: verdict_of(state, viewer, quality, later),
  }
}

pub fn verdict_of(state: State, viewer: Viewer, quality: Str, entry: Entry) -> Verdict {
  claim result.note == entry.note and result.version == entry.seen
  claim entry.direction is some(way) and result.needs == state.word_for(viewer, quality, way)

  direction = entry.direction else panic("a request has a direction")
  Verdict {
    version: entry.seen,
    needs: state.word_for(viewer, quality, direction),
    note: entry.note,
  }
}

// Of the entries that have a bracket, that of the one on the latest version, or the newest of
// those.
pub fn latest_bracket(
  state: State,
  viewer: Viewer,
  quality: Str,
  thread: Thread,
  entries: [Entry],
) -> BracketView? {
  claim (result is none) == every entry in entries { other_end(thread, entry) is none }
  claim result is none or any i, entry in entries {
    result == bracket_of(state, viewer, quality, thread, entry)
      and every j, other in entries { other_end(thread, other) is none or yields_to(entries, j, i) }
  }

  // Finding a bracket reads the whole thread, so this starts with the entry that's likeliest to
  // win.
  var best: Size? = none
  for at, entry in reverse entries {
    invariant if best is some(i) {
      at <= i < entries.size and other_end(thread, entries[i]) is not none
    }

    invariant every j in at..entries.size {
      other_end(thread, entries[j]) is none or (best is some(i) and yields_to(entries, j, i))
    }

    if best is some(newer) and entries[newer].seen >= entry.seen { continue }
    if other_end(thread, entry) is not none { best = at }
  }

  bracket_of(state, viewer, quality, thread, entries[try best])
}

// The entry at `j` is on an earlier version than the one at `i`, or on the same one and no newer.
spec fn yields_to(entries: [Entry], j: Int, i: Int) -> Bool {
  entries[j].seen < entries[i].seen or (entries[j].seen == entries[i].seen and j <= i)
}

// Whichever of these entries has a bracket, the reader is shown one that's at least as recent.
pub spec fn is_up_to_date(shown: BracketView?, thread: Thread, entries: [Entry]) -> Bool {
  every entry in entries {
    if other_end(thread, entry) is not none {
      shown is some(bracket) and entry.seen <= bracket.later.version
    }
  }
}
