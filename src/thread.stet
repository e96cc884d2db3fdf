// A thread is everything that has been asked about one quality of one element of one shot, such as
// the brightness of shot 10's smoke. This module decides which of those notes stand.
import server/store

// Each quality has its own words for these, such as "lighter" and "darker".
pub type Direction = more | less

// A note is a request for change in one direction, or else an approval, which has none. Notes on
// different sides oppose each other.
pub const sides: List<Direction?> = [:more, :less, none]

// A place in the order of authority. The higher rank wins.
pub type Rank = Int where 0 <= it <= 100

pub const max_version = 99_999
pub type Version = Int where 1 <= it <= max_version

// What overruled a note: a later note by the same author, a note of higher rank, or a supervisor's
// decision. Each holds that note's or that decision's id.
pub type Overruling = by_author(Text) | by_rank(Text) | by_ruling(Text)

// `done` has the version that carried the note out.
pub type Outcome = done(Version) | overruled(Overruling) | withdrawn

// What one note asks of one shot. A sequence note has an entry in a thread of each of its shots.
pub data Entry {
  note: Text,
  author: Text,
  rank: Rank,              // the author's, when they posted the note
  direction: Direction?,   // none for an approval
  seen: Version,           // the version that the author was looking at
  reverses: Text? = none,  // the note whose work this asked to undo, when it was posted
  outcome: Outcome? = none,
  upheld_by: Text? = none,  // the id of the latest ruling for its side

  // The id of the decision that excused this shot. It isn't an Outcome, because an overruling has
  // to stay on record when its shot is excused.
  excuse: Text? = none,

  // What had overruled the note, if a version then carried it out anyway.
  done_despite: Overruling? = none,
}

pub fn Entry.is_open(self) -> Bool {
  claim result == (self is Entry { outcome: none, excuse: none, .. })

  @outcome is none and @excuse is none
}

// Claims and rules spell this out as `direction is none`, so that they can't share a slip with it.
pub fn Entry.is_approval(self) -> Bool { @direction is none }

// Whether this is a request for change that's live or held.
pub fn Entry.is_open_request(self) -> Bool {
  claim result == (@is_open() and @direction is not none)

  @is_open() and not @is_approval()
}

pub fn Entry.done_in(self) -> Version? {
  if @outcome is some(:done(version)) { version } else { none }
}

pub fn Entry.is_overruled(self) -> Bool { @outcome is some(:overruled(_)) }

// What overruled the note, even if it has since been carried out.
pub fn Entry.overruling(self) -> Overruling? {
  if @outcome is some(:overruled(why)) { why } else { @done_despite }
}

fn Entry.pulls_against(self, direction: Direction?) -> Bool {
  @is_open() and @direction != direction
}

// The entries are in the order that they were posted.
pub type Thread { pub readonly entries: List<Entry> = [] }
  // No clash is left standing that the order of authority can settle.
  // allow(slow-guard): a quota keeps each thread short.
  claim every entry in @entries { not entry.prevails(@entries) }
  // An approval is never carried out. While it's open, no later version has carried out a note.
  // allow(slow-guard): as above.
  claim every entry in @entries { not entry.is_broken_approval(@entries) }
  // No version carries out opposing requests.
  // allow(slow-guard): as above.
  claim every entry in @entries { not entry.is_done_with_opposite(@entries) }

pub Thread is store.Row
pub Thread is Equal

pub fn Thread.new() -> Thread { Thread {} }

// Whether this entry has opponents, and outranks every one of them.
fn Entry.prevails(self, entries: [Entry]) -> Bool {
  @is_open()
    and entries.any(other => other.pulls_against(@direction))
    and not entries.any(other => other.pulls_against(@direction) and other.rank >= @rank)
}

fn Entry.is_broken_approval(self, entries: [Entry]) -> Bool {
  @is_approval()
    and (@done_in() is not none
      or (@is_open()
        and entries.any(other => other.done_in() is some(version) and version > @seen)))
}

fn Entry.is_done_with_opposite(self, entries: [Entry]) -> Bool {
  @done_in() is some(version)
    and entries.any(other => other.direction != @direction and other.done_in() == version)
}

// Whether a version that a new note's author hadn't seen has changed the look that it approves, or
// has done what it asks.
pub fn Thread.has_overtaken(self, new: Entry) -> Bool {
  claim result == any work in @entries {
    work.outcome is some(:done(version))
      and version > new.seen
      and (new.direction is none or new.direction == work.direction)
  }

  @entries.any(work => {
    work.done_in() is some(version)
      and version > new.seen
      and (new.is_approval() or work.direction == new.direction)
  })
}

// The entry of a note that's known to be in this thread.
pub fn Thread.entry_of(self, note: Str) -> Entry {
  claim result.note == note and @entries.has(result)

  @entries[@position_of(note)]
}

fn Thread.position_of(self, note: Str) -> Size {
  @entries.find_where(entry => entry.note == note) else panic("a note is in each of its threads")
}

// Whether open notes are on more than one side. All of them are then held for a supervisor.
pub fn Thread.has_clash(self) -> Bool {
  claim result == any a in @entries {
    any b in @entries { a.is_open() and b.is_open() and a.direction != b.direction }
  }

  first = @entries.first_where(entry => entry.is_open()) else return false
  @entries.any(entry => entry.pulls_against(first.direction))
}

// The open entries on one side.
pub fn Thread.side(self, direction: Direction?) -> List<Entry> {
  @entries.filter(entry => entry.is_open() and entry.direction == direction)
}

// Where a note stands on one shot. One that's `held` is in a clash.
pub type Status = live | held | done | overruled | withdrawn | excused

pub fn Thread.status_of(self, entry: Entry) -> Status {
  claim (result == :live) == (entry.is_open() and not @has_clash())
  claim (result == :held) == (entry.is_open() and @has_clash())

  if entry.excuse is not none { return :excused }
  match entry.outcome {
    none => if @has_clash() { :held } else { :live }
    some(:done(_)) => :done
    some(:overruled(_)) => :overruled
    some(:withdrawn) => :withdrawn
  }
}

// Whether this thread still has all of an earlier one's entries, and has rewritten none of them. An
// outcome can only change from overruled to done, and what overruled the note is then kept.
pub fn Thread.continues(self, earlier: Thread) -> Bool {
  earlier.entries.size <= @entries.size
    and every i in 0..earlier.entries.size { @entries[i].continues(earlier.entries[i]) }
}

fn Entry.continues(self, was: Entry) -> Bool {
  if was.outcome is some(:overruled(why)) and @outcome is some(:done(_)) {
    return self == Entry { ..was, outcome: @outcome, done_despite: why }
  }

  self == Entry {
    ..was,
    outcome: was.outcome else @outcome,
    upheld_by: @upheld_by else was.upheld_by,
    excuse: was.excuse else @excuse,
  }
}

// These belong on the artist's list.
pub fn Thread.live_requests(self) -> List<Entry> {
  claim every a in result {
    every b in result { a.direction == b.direction }
  }

  claim every entry in result { entry.is_open_request() and @entries.has(entry) }
  claim result.is_empty() or result == @entries.filter(entry => entry.is_open())

  // An open request is only kept off the list by an open note that opposes it.
  claim every entry in @entries {
    if entry.is_open_request() and not result.has(entry) {
      any other in @entries { other.is_open() and other.direction != entry.direction }
    }
  }

  if @has_clash() { [] } else { @entries.filter(entry => entry.is_open_request()) }
}

pub fn Thread.live_approvals(self) -> List<Entry> {
  claim result == @entries.filter(entry => entry.direction is none and @status_of(entry) == :live)

  if @has_clash() {
    []
  } else {
    @entries.filter(entry => entry.is_open() and entry.is_approval())
  }
}

// The latest version that a live approval names.
pub fn Thread.approved_version(self) -> Version? {
  claim (result is none) == @live_approvals().is_empty()
  claim if result is some(version) {
    @live_approvals().any(entry => entry.seen == version)
      and every entry in @live_approvals() { entry.seen <= version }
  }

  @live_approvals().map(entry => entry.seen).max()
}

// A look that's approved stays: nobody is asked to change it, and no later version has.
pub proof fn approved_looks_stay(thread: Thread) {
  claim every approval in thread.entries {
    if approval.direction is none and thread.status_of(approval) == :live {
      thread.live_requests().is_empty() and every entry in thread.entries {
        if entry.outcome is some(:done(version)) { version <= approval.seen }
      }
    }
  }
}

// An approval is never work, whether it's asked for or done.
pub proof fn approvals_are_never_work(thread: Thread) {
  claim every entry in thread.entries {
    if entry.direction is none {
      not thread.live_requests().has(entry) and entry.outcome is not some(:done(_))
    }
  }
}

// Whatever one version has carried out, it all pulls the same way.
pub proof fn versions_pull_one_way(thread: Thread, version: Version) {
  claim every a in thread.entries {
    every b in thread.entries {
      if a.outcome == :done(version) and b.outcome == :done(version) { a.direction == b.direction }
    }
  }
}

// A supervisor is only troubled with a clash between equals: whatever the rank of an open note in
// one, another side has an open note that's at least as high.
pub proof fn clashes_are_between_equals(thread: Thread) {
  claim if thread.has_clash() {
    every entry in thread.entries {
      if entry.is_open() {
        any rival in thread.entries {
          rival.is_open() and rival.direction != entry.direction and rival.rank >= entry.rank
        }
      }
    }
  }
}

// Adds a new note's entry, and applies any ruling that stands, and then the order of authority.
//
// Posting refuses any note that's overtaken, but only such an approval would break a Thread's
// claims. An overtaken request is allowed here, since earlier releases saved some.
pub fn Thread.add(edit self, take new: Entry) {
  require new.is_open()
  require not (new.is_approval() and @has_overtaken(new))
  claim @entries.size == (old @entries).size + 1
  claim stands_or_is_outranked(new, @entries[@entries.size - 1], @entries)
    or is_ruled_out(new, @entries[@entries.size - 1], @entries)
  claim every i, was in old @entries {
    if was.is_open() and was.author == new.author and was.direction != new.direction {
      @entries[i] == Entry { ..was, outcome: :overruled(:by_author(new.note)) }
    } else {
      stands_or_is_outranked(was, @entries[i], @entries)
    }
  }

  // Nobody else takes an upheld note off the list by posting at its rank.
  claim every i, was in old @entries {
    if (old self).status_of(was) == :live
        and was.upheld_by is not none
        and was.rank == new.rank
        and was.author != new.author {
      @status_of(@entries[i]) == :live
    }
  }

  // An author who changes their mind doesn't clash with themselves.
  for edit entry in @entries {
    if entry.author == new.author and entry.pulls_against(new.direction) {
      entry.outcome = :overruled(:by_author(new.note))
    }
  }

  if standing_ruling(@entries, new) is some(ruling) { new.outcome = :overruled(:by_ruling(ruling)) }
  @entries.push(new)
  apply_authority(edit @entries)
}

// If a new entry would start a clash with an upheld one of its own rank, the ruling that upheld it.
// A ruling leaves only its own side open, so all open entries that were upheld have the latest one.
fn standing_ruling(entries: [Entry], new: Entry) -> Text? {
  starts_clash = entries.all(entry => {
    not entry.is_open() or (entry.direction != new.direction and entry.rank <= new.rank)
  })

  if not starts_clash { return none }
  entries.first_where(entry => {
    entry.is_open() and entry.rank == new.rank and entry.upheld_by is not none
  })?.upheld_by
}

// A new entry has lost to the ruling that upheld an opposing note of its rank, which is open.
spec fn is_ruled_out(new: Entry, now: Entry, entries: [Entry]) -> Bool {
  any winner in entries {
    winner.is_open()
      and winner.direction != new.direction
      and winner.rank == new.rank
      and winner.upheld_by is some(ruling)
      and now == Entry { ..new, outcome: :overruled(:by_ruling(ruling)) }
  }
}

// Ends a clash by a supervisor's decision, which upholds every open note on one side.
pub fn Thread.uphold(edit self, winner: Direction?, decision: Str) {
  proved require @has_clash()
  claim not @has_clash()
  claim @continues(old self)
  claim @entries.size == (old @entries).size
  claim every i, was in old @entries {
    @entries[i]
      == if not was.is_open() {
        was
      } else if was.direction == winner {
        Entry { ..was, upheld_by: decision }
      } else {
        Entry { ..was, outcome: :overruled(:by_ruling(decision)) }
      }
  }

  overrule(edit @entries, winner, :by_ruling(decision))
  for edit entry in @entries {
    if entry.is_open() { entry.upheld_by = decision }
  }
}

// Records that a version has carried out a note. Returns false if it can't.
pub fn Thread.mark_done(edit self, note: Str, version: Version) -> Bool {
  claim result == may_be_named(old self, (old self).position_of(note), version)
  claim if result { @entry_of(note).outcome == :done(version) } else { self == old self }
  claim @has_clash() == (old self).has_clash()
  claim @entries.size == (old @entries).size
  claim every i, was in old @entries {
    @entries[i] == was
      or (was.note == note
        and may_be_named(old self, i, version)
        and @entries[i] == Entry { ..was, outcome: :done(version), done_despite: was.overruling() })
  }

  at = @position_of(note)
  if not @can_carry_out(at, version) { return false }
  edit entry = @entries[at]
  entry.done_despite = entry.overruling()
  entry.outcome = :done(version)
  true
}

// The thread may already have some of this version's work. Of two opposing requests in one version,
// this refuses whichever comes second.
fn Thread.can_carry_out(self, at: Size, version: Version) -> Bool {
  require at < @entries.size
  claim result == may_be_named(self, at, version)

  entry = @entries[at]
  opposing_work = @entries.filter_map(other => if other.direction != entry.direction {
    other.done_in()
  } else {
    none
  })

  if entry.is_approval() or opposing_work.has(version) { return false }
  match @status_of(entry) {
    :live => true
    // A held approval counts too, since it may become live.
    :overruled => not @entries.any(other => other.is_open() and other.is_approval())
      and not @entries[..at].any(earlier => earlier.pulls_against(entry.direction))
      and opposing_work.all(done_in => done_in <= entry.seen)
    :held | :done | :withdrawn | :excused => false
  }
}

// The entry at `at` is a request that's live or overruled, and no opposing note is in its way.
pub spec fn may_be_named(thread: Thread, at: Int, version: Version) -> Bool {
  thread.entries.get(at) is some(entry)
    and entry.direction is not none
    and thread.status_of(entry) is :live | :overruled
    and every i, other in thread.entries {
      other.direction == entry.direction
        or if other.outcome is some(:done(done_in)) {
          done_in != version and (entry.is_open() or done_in <= entry.seen)
        } else {
          not other.is_open() or (i > at and other.direction is not none)
        }
    }
}

// Lets this shot off a note that's open or overruled. Returns false for any other.
pub fn Thread.excuse(edit self, note: Str, decision: Str) -> Bool {
  claim result
    == ((old self).entry_of(note)
      is Entry { outcome: none | some(:overruled(_)), excuse: none, .. })
  claim if result { @entry_of(note).excuse == decision } else { self == old self }
  claim @entries.size == (old @entries).size
  claim every i, was in old @entries {
    stands_or_is_outranked(was, @entries[i], @entries)
      or (was.note == note
        and was.excuse is none
        and @entries[i] == Entry { ..was, excuse: decision })
  }

  at = @position_of(note)
  if @status_of(@entries[at]) is :done | :withdrawn | :excused { return false }
  @entries[at].excuse = decision
  apply_authority(edit @entries)  // The note's rank may have been all that kept up a clash.
  true
}

// Closes a note that its author has taken back. Returns false if it isn't open.
pub fn Thread.withdraw(edit self, note: Str) -> Bool {
  claim result == (old self).entry_of(note).is_open()
  claim if result { @entry_of(note).outcome == :withdrawn } else { self == old self }
  claim @continues(old self)
  claim @entries.size == (old @entries).size
  claim every i, was in old @entries {
    stands_or_is_outranked(was, @entries[i], @entries)
      or (was.note == note
        and was.is_open()
        and @entries[i] == Entry { ..was, outcome: :withdrawn })
  }

  at = @position_of(note)
  if not @entries[at].is_open() { return false }
  @entries[at].outcome = :withdrawn
  apply_authority(edit @entries)
  true
}

// An entry is as it was, or else it has lost to an opposing note of higher rank, which is open.
spec fn stands_or_is_outranked(was: Entry, now: Entry, entries: [Entry]) -> Bool {
  now == was
    or (was.is_open() and any winner in entries {
      winner.is_open()
        and winner.direction != was.direction
        and winner.rank > was.rank
        and now == Entry { ..was, outcome: :overruled(:by_rank(winner.note)) }
    })
}

// If one side alone has the highest rank, it overrules the others.
fn apply_authority(edit entries: List<Entry>) {
  claim entries.size == (old entries).size
  claim every i, was in old entries { stands_or_is_outranked(was, entries[i], entries) }
  claim every entry in entries { not entry.prevails(entries) }

  leader = entries.filter(entry => entry.is_open()).max_by(entry => entry.rank) else return
  is_matched =
    entries.any(entry => entry.pulls_against(leader.direction) and entry.rank == leader.rank)
  if not is_matched {
    overrule(edit entries, leader.direction, :by_rank(leader.note))
  }
}

fn overrule(edit entries: List<Entry>, winner: Direction?, why: Overruling) {
  claim entries.size == (old entries).size
  claim every i, was in old entries {
    entries[i]
      == if was.pulls_against(winner) { Entry { ..was, outcome: :overruled(why) } } else { was }
  }

  for edit entry in entries {
    if entry.pulls_against(winner) { entry.outcome = :overruled(why) }
  }
}
