// The stored data, and the rules that every change has to follow.
part access, lookups, quotas, rules, secrecy, setup
part changes/posting, changes/upholding, changes/excusing, changes/withdrawing, changes/submitting
part changes/saving

import error
import server/http
import server/saved_state { Tx }
import server/store
import ./paging { Listing, Paging }
import ./stray_input
import ./swings
import ./thread { Direction, Entry, may_be_named, Rank, Thread, Version }

pub type Title = Text
  where not it.is_blank() and it.char_count() <= 200, "must be 1 to 200 characters"

// Names have a narrow alphabet so that each has one spelling. Otherwise "Smoke" and "smoke" would
// be two elements, whose notes would never meet.
pub type Name = Text
  where 1 <= it.size <= 64 and it.bytes.all(byte => byte is 'a'..='z' | '0'..='9' | '-' | '_'),
    "must be 1 to 64 lower-case letters, digits, hyphens or underscores"

pub data Production { title: Title, founder: Text }

data ProductionIndexes { founder: store.Index<Text> }

ProductionIndexes is store.Indexes<Text, Production> {
  fn add_keys(edit self, _id: Text, production: Production) { @founder.add(production.founder) }
}

// Someone who is taken off the crew keeps their row, as `former`, so that the record can name them.
pub type Role = supervisor | reviewer | artist | former
pub type CurrentRole = Role where it != :former, "must be supervisor, reviewer or artist"

pub data Person { name: Text, role: Role, rank: Rank }

data CrewIndexes { account: store.Index<Text> }

CrewIndexes is store.Indexes<(Text, Text), Person> {
  fn add_keys(edit self, key: (Text, Text), person: Person) {
    if person.role != :former { @account.add(key.1) }
  }
}

// The production's words for a quality's two directions, such as "lighter" and "darker".
pub data Quality { more: Name, less: Name }

pub data Shot {
  sequence: Name,
  version: Version,                  // the latest
  artists: Map<Text, Text> = Map(),  // the shot's elements, each with its artist's account id
}

pub data ShotIndexes {
  sequence: store.Index<(Text, Text)>,
  work: store.Index<(Text, Text, Text, Text)>,  // a production, an artist, a shot and an element
}

pub ShotIndexes is store.Indexes<(Text, Text), Shot> {
  fn add_keys(edit self, key: (Text, Text), shot: Shot) {
    claim every found: (Text, Text) {
      @sequence.has(found) == ((old self).sequence.has(found) or found == (key.0, shot.sequence))
    }

    @sequence.add((key.0, shot.sequence))
    for element, artist in shot.artists { @work.add((key.0, artist, key.1, element)) }
  }
}

pub type Comment = Text where it.char_count() <= 2_000, "must be at most 2,000 characters"

// What a reviewer said. What became of it on each shot is in that shot's thread.
pub data Note {
  author: Text,
  rank: Rank,
  posted_at: Moment,
  sequence: Text?,    // none for a note on one shot
  shots: List<Text>,  // those that it covers
  element: Text,
  quality: Text,
  direction: Direction?,  // none for an approval
  text: Comment,
}

pub fn Note.is_approval(self) -> Bool { @direction is none }

// What a thread is about: a production, a shot, an element and a quality.
pub type Topic = (Text, Text, Text, Text)

fn Note.topic(self, production: Str, shot: Str) -> Topic { (production, shot, @element, @quality) }

// Each of these is by production.
data ThreadIndexes {
  live_requests: store.Index<Text>,
  clashing: store.Index<Text>,
  swinging: store.Index<Text>,
  approved: store.Index<Text>,
}

ThreadIndexes is store.Indexes<Topic, Thread> {
  fn add_keys(edit self, topic: Topic, thread: Thread) {
    if not thread.live_requests().is_empty() { @live_requests.add(topic.0) }
    if thread.has_clash() { @clashing.add(topic.0) }
    if swings.is_swinging(thread) { @swinging.add(topic.0) }
    if not thread.live_approvals().is_empty() { @approved.add(topic.0) }
  }
}

pub type Threads = store.Iter<Topic, Thread, store.InMemory, store.ByIndex<Topic>>

pub type Reason = Text
  where not it.is_blank() and it.char_count() <= 500, "must be 1 to 500 characters"

// Who ruled on a clash or excused a shot, and why. The entries that it closed have its id.
pub data Decision { by: Text, reason: Reason, at: Moment }

pub type Event = overruled | excused

// Tells an author what has happened to their note on one shot.
pub data Notice { event: Event, at: Moment }

// A production, the author's account id, a note, a shot and the event's name.
pub type NoticeKey = (Text, Text, Text, Text, Text)

fn notice_key(topic: Topic, entry: Entry, event: Event) -> NoticeKey {
  (topic.0, entry.author, entry.note, topic.1, event.name)
}

data NoticeIndexes { inbox: store.Index<(Text, Text, Moment)> }

NoticeIndexes is store.Indexes<NoticeKey, Notice> {
  fn add_keys(edit self, key: NoticeKey, notice: Notice) { @inbox.add((key.0, key.1, notice.at)) }
}

// Every key begins with a production's id.
pub type State {
  productions: store.Table<Text, Production, store.InMemory, ProductionIndexes> = store.Table(),
  // By account id.
  crew: store.Table<(Text, Text), Person, store.InMemory, CrewIndexes> = store.Table(),
  // These two are by name.
  qualities: store.Table<(Text, Text), Quality> = store.Table(),
  shots: store.Table<(Text, Text), Shot, store.InMemory, ShotIndexes> = store.Table(),
  // By id, which is in the order that they were posted.
  notes: store.Table<(Text, Text), Note> = store.Table(),
  threads: store.Table<Topic, Thread, store.InMemory, ThreadIndexes> = store.Table(),
  decisions: store.Table<(Text, Text), Decision> = store.Table(),
  notices: store.Table<NoticeKey, Notice, store.InMemory, NoticeIndexes> = store.Table(),
}

pub State is store.Tables

pub const database = saved_state.Database<State>.new()

pub State is saved_state.Stored {
  keeps_members = true

  // These are proved of every route, and also tested at each change. rules.stet has their
  // conditions, and says where a new one goes.
  fn rules(before: State, after: State, edit tx: Tx) {
    // A new table won't compile until it's listed here, so decide then which rules cover it.
    State {
      productions: _,
      crew: _,
      qualities: _,
      shots: _,
      notes: _,
      threads: _,
      decisions: _,
      notices: _,
    } = after

    user = tx.user_id
    kept_productions =
      tx.keeps_rule("a production is never changed or removed", productions_stay(before, after))
    proved require kept_productions

    kept_set_up = tx.keeps_rule(
      "only a supervisor sets up a production",
      supervisors_set_up(before, after, user),
    )
    proved require kept_set_up

    kept_only_crew =
      tx.keeps_rule("only its crew changes a production", only_crew_changes(before, after, user))
    proved require kept_only_crew

    kept_record = tx.keeps_rule("every note stays on record", record_is_kept(before, after))
    proved require kept_record

    kept_notices =
      tx.keeps_rule("an overruled note's author is told", authors_are_told(before, after))
    proved require kept_notices

    kept_signed = tx.keeps_rule(ThreadRule.own_rank.text, notes_are_signed(before, after, user))
    proved require kept_signed

    if not threads_follow_rules(before, after, user) {
      kept_threads = tx.keeps_rule(broken_thread_rule(before, after, user).text, false)
      proved require kept_threads
    }

    kept_covered =
      tx.keeps_rule("a note reaches each shot that it covers", shots_are_covered(before, after))
    proved require kept_covered

    kept_versions = tx.keeps_rule(
      "a shot stays, and its versions only count up",
      versions_count_up(before, after),
    )
    proved require kept_versions
  }
}
