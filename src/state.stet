// The stored data, and the rules that every change has to follow.
part access, lookups, quotas, rules, secrecy, setup
part changes/posting, changes/upholding, changes/excusing, changes/withdrawing, changes/submitting
part changes/saving

import error
import server/http
import server/saved_state { Tx }
import server/store
import ./paging { Listing, Paging }
import ./stray_input
import ./swings
import ./thread { Direction, Entry, may_be_named, Rank, Thread, Version }

pub type Title = Text
  where not it.is_blank() and it.char_count() <= 200, "must be 1 to 200 characters"

// Names have a narrow alphabet so that each has one spelling. Otherwise "Smoke" and "smoke" would
// be two elements, whose notes would never meet.
pub type Name = Text
  where 1 <= it.size <= 64 and it.bytes.all(byte => byte is 'a'..='z' | '0'..='9' | '-' | '_'),
    "must be 1 to 64 lower-case letters, digits, hyphens or underscores"

pub data Production { title: Title, founder: Text }

data ProductionIndexes { founder: store.Index<Text> }

ProductionIndexes is store.Indexes<Text, Production> {
  fn add_keys(edit self, _id: Text, production: Production) { @founder.add(production.founder) }
}

// Someone who is taken off the crew keeps their row, as `former`, so that the record can name them.
pub type Role = supervisor | reviewer | artist | former
pub type CurrentRole = Role where it != :former, "must be supervisor, reviewer or artist"

pub data Person { name: Text, role: Role, rank: Rank }

data CrewIndexes { account: store.Index<Text> }

CrewIndexes is store.Indexes<(Text, Text), Person> {
  fn add_keys(edit self, key: (Text, Text), person: Person) {
    if person.role != :former { @account.add(key.1) }
  }
}

// The production's words for a quality's two directions, such as "lighter" and "darker".
pub data Quality { more: Name, less: Name }

pub data Shot {
  sequence: Name,
  version: Version,                  // the latest
  artists: Map<Text, Text> = Map(),  // the shot's elements, each with its artist's account id
}

pub data ShotIndexes {
  sequence: store.Index<(Text, Text)>,
  work: store.Index<(Text, Text, Text, Text)>,  // a production, an artist, a shot and an element
}

pub ShotIndexes is store.Indexes<(Text, Text), Shot> {
  fn add_keys(edit self, key: (Text, Text), shot: Shot) {
    claim every found: (Text, Text) {
      @sequence.has(found) == ((old self).sequence.has(found) or found == (key.0, shot.sequence))
    }

    @sequence.add((key.0, shot.sequence))
    for element, artist in shot.artists { @work.add((key.0, artist, key.1, element)) }
  }
}

pub type Comment = Text where it.char_count() <= 2_000, "must be at most 2,000 characters"

// What a reviewer said. What became of it on each shot is in that shot's thread.
pub data Note {
  author: Text,
  rank: Rank,
  posted_at: Moment,
  sequence: Text?,    // none for a note on one shot
  shots: List<Text>,  // those that it covers
  element: Text,
  quality: Text,
  direction: Direction?,  // none for an approval
  text: Comment,
}

pub fn Note.is_approval(self) -> Bool { @direction is none }

// What a thread is about: a production, a shot, an element and a quality.
pub type Topic = (Text, Text, Text, Text)

fn Note.topic(self, production: Str, shot: Str) -> Topic { (production, shot, @element, @quality) }

// Each of these is by production.
data ThreadIndexes {
  live_requests: store.Index<Text>,
  clashing: store.Index<Text>,
  swinging: store.Index<Text>,
  approved: store.Index<Text>,
}

ThreadIndexes is store.Indexes<Topic, Thread> {
  fn add_keys(edit self, topic: Topic, thread: Thread) {
    if not thread.live_requests().is_empty() { @live_requests.add(topic.0) }
    if thread.has_clash() { @clashing.add(topic.0) }
    if swings.is_swinging(thread) { @swinging.add(topic.0) }
    if not thread.live_approvals().is_empty() { @approved.add(topic.0) }
  }
}

pub type Threads = store.Iter<Topic, Thread, store.InMemory, store.ByIndex<Topic>>

pub type Reason = Text
  where not it.is_blank() and it.char_count() <= 500, "must be 1 to 500 characters"

// Who ruled on a clash or excused a shot, and why. The entries that it closed have its id.
pub data Decision { by: Text, reason: Reason, at: Moment }

pub type Event = overruled | excused

// Tells an author what has happened to their note on one shot.
pub data Notice { event: Event, at: Moment }

// A production, the author's account id, a note, a shot and the event's name.
pub type NoticeKey = (Text, Text, Text, Text, Text)

fn notice_key(topic: Topic, entry: Entry, event: Event) -> NoticeKey {
  (topic.0, entry.author, entry.note, topic.1, event.name)
}

data NoticeIndexes { inbox: store.Index<(Text, Text, Moment)> }

NoticeIndexes is store.Indexes<NoticeKey, Notice> {
  fn add_keys(edit self, key: NoticeKey, notice: Notice) { @inbox.add((key.0, key.1, notice.at)) }
}

// Every key begins with a production's id.
pub type State {
  productions: store.Table<Text, Production, store.InMemory, ProductionIndexes> = store.Table(),
  // By account id.
  crew: store.Table<(Text, Text), Person, store.InMemory, CrewIndexes> = store.Table(),
  // These two are by name.
  qualities: store.Table<(Text, Text), Quality> = store.Table(),
  shots: store.Table<(Text, Text), Shot, store.InMemory, ShotIndexes> = store.Table(),
  // By id, which is in the order that they were posted.
  notes: store.Table<(Text, Text), Note> = store.Table(),
  threads: store.Table<Topic, Thread, store.InMemory, ThreadIndexes> = store.Table(),
  decisions: store.Table<(Text, Text), Decision> = store.Table(),
  notices: store.Table<NoticeKey, Notice, store.InMemory, NoticeIndexes> = store.Table(),
}

pub State is store.Tables

pub const database = saved_state.Database<State>.new()

pub State is saved_state.Stored {
  keeps_members = true

  // These are proved of every route, and also tested at each change.
  fn rules(before: State, after: State, edit tx: Tx) {
    // A new table won't compile until it's listed here.
    State { productions, crew, qualities, shots, notes, threads, decisions, notices } = after

    productions_stay = productions.all_old_rows(before.productions, _ => false)
    kept_productions = tx.keeps_rule("a production is never changed or removed", productions_stay)
    proved require kept_productions

    supervisors_set_up = crew.all_changes(before.crew, ((production, _), _, _) => {
      before.is_supervisor(production, tx.user_id) or not before.productions.has(production)
    })
      and qualities.all_changes(before.qualities, ((production, _), _, _) => {
        before.is_supervisor(production, tx.user_id)
      })
      and shots.all_changes(before.shots, ((production, _), was, now) => {
        before.is_supervisor(production, tx.user_id)
          or (was?.sequence == now?.sequence and was?.artists == now?.artists)
      })

    kept_set_up = tx.keeps_rule("only a supervisor sets up a production", supervisors_set_up)
    proved require kept_set_up

    only_crew = notes.all_changes(before.notes, (key, _, _) => before.is_on_crew(key.0, tx.user_id))
      and threads.all_changes(before.threads, (key, _, _) => before.is_on_crew(key.0, tx.user_id))
      and shots.all_changes(before.shots, (key, _, _) => before.is_on_crew(key.0, tx.user_id))
      and decisions.all_changes(
        before.decisions,
        (key, _, _) => before.is_on_crew(key.0, tx.user_id),
      )
      and notices.all_changes(before.notices, (key, _, _) => before.is_on_crew(key.0, tx.user_id))

    kept_only_crew = tx.keeps_rule("only its crew changes a production", only_crew)
    proved require kept_only_crew

    // A note's direction is shown in its quality's words, so those are part of the record.
    record_is_kept = notes.all_old_rows(before.notes, _ => false)
      and qualities.all_old_rows(before.qualities, _ => false)
      and decisions.all_old_rows(before.decisions, _ => false)
      and all_thread_changes(before, after, (_, was, now) => now.continues(was))

    kept_record = tx.keeps_rule("every note stays on record", record_is_kept)
    proved require kept_record

    // This spells the key out, so that it can't share a slip with `notice_key`.
    authors_are_told = notices.all_old_rows(before.notices, _ => false)
      and all_thread_changes(before, after, (topic, _, now) => {
        now.entries.all(entry => {
          entry.outcome is not some(:overruled(_))
            or notices.has((topic.0, entry.author, entry.note, topic.1, Event.overruled.name))
        })
      })

    kept_notices = tx.keeps_rule("an overruled note's author is told", authors_are_told)
    proved require kept_notices

    // Each pass over the threads copies every one that has changed. So the next seven rules share
    // one, and only make their own to find out which of them is broken.
    all_hold = all_thread_changes(before, after, (topic, was, now) => {
      gains_are_faithful(before, after, topic, was, now)
        and gains_are_still_needed(was, now)
        and overrulings_are_fair(before, after, tx.user_id, topic, was, now.entries)
        and upholdings_are_real(before, after, tx.user_id, topic, was, now.entries)
        and rulings_stand(was, now)
        and work_is_real(before, after, tx.user_id, topic, was, now.entries)
        and releases_are_allowed(before, after, tx.user_id, topic, was, now.entries)
    })

    notes_are_signed = notes.all_changes(before.notes, (key, _, now) => {
      now is some(note) and before.may_sign(key.0, tx.user_id, note)
    })
      and (all_hold or all_thread_changes(before, after, (topic, was, now) => {
        gains_are_faithful(before, after, topic, was, now)
      }))

    kept_signed = tx.keeps_rule("a note counts with its author's own rank", notes_are_signed)
    proved require kept_signed

    still_needed = all_hold
      or all_thread_changes(before, after, (_, was, now) => gains_are_still_needed(was, now))

    kept_needed = tx.keeps_rule("no new request asks for work that's been done", still_needed)
    proved require kept_needed

    fairly_overruled = all_hold or all_thread_changes(before, after, (topic, was, now) => {
      overrulings_are_fair(before, after, tx.user_id, topic, was, now.entries)
    })

    kept_fair =
      tx.keeps_rule("only rank, a supervisor or its author overrules a note", fairly_overruled)
    proved require kept_fair

    really_upheld = all_hold or all_thread_changes(before, after, (topic, was, now) => {
      upholdings_are_real(before, after, tx.user_id, topic, was, now.entries)
    })

    kept_upheld = tx.keeps_rule("only a supervisor's ruling upholds a note", really_upheld)
    proved require kept_upheld

    upheld_stay_live =
      all_hold or all_thread_changes(before, after, (_, was, now) => { rulings_stand(was, now) })

    kept_live = tx.keeps_rule("no equal takes an upheld note off the list", upheld_stay_live)
    proved require kept_live

    really_done = all_hold or all_thread_changes(before, after, (topic, was, now) => {
      work_is_real(before, after, tx.user_id, topic, was, now.entries)
    })

    kept_done = tx.keeps_rule("only its artist's next version carries out a note", really_done)
    proved require kept_done

    rightly_released = all_hold or all_thread_changes(before, after, (topic, was, now) => {
      releases_are_allowed(before, after, tx.user_id, topic, was, now.entries)
    })

    kept_released =
      tx.keeps_rule("only its author or a supervisor lets a note go", rightly_released)
    proved require kept_released

    shots_are_covered = notes.all_changes(before.notes, ((production, id), _, now) => {
      now is some(note) and covers_its_shots(before, after, production, id, note)
    })

    kept_covered = tx.keeps_rule("a note reaches each shot that it covers", shots_are_covered)
    proved require kept_covered

    // Otherwise a bracket's version could come to mean another picture.
    versions_count_up = shots.all_changes(before.shots, (_, was, now) => match (was, now) {
      (some(earlier), some(shot)) => earlier.version <= shot.version <= earlier.version + 1
      (_, _) => now is not none
    })

    kept_versions = tx.keeps_rule("a shot stays, and its versions only count up", versions_count_up)
    proved require kept_versions
  }
}

fn State.is_supervisor(self, production: Str, id: Str) -> Bool {
  @crew.get((production, id))?.role == :supervisor
}

fn State.is_on_crew(self, production: Str, id: Str) -> Bool {
  @crew.get((production, id)) is some(person) and person.role != :former
}
