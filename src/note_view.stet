// How a note and its progress are shown.
import json { Json }
import ./brackets { bracket_of, BracketView }
import ./state { Note, State, Viewer }
import ./thread { Direction, Entry, Overruling, Status }

// A `T??` here is always sent, and is null for an approval. A `T?` that's none is left out.
pub data NoteView is Json {
  id: Text,
  author: Text,
  rank: Int,
  posted_at: Moment,
  sequence: Text?,
  element: Text,
  quality: Text,
  direction: Text??,
  text: Text,
  is_complete: Bool??,
  shots: List<ProgressView>,
}

// Where a note stands on one shot.
pub data ProgressView is Json {
  shot: Text,
  version: Int,
  status: Status,
  done_in: Int?,
  overruled: OverrulingView?,
  excused: ExcuseView?,
  reverses: Text?,
  bracket: BracketView?,
}

pub data ExcuseView is Json { by: Text, reason: Text }

pub type Cause = changed_mind | higher_rank | ruling

// A ruling has a `reason`. Otherwise, `note` is the one that won.
pub data OverrulingView is Json { cause: Cause, by: Text, note: Text? = none, reason: Text? = none }

pub fn of_note(state: State, viewer: Viewer, id: Str) -> NoteView {
  of_found_note(state, viewer, id, state.note(viewer, id))
}

fn of_found_note(state: State, viewer: Viewer, id: Str, note: Note) -> NoteView {
  claim result.is_complete is some(shown)
    and if note.direction is none {
      shown is none
    } else {
      shown == every shot in note.shots {
        is_done_or_excused(state.thread_of(viewer, note, shot).entry_of(id))
      }
    }

  shots = note.shots.map(shot => of_progress(state, viewer, id, note, shot))
  is_complete = shots.all(progress => progress.status is :done | :excused)
  NoteView {
    id,
    author: state.name_of(viewer, note.author),
    rank: note.rank,
    posted_at: note.posted_at,
    sequence: note.sequence,
    element: note.element,
    quality: note.quality,
    direction: some(of_direction(state, viewer, note.quality, note.direction)),
    text: note.text,
    is_complete: some(if note.is_approval() { none } else { is_complete }),
    shots,
  }
}

// The word for what a note asks, or none for an approval.
pub fn of_direction(state: State, viewer: Viewer, quality: Str, direction: Direction?) -> Text? {
  claim if direction is some(way) {
    result == state.word_for(viewer, quality, way)
  } else {
    result is none
  }

  state.word_for(viewer, quality, try direction)
}

spec fn is_done_or_excused(entry: Entry) -> Bool {
  entry.outcome is some(:done(_)) or entry.excuse is not none
}

pub fn of_progress(state: State, viewer: Viewer, id: Str, note: Note, shot: Str) -> ProgressView {
  claim (result.status is :done | :excused)
    == is_done_or_excused(state.thread_of(viewer, note, shot).entry_of(id))
  claim result.bracket == bracket_of(
    state,
    viewer,
    note.quality,
    state.thread_of(viewer, note, shot),
    state.thread_of(viewer, note, shot).entry_of(id),
  )

  thread = state.thread_of(viewer, note, shot)
  entry = thread.entry_of(id)
  ProgressView {
    shot,
    version: entry.seen,
    status: thread.status_of(entry),
    done_in: entry.done_in(),
    overruled: entry.overruling().map(why => of_overruling(state, viewer, why)),
    excused: entry.excuse.map(decision => of_excuse(state, viewer, decision)),
    reverses: entry.reverses,
    bracket: bracket_of(state, viewer, note.quality, thread, entry),
  }
}

fn of_overruling(state: State, viewer: Viewer, why: Overruling) -> OverrulingView {
  match why {
    :by_author(note) => OverrulingView {
      cause: :changed_mind,
      by: author_of(state, viewer, note),
      note,
    }
    :by_rank(note) => OverrulingView {
      cause: :higher_rank,
      by: author_of(state, viewer, note),
      note,
    }
    :by_ruling(id) => {
      decision = state.decision(viewer, id)
      OverrulingView {
        cause: :ruling,
        by: state.name_of(viewer, decision.by),
        reason: decision.reason,
      }
    }
  }
}

fn of_excuse(state: State, viewer: Viewer, id: Str) -> ExcuseView {
  decision = state.decision(viewer, id)
  ExcuseView { by: state.name_of(viewer, decision.by), reason: decision.reason }
}

fn author_of(state: State, viewer: Viewer, note: Str) -> Text {
  state.name_of(viewer, state.cited_note(viewer, note).author)
}
