// How a note and its progress are shown.
import json { Json }
import ./state { Note, State, Viewer }
import ./thread { Overruling, Status }

pub data NoteView is Json {
  id: Text,
  author: Text,
  rank: Int,
  posted_at: Moment,
  element: Text,
  quality: Text,
  direction: Text,
  text: Text,
  shots: List<ProgressView>,
}

// Where a note stands on one shot.
pub data ProgressView is Json {
  shot: Text,
  version: Int,
  status: Status,
  overruled: OverrulingView?,
}

pub type Cause = changed_mind | higher_rank

// `note` is the one that won.
pub data OverrulingView is Json { cause: Cause, by: Text, note: Text }

pub fn of_note(state: State, viewer: Viewer, id: Str) -> NoteView {
  note = state.note(viewer, id)
  NoteView {
    id,
    author: state.name_of(viewer, note.author),
    rank: note.rank,
    posted_at: note.posted_at,
    element: note.element,
    quality: note.quality,
    direction: state.word_for(viewer, note.quality, note.direction),
    text: note.text,
    shots: note.shots.map(shot => of_progress(state, viewer, id, note, shot)),
  }
}

pub fn of_progress(state: State, viewer: Viewer, id: Str, note: Note, shot: Str) -> ProgressView {
  thread = state.thread_of(viewer, note, shot)
  entry = thread.find(id) else panic("a note has an entry in each of its threads")
  ProgressView {
    shot,
    version: entry.seen,
    status: thread.status_of(entry),
    overruled: if entry.outcome is some(:overruled(why)) {
      of_overruling(state, viewer, why)
    } else {
      none
    },
  }
}

fn of_overruling(state: State, viewer: Viewer, why: Overruling) -> OverrulingView {
  (cause, note) = match why {
    :by_author(winner) => (Cause.changed_mind, winner)
    :by_rank(winner) => (Cause.higher_rank, winner)
  }

  OverrulingView { cause, by: state.name_of(viewer, state.note(viewer, note).author), note }
}
