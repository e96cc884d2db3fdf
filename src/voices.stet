// How a list shows the notes behind one of its entries.
import json { Json }
import ./state { State, Viewer }
import ./thread { Entry }

// One reviewer's part in an item, a clash or an approved look.
pub data Voice is Json {
  id: Text,
  author: Text,
  rank: Int,
  version: Int,
  text: Text,
  reverses: Text?,
}

// Notes that agree are listed with the highest rank first.
pub fn voices_of(state: State, viewer: Viewer, entries: [Entry]) -> List<Voice> {
  claim voices_just(result, entries)

  entries.sorted_by(entry => -entry.rank).map(entry => Voice {
    id: entry.note,
    author: state.name_of(viewer, entry.author),
    rank: entry.rank,
    version: entry.seen,
    text: state.cited_note(viewer, entry.note).text,
    reverses: entry.reverses,
  })
}

pub spec fn voices_just(voices: [Voice], entries: [Entry]) -> Bool {
  voices.size == entries.size
    and every voice in voices { entries.any(entry => entry.note == voice.id) }
    and every entry in entries { voices.any(voice => voice.id == entry.note) }
}
