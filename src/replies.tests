// The API's replies as a client reads them, without their times. These are written apart from the
// server's types, so that a field which is renamed or dropped there fails a test.
import json { Json }

pub data Page<T> { items: List<T>, next: Text? }
pub Page<T: Json> is Json

pub data Person is Json { name: Text, role: Text, rank: Int }

pub data Verdict is Json { version: Int, needs: Text, note: Text }
pub data Bracket is Json { earlier: Verdict, later: Verdict }
pub data Overruling is Json { cause: Text, by: Text, note: Text? = none, reason: Text? = none }
pub data Excuse is Json { by: Text, reason: Text }

pub data Progress is Json {
  shot: Text,
  version: Int,
  status: Text,
  done_in: Int?,
  overruled: Overruling?,
  excused: Excuse?,
  reverses: Text?,
  bracket: Bracket?,
}

pub data Note is Json {
  id: Text,
  author: Text,
  rank: Int,
  sequence: Text?,
  element: Text,
  quality: Text,
  direction: Text?,
  text: Text,
  is_complete: Bool?,
  shots: List<Progress>,
}

pub data Voice is Json {
  id: Text,
  author: Text,
  rank: Int,
  version: Int,
  text: Text,
  reverses: Text?,
}

pub data Item is Json {
  shot: Text,
  element: Text,
  quality: Text,
  direction: Text,
  notes: List<Voice>,
  is_swinging: Bool,
  bracket: Bracket?,
  keep: List<Text>,
}

pub data Side is Json { direction: Text?, notes: List<Voice> }
pub data Clash is Json { shot: Text, element: Text, quality: Text, sides: List<Side> }

pub data Swing is Json {
  shot: Text,
  element: Text,
  quality: Text,
  reversals: Int,
  is_open: Bool,
  course: List<Verdict>,
  bracket: Bracket?,
  approved: Int?,
}

pub data Look is Json { shot: Text, element: Text, quality: Text, version: Int, notes: List<Voice> }

pub data Notice is Json {
  event: Text,
  note: Text,
  element: Text,
  quality: Text,
  direction: Text?,
  progress: Progress,
}
