// Proofs that a production's notes are hidden from outsiders. Nothing calls these functions.
part of state

import ./note_view

type Answer<T> = replied(T) | refused(error.Error)

fn answer<T>(reply: fn() -> T fails error.Error) -> Answer<T> {
  :replied(reply() catch failure { return :refused(failure) })
}

// Every route under /productions/ID calls `admit` before it reads a row. That refuses an outsider
// just as it would if there were no productions at all.
pub fn refusal_tells_nothing(state: State, user: Str, production: Str) -> ProofOnly<Bool>
    fails nothing {
  claim result

  if state.is_on_crew(production, user) { return proof_only(true) }
  real = answer(() => state.admit(user, production))
  empty = answer(() => State {}.admit(user, production))
  proof_only(identical(real, empty))
}

// Whichever note someone asks to see, in whichever production, the reply doesn't depend on a note
// or a thread of a production that they're outside.
pub fn note_tells_nothing(
  edit state: State,
  user: Str,
  production: Str,
  id: Str,
  hidden: Topic,
  thread: Thread,
  hidden_id: Str,
  note: Note,
) -> ProofOnly<Bool> fails nothing {
  claim result

  if state.is_on_crew(hidden.0, user) { return proof_only(true) }
  before = answer(() => note_view.of_note(state, state.admit(user, production), id))
  state.threads.put(hidden, thread)
  state.notes.put((hidden.0, hidden_id), note)
  after = answer(() => note_view.of_note(state, state.admit(user, production), id))
  proof_only(identical(before, after))
}
