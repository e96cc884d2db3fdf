# Notes

## Open questions about the spec
None.

## Rules that must always hold
1. My list never holds opposing live notes about the same quality of one element of one shot.
2. My note is only overruled by a higher rank, a supervisor's ruling or my own change of mind. A
   clash between equals goes to a supervisor, unless a ruling already stands on it: while a note
   that a ruling upheld is live, nobody else can take it off the list by posting at its rank.
3. An overruled note stays on record, and its author is told.
4. A sequence note is complete only when each shot it covers is done or excused. Being overruled on
   a shot doesn't count as either.
5. The two versions that I'm shown as a bracket really were judged to be off in opposite directions.
6. Holding a reversal in a clash never takes a shot off /swings.
7. While an approval is live on a shot, no list asks for a change to that quality of that element,
   and no version after the approved one has carried out a note on it.
8. No version carries out opposing requests on one quality of one element.
9. No new request asks for what a version after the one it's about has already carried out.
10. A write that names one shot never changes where a note stands on another. A version never
    changes the status of a note that it doesn't name, even by recording work on an overruled one.
11. Nobody outside a production's crew sees or changes it, and only its supervisors set it up.
12. A production always has a supervisor, who can take anyone whom /crew lists off the crew, except
    its last supervisor.
13. With a join code set, nobody gets an account without it.

## Other rules
### Accounts and crews
- With a join code set, a sign-up's code is checked before anything else in it. One that can't be
  read as text counts as wrong.
- A production's founder starts with rank 0. A `rank` that's null gets 400.
- Joining a crew takes no consent. Any supervisor can put their production in anyone's list, and
  only a supervisor can take that person off. Neither shows or changes anything in that person's
  other productions.
- Someone who leaves the crew keeps their elements until a supervisor hands those to someone else.
- While someone is off a crew, they can't fetch their notices, and no mail is sent. A repeat of
  their write to that production gets 404, like any outsider's call, though the write stays done.
- When the disk is full, writes get 507, but someone can still be taken off a crew.

### Shots and versions
- Qualities, shots and elements can't be renamed or removed, and a shot stays in its sequence.
- A version is refused whole if it can't carry out one of the notes that it names. If one is an
  approval, it gets `is_approval`, whatever else it names, and even if that approval is closed, or
  is on another shot or on someone else's element.

### Notes and clashes
- A note keeps the rank that its author had when they posted it, even after they leave the crew.
- A note that's done has no more authority. Any reviewer may ask for its opposite.
- An overruled note never comes back to a list, even if what overruled it does not last. Its author
  may post it again.
- Numbers never break a tie between sides.
- Closed notes count toward the 100 on one quality of an element. So one reviewer can use them up
  for good, which also blocks every sequence note on that quality and element.

### Rulings, excuses and withdrawals
- A supervisor may rule on a clash that they're part of.
- With three sides, a supervisor can uphold one that ranks below the two that tied. That ruling only
  stands against its equals, so either loser can post again and win by rank.
- A ruling whose `shot` is null names no shot, so it applies wherever the note is held.
- A ruling that was saved before rulings began to stand upholds nothing, so its loser can start one
  more clash.
- A note on one shot can be excused too. That's how a supervisor closes one whose author has left.
- An author who has become an artist can still withdraw their note, but can't excuse a shot from it.
- Withdrawing a sequence note leaves it overruled wherever it was, so a version can still name it
  there.

### Reversals, brackets and swings
- Of the requests that one version carried out, a note `reverses` the newest.
- A bracket can rest on a request that was overruled, even by its own author, if a version carried
  it out anyway. The bracket doesn't show that.
- If a swing's second reversal was never carried out, an approval that overrules it takes the shot
  off /swings. A swing whose two reversals were carried out stays listed.

### Queries
- A `?shot=` that can't be a shot's name, such as an empty one, gets 400 from /approvals and /notes.
- A write's query is refused before the crew is checked, as a bad body is. A `?` with nothing after
  it isn't a query.
