# Notes

## Open questions about the spec
None.

## Rules that must always hold
1. My list never holds opposing live notes about the same quality of one element.
2. My note is only overruled by a higher rank, a supervisor's ruling or my own change of mind. A
   clash between equals goes to a supervisor, unless a ruling already stands on it.
3. An overruled note stays on record, and its author is told.
4. A sequence note is complete only when each shot it covers is done or excused.
5. The two versions that I'm shown as a bracket really were judged to be off in opposite directions.
6. Nobody outside a production's crew sees or changes it, and only its supervisors set it up.
7. With a join code set, nobody gets an account without it.
8. While a note that a ruling upheld is live, nobody else can take it off the list by posting at
   that note's rank.
9. Holding a reversal in a clash never takes a shot off /swings.
10. While an approval is live on a shot, no list asks for a change to that quality of that element,
    and no version after the approved one has carried out a note on it.
11. Recording work on an overruled request never changes the status of a note that the version
    doesn't name.
12. No version carries out opposing requests on one quality of one element.
13. A supervisor can take anyone whom /crew lists off the crew, except its last supervisor.
14. A write that names one shot never changes where a note stands on another.
15. No new request asks for what a version after the one it's about has already carried out.

## Other rules
The owner has decided these:
- Joining a crew takes no consent. Any supervisor can put their production in anyone's list, and
  only a supervisor can take that person off.
- Closed notes count toward the 100 on one quality of an element. So one reviewer can use them up
  for good, which also blocks every sequence note on that quality and element.
- A note that names no version is about the latest when it arrives. A sequence note can't name one.
- "One element" is one shot's. A list may ask for darker smoke in one shot and lighter in another.
- A sequence note covers the sequence's shots that have its element when it's posted, and no shot
  that's added later.
- An overruled shot doesn't count as excused. The sequence note stays incomplete until its author
  or a supervisor excuses that shot.
- A change to the order of authority doesn't reach back. A note keeps the rank that its author had
  when they posted it, even after they leave the crew.
- An author is told by a notice that they fetch from the service. It sends no mail, so an author
  who has left the crew only sees their notices if they come back.
- Only a request that a version has carried out can be reversed. A note against one that's still
  open is a clash or an overruling, and neither gives a bracket.
- A shot keeps swinging from the second reversal of one quality of one element, as in darker,
  lighter, darker.
- Wrong guesses at the join code aren't limited.
- An approval is a note, so what's said here of notes goes for it too. But it's never done, and is
  neither complete nor incomplete.
- With three sides, a supervisor can uphold one that ranks below the two that tied. That ruling only
  stands against its equals, so either loser can post again and win by rank.
- If a swing's second reversal was never carried out, an approval that overrules it takes the shot
  off /swings. A swing whose two reversals were carried out stays listed.
- Work on an overruled request gets 409 `not_live` while an approval of that look is live or held.
  It goes unrecorded unless the approval is first withdrawn, excused or overruled.
- A bracket can rest on a request that its author took back by changing their mind, if a version
  carried it out anyway. The bracket doesn't show that.
- The limits that README.md gives stay: one account can fill the memory, large reads can then fail,
  sign-up, login and logout ignore idempotency keys, tokens end, passwords never change, notices
  follow the machine's clock, an approval can land on an unseen version, and names can look alike.

These fill the gaps that remain:
- With a join code set, a sign-up's code is checked before anything else in it. One that can't be
  read as text counts as wrong.
- Adding someone to a crew, or taking them off it, shows and changes nothing in their other
  productions.
- A production always has at least one supervisor. Its founder is the first, with rank 0.
- When the disk is full, writes get 507, but someone can still be taken off a crew.
- Qualities, shots and elements can't be renamed or removed, and a shot stays in its sequence.
- Someone who leaves the crew keeps their elements until a supervisor hands those to someone else.
- A clash holds every open note on all of its sides, whatever its rank. Numbers never break a tie.
- An overruled note never comes back to a list, even if what overruled it does not last. Its author
  may post it again.
- Withdrawing a sequence note leaves it overruled wherever it was, so a version can still name it
  there.
- A ruling that was saved before rulings began to stand upholds nothing, so its loser can start one
  more clash.
- A supervisor may rule on a clash that they're part of.
- A ruling whose `shot` is null names no shot, so it applies wherever the note is held.
- A `rank` that's null gets 400.
- A version closes only the notes that it names. If it can't carry one out, it's refused whole.
- A version that names an approval gets `is_approval`, whatever else it names, and even if that
  approval is closed, or is on another shot or on someone else's element.
- A `?shot=` that can't be a shot's name, such as an empty one, gets 400 from /approvals and /notes.
- A write's query is refused before the crew is checked, as a bad body is. A `?` with nothing after
  it isn't a query.
- A note that's done has no more authority. Any reviewer may ask for its opposite.
- A note on one shot can be excused too. That's how a supervisor closes one whose author has left.
- An author who has become an artist can still withdraw their note, but can't excuse a shot from it.
- While someone is off a crew, a repeat of their write to that production gets 404, like any
  outsider's request, though the write stays done.
- A note `reverses` the one that was carried out last, or the newest of those that one version did.
