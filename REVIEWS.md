# Reviews

## 2027-01-09, at 6b55c0d

### Bug: someone who signs up with an email address can't be put on a crew, or taken off one
Sign up as `sue` and as `eve@studio.com`. Both succeed, and both can log in.

| Who | Request | Right answer | What it did |
|-|-|-|-|
| | **In a production that Eve starts, after she makes Sue a supervisor** | | |
| Sue | `DELETE /crew/eve@studio.com` | 204, and Eve is out | 404 `not_found`. `GET /crew` still lists her |
| Sue | `PUT /crew/eve@studio.com` with `{"role":"artist"}` | 200 | 404 `not_found` |
| Eve | `PUT /crew/eve@studio.com` with `{"role":"supervisor","rank":9}` | 200 | 404 `not_found` |
| Sue | `PUT /shots/s10/elements/smoke` with `{"artist":"eve@studio.com"}` | 200 | 400 `not_an_artist` |
| Eve | `GET /lists/eve@studio.com` | 200, an empty list | 404 `not_found` |
| | **In a production that Sue starts** | | |
| Sue | `PUT /crew/eve@studio.com` with `{"role":"artist"}` | 200 | 404 `not_found` |

README.md says that a supervisor sets anyone's role and rank, takes them off the crew, and may give
an element to a supervisor. It puts no limit on an account's name, and an email address is a common
choice. If such names aren't wanted, it's the sign-up that should refuse them.

As it is, a founder with such a name keeps a supervisor's access for good, and can still remove the
other supervisors: Eve's `DELETE /crew/sue` gets 204. Her rank stays at 0. Anyone else with such a
name can never join a crew. `cy@home` fails in the same way, and neither `%40` nor a restart helps.
`@cy`, `a.b`, `a b`, `Zoë` and `李明` can all be added.

### Gaps for the owner to decide
None of these is a bug by the spec, but each was seen and could hurt a user.
- **A bracket can rest on a verdict that its author took back.** Ann asks for darker on version 1,
  and then for lighter. Version 2 names her first note, and Bo asks for lighter. Art's item then
  has a bracket that says version 1 needs to be darker, beside Ann's live note that it needs to be
  lighter. The bracket doesn't show that its note was overruled, and Ann can't withdraw that note
  (409 `closed`). The ticket asks for this, but Art may search between the wrong versions.
- **Work that breaks an approved look can't be recorded** (the open question in NOTES.md). Ann asks
  for darker, and Dee's approval overrules her. A version that names Ann's note gets 409 `not_live`.
  The same version without it gets 201, and /approvals still lists the look, with no warning.
- **One account can stop every production.** With 256 MB, the 2,141st note on a sequence of 500
  shots got 507, and so did a note in another production. Reads and removal from a crew still
  worked. README.md warns of this.

The owner has already decided these, and each behaves as NOTES.md says:
- After Ann posts and withdraws 100 notes on one quality of an element, even a supervisor can't post
  on it, and a sequence note that covers it is refused whole.
- If Dee overrules Ann and then withdraws, neither note is on the list, and Ann gets no second
  notice.
- A sequence note that arrives just after a version gets a bracket that ends at that version.
- A sequence note stays complete when a shot with its element joins the sequence.
- 3,000 wrong join codes were answered in under a second, with no limit.

### What was tried, and found right
All of it was through the built program.
- 3,500 random reviews (157,000 steps), compared at each step with a separate model of README.md's
  rules. They had ties, three sides, rulings, excuses, withdrawals, notes on earlier versions,
  changes of rank, restarts, and 4,200 overruled requests that were then carried out.
- Outsiders and callers without a token, cursors from other people and productions, repeats before
  and after a restart, odd text, numbers and fields, and wrong join codes.
- Versions racing each other and an approval, and a kill during writes, which lost nothing that had
  been acknowledged.
- Data saved by the builds of 69cedc8 and c05f8fb, a data folder behind a link, and a second server
  on the same folder, which is refused. A journal that was cut short is refused after a clean stop.
  After a kill, the store logs the torn end and opens what's left.
- 100 notes on each of 500 shots, 100,000 notes on one shot, an artist with 100,000 elements, and a
  version that names 1,872 overruled requests. That version was the slowest request timed, at 0.2 s.

A full disk wasn't tried.

## 2027-01-09, second review, at f49238b
This looked where the first one didn't. It found no lost data and no wrong list. The bug with email
addresses is still there, and matters more than these three small ones. People are as in TICKET.md's
cases.

### Bug: after the clock is set back, a new notice is listed below older ones
Dee overrules Ann on one shot. The machine's clock is set back an hour, and Dee overrules her on
another. README.md says that `GET /notices` is newest first, so the second shot's notice should come
first. The first shot's did, with or without a restart, while `GET /notes` kept the right order. An
author who reads down to the last notice that they saw never learns of the new one. This was seen in
a scene, with `move_clock(-1h)`.

### Bug: an empty `?shot=` lists every shot
Ann approves a look on s10, and one on s20. `GET /approvals?shot=` should get 400, as NOTES.md says
of a `?shot=` that can't be a shot's name. It got 200 with both looks, and `GET /notes?shot=` got
both notes. So a script whose variable is unset is given other shots' approvals. `?shot=S10` does
get 400.

### Bug: a repeated sign-up doesn't get its first reply
Send `POST /join` twice, with the same body and `Idempotency-Key`. README.md says that a repeated
write isn't done again, and gets the first reply. The second got 409 `taken`, so someone whose reply
was lost is told that their own name is taken. A repeated `/login` made a second token, and a
repeated `/logout` got 401. If that's wanted, README.md should leave these three routes out.

### Gaps for the owner to decide
- **Withdrawing from one shot withdraws from all of them.** Ann sends `{"shot":"s10"}` to `withdraw`
  a sequence note, as she would to `excuse` or `uphold`. She gets 200, and it's withdrawn on s20
  too, for good. Other routes refuse a field that they don't know. Likewise, `uphold?shot=s10`
  ignores the query, and rules on every shot where the note is held.
- **A note on an old version can undo the search for a look.** Version 2 carries out Ann's darker,
  and Bo asks for lighter. Dee, catching up, posts darker on version 1. That overrules Bo, so Art is
  told to go darker again and loses the bracket, though Dee hasn't seen version 2. If version 3 had
  already carried out Bo's note, her note puts the shot on /swings.
- **An approval can land on a version that its author never saw.** If version 2 arrives just before
  Dee's approval of the sequence, she approves version 2, and overrules Bo's note on it. README.md's
  warning about this race names only brackets.
- **A promotion can cost someone their authority.** `PUT /crew/dee` with `{"role":"supervisor"}`
  takes her rank from 9 to the default of 0, and Ann then overrules her.
- **With memory full, some reads fail too.** With 256 MB and 1,333 short sequence notes,
  `GET /notes?shot=s1` got 503. With 128 MB and long notes, so did the first page of Art's list,
  even after a restart, though `?limit=1` worked. README.md only warns that nobody can post.
- **Tokens end without warning, and passwords never change.** A token ends 30 days after its login,
  and 24 more logins ended one too, since an account keeps 20. README.md names only `/logout`. No
  route changes or resets a password, so a sole supervisor who forgets theirs leaves nobody to rule.
- **Names can look alike.** `ѕue`, with a Cyrillic first letter, can sign up beside `sue`.

README.md or NOTES.md already gives these, and each behaves as it says:
- Dee's approval of a sequence goes on overruling everyone below rank 9 after she leaves the crew.
  Sue can't withdraw it, and has to excuse one shot at a time.
- Sue upholds a third side of rank 1, and Ann, who lost, posts again and wins by rank.
- An approval takes a shot off /swings if its second reversal wasn't carried out. It stays live
  through a version that names no note.
- A reviewer can't take themselves off a crew.

### What was tried, and found right
- A full disk, a failing sync and a power cut, in scenes, and writes that really failed, under a
  limit on the size of the built program's files. Nothing that had been acknowledged was lost. A
  retried note was saved once, and logins and removals worked while the reserve could be written.
- A kill and a restart with memory full, and an idempotency key after 23 hours and after 25.
- Every paged list at five page sizes, in 12 random productions whose names are prefixes of each
  other, with elements changing hands. Lists, `keep`, clashes, approvals and notices all matched the
  record. Finishing items or ruling on clashes between pages skipped nothing.
- About 40 odd account names, through sign-up and each crew route, and odd bodies, keys and queries.
- 96 notes that go back and forth, each carried out on 500 shots, and a three-sided clash of 100
  notes on those shots, with the longest names. The slowest request timed alone was that clash's
  ruling, at 0.45 s.
- 200 readers of that record at once, and 110 sequence notes racing for a thread's 100 places.
