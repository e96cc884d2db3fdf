# Notes That Pull Both Ways

An HTTP service that merges several reviewers' notes into each effects artist's list. It combines
notes that agree, settles opposing ones by the production's order of authority, and sends ties to a
supervisor. It also spots notes that undo earlier work, and shows which two versions bracket the
wanted look. A reviewer can approve a look, so that it stays.

## Running it
    stet build
    tmp/main

It listens on `HOST` and `PORT` (127.0.0.1:8080), and keeps its data in the folder `DATA` (data).
Behind a domain name, set `HOSTS` to that name.

**Set `JOIN_CODE` if anyone whom you don't trust can reach the server,** and give the code to your
crews. Without it, any stranger can sign up, fill the server's memory and stop every production.
Someone who has an account can still do that: about 1,000 notes on a sequence of 500 shots fill
256 MB, and then nobody can post, and nothing can be removed. The code needs at least 16 characters,
or the service won't start. Make it random, since wrong guesses aren't limited. Setting or changing
it doesn't affect accounts, logins or tokens.

This shell session has Ann ask for darker smoke, and then Bo for lighter once that's done. Ann
also approves the smoke's size:

```sh
field() { python3 -c "import json, sys; print(json.load(sys.stdin)['$1'])"; }
sign_up() {
  curl -s 127.0.0.1:8080/join -d "name=$1&password=$1's+long+password" | field token
}
call() {
  curl -s -H "Authorization: Bearer $1" -X "$2" "127.0.0.1:8080$3" ${4:+--json "$4"}; echo
}

SUE=$(sign_up sue) ANN=$(sign_up ann) BO=$(sign_up bo) ART=$(sign_up art)
P=/productions/$(call $SUE POST /productions '{"title":"Ashfall"}' | field id)
call $SUE PUT $P/crew/ann '{"role":"reviewer","rank":5}'
call $SUE PUT $P/crew/bo '{"role":"reviewer","rank":5}'
call $SUE PUT $P/crew/art '{"role":"artist"}'
call $SUE POST $P/qualities '{"name":"brightness","more":"lighter","less":"darker"}'
call $SUE POST $P/qualities '{"name":"size","more":"bigger","less":"smaller"}'
call $SUE POST $P/shots '{"name":"s10","sequence":"chase"}'
call $SUE PUT $P/shots/s10/elements/smoke '{"artist":"art"}'

SMOKE='"element":"smoke","quality":"brightness"'
NOTE=$(call $ANN POST $P/notes '{"sequence":"chase",'$SMOKE',"direction":"darker"}' | field id)
call $ART POST $P/shots/s10/versions '{"done":["'$NOTE'"]}'
call $BO POST $P/notes '{"shot":"s10",'$SMOKE',"direction":"lighter","text":"Too sooty"}'
call $ANN POST $P/approvals '{"shot":"s10","element":"smoke","quality":"size"}'
call $ART GET $P/lists/art
```

Art's list then has one item, `lighter`. Its `bracket` says that version 1 needs to be darker and
version 2 needs to be lighter, so the wanted look is between them. Its `keep` is `["size"]`.

## The API
`POST /join` and `POST /login` take a `name` and a `password`, and return a bearer `token`, which
`POST /logout` ends. If `JOIN_CODE` is set, `POST /join` also takes that as `code`, in its form or
its JSON. A missing or wrong one gets 403 `bad_code`. After that, a name with an `@` gets 400
`bad_name`, since the service can't tell whose an email address is. An account that already has such
a name still logs in, and is found by it wherever it is or was on the crew. One that's named by an
address can't be added to any other crew.

`POST /productions` takes a `title`, and makes you its supervisor. `GET /productions` lists yours.
The other routes are under `/productions/ID`:

| Route | Who | What it does |
|-|-|-|
| `PUT /crew/NAME` | supervisor | Sets a `role` (`supervisor`, `reviewer` or `artist`) and a `rank` from 0 to 100. The higher rank wins. Without a `rank`, someone who's on the crew keeps theirs, and someone who's new or coming back gets 0 |
| `DELETE /crew/NAME` | supervisor | Takes someone off the crew |
| `POST /qualities` | supervisor | Adds a quality's `name`, and the words for `more` and `less` of it |
| `POST /shots` | supervisor | Adds a shot's `name` to a `sequence`, at a `version` that's 1 by default |
| `PUT /shots/SHOT/elements/ELEMENT` | supervisor | Adds or reassigns an element. Its `artist` may be a supervisor |
| `GET /crew`, `/qualities`, `/shots` | crew | Lists those |
| `POST /notes` | reviewer, supervisor | Takes a `shot` or a `sequence`, an `element`, a `quality`, a `direction` and an optional `text`. A shot's `version` is its latest unless you give one |
| `POST /approvals` | reviewer, supervisor | Takes the same, without a `direction`, and says that the quality is right in that version |
| `GET /notes`, `/notes?shot=SHOT`, `/notes/ID` | crew | The record, newest first |
| `POST /notes/ID/uphold` | supervisor | Rules for this note's side, with a `reason`, on one `shot` or else wherever it's held |
| `POST /notes/ID/excuse` | author, supervisor | Lets a `shot` off the note, with a `reason` |
| `POST /notes/ID/withdraw` | author | Takes the note back wherever it's live or held. Any body but an empty one or `{}` gets 400 |
| `POST /shots/SHOT/versions` | the shot's artists | Adds the next version. `done` lists the ids of the live or overruled requests that it carries out |
| `GET /lists/NAME` | crew | An artist's list, with one item for each quality of each element. An item's `keep` names that element's qualities that have a live approval on its shot |
| `GET /clashes` | crew | What's waiting for a supervisor, with the `sides` that are held, in the order more, less, approvals |
| `GET /approvals`, `/approvals?shot=SHOT` | crew | Each quality of an element that has live approvals, with those `notes`, and the latest `version` that they name |
| `GET /swings` | crew | What has reversed twice or more |
| `GET /notices` | crew | Your own notes that were overruled, or that someone else excused, newest first |

On each of its shots, a note is `live`, `held` in a clash, `done`, `overruled`, `withdrawn` or
`excused`. It also shows the note that it `reverses` there and its `bracket`, if it has them.

A request gets 409 `changed_since`, and saves nothing, if a version after the one that it names has
carried out a request in the same direction, on that quality of the shot's element. That includes
work on an overruled request. Look at the later version, and post again if it still needs the
change.

A version can name a request that's overruled on its shot, whatever the cause, so that work which
was already under way goes on record. The request becomes `done` there, and still shows its
`overruled` details. Its author keeps their notice, nobody gets a new one, and no other note changes
its status. It then counts like any other work in `is_complete`, brackets, swings and the `reverses`
of notes posted afterward. The version gets 409 `not_live`, and saves nothing, if on that quality of
the shot's element:
- an opposing request that was posted before the overruled one is still live or held;
- an opposing request is in the same `done`, in either order;
- an opposing request was carried out by a version after the one that the overruled one is about; or
- an approval is live or held, since an approved look has to stay.

Naming a request that's held, withdrawn, excused or already done gets `not_live` too.

An approval is a note whose `direction` and `is_complete` are null. It opposes both directions and
agrees with other approvals, so there can be three sides. If one side alone has the highest rank, it
overrules the others, and otherwise every open note is held. New versions don't end an approval. A
version whose `done` names one gets 409 `is_approval`. An earlier version can be approved, unless a
later one has carried out a note on that quality of that element, which gets 409 `changed_since`.

**The service can't see a change that an artist makes without a note.** An approval stays live
through such a version, even if the look has changed.

A ruling upholds every note that was held on the winning side, on the shots that it settled. If a
new note would start a clash with a live, upheld note of its own rank, the latest such ruling
overrules it at once on that shot. It's still recorded, and its author is told. An author's change
of mind is applied first, and different ranks settle things as usual. A ruling has no force once the
notes that it upheld are closed, so a supervisor can undo one by excusing them.

A swing's `reversals`, `course` and `bracket` come from the requests that are done or live, and
never from an approval. In a clash, the held requests that go against the last one carried out count
as if they were live, though they stay off the artist's list. The others don't count, and if nothing
was carried out, none do. A swing `is_open` while a request is live or held. Its `approved` is the
`version` that /approvals gives for it, or else null. Its `course` is in the order of posting.

**A note that names no version is taken to be about the latest when it arrives,** and a sequence
note never names one. If a version lands while a reviewer is writing, a bracket can then show one
that they never saw. An approval that names no version may likewise land on one that its author
never saw.

A long list is sent as `items` and `next`. Pass `next` back as `?from=`, and set the page's size
with `?limit=`, up to 200. A refusal has an `error` code and a `message`.

A write to `/productions`, or to a route under it, gets 400 if it has a query. One that repeats an
`Idempotency-Key` header within a day isn't done again, and gets the first reply. If that was over
1 MB, it gets 409 `already_done`.

The names of sequences, shots, elements, qualities and directions are 1 to 64 lower-case letters,
digits, hyphens or underscores. A title has up to 200 characters, a note 2,000 and a reason 500. An
account can start 100 productions. Each can have 1,000 people, 200 qualities, 10,000 shots, 500
shots in a sequence, 50 elements in a shot and 100,000 notes. Those can be about 200,000 different
qualities of elements of shots, with 100 notes on any one. Versions go up to 99,999.

## Known limits
- Sign-up, login and logout don't honor an `Idempotency-Key`. A repeated sign-up gets 409 `taken`, a
  repeated login makes a second token, and a repeated logout gets 401.
- A token ends at its logout, or 30 days after its login. An account keeps 20, so one more login
  ends the one that was used least recently.
- A password can't be changed or reset.
- Notices are in the order of the machine's clock. If that's set back, a new notice can be listed
  below older ones.
- With memory full, large reads can get 503, including an artist's list. A smaller `?limit=` may
  still work.
- Different names can look alike, such as `sue` and `ѕue`, whose first letter is Cyrillic.

## What's proved, and what's tested
NOTES.md has the rules, and the decisions that were made where the spec is silent. Below, a note is
*open* if it's live or held.

Proved of every route, and also checked at every change:
- A note is saved in its author's name, with the rank that they have then, and only if they're a
  reviewer or a supervisor. That's the rank and the direction that count on each of its shots.
- Only three things overrule a note: an opposing note of higher rank that's new or open, a new
  opposing note from its own author, or a supervisor's ruling on a clash, saved in their name.
- A ruling only overrules a later note if it upheld an opposing one of that rank, which is still
  open.
- Only a supervisor's ruling upholds a note, and only one that's held. It then stays upheld, and
  while it's live, nobody else takes it off the list by posting at its rank.
- Notes, their outcomes, notices and a quality's words are never removed or rewritten. The one
  exception is that an overruled note can become done, and it then keeps what overruled it.
- When a note is overruled, a notice for its author is saved in the same change.
- When a sequence note is posted, it covers just the shots of its sequence that have its element,
  each at its latest version. It doesn't cover a shot that's added later.
- No note is about a version that doesn't exist yet, and versions only count up.
- No request is saved if a version after the one that it's about has already carried out one in the
  same direction, on that quality of the shot's element.
- A note is only done on a shot if it was live or overruled there, and its element's artist added
  the next version. If it was overruled, no opposing note from before it was open, and no opposing
  note had been carried out since the version that it's about.
- Only its author withdraws a note. Only a supervisor, or its author while they're still a reviewer,
  excuses a shot from it.
- Nobody outside the crew changes a production. Only a supervisor changes its crew, its qualities, a
  shot's sequence or who has its elements.

Those proofs say what a change can't do. That a valid request is accepted, and saved as it was sent,
is only tested. So it isn't proved that a supervisor can always take someone off the crew, or that a
version marks every note that it names as done.

Proved of adding a version: each note that it doesn't name keeps its status, on every shot.

Proved of a note, an approval, a ruling, an excuse or a version that's for one shot: every note on
the other shots stays as it was.

Proved of the notes on one quality of one element of a shot:
- No version has carried out two of them that oppose each other.
- A version can carry out a live request, unless it also carries out the opposite. It can carry out
  an overruled one, except in the four cases that get `not_live` under "The API". It can carry out
  nothing else. That's proved of one note at a time.
- They make an item for the artist's list exactly when some requests are open and no open note
  opposes them. It has just the open notes, and its direction is the word for what each one asks.
- While an approval is live, they make no item, and none of them was carried out by a version after
  the approved one. An approval is never in an item, and is never carried out.
- They make an entry for /approvals exactly when some approvals are live. It has just those, and the
  latest version that they name. A swing shows that version too, and is then closed.
- A clash is only left standing if two of its sides share the highest rank.
- A ruling for one side upholds all of that side's open notes, and overrules all of the others'.
- A request has a bracket exactly when an opposing request was carried out in the version that it's
  about, or in an earlier one. The bracket shows the versions that those two are about, and the word
  for what each asked. If several opposing requests fit, it takes the one about the latest version.
  That request may have been overruled before it was carried out, even by its own author.
- If any of its notes has a bracket, an item or a swing shows one. It's from the note about the
  latest version, or the newest note on a tie.
- The note that a new request `reverses` pulled the other way, and no note was carried out after it.
  An approval reverses none. Finding that note is proved, and saving it is only tested.
- A swing is open exactly when it has requests that are live or held.
- The notes that count on a swing are just the requests that are done, live, or held against the
  last one carried out. If a new note puts a live reversal in a clash, and overrules nothing, the
  same notes still count.

Proved of other replies:
- A request is shown as complete exactly when each shot that it covers is done or excused. An
  approval is shown as neither complete nor incomplete.
- The check that admits someone to a production refuses an outsider just as if it didn't exist. One
  note's reply doesn't depend on the notes of a production that its reader is outside.

Proved of signing up: no account is made until the join code has been checked. If a code is set, the
check passes just one with the same SHA-256 hash. That it compares `JOIN_CODE` with the request's
`code`, and that no reply or log shows either, is only tested.

These proofs stop at the functions that make an item, a bracket or a note's `is_complete`. They take
the store's word that rows read back as they were saved, and say nothing of a request that panics.

Only tested:
- That each item, clash, swing, approval and notice is shown to the right people, once.
- An item's `keep`, the rest of each reply, and its JSON. That includes which shots a note's reply
  lists, and telling an overruled note from a withdrawn one.
- That a ruling goes to the side that was named, and that the ruling which is cited is the latest.
- That a clash holds its lower-ranked notes too.
- Which refusals are `changed_since` and `is_approval`, and that other notes on earlier versions are
  accepted.
- That the order of `done` doesn't matter, and that a version gives nobody a notice.
- Counting reversals, and so that a clash never takes a shot off /swings.
- That no other reply tells an outsider anything, even if they repeat a write to a production that
  they've left.
- That a supervisor can take anyone but the last supervisor off the crew, whatever their name.
- That a write acts on the shot that its request names, and refuses one that it wouldn't read, in a
  query or in the body of a withdrawal.
- The quotas, and recovery from crashes.

The tests compare whole replies with a plain model's, while the crew, its ranks and its artists
change. They search long histories of one thread for a ruling that doesn't stand, a clash that hides
a reversal, work on an approved look, or a course that turns where the work didn't. They also race
callers, compare what an outsider is sent with and without a production's notes, and run 100 notes
on a sequence of 500 shots through the built program, with a request or an approval as the last. The
quotas on crew, qualities, a production's shots and notes, and different things noted are tested on
stored rows, without HTTP. A script checks that a short list stays quick among 50,000 of someone
else's items. Another adds a version that names as many overruled requests as a body can hold.
