# Notes That Pull Both Ways

A visual effects artist may be told by one reviewer to make the smoke darker, and by another to make
it lighter. This HTTP service merges the reviewers' notes into one list for each artist, which never
asks for both. It combines notes that agree, settles opposing ones by the reviewers' ranks, and
sends ties to a supervisor. It also spots notes that undo earlier work, and shows which two versions
the wanted look lies between.

## Running it
With the Stet toolchain installed, build the service and start it:

    stet build
    tmp/main

It listens on `HOST` and `PORT` (127.0.0.1:8080), and keeps its data in the folder `DATA` (data).
Behind a domain name, set `HOSTS` to that name.

**Set `JOIN_CODE` if anyone whom you don't trust can reach the server,** and give the code to your
crews. Without it, any stranger can sign up, fill the server's memory and stop every production.
The code needs at least 16 characters, or the service won't start. Make it random, since wrong
guesses aren't limited. Setting or changing it doesn't affect accounts, logins or tokens.

## A first review
This example needs `python3` and curl 7.82 or later. Start the service as above, with no data yet
and no `JOIN_CODE`, and then run these lines in another shell.

```sh
field() { python3 -c "import json, sys; print(json.load(sys.stdin)['$1'])"; }
sign_up() {
  curl -s 127.0.0.1:8080/join -d "name=$1&password=$1's+long+password" | field token
}
call() {
  curl -s -H "Authorization: Bearer $1" -X "$2" "127.0.0.1:8080$3" ${4:+--json} ${4:+"$4"}; echo
}

# Sue starts a production. Ann and Bo review it as equals, and Art has the smoke in shot s10.
SUE=$(sign_up sue) ANN=$(sign_up ann) BO=$(sign_up bo) ART=$(sign_up art)
P=/productions/$(call $SUE POST /productions '{"title":"Ashfall"}' | field id)
call $SUE PUT $P/crew/ann '{"role":"reviewer","rank":5}'
call $SUE PUT $P/crew/bo '{"role":"reviewer","rank":5}'
call $SUE PUT $P/crew/art '{"role":"artist"}'
call $SUE POST $P/qualities '{"name":"brightness","more":"lighter","less":"darker"}'
call $SUE POST $P/shots '{"name":"s10","sequence":"chase"}'
call $SUE PUT $P/shots/s10/elements/smoke '{"artist":"art"}'

# Ann wants the smoke darker, and Bo wants it lighter. Sue rules for Ann.
SMOKE='"shot":"s10","element":"smoke","quality":"brightness"'
DARKER=$(call $ANN POST $P/notes '{'$SMOKE',"direction":"darker"}' | field id)
call $BO POST $P/notes '{'$SMOKE',"direction":"lighter"}'
call $SUE GET $P/clashes
call $SUE POST $P/notes/$DARKER/uphold '{"reason":"It matches the plate"}'
call $ART GET $P/lists/art

# Art darkens the smoke in version 2, and Bo finds that too dark.
call $ART POST $P/shots/s10/versions '{"done":["'$DARKER'"]}'
call $BO POST $P/notes '{'$SMOKE',"direction":"lighter","text":"Too sooty"}'
call $ART GET $P/lists/art
```

After the ruling, Art's list has one item, `darker`. At the end it has one item, `lighter`, whose
`bracket` says that version 1 needs to be darker and version 2 needs to be lighter. So the wanted
look is between them.

## How notes are settled
A production has *shots*, each of which is in a *sequence*. A shot has *elements*, such as its
smoke, and each element has an artist. A *quality*, such as brightness, has a word for each of its
two directions.

A *note* is about one quality of one element, and there are two kinds. A *request* asks for a change
in one direction. An *approval* says that the look is right. (This page never says "request" for an
HTTP call.) A note is posted on one shot, or on a sequence. A sequence note covers the shots that
have its element at that moment, and no shot that's added later. It's settled on each shot
separately, where it has one of these statuses:

| Status | Meaning |
|-|-|
| `live` | It stands. A live request is on its artist's list. |
| `held` | It's in a clash, which keeps it off the list. |
| `done` | A version has carried it out. |
| `overruled` | It has lost to an opposing note. It stays on record, and its author gets a notice. |
| `withdrawn` | Its author has taken it back. |
| `excused` | Its author or a supervisor has let this shot off it. |

A note is *open* while it's live or held. A request `is_complete` once each shot that it covers is
done or excused.

### Opposing notes
Requests in the same direction agree, and become one item on the artist's list. Approvals agree with
each other and oppose both directions, so there can be three *sides*. When a new note opposes open
ones, these steps apply in order:

1. Its author's own opposing notes are overruled, since they've changed their mind.
2. If one side alone has the highest rank, it overrules the others.
3. Otherwise there's a *clash*, and every open note is held for a supervisor.

The supervisor's *ruling* upholds every note that was held on one side, and overrules the rest. It
then stands on the shots that it settled. If a new note would start a clash with a live, upheld note
of its own rank, the latest such ruling overrules it at once. Different ranks settle things as
usual. A ruling has no force once the notes that it upheld are closed, so a supervisor can undo one
by excusing them.

### Versions, brackets and swings
An artist adds a shot's next *version*, and names the requests that it carries out. A new request
`reverses` the last one that was carried out, if that went the other way.

A request has a *bracket* if an opposing one was carried out in the version that it's about, or in
an earlier one. The bracket shows the two versions that they're about, and the wanted look is
between those. If several opposing requests fit, it takes the one about the latest version. An item
or a swing shows one of its notes' brackets: the latest version's, or the newest note's on a tie.

A quality *swings* from its second reversal, as in darker, lighter, darker. A swing's `reversals`,
`course` and `bracket` come from the requests that are done or live. In a clash, the held requests
that go against the last one carried out count too. The others don't, and if nothing was carried
out, none do. The `course` is in the order of posting, and a swing `is_open` while a request is
open.

### Approvals
An approval is never carried out, so its `direction` and `is_complete` are null, and a version that
names one gets 409 `is_approval`. New versions don't end it. **The service can't see a change that
an artist makes without a note,** so an approval stays live even if such a version changes the look.

### When notes and versions cross
**A note that names no version is about the latest when it arrives,** and a sequence note never
names one. So if a version lands while a reviewer is writing, their bracket or their approval can be
of a version that they never saw.

A note on one shot may name an earlier version. It gets 409 `changed_since`, and isn't saved, if a
later version has overtaken it on that quality of the element. A request is overtaken by work in the
same direction, and an approval by work in either. Look at the later version, and post again if the
note still applies.

An artist may already be working on a request when it's overruled, so a version can still name it.
The request becomes `done` and counts like any other work, but still shows what overruled it. Its
author keeps their notice, nobody gets a new one, and no other note changes its status. The version
gets 409 `not_live` instead, and saves nothing, if on that quality of the shot's element:
- an opposing request that was posted before the overruled one is still open;
- the same version names an opposing request;
- an opposing request was carried out by a version after the one that the overruled one is about; or
- an approval is open, since an approved look has to stay.

Naming a request that's held, withdrawn, excused or already done gets `not_live` too.

## The API
`POST /join` and `POST /login` take a `name` and a `password`, and return a bearer `token`, which
`POST /logout` ends. If `JOIN_CODE` is set, `POST /join` also takes that as `code`, in its form or
its JSON. A missing or wrong one gets 403 `bad_code`.

`POST /productions` takes a `title`, and makes you its supervisor. `GET /productions` lists yours.
The other routes are under `/productions/ID`:

| Route | Who | What it does |
|-|-|-|
| `PUT /crew/NAME` | supervisor | Sets a `role` (`supervisor`, `reviewer` or `artist`) and a `rank` from 0 to 100. The higher rank wins. Without a `rank`, someone who's on the crew keeps theirs, and someone who's new or coming back gets 0 |
| `DELETE /crew/NAME` | supervisor | Takes someone off the crew |
| `POST /qualities` | supervisor | Adds a quality's `name`, and the words for `more` and `less` of it |
| `POST /shots` | supervisor | Adds a shot's `name` to a `sequence`, at a `version` that's 1 by default |
| `PUT /shots/SHOT/elements/ELEMENT` | supervisor | Adds or reassigns an element. Its `artist` may be a supervisor |
| `GET /crew`, `/qualities`, `/shots` | crew | Lists those |
| `POST /notes` | reviewer, supervisor | Posts a request. It takes a `shot` or a `sequence`, an `element`, a `quality`, a `direction`, an optional `text`, and for a shot an optional `version` |
| `POST /approvals` | reviewer, supervisor | Posts an approval. It takes the same, without a `direction` |
| `GET /notes`, `/notes?shot=SHOT`, `/notes/ID` | crew | Shows the record, newest first. On each shot, a note has its `status`, and any `reverses` and `bracket` |
| `POST /notes/ID/uphold` | supervisor | Rules for this note's side, with a `reason`, on one `shot` or else wherever it's held |
| `POST /notes/ID/excuse` | author, supervisor | Lets a `shot` off the note, with a `reason` |
| `POST /notes/ID/withdraw` | author | Takes the note back wherever it's open. Any body but an empty one or `{}` gets 400 |
| `POST /shots/SHOT/versions` | the shot's artists | Adds the next version. `done` lists the ids of the requests that it carries out, in any order |
| `GET /lists/NAME` | crew | Shows an artist's list, with one item for each quality of each element. An item's `keep` names that element's qualities that have a live approval on its shot |
| `GET /clashes` | crew | Lists the clashes, each with the `sides` that are held, in the order more, less, approvals |
| `GET /approvals`, `/approvals?shot=SHOT` | crew | Lists each quality of an element that has live approvals, with those `notes`, and the latest `version` that they name |
| `GET /swings` | crew | Lists the swings. A swing's `approved` is the `version` that /approvals gives for it, or else null |
| `GET /notices` | crew | Lists your own notes that were overruled, or that someone else excused, newest first |

A long list is sent as `items` and `next`. Pass `next` back as `?from=`, and set the page's size
with `?limit=`, up to 200. A refusal has an `error` code and a `message`.

A write to `/productions`, or to a route under it, gets 400 if it has a query. One that repeats an
`Idempotency-Key` header within a day isn't done again, and gets the first reply. If that was over
1 MB, it gets 409 `already_done`.

## Limits
The names of sequences, shots, elements, qualities and directions are 1 to 64 lower-case letters,
digits, hyphens or underscores. A title has up to 200 characters, a note 2,000 and a reason 500. An
account can start 100 productions. Each can have 1,000 people, 200 qualities, 10,000 shots, 500
shots in a sequence, 50 elements in a shot and 100,000 notes. Those can be about 200,000 different
qualities of elements of shots, with 100 notes on any one. Versions go up to 99,999.

- One account can fill the memory. About 1,000 notes on a sequence of 500 shots fill 256 MB, and
  then nobody can post, and nothing can be removed. Large reads can then get 503, including an
  artist's list, though a smaller `?limit=` may still work.
- A new account's name gets 400 `bad_name` if it has an `@`, since the service can't tell whose an
  email address is. An older account with such a name still logs in, and is found by it wherever it
  is or was on the crew. One that's named by an address can't be added to any other crew.
- Different names can look alike, such as `sue` and `ѕue`, whose first letter is Cyrillic.
- Sign-up, login and logout don't honor an `Idempotency-Key`. A repeated sign-up gets 409 `taken`, a
  repeated login makes a second token, and a repeated logout gets 401.
- A token ends at its logout, or 30 days after its login. An account keeps 20, so one more login
  ends the one that was used least recently.
- A password can't be changed or reset.
- Notices are in the order of the machine's clock. If that's set back, a new notice can be listed
  below older ones.

## What's proved, and what's only tested
`stet prove --thorough` checks the proofs, and `stet test --thorough --scripts` runs the tests. The
table has the rules that must always hold, by their numbers in NOTES.md. Each name in its last
column is a .tests file in src/.

| Rule | Proved? | What is only tested | Tests |
|-|-|-|-|
| 1. No opposing notes on a list | Yes, of each item | That a list has each of its artist's items once | lists, paging |
| 2. A note is only overruled fairly | Yes, of every route | That /clashes shows each clash, and that a ruling goes to the side that was named | authority, rulings |
| 3. An overruled note stays, and its author is told | Yes, of every route | That /notes and /notices show what was saved | authority, notices |
| 4. When a sequence note is complete | Yes, of `is_complete` | Which shots the reply lists | sequences, excuses |
| 5. A bracket's ends are opposite | Yes, of each bracket | Its JSON | brackets |
| 6. A clash hides no swing | In part: holding a live reversal leaves the same notes counting | Counting the reversals, and so the rule itself | swings, swing_report, histories |
| 7. An approved look stays | Yes, of the stored notes and each item | An item's `keep` | approvals, histories |
| 8. No version does opposing requests | Yes, of the stored notes | The refusal's code | overruled_work, histories |
| 9. No request for work that's done | Yes, of every route | The refusal's code, and that other late notes are accepted | late_notes |
| 10. A write changes only what it names | Yes, of each change for one shot | That a route passes on the shot that was named, and refuses one that it wouldn't read | one_shot, stray_input, versions |
| 11. Outsiders are kept out | In part: yes for changes, of every route. For reads, only that an outsider is refused as if there were no such production, and that one note's reply doesn't depend on the notes of productions that its reader is outside | That no other reply tells an outsider anything | outsiders, repeats |
| 12. Anyone but the last supervisor can be removed | No | All of it | crew, accounts |
| 13. No account without the join code | In part: no account is made until a check of the code's hash has passed | That the check compares `JOIN_CODE` with the `code` that was sent, and that no reply or log shows either | join_code |

What's proved of every route is also checked at every change. Those proofs say what a change can't
do. That a valid call is accepted, and saved as it was sent, is only tested. All of the proofs take
the store's word that rows read back as they were saved, and say nothing of a call that panics.

These are also proved of every route:
- Notes, their outcomes, notices and a quality's words are never removed or rewritten, except that
  an overruled note can become done.
- Only a reviewer or a supervisor posts a note, in their own name and with the rank they have then.
- A note is about a version that exists, and versions only count up. A sequence note covers just the
  shots of its sequence that have its element, each at its latest version.
- Only its element's artist marks a note done, in the shot's next version.
- Only a supervisor's ruling upholds a note, and only one that's held.
- Only its author withdraws a note. Only a supervisor, or its author while they're still a reviewer,
  excuses a shot from it.

These are also proved of the notes on one quality of one element of a shot:
- A clash is only left standing if two of its sides share the highest rank. A ruling for one side
  upholds all of that side's open notes, and overrules all of the others'.
- A version can carry out just the requests that this page says it can, taken one note at a time.
- They make an entry for /approvals exactly when some approvals are live, with just those and the
  latest version that they name. A swing is open exactly when it has open requests.
- A request, an item and a swing each show just the bracket that this page says they do.
- The note that's found for `reverses` went the other way, and no note was carried out after it.
  Saving it is only tested.

Everything else is only tested, including the limits, repeats of a write and recovery from crashes.
src/model.tests compares whole replies with a plain model's through generated reviews, and other
tests race callers against each other. The scripts in test/ run the largest inputs through the built
program. The quotas that are too large to fill over HTTP are tested on stored rows.
