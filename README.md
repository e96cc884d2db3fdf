# Notes That Pull Both Ways

An HTTP service that merges several reviewers' notes into each effects artist's list. It combines
notes that agree, settles opposing ones by the production's order of authority, and sends ties to a
supervisor. It also spots notes that undo earlier work, and shows which two versions bracket the
wanted look.

## Running it
    stet build
    tmp/main

It listens on `HOST` and `PORT` (127.0.0.1:8080), and keeps its data in the folder `DATA` (data).
Behind a domain name, set `HOSTS` to that name.

This shell session has Ann ask for darker smoke, and then Bo for lighter once that's done:

```sh
field() { python3 -c "import json, sys; print(json.load(sys.stdin)['$1'])"; }
sign_up() {
  curl -s 127.0.0.1:8080/join -d "name=$1&password=$1's+long+password" | field token
}
call() {
  curl -s -H "Authorization: Bearer $1" -X "$2" "127.0.0.1:8080$3" ${4:+--json "$4"}; echo
}

SUE=$(sign_up sue) ANN=$(sign_up ann) BO=$(sign_up bo) ART=$(sign_up art)
P=/productions/$(call $SUE POST /productions '{"title":"Ashfall"}' | field id)
call $SUE PUT $P/crew/ann '{"role":"reviewer","rank":5}'
call $SUE PUT $P/crew/bo '{"role":"reviewer","rank":5}'
call $SUE PUT $P/crew/art '{"role":"artist"}'
call $SUE POST $P/qualities '{"name":"brightness","more":"lighter","less":"darker"}'
call $SUE POST $P/shots '{"name":"s10","sequence":"chase"}'
call $SUE PUT $P/shots/s10/elements/smoke '{"artist":"art"}'

SMOKE='"element":"smoke","quality":"brightness"'
NOTE=$(call $ANN POST $P/notes '{"sequence":"chase",'$SMOKE',"direction":"darker"}' | field id)
call $ART POST $P/shots/s10/versions '{"done":["'$NOTE'"]}'
call $BO POST $P/notes '{"shot":"s10",'$SMOKE',"direction":"lighter","text":"Too sooty"}'
call $ART GET $P/lists/art
```

Art's list then has one item, `lighter`. Its `bracket` says that version 1 needs to be darker and
version 2 needs to be lighter, so the wanted look is between them.

## The API
`POST /join` and `POST /login` take a `name` and a `password`, and return a bearer `token`, which
`POST /logout` ends. `POST /productions` takes a `title`, and makes you its supervisor.
`GET /productions` lists yours. The other routes are under `/productions/ID`:

| Route | Who | What it does |
|-|-|-|
| `PUT /crew/NAME` | supervisor | Sets a `role` (`supervisor`, `reviewer` or `artist`) and a `rank` from 0, the default, to 100. The higher rank wins |
| `DELETE /crew/NAME` | supervisor | Takes someone off the crew |
| `POST /qualities` | supervisor | Adds a quality's `name`, and the words for `more` and `less` of it |
| `POST /shots` | supervisor | Adds a shot's `name` to a `sequence`, at a `version` that's 1 by default |
| `PUT /shots/SHOT/elements/ELEMENT` | supervisor | Adds or reassigns an element. Its `artist` may be a supervisor |
| `GET /crew`, `/qualities`, `/shots` | crew | Lists those |
| `POST /notes` | reviewer, supervisor | Takes a `shot` or a `sequence`, an `element`, a `quality`, a `direction` and an optional `text`. A shot's `version` is its latest unless you give one |
| `GET /notes`, `/notes?shot=SHOT`, `/notes/ID` | crew | The record, newest first |
| `POST /notes/ID/uphold` | supervisor | Rules for this note's side, with a `reason`, on one `shot` or else wherever it's held |
| `POST /notes/ID/excuse` | author, supervisor | Lets a `shot` off the note, with a `reason` |
| `POST /notes/ID/withdraw` | author | Takes the note back wherever it's live or held |
| `POST /shots/SHOT/versions` | the shot's artists | Adds the next version. `done` lists the ids of the notes that it carries out |
| `GET /lists/NAME` | crew | An artist's list, with one item for each quality of each element |
| `GET /clashes` | crew | What's waiting for a supervisor |
| `GET /swings` | crew | What has reversed twice or more |
| `GET /notices` | crew | Your own notes that were overruled, or that someone else excused, newest first |

On each of its shots, a note is `live`, `held` in a clash, `done`, `overruled`, `withdrawn` or
`excused`. It also shows the note that it `reverses` there and its `bracket`, if it has them.

A long list is sent as `items` and `next`. Pass `next` back as `?from=`, and set the page's size
with `?limit=`, up to 200. A refusal has an `error` code and a `message`. A write that repeats an
`Idempotency-Key` header gets the first reply.

The names of sequences, shots, elements, qualities and directions are 1 to 64 lower-case letters,
digits, hyphens or underscores. A title has up to 200 characters, a note 2,000 and a reason 500. An
account can start 100 productions. Each can have 1,000 people, 200 qualities, 10,000 shots, 500
shots in a sequence, 50 elements in a shot and 100,000 notes. Those can be about 200,000 different
qualities of elements of shots, with 100 notes on any one. Versions go up to 99,999.

## What's proved, and what's tested
NOTES.md has the rules, and the decisions that were made where the spec is silent.

Proved:
- The notes that are merged into an item of a list all pull the same way. An open note only stops
  being live because another open note opposes it.
- A note is only overruled by an opposing note of higher rank, an opposing note from its own author,
  or a ruling on a clash. No clash is left standing that rank can settle.
- No route removes or rewrites a note, or an outcome that it has had. None overrules a note without
  saving a notice for its author in the same change.
- A note is shown as complete exactly when each of the shots that it lists is done or excused.
- A bracket's earlier note pulled the other way, and was carried out by the version that the later
  note saw. No later version has such a note.
- No route lets someone outside the crew change a production, or anyone but a supervisor change its
  crew, its qualities, a shot's sequence or who has its elements.

The rules about routes are also checked at every change.

Only tested: which shots a sequence note covers; that a note gets its author's rank; that each item,
bracket, clash and notice is shown to the right people, once, and in the right words; who may post,
rule, excuse, withdraw and submit; that outsiders can't read a production; spotting reversals and
swings; and recovery from crashes. The tests compare the server with a plain model, race its
callers, and run 100 notes on a sequence of 500 shots through the built program.
