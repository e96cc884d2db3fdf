// Runs generated reviews on the server and on a plain list, and compares the two after each step.
// The model is written from SPEC.md and NOTES.md, and uses none of the server's code.
import json { Json }
import random
import server/scenarios { Reply, kill, start }
import ./helpers { Colleague, Studio, studio, with_server }
import ./replies { Bracket, Excuse, Overruling, Progress, Verdict, Voice }

with scenarios

type Person = sue | ann | bo | dee | art
type Role = supervisor | reviewer | artist | former

data Seat { role: Role, rank: Int }

// With few ranks, many notes tie.
table Rank | number: Int {
  low      | 0
  middle   | 5
  high     | 9
}

type Sequence = chase | finale

table Shot | sequence: Sequence {
  s1       | :chase
  s2       | :chase
  s3       | :chase
  s4       | :finale
}

// These are in the order that the server lists them.
type Element = fire | smoke
type Way = more | less | approve

table Quality | more: Str | less: Str {
  brightness  | "lighter" | "darker"
  density     | "thicker" | "thinner"
}

// What notes can disagree about.
data Spot { shot: Shot, element: Element, quality: Quality }

fn all_spots() -> List<Spot> {
  Shot.all.flat_map(shot => Element.all.flat_map(element => {
    Quality.all.map(quality => Spot { shot, element, quality })
  }))
}

fn Quality.word(self, way: Way) -> Text? {
  match way {
    :more => Text(@more)
    :less => Text(@less)
    :approve => none
  }
}

// How many notes back from the newest a step's note is, or how many versions back a note looks.
type Age = Int where 0 <= it <= 3

type Target = shot(Shot, Age?) | sequence(Sequence)

// A step that names nobody is taken by someone whose job it is.
type Step =
  | post(Person, Target, Element, Quality, Way)
  | do_list(Person?, Shot, Element)
  | do_note(Person?, Age, Shot)
  | do_overruled(Person?, Shot, Element, with_list: Bool)
  | uphold(Person?, Age, Shot?)
  | excuse(Person?, Age, Shot)
  | withdraw(Person?, Age)
  | seat(Person?, Person, Role, Rank?)
  | assign(Person?, Shot, Element, Person)
  | crash

type Steps = List<Step> where it.size <= 24

data Note {
  id: Text,
  author: Person,
  rank: Int,
  sequence: Text?,
  element: Element,
  quality: Quality,
  way: Way,
  text: Text,
}

fn Note.word(self) -> Text? { @quality.word(@way) }
fn Note.request(self) -> Text { @word() else panic("an approval asks for nothing") }
fn Note.is_request(self) -> Bool { @way != :approve }

// One note on one shot.
data Wish {
  note: Note,
  shot: Shot,
  seen: Int,
  reverses: Text?,
  done_in: Int? = none,
  overruled: Overruling? = none,
  is_withdrawn: Bool = false,
  excused: Excuse? = none,
}

fn Wish.spot(self) -> Spot {
  Spot { shot: @shot, element: @note.element, quality: @note.quality }
}

fn Wish.is_waiting(self) -> Bool {
  @done_in is none and @overruled is none and not @is_withdrawn and @excused is none
}

// A supervisor's ruling on one spot, and the notes that were held on its winning side.
data Ruling { spot: Spot, upheld: List<Note>, why: Overruling }

data Model {
  seats: List<Seat>,                      // by person
  artists: Map<(Shot, Element), Person>,  // the elements that exist
  notes: List<Note> = [],
  wishes: List<Wish> = [],
  rulings: List<Ruling> = [],
  work: List<Wish> = [],                // what has been done, in the order that it was done
  versions: List<Int> = [1, 1, 1, 1],   // by shot
  told: List<(Text, Shot, Text)> = [],  // a note, a shot and an event
}

// This is how `studio` leaves a production.
fn Model.new() -> Model {
  var artists = Map<(Shot, Element), Person>()
  for shot in Shot.all {
    artists[(shot, if shot == :s3 { :fire } else { :smoke })] = :art
  }

  seats = [(Role.supervisor, 0), (:reviewer, 5), (:reviewer, 5), (:reviewer, 9), (:artist, 0)]
  Model { seats: seats.map(((role, rank)) => Seat { role, rank }), artists }
}

// The rules

fn Model.role(self, person: Person) -> Role { @seats[Int(person)].role }

fn Model.supervisor(self) -> Person {
  Person.all.first_where(person => @role(person) == :supervisor) else panic("one has to stay")
}

// The status that refuses someone who is neither a supervisor nor in the `other` role.
fn Model.refusal(self, person: Person, other: Role = :supervisor) -> Int? {
  role = @role(person)
  if role == :former { 404 } else if role == :supervisor or role == other { none } else { 403 }
}

fn Model.waiting(self, spot: Spot, way: Way) -> List<Wish> {
  @wishes.filter(wish => wish.is_waiting() and wish.spot() == spot and wish.note.way == way)
}

fn Model.is_clash(self, spot: Spot) -> Bool {
  Way.all.count(way => not @waiting(spot, way).is_empty()) >= 2
}

fn Model.live(self, spot: Spot) -> List<Wish> {
  @wishes.filter(wish => wish.spot() == spot and @status(wish) == "live")
}

fn Model.to_do(self, spot: Spot) -> List<Wish> {
  @live(spot).filter(wish => wish.note.is_request())
}

fn Model.approved(self, spot: Spot) -> Int? {
  @live(spot).filter(wish => not wish.note.is_request()).map(wish => wish.seen).max()
}

fn Model.status(self, wish: Wish) -> Text {
  if wish.excused is not none { return "excused" }
  if wish.done_in is not none { return "done" }
  if wish.overruled is not none { return "overruled" }
  if wish.is_withdrawn { return "withdrawn" }
  if @is_clash(wish.spot()) { "held" } else { "live" }
}

fn Model.overrule_rivals(edit self, winner: Wish, why: Overruling, only_own: Bool = false) {
  for edit wish in @wishes {
    if only_own and wish.note.author != winner.note.author { continue }
    if wish.is_waiting() and wish.spot() == winner.spot() and wish.note.way != winner.note.way {
      wish.overruled = why
      @told.push((wish.note.id, wish.shot, "overruled"))
    }
  }
}

fn Model.apply_ranks(edit self) {
  for spot in all_spots() {
    leaders = Way.all.filter_map(way => copy @waiting(spot, way).max_by(it => it.note.rank))
    [winner, second, ..] = leaders.sorted_by(wish => -wish.note.rank) else continue
    if winner.note.rank > second.note.rank {
      by = winner.note.author.name
      @overrule_rivals(winner, Overruling { cause: "higher_rank", by, note: winner.note.id })
    }
  }
}

fn Model.add_wish(edit self, note: Note, shot: Shot, seen: Int) {
  var wish = Wish { note, shot, seen, reverses: none }
  last_done = @work.last_where(done => done.spot() == wish.spot())
  if note.is_request() and last_done is some(done) and done.note.way != note.way {
    wish.reverses = done.note.id
  }

  why = Overruling { cause: "changed_mind", by: note.author.name, note: note.id }
  @overrule_rivals(wish, why, only_own: true)
  wish.overruled = @standing_ruling(wish)
  if wish.overruled is not none { @told.push((note.id, shot, "overruled")) }
  @wishes.push(wish)
}

// If a new wish would start a clash, the latest ruling that upheld a live note of its rank.
fn Model.standing_ruling(self, new: Wish) -> Overruling? {
  live = @live(new.spot()).map(wish => wish.note)
  leader = try live.max_by(note => note.rank)
  if leader.way == new.note.way or leader.rank != new.note.rank { return none }
  @rulings.last_where(ruling => {
    ruling.spot == new.spot()
      and ruling.upheld.any(note => live.has(note) and note.rank == new.note.rank)
  })?.why
}

// Whether a version whose `done` has all of `named` may carry out this one of them.
fn Model.may_name(self, wish: Wish, named: [Wish]) -> Bool {
  if @status(wish) != "overruled" { return @status(wish) == "live" }
  if not @waiting(wish.spot(), :approve).is_empty() { return false }
  earlier = @notes[..@notes.find(wish.note) else panic("a wish has a note")]
  opposing = @wishes.filter(other => {
    other.spot() == wish.spot() and other.note.is_request() and other.note.way != wish.note.way
  })

  not opposing.any(other => {
    (earlier.has(other.note) and other.is_waiting())
      or named.has(other)
      or (other.done_in is some(version) and version > wish.seen)
  })
}

fn Model.bracket(self, later: Wish) -> Bracket? {
  if not later.note.is_request() { return none }
  overshot = @wishes.filter(wish => {
    wish.spot() == later.spot()
      and wish.note.way != later.note.way
      and wish.done_in is some(version)
      and version <= later.seen
  })

  earlier = try overshot.max_by(wish => wish.seen)
  Bracket { earlier: earlier.verdict(), later: later.verdict() }
}

// What counts on /swings without being done: the live requests, or in a clash those that go against
// the last one that was carried out.
fn Model.pending(self, spot: Spot) -> List<Wish> {
  if not @is_clash(spot) { return @to_do(spot) }
  last_done = @work.last_where(done => done.spot() == spot) else return []
  @waiting(spot, if last_done.note.way == :more { :less } else { :more })
}

fn Model.reversals(self, spot: Spot) -> Int {
  var ways = (@work.filter(done => done.spot() == spot) + @pending(spot)).map(wish => wish.note.way)
  ways.dedup()
  max(ways.size - 1, 0)
}

// The steps

fn client_of(team: Studio, person: Person) -> Colleague {
  [team.sue, team.ann, team.bo, team.dee, team.art][Int(person)]
}

// Expects the refusal, if there is one, and otherwise `success`. Returns whether it succeeded.
fn is_accepted(reply: Reply, refusal: Int?, success: Int = 200) -> Bool {
  expect reply.status() == (refusal else success)
  refusal is none
}

fn unless(is_fine: Bool, status: Int) -> Int? {
  if is_fine { none } else { status }
}

data NewNote is Json {
  shot: Text? = none,
  sequence: Text? = none,
  version: Int? = none,
  element: Element,
  quality: Text,
  direction: Text?,
  text: Text,
}

fn Model.post(
  edit self,
  team: Studio,
  author: Person,
  target: Target,
  element: Element,
  quality: Quality,
  way: Way,
) {
  text = "Note {@notes.size}"
  var new = NewNote { element, quality: quality.name, direction: quality.word(way), text }
  var shots = Shot.all.filter(shot => @artists.has((shot, element)))
  match target {
    :shot(only, age) => {
      new.shot = only.name
      new.version = age.map(back => max(@versions[Int(only)] - back, 1))
      shots.retain(shot => shot == only)
    }
    :sequence(sequence) => {
      new.sequence = sequence.name
      shots.retain(shot => shot.sequence == sequence)
    }
  }

  path = if way == :approve { "/approvals" } else { "/notes" }
  reply = client_of(team, author).post(path, json.encode(new))
  has_changed = new.version is some(seen) and @work.any(done => {
    shots.any(shot => done.spot() == Spot { shot, element, quality })
      and (done.done_in else 0) > seen
      and (way == :approve or way == done.note.way)
  })

  refusal = @refusal(author, :reviewer)
    else unless(not shots.is_empty(), 400)
    else unless(not has_changed, 409)
  if not is_accepted(reply, refusal, 201) { return }
  (id, rank) = (reply.text_at("id"), @seats[Int(author)].rank)
  note = Note { id, author, rank, sequence: new.sequence, element, quality, way, text }
  @notes.push(note)
  for shot in shots { @add_wish(note, shot, new.version else @versions[Int(shot)]) }
}

// The notes are all about `element`.
fn Model.submit(edit self, team: Studio, by: Person?, shot: Shot, element: Element, notes: [Note]) {
  artist = by else @artists.get((shot, element)) else Person.art
  wishes = @wishes.filter(wish => wish.shot == shot and notes.has(wish.note))
  refusal = @refusal(artist, :artist)
    else unless(Element.all.any(it => @artists.get((shot, it)) == artist), 403)
    else unless(notes.all(note => note.is_request()), 409)
    else unless(wishes.size == notes.size, 409)
    else unless(notes.is_empty() or @artists.get((shot, element)) == artist, 403)
    else unless(wishes.all(wish => @may_name(wish, wishes)), 409)

  // The order in which an artist names the notes doesn't matter.
  reply = client_of(team, artist).submit(shot.name, notes.reversed().map(note => note.id))
  if not is_accepted(reply, refusal, 201) { return }
  @versions[Int(shot)] += 1
  expect reply.int_at("version") == @versions[Int(shot)]
  for edit wish in @wishes {
    if wish.shot == shot and notes.has(wish.note) {
      wish.done_in = @versions[Int(shot)]
      @work.push(wish)
    }
  }
}

data Decision is Json { shot: Text?, reason: Text }

fn Model.uphold(edit self, team: Studio, by: Person, note: Note, only: Shot?) {
  ruling = Decision { shot: only.map(shot => Text(shot.name)), reason: "For {note.text}" }
  held = @wishes.filter(wish => {
    wish.note == note and @status(wish) == "held" and (only is none or only == wish.shot)
  })

  reply = client_of(team, by).post("/notes/{note.id}/uphold", json.encode(ruling))
  if not is_accepted(reply, @refusal(by) else unless(not held.is_empty(), 409)) { return }
  why = Overruling { cause: "ruling", by: by.name, reason: ruling.reason }
  for winner in held {
    upheld = @waiting(winner.spot(), note.way).map(wish => wish.note)
    @rulings.push(Ruling { spot: winner.spot(), upheld, why })
    @overrule_rivals(winner, why)
  }
}

fn Model.excuse(edit self, team: Studio, by: Person, note: Note, shot: Shot) {
  wish = copy @wishes.first_where(it => it.note == note and it.shot == shot)
  refusal = @refusal(by, if by == note.author { :reviewer } else { :supervisor })
    else unless(wish is not none, 400)
    else unless(wish is some(it) and ["live", "held", "overruled"].has(@status(it)), 409)
  if not is_accepted(client_of(team, by).excuse(note.id, shot.name), refusal) { return }
  if by != note.author { @told.push((note.id, shot, "excused")) }
  for edit other in @wishes {
    if wish == other { other.excused = Excuse { by: by.name, reason: "Cut" } }
  }
}

fn Model.withdraw(edit self, team: Studio, by: Person, note: Note) {
  refusal = unless(@role(by) != :former, 404)
    else unless(by == note.author, 403)
    else unless(@wishes.any(wish => wish.note == note and wish.is_waiting()), 409)
  if not is_accepted(client_of(team, by).withdraw(note.id), refusal) { return }
  for edit wish in @wishes {
    if wish.note == note and wish.is_waiting() { wish.is_withdrawn = true }
  }
}

data NewSeat is Json { role: Role, rank: Int? }

fn Model.seat(edit self, team: Studio, by: Person, person: Person, seat: NewSeat) {
  has_other = Person.all.any(other => other != person and @role(other) == :supervisor)
  refusal = @refusal(by) else unless(seat.role == :supervisor or has_other, 409)
  (client, path) = (client_of(team, by), "/crew/{person.name}")
  is_seated = if seat.role == :former {
    is_accepted(client.delete(path), refusal, 204)
  } else {
    is_accepted(client.put(path, json.encode(seat)), refusal)
  }

  if not is_seated { return }
  kept = if @role(person) == :former { 0 } else { @seats[Int(person)].rank }
  @seats[Int(person)] = Seat { role: seat.role, rank: seat.rank else kept }
}

fn Model.assign(edit self, team: Studio, by: Person, shot: Shot, element: Element, artist: Person) {
  body = json.object().put("artist", artist.name).finish()
  reply = client_of(team, by).put("/shots/{shot.name}/elements/{element.name}", body)
  if is_accepted(reply, @refusal(by) else unless(@role(artist) is :artist | :supervisor, 400)) {
    @artists[(shot, element)] = artist
  }
}

fn Model.note_aged(self, age: Age) -> Note? { @notes.get(@notes.size - 1 - age) }

fn Model.take_step(edit self, team: Studio, step: Step) {
  match step {
    :post(author, target, element, quality, way) =>
      @post(team, author, target, element, quality, way)
    :do_list(by, shot, element) => {
      live = Quality.all.flat_map(quality => @to_do(Spot { shot, element, quality }))
      @submit(team, by, shot, element, live.map(wish => wish.note))
    }
    :do_note(by, age, shot) => {
      note = @note_aged(age) else return
      @submit(team, by, shot, note.element, [note])
    }
    :do_overruled(by, shot, element, with_list) => {
      requests = @wishes.filter(wish => {
        wish.shot == shot and wish.note.element == element and wish.note.is_request()
      })

      overruled = requests.filter(wish => @status(wish) == "overruled")
      named = requests.filter(wish => {
        overruled.last_items(2).has(wish) or (with_list and @status(wish) == "live")
      })

      @submit(team, by, shot, element, named.map(wish => wish.note))
    }
    :uphold(by, age, shot) =>
      @uphold(team, by else @supervisor(), @note_aged(age) else return, shot)
    :excuse(by, age, shot) => {
      note = @note_aged(age) else return
      @excuse(team, by else note.author, note, shot)
    }
    :withdraw(by, age) => {
      note = @note_aged(age) else return
      @withdraw(team, by else note.author, note)
    }
    :seat(by, person, role, rank) =>
      @seat(team, by else @supervisor(), person, NewSeat { role, rank: rank?.number })
    :assign(by, shot, element, artist) =>
      @assign(team, by else @supervisor(), shot, element, artist)
    :crash => {
      kill()
      start([])
    }
  }
}

// What the server should show

fn Wish.verdict(self) -> Verdict {
  Verdict { version: @seen, needs: @note.request(), note: @note.id }
}

fn voices(wishes: [Wish]) -> List<Voice> {
  wishes.sorted_by(wish => -wish.note.rank).map(wish => Voice {
    id: wish.note.id,
    author: wish.note.author.name,
    rank: wish.note.rank,
    version: wish.seen,
    text: wish.note.text,
    reverses: wish.reverses,
  })
}

fn Model.progress(self, wish: Wish) -> Progress {
  Progress {
    shot: wish.shot.name,
    version: wish.seen,
    status: @status(wish),
    done_in: wish.done_in,
    overruled: wish.overruled,
    excused: wish.excused,
    reverses: wish.reverses,
    bracket: @bracket(wish),
  }
}

fn Model.record(self, note: Note) -> replies.Note {
  wishes = @wishes.filter(wish => wish.note == note)
  is_complete = wishes.all(wish => wish.done_in is not none or wish.excused is not none)
  replies.Note {
    id: note.id,
    author: note.author.name,
    rank: note.rank,
    sequence: note.sequence,
    element: note.element.name,
    quality: note.quality.name,
    direction: note.word(),
    text: note.text,
    is_complete: if note.is_request() { is_complete } else { none },
    shots: wishes.map(wish => @progress(wish)),
  }
}

// That of the wish on the latest version, and the newest one's on a tie.
fn Model.shown_bracket(self, wishes: [Wish]) -> Bracket? {
  brackets = wishes.filter_map(wish => @bracket(wish))
  latest = try brackets.map(bracket => bracket.later.version).max()
  brackets.last_where(bracket => bracket.later.version == latest)
}

fn Model.item(self, spot: Spot) -> replies.Item? {
  live = @to_do(spot)
  newest = try live.last()
  kept = Quality.all.filter(quality => @approved(Spot { ..spot, quality }) is not none)
  replies.Item {
    shot: spot.shot.name,
    element: spot.element.name,
    quality: spot.quality.name,
    direction: newest.note.request(),
    notes: voices(live),
    is_swinging: @reversals(spot) >= 2,
    bracket: @shown_bracket(live),
    keep: kept.map(quality => Text(quality.name)).sorted(),
  }
}

fn Model.look(self, spot: Spot) -> replies.Look? {
  replies.Look {
    shot: spot.shot.name,
    element: spot.element.name,
    quality: spot.quality.name,
    version: try @approved(spot),
    notes: voices(@live(spot)),
  }
}

fn Model.clash(self, spot: Spot) -> replies.Clash? {
  if not @is_clash(spot) { return none }
  sides = Way.all.map(way => replies.Side {
    direction: spot.quality.word(way),
    notes: voices(@waiting(spot, way)),
  })

  replies.Clash {
    shot: spot.shot.name,
    element: spot.element.name,
    quality: spot.quality.name,
    sides: sides.filter(side => not side.notes.is_empty()),
  }
}

fn Model.swing(self, spot: Spot) -> replies.Swing? {
  if @reversals(spot) < 2 { return none }
  pending = @pending(spot)
  course = @wishes.filter(wish => {
    wish.spot() == spot and (@status(wish) == "done" or pending.has(wish))
  })

  replies.Swing {
    shot: spot.shot.name,
    element: spot.element.name,
    quality: spot.quality.name,
    reversals: @reversals(spot),
    is_open: [Way.more, :less].any(way => not @waiting(spot, way).is_empty()),
    course: course.map(wish => wish.verdict()),
    bracket: @shown_bracket(course),
    approved: @approved(spot),
  }
}

fn Model.notices(self, author: Person) -> List<replies.Notice> {
  @told.filter_map(((note, shot, event)) => {
    wish = try @wishes.first_where(it => it.note.id == note and it.shot == shot)
    if wish.note.author != author { return none }
    replies.Notice {
      event,
      note,
      element: wish.note.element.name,
      quality: wish.note.quality.name,
      direction: wish.note.word(),
      progress: @progress(wish),
    }
  })
}

fn Model.crew(self) -> List<replies.Person> {
  crew = Person.all.filter(person => @role(person) != :former).map(person => replies.Person {
    name: person.name,
    role: @role(person).name,
    rank: @seats[Int(person)].rank,
  })

  crew.sorted_by(person => (-person.rank, person.name[..]))
}

// Every page of a list. The pages are small, so that a review has several.
fn read_all<T: Json + Copy + Owned>(reader: Colleague, path: Str, filter: Str = "") -> List<T> {
  var items = List<T>(), cursor = ""
  loop {
    page = json.decode<replies.Page<T>>(reader.get("{path}?{filter}limit=8&from={cursor}").body)
    items.extend(page.items)
    cursor = page.next else return items
  }
}

// One change may give several notices, in no promised order.
fn by_note(notices: [replies.Notice]) -> List<replies.Notice> {
  notices.sorted_by(it => (it.note[..], it.progress.shot[..], it.event[..]))
}

fn Model.compare(self, team: Studio) {
  (reader, spots) = (client_of(team, @supervisor()), all_spots())
  expect json.decode<List<replies.Person>>(reader.get("/crew").json_at("crew")) == @crew()
  expect read_all<replies.Note>(reader, "/notes") == @notes.reversed().map(note => @record(note))
  expect read_all<replies.Clash>(reader, "/clashes") == spots.filter_map(spot => @clash(spot))
  expect read_all<replies.Swing>(reader, "/swings") == spots.filter_map(spot => @swing(spot))
  looks = spots.filter_map(spot => @look(spot))
  expect read_all<replies.Look>(reader, "/approvals") == looks
  for shot in Shot.all {
    expect read_all<replies.Look>(reader, "/approvals", "shot={shot.name}&")
      == looks.filter(look => look.shot == shot.name)
    notes = @wishes.filter(wish => wish.shot == shot).reversed().map(wish => @record(wish.note))
    expect read_all<replies.Note>(reader, "/notes", "shot={shot.name}&") == notes
  }

  for person in Person.all {
    theirs = spots.filter(spot => @artists.get((spot.shot, spot.element)) == person)
    expect read_all<replies.Item>(reader, "/lists/{person.name}")
      == theirs.filter_map(spot => @item(spot))

    client = client_of(team, person)
    if @role(person) == :former {
      expect client.get("/notices").status() == 404
    } else {
      expect by_note(read_all<replies.Notice>(client, "/notices")) == by_note(@notices(person))
    }
  }
}

fn compare_review(steps: [Step]) {
  with_server(() => {
    team = studio()
    var model = Model()
    for step in steps {
      model.take_step(team, step)
      model.apply_ranks()
      model.compare(team)
    }
  })
}

test "the server agrees with a plain list of wishes" (steps: Steps) {
  set_time_limit(120s)
  compare_review(steps)
}

// Generated steps spread over so many spots that a shot seldom swings or gets a bracket. These
// dwell on the brightness of s1's smoke, and are mostly ones that will be accepted.
fn likely_step(edit rng: random.Rng) -> Step {
  anyone = any_of(edit rng, Person.all)
  by = mostly<Person?>(edit rng, none, [anyone])
  shot = mostly(edit rng, Shot.s1, Shot.all)
  element = mostly(edit rng, Element.smoke, Element.all)
  quality = mostly(edit rng, Quality.brightness, Quality.all)
  author = mostly(edit rng, any_of(edit rng, [Person.ann, :bo]), Person.all)
  way = any_of(edit rng, [Way.more, :less, :more, :less, :approve])
  age = any_of<Age>(edit rng, [0, 0, 1, 2])
  match rng.below(27) {
    0..=4 => :post(author, :shot(shot, none), element, quality, way)
    5..=6 => :post(author, :shot(shot, age), element, quality, way)
    7..=9 => :post(author, :sequence(shot.sequence), element, quality, way)
    10..=13 => :do_list(by, shot, element)
    14..=15 => :do_note(by, age, shot)
    16..=17 => :uphold(by, age, mostly<Shot?>(edit rng, none, [shot]))
    18..=19 => :excuse(by, age, shot)
    20 => :withdraw(by, age)
    21..=22 => :seat(
      by,
      anyone,
      any_of(edit rng, Role.all),
      any_of<Rank?>(edit rng, [none, :low, :middle, :high]),
    )
    23..=25 => :do_overruled(by, shot, element, rng.below(3) == 0)
    else => :assign(by, shot, any_of(edit rng, Element.all), anyone)
  }
}

fn any_of<T: Copy + Owned>(edit rng: random.Rng, choices: [T]) -> T {
  choices[rng.below(choices.size)]
}

fn mostly<T: Copy + Owned>(edit rng: random.Rng, usual: T, others: [T]) -> T {
  if rng.below(4) == 0 { any_of(edit rng, others) } else { usual }
}

test "the server agrees with the list through a long review of one shot" (seed: u64) {
  set_time_limit(5m)
  var rng = random.new(seed)
  compare_review(List.filled_by(50, _ => likely_step(edit rng)))
}
