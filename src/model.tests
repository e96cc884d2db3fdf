// Runs generated reviews on the server and on a plain list, and compares the two after each step.
// The model is written from SPEC.md and NOTES.md, and uses none of the server's code.
import json { Json }
import server/scenarios { kill, start }
import ./helpers { Colleague, Studio, studio, with_server }
import ./replies { Bracket, Excuse, Overruling, Progress, Verdict, Voice }

with scenarios

table Reviewer | rank: Int {
  sue          | 0
  ann          | 5
  bo           | 5
  dee          | 9
}

type Shot = s1 | s2
type Way = lighter | darker

// How many notes back from the newest a step's note is, or how many versions back a note looks.
type Age = Int where 0 <= it <= 3

type Step =
  | post(Reviewer, Shot, Way, Age?)
  | post_on_sequence(Reviewer, Way)
  | do_list(Shot)
  | do_note(Age, Shot)
  | uphold(Age, Shot?)
  | excuse(Age, Shot)
  | withdraw(Age)
  | crash

type Steps = List<Step> where it.size <= 24

data Note { id: Text, author: Reviewer, way: Way, sequence: Text?, text: Text }

// One note on one shot.
data Wish {
  note: Note,
  shot: Shot,
  seen: Int,
  reverses: Text?,
  done_in: Int? = none,
  overruled: Overruling? = none,
  is_withdrawn: Bool = false,
  excused: Excuse? = none,
}

fn Wish.is_waiting(self) -> Bool {
  @done_in is none and @overruled is none and not @is_withdrawn and @excused is none
}

data Model {
  notes: List<Note> = [],
  wishes: List<Wish> = [],
  work: List<Wish> = [],                // what has been done, in the order that it was done
  versions: List<Int> = [1, 1],         // by shot
  told: List<(Text, Shot, Text)> = [],  // a note, a shot and an event
}

// The rules

fn Model.waiting(self, shot: Shot, way: Way) -> List<Wish> {
  @wishes.filter(wish => wish.is_waiting() and wish.shot == shot and wish.note.way == way)
}

fn Model.is_clash(self, shot: Shot) -> Bool {
  Way.all.all(way => not @waiting(shot, way).is_empty())
}

fn Model.live(self, shot: Shot) -> List<Wish> {
  @wishes.filter(wish => wish.shot == shot and @status(wish) == "live")
}

fn Model.status(self, wish: Wish) -> Text {
  if wish.excused is not none { return "excused" }
  if wish.done_in is not none { return "done" }
  if wish.overruled is not none { return "overruled" }
  if wish.is_withdrawn { return "withdrawn" }
  if @is_clash(wish.shot) { "held" } else { "live" }
}

fn Model.overrule_rivals(edit self, winner: Wish, why: Overruling, only_own: Bool = false) {
  for edit wish in @wishes {
    if only_own and wish.note.author != winner.note.author { continue }
    if wish.is_waiting() and wish.shot == winner.shot and wish.note.way != winner.note.way {
      wish.overruled = why
      @told.push((wish.note.id, wish.shot, "overruled"))
    }
  }
}

fn Model.apply_ranks(edit self) {
  for shot in Shot.all {
    leaders = Way.all.filter_map(way => copy @waiting(shot, way).max_by(it => it.note.author.rank))
    [loser, winner] = leaders.sorted_by(wish => wish.note.author.rank) else continue
    if winner.note.author.rank > loser.note.author.rank {
      by = winner.note.author.name
      @overrule_rivals(winner, Overruling { cause: "higher_rank", by, note: winner.note.id })
    }
  }
}

fn Model.add_wish(edit self, note: Note, shot: Shot, seen: Int) {
  var reverses: Text? = none
  if @work.last_where(done => done.shot == shot) is some(last) and last.note.way != note.way {
    reverses = last.note.id
  }

  wish = Wish { note, shot, seen, reverses }
  why = Overruling { cause: "changed_mind", by: note.author.name, note: note.id }
  @overrule_rivals(wish, why, only_own: true)
  @wishes.push(wish)
}

fn Model.bracket(self, later: Wish) -> Bracket? {
  overshot = @wishes.filter(wish => {
    wish.shot == later.shot
      and wish.note.way != later.note.way
      and wish.done_in is some(version)
      and version <= later.seen
  })

  earlier = try overshot.max_by(wish => wish.seen)
  Bracket { earlier: earlier.verdict(), later: later.verdict() }
}

fn Model.reversals(self, shot: Shot) -> Int {
  var ways = (@work.filter(done => done.shot == shot) + @live(shot)).map(wish => wish.note.way)
  ways.dedup()
  max(ways.size - 1, 0)
}

// The steps

fn client_of(team: Studio, reviewer: Reviewer) -> Colleague {
  [team.sue, team.ann, team.bo, team.dee][Int(reviewer)]
}

data NewNote is Json {
  shot: Text? = none,
  sequence: Text? = none,
  version: Int? = none,
  element: Text = "smoke",
  quality: Text = "brightness",
  direction: Text,
  text: Text,
}

// With no shot, the note is on the whole sequence.
fn Model.post(edit self, team: Studio, author: Reviewer, only: Shot?, way: Way, age: Age?) {
  var new = NewNote { direction: way.name, text: "Note {@notes.size}" }
  if only is some(shot) {
    new.shot = shot.name
    new.version = age.map(back => max(@versions[Int(shot)] - back, 1))
  } else {
    new.sequence = "chase"
  }

  id = client_of(team, author).post("/notes", json.encode(new)).text_at("id")
  note = Note { id, author, way, sequence: new.sequence, text: new.text }
  @notes.push(note)
  for shot in Shot.all.filter(shot => only is none or only == shot) {
    @add_wish(note, shot, new.version else @versions[Int(shot)])
  }
}

fn Model.submit(edit self, team: Studio, shot: Shot, notes: List<Text>) {
  is_allowed = notes.all(note => @live(shot).any(wish => wish.note.id == note))
  expect team.art.submit(shot.name, notes).status() == if is_allowed { 201 } else { 409 }
  if not is_allowed { return }
  @versions[Int(shot)] += 1
  for edit wish in @wishes {
    if wish.shot == shot and notes.has(wish.note.id) {
      wish.done_in = @versions[Int(shot)]
      @work.push(wish)
    }
  }
}

data Decision is Json { shot: Text?, reason: Text }

fn Model.uphold(edit self, team: Studio, note: Note, only: Shot?) {
  ruling = Decision { shot: only.map(shot => Text(shot.name)), reason: "For {note.text}" }
  held = @wishes.filter(wish => {
    wish.note == note and @status(wish) == "held" and (only is none or only == wish.shot)
  })

  status = team.sue.post("/notes/{note.id}/uphold", json.encode(ruling)).status()
  expect status == if held.is_empty() { 409 } else { 200 }
  for winner in held {
    @overrule_rivals(winner, Overruling { cause: "ruling", by: "sue", reason: ruling.reason })
  }
}

fn Model.excuse(edit self, team: Studio, note: Note, shot: Shot) {
  status = client_of(team, note.author).excuse(note.id, shot.name).status()
  if @wishes.find_where(wish => wish.note == note and wish.shot == shot) is some(at) {
    is_allowed = ["live", "held", "overruled"].has(@status(@wishes[at]))
    expect status == if is_allowed { 200 } else { 409 }
    if is_allowed {
      @wishes[at].excused = Excuse { by: note.author.name, reason: "Cut" }
    }
  } else {
    expect status == 400
  }
}

fn Model.withdraw(edit self, team: Studio, note: Note) {
  is_open = @wishes.any(wish => wish.note == note and wish.is_waiting())
  expect client_of(team, note.author).withdraw(note.id).status() == if is_open { 200 } else { 409 }
  for edit wish in @wishes {
    if wish.note == note and wish.is_waiting() { wish.is_withdrawn = true }
  }
}

fn Model.note_aged(self, age: Age) -> Note? { @notes.get(@notes.size - 1 - age) }

fn Model.take_step(edit self, team: Studio, step: Step) {
  match step {
    :post(author, shot, way, age) => @post(team, author, shot, way, age)
    :post_on_sequence(author, way) => @post(team, author, none, way, none)
    :do_list(shot) => @submit(team, shot, @live(shot).map(wish => wish.note.id))
    :do_note(age, shot) => @submit(team, shot, [@note_aged(age)?.id else return])
    :uphold(age, shot) => @uphold(team, @note_aged(age) else return, shot)
    :excuse(age, shot) => @excuse(team, @note_aged(age) else return, shot)
    :withdraw(age) => @withdraw(team, @note_aged(age) else return)
    :crash => {
      kill()
      start([])
    }
  }
}

// What the server should show

fn Wish.verdict(self) -> Verdict {
  Verdict { version: @seen, needs: @note.way.name, note: @note.id }
}

fn voices(wishes: [Wish]) -> List<Voice> {
  wishes.sorted_by(wish => -wish.note.author.rank).map(wish => Voice {
    id: wish.note.id,
    author: wish.note.author.name,
    rank: wish.note.author.rank,
    version: wish.seen,
    text: wish.note.text,
    reverses: wish.reverses,
  })
}

fn Model.progress(self, wish: Wish) -> Progress {
  Progress {
    shot: wish.shot.name,
    version: wish.seen,
    status: @status(wish),
    done_in: wish.done_in,
    overruled: wish.overruled,
    excused: wish.excused,
    reverses: wish.reverses,
    bracket: @bracket(wish),
  }
}

fn Model.record(self, note: Note) -> replies.Note {
  wishes = @wishes.filter(wish => wish.note == note)
  replies.Note {
    id: note.id,
    author: note.author.name,
    rank: note.author.rank,
    sequence: note.sequence,
    element: "smoke",
    quality: "brightness",
    direction: note.way.name,
    text: note.text,
    is_complete: wishes.all(wish => wish.done_in is not none or wish.excused is not none),
    shots: wishes.map(wish => @progress(wish)),
  }
}

fn Model.item(self, shot: Shot) -> replies.Item? {
  live = @live(shot)
  newest = try live.last()
  replies.Item {
    shot: shot.name,
    element: "smoke",
    quality: "brightness",
    direction: newest.note.way.name,
    notes: voices(live),
    is_swinging: @reversals(shot) >= 2,
    bracket: @bracket(newest),
  }
}

fn Model.clash(self, shot: Shot) -> replies.Clash? {
  if not @is_clash(shot) { return none }
  sides =
    Way.all.map(way => replies.Side { direction: way.name, notes: voices(@waiting(shot, way)) })
  replies.Clash { shot: shot.name, element: "smoke", quality: "brightness", sides }
}

fn Model.swing(self, shot: Shot) -> replies.Swing? {
  if @reversals(shot) < 2 { return none }
  course = @wishes.filter(wish => wish.shot == shot and ["done", "live"].has(@status(wish)))
  replies.Swing {
    shot: shot.name,
    element: "smoke",
    quality: "brightness",
    reversals: @reversals(shot),
    is_open: Way.all.any(way => not @waiting(shot, way).is_empty()),
    course: course.map(wish => wish.verdict()),
    bracket: @bracket(course[course.size - 1]),
  }
}

fn Model.notices(self, author: Reviewer) -> List<replies.Notice> {
  @told.filter_map(((note, shot, event)) => {
    wish = try @wishes.first_where(it => it.note.id == note and it.shot == shot)
    if wish.note.author != author { return none }
    replies.Notice {
      event,
      note,
      element: "smoke",
      quality: "brightness",
      direction: wish.note.way.name,
      progress: @progress(wish),
    }
  })
}

// Every page of a list. The pages are small, so that a review has several.
fn read_all<T: Json + Copy + Owned>(reader: Colleague, path: Str) -> List<T> {
  var items = List<T>(), cursor = ""
  loop {
    page = json.decode<replies.Page<T>>(reader.get("{path}?limit=8&from={cursor}").body)
    items.extend(page.items)
    cursor = page.next else return items
  }
}

// One change may give several notices, in no promised order.
fn by_note(notices: [replies.Notice]) -> List<replies.Notice> {
  notices.sorted_by(it => (it.note[..], it.progress.shot[..], it.event[..]))
}

fn Model.compare(self, team: Studio) {
  expect read_all<replies.Note>(team.art, "/notes") == @notes.reversed().map(note => @record(note))
  expect read_all<replies.Item>(team.art, "/lists/art") == Shot.all.filter_map(it => @item(it))
  expect read_all<replies.Clash>(team.sue, "/clashes") == Shot.all.filter_map(it => @clash(it))
  expect read_all<replies.Swing>(team.sue, "/swings") == Shot.all.filter_map(it => @swing(it))
  for author in Reviewer.all {
    expect by_note(read_all<replies.Notice>(client_of(team, author), "/notices"))
      == by_note(@notices(author))
  }
}

test "the server agrees with a plain list of wishes" (steps: Steps) {
  set_time_limit(120s)
  with_server(() => {
    team = studio()
    var model = Model {}
    for step in steps {
      model.take_step(team, step)
      model.apply_ranks()
      model.compare(team)
    }
  })
}
