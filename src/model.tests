// Runs generated reviews on the server and on a plain list, and compares the two after each step.
// The model is written from SPEC.md and NOTES.md, and uses none of the server's code.
import server/scenarios { kill, start }
import ./helpers { Colleague, Studio, studio, with_server }

with scenarios

table Reviewer | rank: Int {
  sue          | 0
  ann          | 5
  bo           | 5
  dee          | 9
}

type Shot = s1 | s2
type Way = darker | lighter

// How many notes back from the newest a step's note is.
type Age = Int where 0 <= it <= 3

type Step =
  | post(Reviewer, Shot, Way)
  | post_on_sequence(Reviewer, Way)
  | do_list(Shot)
  | do_note(Age, Shot)
  | uphold(Age)
  | excuse(Age, Shot)
  | withdraw(Age)
  | crash

type Steps = List<Step> where it.size <= 24

// One note on one shot. `fate` is "open", "done", "overruled" or "withdrawn".
data Wish {
  note: Text,
  author: Reviewer,
  shot: Shot,
  way: Way,
  fate: Text = "open",
  is_excused: Bool = false,
}

fn Wish.is_waiting(self) -> Bool { @fate == "open" and not @is_excused }

data Model {
  wishes: List<Wish> = [],
  notes: List<(Text, Reviewer)> = [],
  work: List<(Shot, Way)> = [],  // what the artist has done, in order
}

// The highest rank that's waiting for this, or -1.
fn Model.strength(self, shot: Shot, way: Way) -> Int {
  waiting = @wishes.filter(wish => wish.is_waiting() and wish.shot == shot and wish.way == way)
  waiting.map(wish => wish.author.rank).max() else -1
}

fn Model.is_clash(self, shot: Shot) -> Bool { Way.all.all(way => @strength(shot, way) >= 0) }

fn Model.wanted(self, shot: Shot) -> Way? {
  if @is_clash(shot) { return none }
  @wishes.first_where(wish => wish.shot == shot and wish.is_waiting())?.way
}

fn Model.status(self, wish: Wish) -> Text {
  if wish.is_excused { return "excused" }
  if wish.fate != "open" { return wish.fate }
  if @is_clash(wish.shot) { "held" } else { "live" }
}

// Returns whether there were any to close.
fn Model.close(edit self, fate: Str, applies: fn(Wish) -> Bool) -> Bool {
  var has_closed = false
  for edit wish in @wishes {
    if wish.is_waiting() and applies(wish) {
      wish.fate = fate
      has_closed = true
    }
  }

  has_closed
}

fn Model.post(edit self, note: Str, author: Reviewer, shots: [Shot], way: Way) {
  @notes.push((note, author))
  _ = @close(
    "overruled",
    wish => wish.author == author and shots.has(wish.shot) and wish.way != way,
  )
  for shot in shots { @wishes.push(Wish { note, author, shot, way }) }
}

fn Model.apply_ranks(edit self) {
  for shot in Shot.all {
    (darker, lighter) = (@strength(shot, :darker), @strength(shot, :lighter))
    loser = if darker < lighter { Way.darker } else { Way.lighter }
    if darker != lighter {
      _ = @close("overruled", wish => wish.shot == shot and wish.way == loser)
    }
  }
}

fn Model.carry_out(edit self, team: Studio, shot: Shot, notes: List<Text>) {
  live = @wishes.filter(wish => wish.shot == shot and @status(wish) == "live")
  is_allowed = notes.all(note => live.any(wish => wish.note == note))
  expect team.art.submit(shot.name, notes).status() == if is_allowed { 201 } else { 409 }
  if is_allowed and @close("done", wish => wish.shot == shot and notes.has(wish.note)) {
    @work.push((shot, live[0].way))
  }
}

fn Model.note_aged(self, age: Age) -> (Text, Reviewer)? { @notes.get(@notes.size - 1 - age) }

fn client_of(team: Studio, reviewer: Reviewer) -> Colleague {
  [team.sue, team.ann, team.bo, team.dee][Int(reviewer)]
}

fn Model.take_step(edit self, team: Studio, step: Step) {
  match step {
    :post(author, shot, way) =>
      @post(client_of(team, author).ask(shot.name, way.name), author, [shot], way)
    :post_on_sequence(author, way) => {
      @post(client_of(team, author).ask_sequence("chase", way.name), author, Shot.all, way)
    }
    :do_list(shot) => {
      live = @wishes.filter(wish => wish.shot == shot and @status(wish) == "live")
      @carry_out(team, shot, live.map(wish => wish.note))
    }
    :do_note(age, shot) => {
      (note, _) = @note_aged(age) else return
      @carry_out(team, shot, [note])
    }
    :uphold(age) => {
      (note, _) = @note_aged(age) else return
      held = @wishes.filter(wish => wish.note == note and @status(wish) == "held")
      has_ruled = @close(
        "overruled",
        wish => held.any(winner => winner.shot == wish.shot and winner.way != wish.way),
      )
      expect team.sue.uphold(note).status() == if has_ruled { 200 } else { 409 }
    }
    :excuse(age, shot) => {
      (note, author) = @note_aged(age) else return
      status = client_of(team, author).excuse(note, shot.name).status()
      if @wishes.find_where(wish => wish.note == note and wish.shot == shot) is some(at) {
        is_allowed = ["live", "held", "overruled"].has(@status(@wishes[at]))
        expect status == if is_allowed { 200 } else { 409 }
        if is_allowed { @wishes[at].is_excused = true }
      } else {
        expect status == 400
      }
    }
    :withdraw(age) => {
      (note, author) = @note_aged(age) else return
      was_open = @close("withdrawn", wish => wish.note == note)
      expect client_of(team, author).withdraw(note).status() == if was_open { 200 } else { 409 }
    }
    :crash => {
      kill()
      start([])
    }
  }
}

fn Model.is_swinging(self, shot: Shot) -> Bool {
  var ways = @work.filter(((worked_on, _)) => worked_on == shot).map(((_, way)) => way)
  if @wanted(shot) is some(way) { ways.push(way) }
  ways.dedup()
  ways.size >= 3
}

fn Model.compare(self, team: Studio) {
  expect team.art.todo("art")
    == Shot.all.filter_map(shot => @wanted(shot).map(way => "{shot.name} {way.name}"))
  expect team.sue.get("/clashes").int_at("items.size") == Shot.all.count(shot => @is_clash(shot))
  expect team.sue.get("/swings").int_at("items.size") == Shot.all.count(shot => @is_swinging(shot))
  for author in Reviewer.all {
    expect client_of(team, author).get("/notices").int_at("items.size")
      == @wishes.count(wish => wish.author == author and wish.fate == "overruled")
  }

  record = team.art.get("/notes")
  expect record.int_at("items.size") == @notes.size
  for i, (note, _) in @notes.reversed() {
    statuses = @wishes.filter(wish => wish.note == note).map(wish => @status(wish))
    for j, status in statuses {
      expect record.text_at("items.{i}.shots.{j}.status") == status
    }

    is_complete = statuses.all(status => status == "done" or status == "excused")
    expect record.json_at("items.{i}.is_complete") == "{is_complete}"
  }
}

test "the server agrees with a plain list of wishes" (steps: Steps) {
  set_time_limit(120s)
  with_server(() => {
    team = studio()
    var model = Model {}
    for step in steps {
      model.take_step(team, step)
      model.apply_ranks()
      model.compare(team)
    }
  })
}
