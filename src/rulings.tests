// A supervisor's ruling on a clash, and how long it stands and against whom.
import tasks
import server/scenarios { kill, start }
import ./helpers { Colleague, Studio, bracket_at, note_on, studio, with_server }

with scenarios

const by_sue = `{"cause":"ruling","by":"sue","reason":"It matches the plate"}`

fn Colleague.overruling_of(self, note: Str) -> Text {
  @get("/notes/{note}").json_at("shots.0.overruled")
}

fn Colleague.cause_of(self, note: Str) -> Text {
  @get("/notes/{note}").text_at("shots.0.overruled.cause")
}

// Sue rules for Bo's lighter smoke in s1, over Ann's darker. Returns Bo's note.
fn rule_for_bo(team: Studio) -> Text {
  _ = team.ann.ask("s1", "darker")
  lighter = team.bo.ask("s1", "lighter")
  expect team.sue.uphold(lighter).status() == 200
  lighter
}

// Then Ann tries again, and so does her equal Cy, after a new version and a restart.
fn defy_ruling(team: Studio, cy: Colleague) -> Text {
  lighter = rule_for_bo(team)
  again = team.ann.post_note(note_on("s1", "darker"))
  expect again.status() == 201 and again.text_at("shots.0.status") == "overruled"
  expect again.json_at("shots.0.overruled") == by_sue

  expect team.art.submit("s1", []).int_at("version") == 2
  kill()
  start([])
  expect cy.overruling_of(cy.ask("s1", "darker")) == by_sue
  lighter
}

test "a clash waits for a supervisor, whose ruling puts one side on the list" {
  with_server(() => {
    team = studio()
    darker = team.ann.ask("s1", "darker")
    lighter = team.bo.ask("s1", "lighter")
    queue = team.sue.get("/clashes")
    expect queue.text_at("items.0.sides.0.direction") == "lighter"
    expect [0, 1].map(i => queue.text_at("items.0.sides.{i}.notes.0.id")) == [lighter, darker]
    expect team.ann.status_of(darker) == "held"

    for other in [team.dee, team.ann, team.art] { expect other.uphold(darker).status() == 403 }
    expect team.sue.post("/notes/{darker}/uphold", `{"shot":"s2","reason":"x"}`).status() == 409
    expect team.sue.uphold(darker).text_at("shots.0.status") == "live"
    expect team.art.todo("art") == ["s1 darker"]
    expect team.sue.size_of("/clashes") == 0
    expect team.bo.get("/notices").json_at("items.0.progress.overruled")
      == `{"cause":"ruling","by":"sue","reason":"It matches the plate"}`
  })
}

test "a ruling is for one shot if it names one, and otherwise for every clash of the note's" {
  with_server(() => {
    team = studio()
    team.sue.add_shot("s5", "chase", "smoke", "art")
    darker = team.ann.ask_sequence("chase", "darker")
    lighter = team.bo.ask_sequence("chase", "lighter")
    expect team.sue.post("/notes/{lighter}/uphold", `{"shot":"s2","reason":"Backlit"}`).status()
      == 200
    expect team.art.todo("art") == ["s2 lighter"]
    expect team.sue.uphold(darker).status() == 200
    expect team.art.todo("art") == ["s1 darker", "s2 lighter", "s5 darker"]
  })
}

test "a ruling whose shot is null is for every shot where the note is held" {
  with_server(() => {
    team = studio()
    darker = team.ann.ask_sequence("chase", "darker")
    lighter = team.bo.ask_sequence("chase", "lighter")
    expect team.sue.post("/notes/{darker}/uphold", `{"shot":null,"reason":"r"}`).status() == 200
    expect team.sue.statuses(darker) == ["live", "live"]
    expect team.sue.statuses(lighter) == ["overruled", "overruled"]
    expect team.bo.size_of("/notices") == 2
  })
}

test "a note that lost one clash can't be upheld in the next" {
  with_server(() => {
    team = studio()
    darker = team.ann.ask("s1", "darker")
    lighter = team.bo.ask("s1", "lighter")
    expect team.sue.uphold(darker).status() == 200
    expect team.art.submit("s1", [darker]).status() == 201
    _ = team.ann.ask("s1", "darker")
    _ = team.bo.ask("s1", "lighter")
    expect team.sue.uphold(lighter).text_at("error") == "no_clash"
    expect team.sue.size_of("/clashes") == 1
  })
}

test "when two supervisors rule opposite ways at once, only one ruling counts" {
  with_server(() => {
    team = studio()
    supervisors = [team.sue, team.sue.hire("sam", "supervisor")]
    notes = [team.ann.ask("s1", "darker"), team.bo.ask("s1", "lighter")]
    statuses =
      simulate(only: [], () => tasks.map_index(2, i => supervisors[i].uphold(notes[i]).status()))
    expect statuses.sorted() == [200, 409]
    expect team.art.todo("art") == [if statuses[0] == 200 { "s1 darker" } else { "s1 lighter" }]
  })
}

test "a ruling overrules each equal who opposes the upheld note, and they're told" {
  with_server(() => {
    team = studio()
    cy = team.sue.hire("cy", "reviewer", 5)
    lighter = defy_ruling(team, cy)
    expect team.ann.size_of("/notices") == 2 and cy.size_of("/notices") == 1
    expect team.art.todo("art") == ["s1 lighter"] and team.sue.size_of("/clashes") == 0
    expect team.art.get("/lists/art").text_at("items.0.notes.0.id") == lighter
  })
}

test "a ruling ends when the upheld note is done" {
  with_server(() => {
    team = studio()
    lighter = defy_ruling(team, team.sue.hire("cy", "reviewer", 5))
    expect team.art.submit("s1", [lighter]).int_at("version") == 3
    darker = team.ann.post_note(note_on("s1", "darker"))
    expect darker.text_at("shots.0.status") == "live"
    expect bracket_at(darker, "shots.0") == (1, 3)
  })
}

test "an upheld note still loses to a higher rank, or to its author's change of mind" {
  is_own = each(false, true)
  with_server(() => {
    team = studio()
    lighter = defy_ruling(team, team.sue.hire("cy", "reviewer", 5))
    (author, cause) = if is_own { (team.bo, "changed_mind") } else { (team.dee, "higher_rank") }
    expect author.status_of(author.ask("s1", "darker")) == "live"
    expect team.bo.cause_of(lighter) == cause
  })
}

test "a ruling doesn't pass to a later note that agrees" {
  with_server(() => {
    team = studio()
    cy = team.sue.hire("cy", "reviewer", 5)
    upheld = defy_ruling(team, cy)
    lighter = cy.ask("s1", "lighter")
    expect team.bo.withdraw(upheld).status() == 200
    darker = team.ann.ask("s1", "darker")
    expect [lighter, darker].map(note => team.sue.status_of(note)) == ["held", "held"]
  })
}

test "a supervisor undoes a ruling by excusing the upheld note" {
  with_server(() => {
    team = studio()
    expect team.sue.excuse(rule_for_bo(team), "s1").status() == 200
    expect team.ann.status_of(team.ann.ask("s1", "darker")) == "live"
  })
}

test "a sequence note meets a ruling only on the shots that it settled" {
  with_server(() => {
    team = studio()
    cy = team.sue.hire("cy", "reviewer", 5)
    lighter = team.bo.ask_sequence("chase", "lighter")
    _ = team.ann.ask_sequence("chase", "darker")
    ruling = `{"shot":"s1","reason":"It matches the plate"}`
    expect team.sue.post("/notes/{lighter}/uphold", ruling).status() == 200

    darker = cy.ask_sequence("chase", "darker")
    expect [0, 1].map(i => cy.status_of(darker, i)) == ["overruled", "held"]
    expect cy.overruling_of(darker) == by_sue and cy.size_of("/notices") == 1
  })
}

test "a ruling upholds its whole side, even against the author of the note that it named" {
  with_server(() => {
    team = studio()
    agreeing = team.sue.hire("cy", "reviewer", 5).ask("s1", "lighter")
    lighter = rule_for_bo(team)
    darker = team.bo.ask("s1", "darker")
    expect team.bo.cause_of(lighter) == "changed_mind"
    expect team.bo.overruling_of(darker) == by_sue and team.bo.size_of("/notices") == 2

    list = team.art.get("/lists/art")
    expect list.int_at("items.0.notes.size") == 1 and list.text_at("items.0.notes.0.id") == agreeing
  })
}

test "of two rulings that upheld a note, the latest is the one that's cited" {
  with_server(() => {
    team = studio()
    eve = team.sue.hire("eve", "supervisor", 9)
    _ = rule_for_bo(team)
    backing = team.dee.ask("s1", "lighter")
    _ = eve.ask("s1", "darker")
    expect eve.post("/notes/{backing}/uphold", `{"reason":"Dee knows"}`).status() == 200
    expect team.ann.cause_of(team.ann.ask("s1", "darker")) == "higher_rank"

    expect team.dee.withdraw(backing).status() == 200
    expect team.ann.overruling_of(team.ann.ask("s1", "darker"))
      == `{"cause":"ruling","by":"eve","reason":"Dee knows"}`
  })
}

test "a note that races a ruling is overruled by it, whichever comes first" {
  with_server(() => {
    team = studio()
    cy = team.sue.hire("cy", "reviewer", 5)
    _ = team.ann.ask("s1", "darker")
    lighter = team.bo.ask("s1", "lighter")
    (ruling, darker) = simulate(only: [], () => {
      tasks.all(() => team.sue.uphold(lighter), () => cy.ask("s1", "darker"))
    })

    expect ruling.status() == 200 and cy.overruling_of(darker) == by_sue
    expect team.art.todo("art") == ["s1 lighter"]
  })
}
