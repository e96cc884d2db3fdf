// Approving a look, and what then becomes of the notes on it.
import json
import tasks
import server/scenarios { Reply, kill, start }
import ./helpers {
  Colleague, Draft, Studio, approval_on, founder, item_count, note_on, refusal, studio, with_server,
}
import ./replies

with scenarios

// Smoke also has a size here, and Cy is a third reviewer of rank 5.
fn with_team(scene: fn(Studio, Colleague)) {
  with_server(() => {
    team = studio()
    team.sue.add_size()
    scene(team, team.sue.hire("cy", "reviewer", 5))
  })
}

fn Colleague.approve_chase(self) -> Reply { @post_note(Draft { sequence: "chase" }) }

// The entries of /approvals, as lines such as "s1 brightness 2".
fn Colleague.looks(self, query: Str = "") -> List<Text> {
  page = json.decode<replies.Page<replies.Look>>(@get("/approvals{query}").body)
  page.items.map(look => "{look.shot} {look.quality} {look.version}")
}

fn Colleague.first_keep(self) -> Text { @get("/lists/art").json_at("items.0.keep") }

// The direction of each side of the first clash, as JSON.
fn Colleague.sides(self) -> List<Text> {
  clashes = @get("/clashes")
  List.filled_by(clashes.int_at("items.0.sides.size"), i => {
    clashes.json_at("items.0.sides.{i}.direction")
  })
}

test "an approval outlasts new versions and a restart, and overrules lower ranks both ways" {
  with_team((team, _) => {
    expect team.art.submit("s1", [team.dee.ask("s1", "darker")]).int_at("version") == 2
    approval = team.dee.post_note(approval_on("s1"))
    expect approval.status() == 201
    expect approval.json_at("shots") == `[{"shot":"s1","version":2,"status":"live"}]`
    expect approval.json_at("direction") == "null" and approval.json_at("is_complete") == "null"

    expect team.art.submit("s1", []).int_at("version") == 3
    kill()
    start([])
    expect team.art.get("/notes").json_at("items.0") == approval.body
    why = replies.Overruling { cause: "higher_rank", by: "dee", note: approval.text_at("id") }
    for (author, direction) in [(team.ann, "lighter"), (team.bo, "darker")] {
      expect author.progress(author.ask("s1", direction)).overruled == why
      expect author.size_of("/notices") == 1
    }

    _ = team.ann.ask_bigger()
    expect team.art.todo("art") == ["s1 bigger"] and team.art.first_keep() == `["brightness"]`
    expect team.art.looks() == ["s1 brightness 2"] and team.art.looks("?shot=s2").is_empty()
  })
}

test "an approval loses to a higher rank, or to its author's change of mind" {
  is_own = each(false, true)
  with_team((team, _) => {
    approval = team.ann.approve("s1")
    (author, cause) = if is_own { (team.ann, "changed_mind") } else { (team.dee, "higher_rank") }
    expect author.status_of(author.ask("s1", "darker")) == "live"
    expect team.art.todo("art") == ["s1 darker"] and team.art.looks().is_empty()
    expect team.ann.progress(approval).overruled?.cause == cause
    notices = team.ann.get("/notices")
    expect item_count(notices) == 1 and notices.json_at("items.0.direction") == "null"
  })
}

test "an approval that's excused holds nothing back, and its author is told" {
  with_team((team, _) => {
    expect team.sue.excuse(team.ann.approve("s1"), "s1").json_at("is_complete") == "null"
    expect team.ann.get("/notices").text_at("items.0.event") == "excused"
    expect team.bo.status_of(team.bo.ask("s1", "darker")) == "live"
  })
}

// Returns Ann's darker, Bo's lighter and Cy's approval, which are all held.
fn clash_three_ways(team: Studio, cy: Colleague) -> (Text, Text, Text) {
  notes = [team.ann.ask("s1", "darker"), team.bo.ask("s1", "lighter"), cy.approve("s1")]
  expect notes.all(note => cy.status_of(note) == "held")
  expect cy.sides() == [`"lighter"`, `"darker"`, "null"] and cy.looks().is_empty()
  (notes[0], notes[1], notes[2])
}

test "a clash shows just the sides that are held, and a ruling for an approval stands" {
  with_team((team, cy) => {
    (darker, lighter, approval) = clash_three_ways(team, cy)
    expect team.ann.withdraw(darker).status() == 200
    expect cy.sides() == [`"lighter"`, "null"]

    upheld = team.sue.post("/notes/{approval}/uphold", `{"reason":"Final"}`)
    expect upheld.text_at("shots.0.status") == "live"
    why = replies.Overruling { cause: "ruling", by: "sue", reason: "Final" }
    expect cy.progress(lighter).overruled == why
    expect cy.progress(team.ann.ask("s1", "darker")).overruled == why
  })
}

test "a higher approval ends a clash of three sides" {
  with_team((team, cy) => {
    (darker, lighter, approval) = clash_three_ways(team, cy)
    higher = team.dee.approve("s1")
    expect [darker, lighter].all(note => cy.progress(note).overruled?.cause == "higher_rank")
    expect [approval, higher].all(note => cy.status_of(note) == "live")
    expect cy.size_of("/clashes") == 0 and team.art.todo("art").is_empty()
  })
}

test "an approval of a sequence is settled shot by shot" {
  with_team((team, _) => {
    darker = team.ann.ask("s1", "darker")
    _ = team.dee.ask("s2", "lighter")
    approval = team.bo.approve_chase()
    expect approval.text_at("shots.0.status") == "held" and team.ann.status_of(darker) == "held"
    expect approval.text_at("shots.1.overruled.cause") == "higher_rank"
    expect team.art.todo("art") == ["s2 lighter"] and team.art.first_keep() == "[]"
  })
}

test "an approval of a sequence is of each shot's latest version, and completes no other note" {
  with_team((team, _) => {
    darker = team.ann.ask_sequence("chase", "darker")
    expect team.art.submit("s2", [darker]).status() == 201
    expect team.dee.approve_chase().json_at("shots")
      == `[{"shot":"s1","version":1,"status":"live"},{"shot":"s2","version":2,"status":"live"}]`
    expect team.ann.status_of(darker) == "overruled" and not team.ann.is_complete(darker)
    expect team.ann.excuse(darker, "s1").json_at("is_complete") == "true"
  })
}

test "an approval is refused where a note would be, or if it has a direction" {
  with_team((team, _) => {
    approval = approval_on("s1")
    expect team.art.post_note(approval).status() == 403
    outsider = Colleague { ..founder("rex"), base: team.sue.base }
    expect outsider.post_note(approval).status() == 404
    expect outsider.get("/approvals").status() == 404
    expect team.ann.post("/approvals", note_on("s1", "darker").body()).status() == 400
    expect team.ann.post("/notes", approval.body()).status() == 400
    expect refusal(team.ann.approve_version(2)) == (400, "unknown_version")
    mistakes = [
      (Draft { shot: "s9" }, "unknown_shot"),
      (Draft { shot: "s1", element: "fire" }, "unknown_element"),
      (Draft { shot: "s1", quality: "darkness" }, "unknown_quality"),
      (Draft { sequence: "s1" }, "unknown_sequence"),
      (Draft { sequence: "chase", version: 1 }, "bad_request"),
    ]

    for (draft, code) in mistakes { expect refusal(team.ann.post_note(draft)) == (400, code) }

    expect team.ann.size_of("/notes") == 0
  })
}

test "a version that names an approval is refused whole" {
  with_team((team, _) => {
    notes = [team.ann.approve_version(1).text_at("id"), team.ann.ask_bigger()]
    for done in [copy notes[..], notes.reversed(), ["unknown", team.ann.approve("s2")]] {
      expect refusal(team.art.submit("s1", done)) == (409, "is_approval")
    }

    expect team.art.get("/shots").int_at("items.0.version") == 1
    expect notes.all(note => team.art.status_of(note) == "live")
  })
}

test "an approval and two requests that arrive together end the same way in any order" {
  with_team((team, _) => {
    notes = simulate(only: [], () => tasks.map_index(3, i => match i {
      0 => team.dee.approve("s1")
      1 => team.ann.ask("s1", "darker")
      else => team.bo.ask("s1", "lighter")
    }))

    expect notes.map(note => team.art.status_of(note)) == ["live", "overruled", "overruled"]
    expect team.art.todo("art").is_empty()
  })
}

test "an earlier version can be approved, unless a later one has changed that quality" {
  with_team((team, _) => {
    expect team.art.submit("s1", [team.ann.ask("s1", "darker")]).int_at("version") == 2
    expect team.art.submit("s1", [team.ann.ask_bigger()]).int_at("version") == 3
    expect team.art.submit("s2", [team.ann.ask("s2", "darker")]).status() == 201
    _ = team.dee.ask("s1", "darker")

    record = team.dee.get("/notes").body
    expect refusal(team.dee.approve_version(1)) == (409, "changed_since")
    expect team.dee.get("/notes").body == record and team.dee.size_of("/notices") == 0
    expect team.dee.approve_version(2).json_at("shots")
      == `[{"shot":"s1","version":2,"status":"live"}]`
  })
}

test "of an approval and a version that changes its look at the same time, just one is accepted" {
  with_team((team, _) => {
    darker = team.ann.ask("s1", "darker")
    (approval, version) = simulate(only: [], () => {
      tasks.all(() => team.dee.approve_version(1), () => team.art.submit("s1", [darker]))
    })

    if approval.status() == 201 {
      expect refusal(version) == (409, "not_live")
    } else {
      expect refusal(approval) == (409, "changed_since") and version.status() == 201
    }
  })
}

test "approvals of one look are one entry, at the latest version that any of them names" {
  with_team((team, _) => {
    first = team.ann.approve("s1")
    expect team.art.submit("s1", []).status() == 201
    second = team.dee.approve("s1")
    expect team.art.looks() == ["s1 brightness 2"]
    expect json.decode<replies.Look>(team.art.get("/approvals").json_at("items.0")).notes == [
      replies.Voice { id: second, author: "dee", rank: 9, version: 2, text: "", reverses: none },
      replies.Voice { id: first, author: "ann", rank: 5, version: 1, text: "", reverses: none },
    ]

    expect team.dee.withdraw(second).status() == 200
    expect team.art.looks() == ["s1 brightness 1"]
  })
}

test "one shot's approvals are paged apart from those of a shot whose name begins alike" {
  with_team((team, _) => {
    team.sue.add_shot("s10", "chase", "smoke", "art")
    expect team.ann.post_note(Draft { shot: "s1", quality: "size" }).status() == 201
    expect team.ann.approve_chase().status() == 201
    expect team.art.looks()
      == ["s1 brightness 1", "s1 size 1", "s10 brightness 1", "s2 brightness 1"]
    next = team.art.get("/approvals?shot=s1&limit=1").text_at("next")
    expect team.art.looks("?shot=s1&from={next}") == ["s1 size 1"]
    expect team.art.get("/approvals?shot=s9").body == `{"items":[],"next":null}`
  })
}

test "an item keeps just the live approvals of its own element and shot, in alphabetical order" {
  with_team((team, _) => {
    expect team.sue.put("/shots/s1/elements/smoke-2", `{"artist":"sue"}`).status() == 200
    for other in [approval_on("s2"), Draft { shot: "s1", element: "smoke-2" }] {
      expect team.ann.post_note(other).status() == 201
    }

    _ = team.ann.ask_bigger()
    expect team.art.first_keep() == "[]"
    expect team.dee.post_note(Draft { shot: "s1", quality: "density" }).status() == 201
    _ = team.ann.approve("s1")
    expect team.art.first_keep() == `["brightness","density"]`
    expect team.bo.status_of(team.bo.ask("s1", "darker")) == "held"
    expect team.art.first_keep() == `["density"]`
  })
}

// Has Art carry out a note for each direction, from Ann and Bo in turn.
fn go_back_and_forth(team: Studio, directions: [Str]) {
  for i, direction in directions {
    expect team.art.submit("s1", [[team.ann, team.bo][i % 2].ask("s1", direction)]).status() == 201
  }
}

// The first swing's `reversals`, `is_open` and `approved`.
fn Colleague.swing(self) -> List<Text> {
  swings = @get("/swings")
  ["reversals", "is_open", "approved"].map(field => swings.json_at("items.0.{field}"))
}

test "an approval closes a swing, which stays listed" {
  with_team((team, _) => {
    go_back_and_forth(team, ["darker", "lighter", "darker"])
    lighter = team.bo.ask("s1", "lighter")
    expect team.sue.swing() == ["3", "true", "null"]

    before = ["/notes", "/swings"].map(path => team.sue.get(path).body)
    expect refusal(team.dee.approve_version(3)) == (409, "changed_since")
    expect ["/notes", "/swings"].map(path => team.sue.get(path).body) == before

    expect team.dee.approve_version(4).json_at("shots")
      == `[{"shot":"s1","version":4,"status":"live"}]`
    expect team.bo.status_of(lighter) == "overruled"
    expect team.sue.swing() == ["2", "false", "4"] and team.sue.first_bracket("/swings") == (2, 3)
    course = json.decode<replies.Swing>(team.sue.get("/swings").json_at("items.0")).course
    expect course.map(step => "{step.needs} on {step.version}")
      == ["darker on 1", "lighter on 2", "darker on 3"]
  })
}

test "a reversal that's held against an approval is a swing, and a ruling for it stands" {
  with_team((team, cy) => {
    go_back_and_forth(team, ["darker", "lighter"])
    approval = team.bo.approve("s1")
    expect cy.size_of("/swings") == 0
    darker = team.ann.ask("s1", "darker")
    expect [approval, darker].all(note => cy.status_of(note) == "held")
    expect cy.swing() == ["2", "true", "null"] and cy.first_bracket("/swings") == (2, 3)

    expect team.sue.uphold(darker).status() == 200
    why = replies.Overruling { cause: "ruling", by: "sue", reason: "It matches the plate" }
    expect cy.progress(approval).overruled == why and cy.progress(cy.approve("s1")).overruled == why
    expect team.art.todo("art") == ["s1 darker"]
  })
}
