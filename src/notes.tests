import server/scenarios
import ./helpers { Draft, item_count, note_on, studio, with_server }

with scenarios

test "a note has to be from a reviewer, and name things that exist" {
  with_server(() => {
    team = studio()
    note = note_on("s1", "darker")
    expect team.art.post_note(note).status() == 403
    mistakes = [
      (Draft { ..note, shot: "s9" }, "unknown_shot"),
      (Draft { ..note, element: "fire" }, "unknown_element"),
      (Draft { ..note, quality: "darkness" }, "unknown_quality"),
      (Draft { ..note, direction: "thicker" }, "unknown_direction"),
      (Draft { ..note, version: 2 }, "unknown_version"),
    ]

    for (draft, code) in mistakes { expect team.ann.post_note(draft).text_at("error") == code }

    expect team.ann.size_of("/notes") == 0
  })
}

test "one thread takes 100 notes" {
  with_server(() => {
    ann = studio().ann
    for _ in 0..100 { _ = ann.ask("s2", "darker") }
    expect ann.post_note(note_on("s2", "darker")).text_at("error") == "over_quota"

    // A sequence note reaches all of its shots or none.
    on_sequence = Draft { sequence: "chase", direction: "darker" }
    expect ann.post_note(on_sequence).text_at("error") == "over_quota"
    expect ann.todo("art") == ["s2 darker"]
  })
}

test "a sequence note covers the shots that have its element, and is complete when all are done" {
  with_server(() => {
    team = studio()
    note = team.ann.ask_sequence("chase", "darker")
    team.sue.add_shot("s5", "chase", "smoke", "art")
    expect team.art.todo("art") == ["s1 darker", "s2 darker"]
    for shot in ["s1", "s2"] {
      expect not team.ann.is_complete(note)
      expect team.art.submit(shot, [note]).status() == 201
    }

    expect team.ann.is_complete(note)
  })
}

test "a sequence note that's overruled on one shot stands on the others, but isn't complete" {
  with_server(() => {
    team = studio()
    note = team.ann.ask_sequence("chase", "darker")
    _ = team.dee.ask("s2", "lighter")
    expect team.art.todo("art") == ["s1 darker", "s2 lighter"]
    expect team.ann.get("/notices").text_at("items.0.progress.shot") == "s2"
    expect team.art.submit("s1", [note]).status() == 201
    expect not team.ann.is_complete(note)
  })
}

test "a ruling is for one shot if it names one, and otherwise for every clash of the note's" {
  with_server(() => {
    team = studio()
    team.sue.add_shot("s5", "chase", "smoke", "art")
    darker = team.ann.ask_sequence("chase", "darker")
    lighter = team.bo.ask_sequence("chase", "lighter")
    expect team.sue.post("/notes/{lighter}/uphold", `{"shot":"s2","reason":"Backlit"}`).status()
      == 200
    expect team.art.todo("art") == ["s2 lighter"]
    expect team.sue.uphold(darker).status() == 200
    expect team.art.todo("art") == ["s1 darker", "s2 lighter", "s5 darker"]
  })
}

test "a note names one shot or one sequence" {
  with_server(() => {
    ann = studio().ann
    targets = [
      (Draft {}, "bad_request"),
      (Draft { shot: "s1", sequence: "chase" }, "bad_request"),
      (Draft { sequence: "chase", version: 1 }, "bad_request"),
      (Draft { sequence: "opening" }, "unknown_sequence"),
    ]

    for (target, code) in targets {
      expect ann.post_note(Draft { ..target, direction: "darker" }).text_at("error") == code
    }
  })
}

test "an excused shot leaves the list and counts toward completion, and the author is told" {
  with_server(() => {
    team = studio()
    note = team.ann.ask_sequence("chase", "darker")
    for other in [team.art, team.dee] { expect other.excuse(note, "s1").status() == 403 }
    expect team.sue.excuse(note, "s3").status() == 400
    expect team.sue.excuse(note, "s1").json_at("shots.0.excused") == `{"by":"sue","reason":"Cut"}`
    expect team.ann.get("/notices").text_at("items.0.event") == "excused"
    expect team.art.todo("art") == ["s2 darker"] and not team.ann.is_complete(note)

    expect team.art.submit("s2", [note]).status() == 201
    expect team.ann.is_complete(note)
    for shot in ["s1", "s2"] {
      expect team.sue.excuse(note, shot).text_at("error") == "closed"
    }
  })
}

test "an author can excuse an overruled shot, and the overruling stays on record" {
  with_server(() => {
    team = studio()
    note = team.ann.ask_sequence("chase", "darker")
    _ = team.dee.ask("s2", "lighter")
    expect team.art.submit("s1", [note]).status() == 201
    excused = team.ann.excuse(note, "s2")
    expect excused.json_at("is_complete") == "true"
    expect excused.text_at("shots.1.overruled.by") == "dee"
    expect team.ann.size_of("/notices") == 1
  })
}

test "withdrawing a note ends its clash, keeps what was done, and doesn't complete it" {
  with_server(() => {
    team = studio()
    note = team.ann.ask_sequence("chase", "darker")
    expect team.art.submit("s1", [note]).status() == 201
    _ = team.bo.ask("s2", "lighter")
    for other in [team.bo, team.sue] { expect other.withdraw(note).status() == 403 }

    expect team.ann.withdraw(note).json_at("is_complete") == "false"
    expect [0, 1].map(i => team.ann.status_of(note, i)) == ["done", "withdrawn"]
    expect team.art.todo("art") == ["s2 lighter"]
    expect team.ann.withdraw(note).status() == 409
    expect team.ann.excuse(note, "s2").status() == 409
  })
}

test "an author is told when a withdrawal leaves their note outranked" {
  with_server(() => {
    team = studio()
    strong = team.ann.ask("s1", "darker")
    _ = team.bo.ask("s1", "lighter")
    weak = team.sue.ask("s1", "darker")
    expect team.sue.status_of(weak) == "held"
    expect team.ann.withdraw(strong).status() == 200
    expect team.sue.get("/notices").text_at("items.0.progress.overruled.by") == "bo"
  })
}

test "one shot's record has its own notes and its sequence's, newest first" {
  with_server(() => {
    ann = studio().ann
    on_sequence = ann.ask_sequence("chase", "darker")
    _ = ann.ask("s2", "darker")
    on_shot = ann.ask("s1", "darker")
    first = ann.get("/notes?shot=s1&limit=1")
    rest = ann.get("/notes?shot=s1&from={first.text_at("next")}")
    expect first.text_at("items.0.id") == on_shot
    expect item_count(rest) == 1 and rest.text_at("items.0.id") == on_sequence
  })
}

test "an author who has become an artist can withdraw their note, but not excuse a shot" {
  with_server(() => {
    team = studio()
    note = team.ann.ask("s1", "darker")
    expect team.sue.put("/crew/ann", `{"role":"artist"}`).status() == 200
    expect team.ann.excuse(note, "s1").text_at("error") == "not_allowed"
    expect team.ann.status_of(note) == "live"
    expect team.ann.withdraw(note).text_at("shots.0.status") == "withdrawn"
  })
}
