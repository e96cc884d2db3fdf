import server/scenarios { kill, start }
import ./helpers { note_on, studio, with_server }

with scenarios

test "an overruled note stays on record, with what overruled it" {
  with_server(() => {
    team = studio()
    darker = team.ann.ask("s1", "darker")
    expect team.ann.status_of(darker) == "live"
    lighter = team.dee.ask("s1", "lighter")

    kill()
    start([])
    record = team.art.get("/notes")
    expect record.text_at("items.0.shots.0.status") == "live"
    expect record.text_at("items.1.direction") == "darker"
    expect record.text_at("items.1.shots.0.status") == "overruled"
    expect record.json_at("items.1.shots.0.overruled")
      == json.object().put("cause", "higher_rank").put("by", "dee").put("note", lighter).finish()
  })
}

test "a note keeps the rank that it was posted with" {
  with_server(() => {
    team = studio()
    lighter = team.dee.ask("s1", "lighter")
    expect team.sue.delete("/crew/dee").status() == 204
    darker = team.ann.ask("s1", "darker")
    expect team.ann.status_of(darker) == "overruled"
    expect team.ann.get("/notes/{lighter}").text_at("author") == "dee"
  })
}

test "a note has to be from a reviewer, and name things that exist" {
  with_server(() => {
    team = studio()
    body = note_on("s1", "darker")
    expect team.art.post("/notes", body).status() == 403
    mistakes = [
      ("s1", "s9", "unknown_shot"),
      ("smoke", "fire", "unknown_element"),
      ("brightness", "darkness", "unknown_quality"),
      ("darker", "thicker", "unknown_direction"),
      (`"s1"`, `"s1","version":2`, "unknown_version"),
    ]

    for (right, wrong, code) in mistakes {
      expect team.ann.post("/notes", body.replace(right, wrong)).text_at("error") == code
    }

    expect team.ann.get("/notes").int_at("items.size") == 0
  })
}

test "one thread takes 100 notes" {
  with_server(() => {
    ann = studio().ann
    for _ in 0..100 { _ = ann.ask("s1", "darker") }
    expect ann.post("/notes", note_on("s1", "darker")).text_at("error") == "over_quota"
  })
}
