// Letting a shot off a note.
import server/scenarios
import ./helpers { studio, with_server }

with scenarios

test "an excused shot leaves the list and counts toward completion, and the author is told" {
  with_server(() => {
    team = studio()
    note = team.ann.ask_sequence("chase", "darker")
    for other in [team.art, team.dee] { expect other.excuse(note, "s1").status() == 403 }
    expect team.sue.excuse(note, "s3").status() == 400
    expect team.sue.excuse(note, "s1").json_at("shots.0.excused") == `{"by":"sue","reason":"Cut"}`
    expect team.ann.get("/notices").text_at("items.0.event") == "excused"
    expect team.art.todo("art") == ["s2 darker"] and not team.ann.is_complete(note)

    expect team.art.submit("s2", [note]).status() == 201
    expect team.ann.is_complete(note)
    for shot in ["s1", "s2"] {
      expect team.sue.excuse(note, shot).text_at("error") == "closed"
    }
  })
}

test "an author can excuse an overruled shot, and the overruling stays on record" {
  with_server(() => {
    team = studio()
    note = team.ann.ask_sequence("chase", "darker")
    _ = team.dee.ask("s2", "lighter")
    expect team.art.submit("s1", [note]).status() == 201
    excused = team.ann.excuse(note, "s2")
    expect excused.json_at("is_complete") == "true"
    expect excused.text_at("shots.1.overruled.by") == "dee"
    expect team.ann.size_of("/notices") == 1
  })
}

test "an author who has become an artist can withdraw their note, but not excuse a shot" {
  with_server(() => {
    team = studio()
    note = team.ann.ask("s1", "darker")
    expect team.sue.put("/crew/ann", `{"role":"artist"}`).status() == 200
    expect team.ann.excuse(note, "s1").text_at("error") == "not_allowed"
    expect team.ann.status_of(note) == "live"
    expect team.ann.withdraw(note).text_at("shots.0.status") == "withdrawn"
  })
}
