// Telling authors that their notes were overruled.
import server/scenarios { wait }
import ./helpers { item_count, note_on, studio, with_server }

with scenarios

test "each overruled author is told once, and nobody else is" {
  with_server(() => {
    team = studio()
    early = team.ann.ask("s1", "darker")
    _ = team.dee.ask("s1", "lighter")
    wait(1s)
    late = team.ann.ask("s1", "darker")
    _ = team.dee.ask("s1", "lighter")

    notices = team.ann.get("/notices")
    expect item_count(notices) == 2
    expect [0, 1].map(i => notices.text_at("items.{i}.note")) == [late, early]
    expect notices.text_at("items.0.event") == "overruled"
    expect notices.text_at("items.0.progress.overruled.by") == "dee"
    for other in [team.dee, team.bo, team.sue] { expect other.size_of("/notices") == 0 }
  })
}

test "an author who was overruled while off the crew is told when they come back" {
  with_server(() => {
    team = studio()
    darker = team.ann.ask("s1", "darker")
    expect team.sue.delete("/crew/ann").status() == 204
    _ = team.dee.ask("s1", "lighter")
    expect team.ann.get("/notices").status() == 404

    expect team.sue.put("/crew/ann", `{"role":"reviewer"}`).status() == 200
    notices = team.ann.get("/notices")
    expect item_count(notices) == 1 and notices.text_at("items.0.note") == darker
    expect notices.text_at("items.0.event") == "overruled"
    expect team.ann.get("/notes/{darker}").int_at("rank") == 5
  })
}

test "whatever fails, a note isn't overruled without a notice, and a retry doesn't post twice" {
  with_server(() => {
    team = studio()
    darker = team.ann.ask("s1", "darker")
    dee = team.dee.with_key("k")
    reply = simulate(() => dee.post_note(note_on("s1", "lighter")))

    is_overruled = team.ann.status_of(darker) == "overruled"
    expect is_overruled == (team.ann.size_of("/notices") == 1)
    if reply.end is :status(201) { expect is_overruled }

    _ = dee.ask("s1", "lighter")
    expect team.ann.size_of("/notes") == 2
    expect team.ann.size_of("/notices") == 1
  })
}
