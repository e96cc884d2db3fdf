// Taking a note back.
import server/scenarios
import ./helpers { studio, with_server }

with scenarios

test "withdrawing a note ends its clash, keeps what was done, and doesn't complete it" {
  with_server(() => {
    team = studio()
    note = team.ann.ask_sequence("chase", "darker")
    expect team.art.submit("s1", [note]).status() == 201
    _ = team.bo.ask("s2", "lighter")
    for other in [team.bo, team.sue] { expect other.withdraw(note).status() == 403 }

    expect team.ann.withdraw(note).json_at("is_complete") == "false"
    expect [0, 1].map(i => team.ann.status_of(note, i)) == ["done", "withdrawn"]
    expect team.art.todo("art") == ["s2 lighter"]
    expect team.ann.withdraw(note).status() == 409
    expect team.ann.excuse(note, "s2").status() == 409
  })
}

test "an author is told when a withdrawal leaves their note outranked" {
  with_server(() => {
    team = studio()
    strong = team.ann.ask("s1", "darker")
    _ = team.bo.ask("s1", "lighter")
    weak = team.sue.ask("s1", "darker")
    expect team.sue.status_of(weak) == "held"
    expect team.ann.withdraw(strong).status() == 200
    expect team.sue.get("/notices").text_at("items.0.progress.overruled.by") == "bo"
  })
}

test "a withdrawal leaves a note overruled where it was, so a version can still name it there" {
  with_server(() => {
    team = studio()
    darker = team.ann.ask_sequence("chase", "darker")
    _ = team.dee.ask("s1", "lighter")
    expect team.ann.withdraw(darker).status() == 200
    expect team.ann.statuses(darker) == ["overruled", "withdrawn"]

    expect team.art.submit("s1", [darker]).status() == 201
    expect team.ann.statuses(darker) == ["done", "withdrawn"]
    expect team.ann.get("/notes/{darker}").json_at("is_complete") == "false"
  })
}
