// How the order of authority settles opposing notes.
import json
import tasks
import server/scenarios { kill, start }
import ./helpers { studio, with_server }

with scenarios

test "an overruled note stays on record, with what overruled it" {
  with_server(() => {
    team = studio()
    darker = team.ann.ask("s1", "darker")
    expect team.ann.status_of(darker) == "live"
    lighter = team.dee.ask("s1", "lighter")

    kill()
    start([])
    record = team.art.get("/notes")
    expect record.text_at("items.0.shots.0.status") == "live"
    expect record.text_at("items.1.direction") == "darker"
    expect record.text_at("items.1.shots.0.status") == "overruled"
    expect record.json_at("items.1.shots.0.overruled")
      == json.object().put("cause", "higher_rank").put("by", "dee").put("note", lighter).finish()
  })
}

test "a note keeps the rank that it was posted with" {
  with_server(() => {
    team = studio()
    lighter = team.dee.ask("s1", "lighter")
    expect team.sue.delete("/crew/dee").status() == 204
    darker = team.ann.ask("s1", "darker")
    expect team.ann.status_of(darker) == "overruled"
    expect team.ann.get("/notes/{lighter}").text_at("author") == "dee"
  })
}

test "opposing notes that arrive together end the same way in any order" {
  with_server(() => {
    team = studio()
    asks = [(team.ann, "darker"), (team.bo, "lighter"), (team.dee, "lighter")]
    notes = simulate(only: [], () => tasks.map_index(3, i => asks[i].0.ask("s1", asks[i].1)))
    expect notes.map(note => team.art.status_of(note)) == ["overruled", "live", "live"]
    expect team.art.todo("art") == ["s1 lighter"]
  })
}
