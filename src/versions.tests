// Adding a version, and which notes it carries out.
import server/scenarios
import ./helpers { Draft, studio, with_server }

with scenarios

test "a version closes the notes that it names, and no others" {
  with_server(() => {
    team = studio()
    first = team.ann.ask("s1", "darker")
    second = team.bo.ask("s1", "darker")
    expect team.art.submit("s1", [first, first]).int_at("version") == 2
    expect team.ann.get("/notes/{first}").json_at("shots.0")
      == `{"shot":"s1","version":1,"status":"done","done_in":2}`
    expect team.art.todo("art") == ["s1 darker"]
    expect team.art.submit("s1", [second]).int_at("version") == 3
    expect team.art.todo("art").is_empty()
  })
}

test "a version that names a note which it can't carry out saves nothing" {
  with_server(() => {
    team = studio()
    live = team.ann.post_note(Draft { shot: "s1", quality: "density", direction: "thicker" })
      .text_at("id")
    elsewhere = team.ann.ask("s2", "darker")
    held = team.ann.ask("s1", "darker")
    rival = team.bo.ask("s1", "lighter")
    for bad in [elsewhere, held] {
      expect team.art.submit("s1", [live, bad]).text_at("error") == "not_live"
    }

    expect team.sue.uphold(rival).status() == 200
    overruled_at_once = team.ann.ask("s1", "darker")
    expect team.art.submit("s1", [live, overruled_at_once]).text_at("error") == "not_live"
    expect team.art.status_of(live) == "live"
    expect team.art.get("/shots").int_at("items.0.version") == 1
  })
}

test "only an element's own artist can mark its notes done" {
  with_server(() => {
    team = studio()
    zed = team.sue.hire("zed", "artist")
    note = team.ann.ask("s1", "darker")
    for other in [zed, team.ann, team.sue] { expect other.submit("s1", []).status() == 403 }
    expect team.sue.put("/shots/s1/elements/dust", `{"artist":"zed"}`).status() == 200
    expect zed.submit("s1", [note]).text_at("error") == "not_assigned"
    expect zed.submit("s1", []).status() == 201
  })
}
