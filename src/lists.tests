// What's on an artist's list.
import server/scenarios
import ./helpers { Draft, item_count, studio, with_server }

with scenarios

test "agreeing notes are one item, with the highest rank first" {
  with_server(() => {
    team = studio()
    _ = team.ann.ask("s1", "darker")
    _ = team.dee.post_note(Draft { shot: "s1", direction: "darker", text: "Like soot" })
    list = team.art.get("/lists/art")
    expect item_count(list) == 1
    expect list.text_at("items.0.direction") == "darker"
    expect list.text_at("items.0.notes.0.text") == "Like soot"
    expect list.text_at("items.0.notes.1.author") == "ann"
  })
}

test "a clash is kept off the list, and holds up no other shot or quality" {
  with_server(() => {
    team = studio()
    _ = team.ann.ask("s1", "darker")
    _ = team.bo.ask("s1", "lighter")
    _ = team.bo.ask("s2", "lighter")
    _ = team.bo.post_note(Draft { shot: "s1", quality: "density", direction: "thicker" })
    expect team.art.todo("art") == ["s1 thicker", "s2 lighter"]
  })
}

test "an item follows its element to a new artist" {
  with_server(() => {
    team = studio()
    zed = team.sue.hire("zed", "artist")
    _ = team.ann.ask("s1", "darker")
    _ = team.ann.ask("s2", "darker")
    expect team.sue.put("/shots/s1/elements/smoke", `{"artist":"zed"}`).status() == 200
    expect zed.todo("zed") == ["s1 darker"] and zed.todo("art") == ["s2 darker"]
    expect zed.get("/lists/nobody").status() == 404
  })
}
