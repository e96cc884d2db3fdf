// Which shots a sequence note covers, and when it's complete.
import server/scenarios
import ./helpers { studio, with_server }

with scenarios

test "a sequence note covers the shots that have its element, and is complete when all are done" {
  with_server(() => {
    team = studio()
    note = team.ann.ask_sequence("chase", "darker")
    team.sue.add_shot("s5", "chase", "smoke", "art")
    expect team.art.todo("art") == ["s1 darker", "s2 darker"]
    for shot in ["s1", "s2"] {
      expect not team.ann.is_complete(note)
      expect team.art.submit(shot, [note]).status() == 201
    }

    expect team.ann.is_complete(note)
  })
}

test "a sequence note that's overruled on one shot stands on the others, but isn't complete" {
  with_server(() => {
    team = studio()
    note = team.ann.ask_sequence("chase", "darker")
    _ = team.dee.ask("s2", "lighter")
    expect team.art.todo("art") == ["s1 darker", "s2 lighter"]
    expect team.ann.get("/notices").text_at("items.0.progress.shot") == "s2"
    expect team.art.submit("s1", [note]).status() == 201
    expect not team.ann.is_complete(note)
  })
}
