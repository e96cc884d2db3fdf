// Requests about a version that's no longer the latest.
import tasks
import server/scenarios { Reply }
import ./helpers { Draft, refusal, studio, with_server }

with scenarios

test "a request that a later version has carried out is refused, and saves nothing" {
  with_server(() => {
    team = studio()
    expect team.art.submit("s1", [team.ann.ask("s1", "darker")]).int_at("version") == 2
    lighter = team.bo.ask("s1", "lighter")
    expect refusal(team.dee.ask_about(1, "darker")) == (409, "changed_since")
    expect team.bo.size_of("/notes") == 2 and team.bo.size_of("/notices") == 0
    expect team.art.todo("art") == ["s1 lighter"]
    expect team.art.first_bracket() == (1, 2)

    expect team.art.submit("s1", [lighter]).int_at("version") == 3
    expect refusal(team.dee.ask_about(1, "darker")) == (409, "changed_since")
    expect refusal(team.dee.ask_about(2, "lighter")) == (409, "changed_since")
    expect team.sue.size_of("/swings") == 0
    expect team.dee.ask_about(2, "darker").status() == 201
  })
}

test "a request on an earlier version is accepted if no later one has done what it asks" {
  note = each(
    Draft { shot: "s1", version: 2, direction: "darker" },
    Draft { shot: "s1", version: 1, direction: "lighter" },
    Draft { shot: "s1", version: 1, quality: "size", direction: "bigger" },
    Draft { shot: "s1", version: 1, element: "fire", direction: "darker" },
    Draft { shot: "s2", version: 1, direction: "darker" },
  )

  with_server(() => {
    team = studio()
    team.sue.add_size()
    expect team.sue.put("/shots/s1/elements/fire", `{"artist":"art"}`).status() == 200
    expect team.art.submit("s1", [team.ann.ask("s1", "darker")]).int_at("version") == 2
    expect team.art.submit("s1", []).int_at("version") == 3
    expect team.bo.post_note(note).status() == 201
  })
}

test "work on an overruled request also makes a late one needless" {
  with_server(() => {
    team = studio()
    darker = team.ann.ask("s1", "darker")
    _ = team.dee.ask("s1", "lighter")
    expect team.art.submit("s1", [darker]).int_at("version") == 2
    expect refusal(team.bo.ask_about(1, "darker")) == (409, "changed_since")
  })
}

test "a request that races the version which does that work is saved before it, or refused" {
  with_server(() => {
    team = studio()
    darker = team.ann.ask("s1", "darker")
    (late, version) = simulate(only: [], () => {
      tasks.all(() => team.bo.ask_about(1, "darker"), () => team.art.submit("s1", [darker]))
    })

    expect version.status() == 201
    if late.status() == 201 {
      expect team.art.todo("art") == ["s1 darker"]
    } else {
      expect refusal(late) == (409, "changed_since") and team.art.size_of("/notes") == 1
    }
  })
}
