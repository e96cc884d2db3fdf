// The longest texts and largest numbers that a call may hold. quotas.tests has how many rows may be
// stored.
import json
import server/scenarios { Reply }
import ./helpers { Draft, note_on, studio, with_server }

with scenarios

// `send` is refused a text with one character over the limit, and gets `status` at the limit.
fn expect_edge(character: Str, limit: Int, status: Int, send: fn(Str) -> Reply) {
  expect send(character.repeat(limit + 1)).status() == 400
  expect send(character.repeat(limit)).status() == status
}

test "a note, a reason, a title and a name each hold up to their limit, in characters" {
  with_server(() => {
    team = studio()
    expect_edge("é", 2_000, 201, text => team.ann.post_note(Draft {
      ..note_on("s1", "darker"),
      text,
    }))

    note = team.ann.ask("s2", "darker")
    expect_edge("é", 500, 200, reason => team.sue.excuse(note, "s2", reason))
    expect_edge("é", 200, 201, title => {
      team.sue.client.post("/productions", json.object().put("title", title).finish())
    })

    expect_edge("a", 64, 201, name => {
      team.sue.post("/shots", json.object().put("name", name).put("sequence", "chase").finish())
    })
  })
}

test "a rank is at most 100, and isn't negative" {
  with_server(() => {
    sue = studio().sue
    for (rank, status) in [(100, 200), (101, 400), (-1, 400)] {
      seat = json.object().put("role", "reviewer").put("rank", rank).finish()
      expect sue.put("/crew/ann", seat).status() == status
    }
  })
}

test "a page holds 1 to 200 items" {
  with_server(() => {
    sue = studio().sue
    expect [0, 1, 200, 201].map(limit => sue.get("/notes?limit={limit}").status())
      == [400, 200, 200, 400]
  })
}
