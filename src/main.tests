// These tests find every route by themselves, and try each with generated requests.
import json
import server/access_test { Customer }
import server/request_search
import server/scenarios
import ./helpers { Colleague, founder, with_server }

with scenarios

fn post_note(author: Colleague, name: Str, scope: Str, target: Str, direction: Str) -> Text {
  note = json.object()
    .put(scope, target)
    .put("element", "{name}smoke")
    .put("quality", "{name}glow")
    .put("direction", direction)
    .put("text", "{name}'s note")
  author.post("/notes", note.finish()).text_at("id")
}

// One production, with someone in each role.
fn set_up_production(name: Str) -> Customer {
  supervisor = founder(name)
  reviewer = supervisor.hire("{name}reviewer", "reviewer")
  artist = supervisor.hire("{name}artist", "artist")
  spare = supervisor.hire("{name}spare", "supervisor")
  words = json.object().put("name", "{name}glow").put("more", "lighter").put("less", "darker")
  expect supervisor.post("/qualities", words.finish()).status() == 201
  for shot in ["{name}1", "{name}2"] {
    supervisor.add_shot(shot, "{name}chase", "{name}smoke", "{name}artist")
  }

  done = post_note(reviewer, name, "shot", "{name}1", "darker")
  whole = post_note(supervisor, name, "sequence", "{name}chase", "darker")
  expect artist.submit("{name}1", [done, whole]).status() == 201
  reversal = post_note(reviewer, name, "shot", "{name}1", "lighter")
  expect artist.submit("{name}1", [reversal]).status() == 201
  _ = post_note(reviewer, name, "shot", "{name}1", "darker")
  expect artist.todo("{name}artist").size == 2

  // One clash is ruled on, and the next is left open.
  upheld = post_note(reviewer, name, "shot", "{name}2", "lighter")
  expect supervisor.uphold(upheld).status() == 200
  _ = post_note(supervisor, name, "shot", "{name}2", "darker")

  expect supervisor.excuse(whole, "{name}2").status() == 200
  expect reviewer.withdraw(post_note(reviewer, name, "shot", "{name}1", "darker")).status() == 200

  removal = supervisor.client.new_request("DELETE", "{supervisor.base}/crew/{name}spare", "")
  Customer {
    people: [supervisor.client, reviewer.client, artist.client],
    leavers: [(spare.client, removal)],
  }
}

test "each route keeps productions apart" {
  set_time_limit(5m)

  // Accounts belong to no production, so any supervisor can add anyone by name.
  access_test.run(with_server, set_up_production, [
    :shared_input("PUT /productions/:production/crew/:name", "name"),
  ])
}

test "no sequence of requests breaks a rule" (seed: request_search.Seed) {
  request_search.run(with_server, seed, set_up_production)
}
