// Nobody outside a crew sees or changes its production. These tests find every route by themselves,
// and try each with generated requests.
import json
import server/access_test { Customer }
import server/scenarios { Reply }
import server/two_worlds
import ./helpers { Colleague, Draft, founder, note_on, with_server }

with scenarios

// Posts a note whose words are all its own production's, and returns its id.
fn note_in(author: Colleague, name: Str, draft: Draft) -> Text {
  own = Draft { ..draft, element: "{name}smoke", quality: "{name}glow", text: "{name}'s note" }
  author.post_note(own).text_at("id")
}

// One production, with someone in each role.
pub fn set_up_production(name: Str) -> Customer {
  supervisor = founder(name)
  reviewer = supervisor.hire("{name}reviewer", "reviewer")
  artist = supervisor.hire("{name}artist", "artist")
  spare = supervisor.hire("{name}spare", "supervisor")
  for (quality, more, less) in [("glow", "lighter", "darker"), ("size", "bigger", "smaller")] {
    words = json.object().put("name", "{name}{quality}").put("more", more).put("less", less)
    expect supervisor.post("/qualities", words.finish()).status() == 201
  }

  for shot in ["{name}1", "{name}2"] {
    supervisor.add_shot(shot, "{name}chase", "{name}smoke", "{name}artist")
  }

  done = note_in(reviewer, name, note_on("{name}1", "darker"))
  whole = note_in(supervisor, name, Draft { sequence: "{name}chase", direction: "darker" })
  expect artist.submit("{name}1", [done, whole]).status() == 201
  reversal = note_in(reviewer, name, note_on("{name}1", "lighter"))
  expect artist.submit("{name}1", [reversal]).status() == 201
  _ = note_in(reviewer, name, note_on("{name}1", "darker"))
  expect artist.todo("{name}artist").size == 2

  // One clash is ruled on, and the next is left open.
  upheld = note_in(reviewer, name, note_on("{name}2", "lighter"))
  expect supervisor.uphold(upheld).status() == 200
  expect artist.submit("{name}2", [upheld]).status() == 201
  _ = note_in(reviewer, name, note_on("{name}2", "lighter"))
  _ = note_in(supervisor, name, note_on("{name}2", "darker"))
  expect supervisor.size_of("/clashes") == 1

  expect supervisor.excuse(whole, "{name}2").status() == 200
  expect reviewer.withdraw(note_in(reviewer, name, note_on("{name}1", "darker"))).status() == 200

  look = Draft { element: "{name}smoke", quality: "{name}size", text: "{name}'s approval" }
  for approval in [Draft { ..look, shot: "{name}1" }, Draft { ..look, sequence: "{name}chase" }] {
    expect reviewer.post_note(approval).status() == 201
  }

  removal = supervisor.client.new_request("DELETE", "{supervisor.base}/crew/{name}spare", "")
  Customer {
    people: [supervisor.client, reviewer.client, artist.client],
    leavers: [(spare.client, removal)],
  }
}

test "each route keeps productions apart" {
  set_time_limit(5m)

  // Accounts belong to no production, so any supervisor can add anyone by name.
  access_test.run(with_server, set_up_production, [
    :shared_input("PUT /productions/:production/crew/:name", "name"),
  ])
}

// Every word and id in the scene is tried in each input of each route, so it has few of them.
fn set_up_smallest(supervisor: Colleague, name: Str) {
  expect supervisor.post("/qualities", `{"name":"x","more":"x","less":"y"}`).status() == 201
  supervisor.add_shot("x", "x", "x", name)
}

fn Colleague.ask_for(self, direction: Str) -> Reply {
  @post_note(Draft { sequence: "x", element: "x", quality: "x", direction })
}

// Rex's production uses the same names as Sue's, so a lookup that forgot the production would show.
test "an outsider can't tell what a crew has been asked for, even if they were once on it" {
  set_time_limit(5m)
  was_on_crew = each(false, true)
  two_worlds.run(with_server, worlds => {
    (sue, rex) = (founder("sue"), founder("rex"))
    set_up_smallest(sue, "sue")
    set_up_smallest(rex, "rex")
    expect rex.put("/crew/sue", `{"role":"supervisor"}`).status() == 200
    expect Colleague { ..rex, client: sue.client }.ask_for("y").status() == 201
    expect rex.uphold(rex.ask_for("x").text_at("id")).status() == 200
    expect rex.withdraw(rex.ask_for("x").text_at("id")).status() == 200
    if was_on_crew {
      expect sue.put("/crew/rex", `{"role":"supervisor"}`).status() == 200
      expect sue.delete("/crew/rex").status() == 204
    }

    _ = worlds.secretly(owner: sue.client, outsiders: [rex.client], () => {
      expect sue.ask_for("x").status() == 201
      sue.ask_for("y")
    })
  })
}
