// How much may be stored.
import json
import server/scenarios
import ./helpers { Draft, founder, note_on, sign_up, studio, with_server }

test "an account starts at most 100 productions" with scenarios {
  with_server(() => {
    sue = sign_up("sue")
    for _ in 0..100 {
      expect sue.post("/productions", `{"title":"A"}`).status() == 201
    }

    expect sue.post("/productions", `{"title":"A"}`).text_at("error") == "over_quota"
    expect sign_up("bo").post("/productions", `{"title":"A"}`).status() == 201
  })
}

test "a shot can start at any version, and stops at the last" with scenarios {
  with_server(() => {
    team = studio()
    expect team.sue.post("/shots", `{"name":"s9","sequence":"a","version":99998}`).status() == 201
    expect team.sue.put("/shots/s9/elements/smoke", `{"artist":"art"}`).status() == 200
    expect team.art.submit("s9", []).int_at("version") == 99_999
    expect team.art.submit("s9", []).text_at("error") == "over_quota"
  })
}

test "a shot takes 50 elements, and those can still change hands" with scenarios {
  with_server(() => {
    sue = studio().sue
    for i in 1..50 {
      expect sue.put("/shots/s1/elements/e{i}", `{"artist":"art"}`).status() == 200
    }

    expect sue.put("/shots/s1/elements/e50", `{"artist":"art"}`).text_at("error") == "over_quota"
    expect sue.put("/shots/s1/elements/smoke", `{"artist":"sue"}`).status() == 200
  })
}

test "a sequence takes 500 shots" with scenarios {
  with_server(() => {
    sue = founder("sue")
    for i in 0..=500 {
      shot = json.object().put("name", "s{i}").put("sequence", "chase").finish()
      expect sue.post("/shots", shot).status() == if i < 500 { 201 } else { 409 }
    }

    expect sue.post("/shots", `{"name":"s500","sequence":"finale"}`).status() == 201
  })
}

test "one thread takes 100 notes" with scenarios {
  with_server(() => {
    ann = studio().ann
    for _ in 0..100 { _ = ann.ask("s2", "darker") }
    expect ann.post_note(note_on("s2", "darker")).text_at("error") == "over_quota"

    // A sequence note reaches all of its shots or none.
    on_sequence = Draft { sequence: "chase", direction: "darker" }
    expect ann.post_note(on_sequence).text_at("error") == "over_quota"
    expect ann.todo("art") == ["s2 darker"]
  })
}

// The other quotas are too large to fill over HTTP. Each test stores all but one of the rows that
// README.md allows, and then asks for two more. The rows of the production "other" mustn't count.

// Sue supervises "p", where the shot s1 has smoke. So does the s1 of "other", which has a note.
fn nearly_empty() -> State {
  var state = State {}, tx = sue_tx()
  for production in ["p", "other"] {
    state.productions.insert(production, Production { title: "Ashfall", founder: "sue" })
    state.crew.insert((production, "sue"), Person { name: "sue", role: :supervisor, rank: 0 })
    state.qualities.insert((production, "brightness"), Quality { more: "lighter", less: "darker" })
    state.shots.insert((production, "s1"), smoky_shot())
  }

  _ = state.post_note(edit tx, state.writer(tx, "other"), :shot("s1", none), darker("smoke"))
  state
}

fn sue_tx() -> Tx { saved_state.fake_tx("sue", Moment.epoch()) }

fn smoky_shot() -> Shot {
  artists: Map<Text, Text> = Map.of_pairs([("smoke", "sue"), ("fire", "sue")])
  Shot { sequence: "chase", version: 1, artists }
}

fn darker(element: Name) -> Remark {
  Remark { element, quality: "brightness", direction: "darker", text: "" }
}

test "a production takes 1,000 people, counting those who have left, who can still come back" {
  var state = nearly_empty(), tx = sue_tx()
  for i in 1..999 {
    state.crew.insert(("p", "{i}"), Person { name: "{i}", role: :artist, rank: 0 })
  }

  for name in ["ann", "bo"] {
    _ = members.add_account(edit tx, name, members.no_password(), database)
  }

  sue = state.writer(tx, "p")
  _ = state.put_person(tx, sue, "ann", :reviewer, 0)
  for has_left in [false, true] {
    if has_left { state.remove_person(edit tx, sue, "ann") }
    expect state.put_person(tx, sue, "bo", :artist, 0) fails error.Error { code: "over_quota", .. }
  }

  expect state.put_person(tx, sue, "ann", :artist, 0).role == :artist
}

test "a production takes 200 qualities" {
  var state = nearly_empty()
  words = Quality { more: "more", less: "less" }
  for i in 1..199 { state.qualities.insert(("p", "q{i}"), words) }
  sue = state.writer(sue_tx(), "p")
  state.add_quality(sue, "last", words)
  expect state.add_quality(sue, "extra", words) fails error.Error { code: "over_quota", .. }
}

test "a production takes 10,000 shots" {
  var state = nearly_empty()
  shot = Shot { sequence: "finale", version: 1 }
  for i in 1..9_999 { state.shots.insert(("p", "old{i}"), smoky_shot()) }
  sue = state.writer(sue_tx(), "p")
  state.add_shot(sue, "last", shot)
  expect state.add_shot(sue, "extra", shot) fails error.Error { code: "over_quota", .. }
}

test "a production takes 100,000 notes" {
  set_time_limit(120s)
  var state = nearly_empty(), tx = sue_tx()
  note = state.notes.all().values()[0]
  for i in 0..99_999 { state.notes.insert(("p", "old{i}"), note) }
  sue = state.writer(tx, "p")
  _ = state.post_note(edit tx, sue, :shot("s1", none), darker("smoke"))
  expect state.post_note(edit tx, sue, :shot("s1", none), darker("smoke")) fails error.Error {
    code: "over_quota",
    ..,
  }
}

test "notes can be about 200,000 things, and those can still take more notes" {
  set_time_limit(120s)
  var state = nearly_empty(), tx = sue_tx()
  for i in 0..199_999 {
    state.threads.insert(("p", "old{i}", "smoke", "brightness"), Thread())
  }

  sue = state.writer(tx, "p")
  for _ in 0..2 {
    _ = state.post_note(edit tx, sue, :shot("s1", none), darker("smoke"))
  }

  expect state.post_note(edit tx, sue, :shot("s1", none), darker("fire")) fails error.Error {
    code: "over_quota",
    ..,
  }
}
