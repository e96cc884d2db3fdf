// A write that names one shot never changes where a note stands on another.
import json { Json }
import server/scenarios { fill_in_path, served_routes }
import ./helpers { Colleague, studio, with_server }

with scenarios

// Where a note on the sequence "chase" stands, on s1 and on s2.
fn Colleague.statuses(self, note: Str) -> List<Text> { [0, 1].map(at => @status_of(note, at)) }

test "a withdrawal takes an empty body or an empty object, and nothing else" {
  with_server(() => {
    ann = studio().ann
    note = ann.ask_sequence("chase", "darker")
    path = "/notes/{note}/withdraw"
    for body in [`{"shot":"s1"}`, `{"shot":null}`, "junk", "null", "[]", `"s1"`, " ", `{}{}`] {
      expect ann.post(path, body).status() == 400
    }

    expect ann.client.post("{ann.base}{path}", "shot=s1", :form).status() == 400
    expect ann.post("{path}?shot=s1", "").status() == 400
    expect ann.statuses(note) == ["live", "live"]
    expect ann.post(path, each("", `{}`, `{ }`)).status() == 200
    expect ann.statuses(note) == ["withdrawn", "withdrawn"]
  })
}

test "a ruling takes its shot from the body, and refuses one in the query" {
  with_server(() => {
    team = studio()
    darker = team.ann.ask_sequence("chase", "darker")
    lighter = team.bo.ask_sequence("chase", "lighter")
    path = "/notes/{darker}/uphold"
    expect team.sue.post("{path}?shot=s1", `{"reason":"Sooty"}`).status() == 400
    for note in [darker, lighter] { expect team.sue.statuses(note) == ["held", "held"] }
    expect team.bo.size_of("/notices") == 0

    expect team.sue.post(path, `{"shot":"s1","reason":"Sooty"}`).status() == 200
    expect team.sue.statuses(darker) == ["live", "held"]
  })
}

// Has the fields of every route's body. Those that are none aren't sent.
data Body is Json {
  shot: Text? = none,
  element: Text? = none,
  quality: Text? = none,
  direction: Text? = none,
  reason: Text? = none,
  done: List<Text>? = none,
}

// What each route's body holds, apart from its shot.
fn bodies(note: Text) -> List<Body> {
  look = Body { element: "smoke", quality: "brightness" }
  [
    Body {},
    Body { reason: "Cut" },
    look,
    Body { ..look, direction: "lighter" },
    Body { done: [note] },
  ]
}

// Each way to send `body` to a route while naming s1, as a path and a body.
fn naming_s1(path: Str, body: Body) -> List<(Text, Body)> {
  var ways: List<(Text, Body)> = [(path, Body { ..body, shot: "s1" }), ("{path}?shot=s1", body)]
  if path.contains("/shots/s1/") { ways.push((path, body)) }
  ways
}

// Sue wrote the note, supervises and does the work, so no route refuses her for who she is.
test "no write that names s1, in its path, its query or its body, moves a note on s2" {
  is_held = each(true, false)
  with_server(() => {
    team = studio()
    sue = team.sue
    expect sue.put("/crew/sue", `{"role":"supervisor","rank":5}`).status() == 200
    for shot in ["s1", "s2"] {
      expect sue.put("/shots/{shot}/elements/smoke", `{"artist":"sue"}`).status() == 200
    }

    note = sue.ask_sequence("chase", "darker")
    if is_held { _ = team.bo.ask_sequence("chase", "lighter") }
    (before, notes) = (sue.progress(note, 1), sue.size_of("/notes?shot=s2"))
    for (method, pattern) in served_routes() {
      route = pattern.strip_prefix("/productions/:production") else continue
      if method == "GET" { continue }
      for path in fill_in_path(route, ["s1", note]) {
        for (target, body) in bodies(note).flat_map(rest => naming_s1(path, rest)) {
          _ = sue.client.call(method, "{sue.base}{target}", json.encode(body))
          expect sue.progress(note, 1) == before and sue.size_of("/notes?shot=s2") == notes
        }
      }
    }
  })
}
