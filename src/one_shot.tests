// A write that names one shot never changes where a note stands on another.
import json { Json }
import server/scenarios { fill_in_path, served_routes }
import ./helpers { studio, with_server }

with scenarios

// Has the fields of every route's body. Those that are none aren't sent.
data Body is Json {
  shot: Text? = none,
  element: Text? = none,
  quality: Text? = none,
  direction: Text? = none,
  reason: Text? = none,
  done: List<Text>? = none,
}

// What each route's body holds, apart from its shot.
fn bodies(note: Text) -> List<Body> {
  look = Body { element: "smoke", quality: "brightness" }
  [
    Body {},
    Body { reason: "Cut" },
    look,
    Body { ..look, direction: "lighter" },
    Body { done: [note] },
  ]
}

// Each way to send `body` to a route while naming s1, as a path and a body.
fn naming_s1(path: Str, body: Body) -> List<(Text, Body)> {
  var ways: List<(Text, Body)> = [(path, Body { ..body, shot: "s1" }), ("{path}?shot=s1", body)]
  if path.contains("/shots/s1/") { ways.push((path, body)) }
  ways
}

// Sue wrote the note, supervises and does the work, so no route refuses her for who she is.
test "no write that names s1, in its path, its query or its body, moves a note on s2" {
  is_held = each(true, false)
  with_server(() => {
    team = studio()
    sue = team.sue
    expect sue.put("/crew/sue", `{"role":"supervisor","rank":5}`).status() == 200
    for shot in ["s1", "s2"] {
      expect sue.put("/shots/{shot}/elements/smoke", `{"artist":"sue"}`).status() == 200
    }

    note = sue.ask_sequence("chase", "darker")
    if is_held { _ = team.bo.ask_sequence("chase", "lighter") }
    (before, notes) = (sue.progress(note, 1), sue.size_of("/notes?shot=s2"))
    for (method, pattern) in served_routes() {
      route = pattern.strip_prefix("/productions/:production") else continue
      if method == "GET" { continue }
      for path in fill_in_path(route, ["s1", note]) {
        for (target, body) in bodies(note).flat_map(rest => naming_s1(path, rest)) {
          _ = sue.client.call(method, "{sue.base}{target}", json.encode(body))
          expect sue.progress(note, 1) == before and sue.size_of("/notes?shot=s2") == notes
        }
      }
    }
  })
}
