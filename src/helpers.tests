// Steps that the scenes share.
import json { Json }
import server/scenarios { Reply, TestClient, anonymous, as_user, served_routes }
import ./main
import ./replies

// Setting a scene

pub fn with_server(scene: fn()) { scenarios.run(main.main, scene) }

// Sends a name, its password and any join code to /join or /login, as JSON or as a form.
pub fn enter(path: Str, name: Str, code: Str? = none, is_form: Bool = false) -> Reply {
  var fields: List<(Text, Text)> = [("name", name), ("password", "{name} password")]
  if code is some(given) { fields.push(("code", given)) }
  if not is_form {
    return anonymous().post(path, json.encode(Map.of_pairs(fields)))
  }

  form = fields.map(((field, value)) => "{field}={value.percent_encode()}").join("&")
  anonymous().post(path, form, :form)
}

pub fn sign_up(name: Str) -> TestClient {
  as_user(name).with_login(enter("/join", name, is_form: true))
}

// Someone who is signed in, with paths that are relative to one production.
pub data Colleague { client: TestClient, base: Text }

pub fn Colleague.get(self, path: Str) -> Reply { @client.get("{@base}{path}") }
pub fn Colleague.post(self, path: Str, body: Str) -> Reply { @client.post("{@base}{path}", body) }
pub fn Colleague.put(self, path: Str, body: Str) -> Reply { @client.put("{@base}{path}", body) }
pub fn Colleague.delete(self, path: Str) -> Reply { @client.delete("{@base}{path}") }

// The same person, who sends this idempotency key with each write.
pub fn Colleague.with_key(self, key: Str) -> Colleague {
  Colleague { ..self, client: @client.with_header("idempotency-key", key) }
}

// Signs someone up, and has them start a production.
pub fn founder(name: Str) -> Colleague {
  client = sign_up(name)
  id = client.post("/productions", json.object().put("title", "{name}'s film").finish())
    .text_at("id")
  Colleague { client, base: "/productions/{id}" }
}

pub fn Colleague.hire(self, name: Str, role: Str, rank: Int = 0) -> Colleague {
  client = sign_up(name)
  seat = json.object().put("role", role).put("rank", rank).finish()
  expect @put("/crew/{name}", seat).status() == 200
  Colleague { client, base: @base }
}

pub fn Colleague.add_shot(self, name: Str, sequence: Str, element: Str, artist: Str) {
  shot = json.object().put("name", name).put("sequence", sequence).finish()
  expect @post("/shots", shot).status() == 201
  assignment = json.object().put("artist", artist).finish()
  expect @put("/shots/{name}/elements/{element}", assignment).status() == 200
}

pub data Studio {
  sue: Colleague,  // the supervisor, of rank 0
  dee: Colleague,  // the director, of rank 9
  ann: Colleague,  // a reviewer of rank 5
  bo: Colleague,   // another
  art: Colleague,  // the artist
}

// In the sequence "chase", s1 and s2 have smoke, and s3 has only fire. s4 has smoke too, but is in
// "finale". All of them are Art's.
pub fn studio() -> Studio {
  sue = founder("sue")
  art = sue.hire("art", "artist")
  expect sue.post("/qualities", `{"name":"brightness","more":"lighter","less":"darker"}`).status()
    == 201
  expect sue.post("/qualities", `{"name":"density","more":"thicker","less":"thinner"}`).status()
    == 201
  sue.add_shot("s1", "chase", "smoke", "art")
  sue.add_shot("s2", "chase", "smoke", "art")
  sue.add_shot("s3", "chase", "fire", "art")
  sue.add_shot("s4", "finale", "smoke", "art")
  Studio {
    sue,
    dee: sue.hire("dee", "reviewer", 9),
    ann: sue.hire("ann", "reviewer", 5),
    bo: sue.hire("bo", "reviewer", 5),
    art,
  }
}

// Writing notes, and acting on them

// A request, or with no direction an approval. It's about the brightness of smoke unless it says
// otherwise, and a field that's none isn't sent.
pub data Draft {
  shot: Text? = none,
  sequence: Text? = none,
  version: Int? = none,
  element: Text = "smoke",
  quality: Text = "brightness",
  direction: Text? = none,
  text: Text? = none,
}

pub Draft is Json

pub fn Draft.body(self) -> Text { json.encode(self) }

pub fn note_on(shot: Str, direction: Str) -> Draft { Draft { shot, direction } }
pub fn approval_on(shot: Str) -> Draft { Draft { shot } }

pub fn Colleague.post_note(self, draft: Draft) -> Reply {
  @post(if draft.direction is none { "/approvals" } else { "/notes" }, draft.body())
}

// Posts a request about the brightness of a shot's smoke, and returns its id.
pub fn Colleague.ask(self, shot: Str, direction: Str) -> Text {
  @post_note(note_on(shot, direction)).text_at("id")
}

// Such a request on s1, which names the version that it's about.
pub fn Colleague.ask_about(self, version: Int, direction: Str) -> Reply {
  @post_note(Draft { shot: "s1", version, direction })
}

// Like `ask`, on the whole of a sequence.
pub fn Colleague.ask_sequence(self, sequence: Str, direction: Str) -> Text {
  @post_note(Draft { sequence, direction }).text_at("id")
}

// Approves the brightness of a shot's smoke, and returns the approval's id.
pub fn Colleague.approve(self, shot: Str) -> Text { @post_note(approval_on(shot)).text_at("id") }

// Such an approval on s1, which names its version.
pub fn Colleague.approve_version(self, version: Int) -> Reply {
  @post_note(Draft { shot: "s1", version })
}

pub fn Colleague.uphold(self, note: Str) -> Reply {
  @post("/notes/{note}/uphold", `{"reason":"It matches the plate"}`)
}

pub fn Colleague.submit(self, shot: Str, done: List<Text>) -> Reply {
  @post("/shots/{shot}/versions", json.object().put("done", done).finish())
}

pub fn Colleague.excuse(self, note: Str, shot: Str, reason: Str = "Cut") -> Reply {
  @post("/notes/{note}/excuse", json.object().put("shot", shot).put("reason", reason).finish())
}

pub fn Colleague.withdraw(self, note: Str) -> Reply { @post("/notes/{note}/withdraw", "") }

// Adds a third quality, which `ask_bigger` is about.
pub fn Colleague.add_size(self) {
  expect @post("/qualities", `{"name":"size","more":"bigger","less":"smaller"}`).status() == 201
}

pub fn Colleague.ask_bigger(self) -> Text {
  @post_note(Draft { shot: "s1", quality: "size", direction: "bigger" }).text_at("id")
}

// Reading replies

pub fn refusal(reply: Reply) -> (Int, Text) { (reply.status(), reply.text_at("error")) }

pub fn item_count(page: Reply) -> Int { page.int_at("items.size") }
pub fn Colleague.size_of(self, list: Str) -> Int { item_count(@get(list)) }

// Where a note stands on one of its shots.
pub fn Colleague.status_of(self, note: Str, position: Int = 0) -> Text {
  @get("/notes/{note}").text_at("shots.{position}.status")
}

// Where a note on the sequence "chase" stands, on s1 and on s2.
pub fn Colleague.statuses(self, note: Str) -> List<Text> { [0, 1].map(at => @status_of(note, at)) }

pub fn Colleague.is_complete(self, note: Str) -> Bool {
  @get("/notes/{note}").json_at("is_complete") == "true"
}

pub fn Colleague.progress(self, note: Str, position: Int = 0) -> replies.Progress {
  json.decode<replies.Progress>(@get("/notes/{note}").json_at("shots.{position}"))
}

// An artist's list, as lines such as "s1 darker".
pub fn Colleague.todo(self, artist: Str) -> List<Text> {
  list = @get("/lists/{artist}")
  List.filled_by(item_count(list), i => {
    "{list.text_at("items.{i}.shot")} {list.text_at("items.{i}.direction")}"
  })
}

// The two versions in the bracket of one part of a reply, such as "items.0".
pub fn bracket_at(reply: Reply, path: Str) -> (Int, Int) {
  bracket = json.decode<replies.Bracket>(reply.json_at("{path}.bracket"))
  (bracket.earlier.version, bracket.later.version)
}

// Those of the first item on Art's list, or on another.
pub fn Colleague.first_bracket(self, list: Str = "/lists/art") -> (Int, Int) {
  bracket_at(@get(list), "items.0")
}

// Trying every write

// A route, a path and a body for each way that `sam`, a supervisor, can change a production.
pub fn every_write(sam: Colleague, held: Str) -> List<(Text, Text, Text)> {
  own = sam.ask("s4", "darker")
  requests: List<(Text, Text, Text)> = [
    ("PUT /crew/:name", "/crew/dee", `{"role":"artist"}`),
    ("DELETE /crew/:name", "/crew/dee", ""),
    ("POST /qualities", "/qualities", `{"name":"size","more":"bigger","less":"smaller"}`),
    ("POST /shots", "/shots", `{"name":"s5","sequence":"chase"}`),
    ("PUT /shots/:shot/elements/:element", "/shots/s5/elements/smoke", `{"artist":"sam"}`),
    ("POST /shots/:shot/versions", "/shots/s5/versions", "\{}"),
    ("POST /notes", "/notes", note_on("s2", "darker").body()),
    ("POST /approvals", "/approvals", approval_on("s5").body()),
    ("POST /notes/:id/uphold", "/notes/{held}/uphold", `{"reason":"It matches"}`),
    ("POST /notes/:id/excuse", "/notes/{held}/excuse", `{"shot":"s1","reason":"Cut"}`),
    ("POST /notes/:id/withdraw", "/notes/{own}/withdraw", ""),
  ]

  // A new route has to be added above.
  served = served_routes().filter_map(((method, pattern)) => {
    if method == "GET" { return none }
    "{method} {try pattern.strip_prefix("/productions/:production")}"
  })

  expect served.sorted() == requests.map(request => request.0).sorted()
  requests
}
