// Steps that the scenes share.
import json
import server/scenarios { Reply, TestClient, anonymous, as_user }
import ./main
import ./replies

pub fn with_server(scene: fn()) { scenarios.run(main.main, scene) }

pub fn sign_up(name: Str) -> TestClient {
  as_user(name).with_login(anonymous().post("/join", "name={name}&password={name}+password", :form))
}

// Someone who is signed in, with paths that are relative to one production.
pub data Colleague { client: TestClient, base: Text }

pub fn Colleague.get(self, path: Str) -> Reply { @client.get("{@base}{path}") }
pub fn Colleague.post(self, path: Str, body: Str) -> Reply { @client.post("{@base}{path}", body) }
pub fn Colleague.put(self, path: Str, body: Str) -> Reply { @client.put("{@base}{path}", body) }
pub fn Colleague.delete(self, path: Str) -> Reply { @client.delete("{@base}{path}") }

// The same person, who sends this idempotency key with each write.
pub fn Colleague.with_key(self, key: Str) -> Colleague {
  Colleague { ..self, client: @client.with_header("idempotency-key", key) }
}

// Signs someone up, and has them start a production.
pub fn founder(name: Str) -> Colleague {
  client = sign_up(name)
  id = client.post("/productions", `{"title":"NAME's film"}`.replace("NAME", name)).text_at("id")
  Colleague { client, base: "/productions/{id}" }
}

pub fn Colleague.hire(self, name: Str, role: Str, rank: Int = 0) -> Colleague {
  client = sign_up(name)
  seat = json.object().put("role", role).put("rank", rank).finish()
  expect @put("/crew/{name}", seat).status() == 200
  Colleague { client, base: @base }
}

pub fn Colleague.add_shot(self, name: Str, sequence: Str, element: Str, artist: Str) {
  shot = json.object().put("name", name).put("sequence", sequence).finish()
  expect @post("/shots", shot).status() == 201
  assignment = json.object().put("artist", artist).finish()
  expect @put("/shots/{name}/elements/{element}", assignment).status() == 200
}

pub data Studio {
  sue: Colleague,  // the supervisor, of rank 0
  dee: Colleague,  // the director, of rank 9
  ann: Colleague,  // a reviewer of rank 5
  bo: Colleague,   // another
  art: Colleague,  // the artist
}

// In the sequence "chase", s1 and s2 have smoke, and s3 has only fire. s4 has smoke too, but is in
// "finale". All of them are Art's.
pub fn studio() -> Studio {
  sue = founder("sue")
  art = sue.hire("art", "artist")
  expect sue.post("/qualities", `{"name":"brightness","more":"lighter","less":"darker"}`).status()
    == 201
  expect sue.post("/qualities", `{"name":"density","more":"thicker","less":"thinner"}`).status()
    == 201
  sue.add_shot("s1", "chase", "smoke", "art")
  sue.add_shot("s2", "chase", "smoke", "art")
  sue.add_shot("s3", "chase", "fire", "art")
  sue.add_shot("s4", "finale", "smoke", "art")
  Studio {
    sue,
    dee: sue.hire("dee", "reviewer", 9),
    ann: sue.hire("ann", "reviewer", 5),
    bo: sue.hire("bo", "reviewer", 5),
    art,
  }
}

// The body of a note about the brightness of a shot's smoke.
pub fn note_on(shot: Str, direction: Str) -> Text {
  json.object()
    .put("shot", shot)
    .put("element", "smoke")
    .put("quality", "brightness")
    .put("direction", direction)
    .finish()
}

// Posts such a note, and returns its id.
pub fn Colleague.ask(self, shot: Str, direction: Str) -> Text {
  @post("/notes", note_on(shot, direction)).text_at("id")
}

// Where a note stands on one of its shots.
pub fn Colleague.status_of(self, note: Str, position: Int = 0) -> Text {
  @get("/notes/{note}").text_at("shots.{position}.status")
}

// An artist's list, as lines such as "s1 darker".
pub fn Colleague.todo(self, artist: Str) -> List<Text> {
  list = @get("/lists/{artist}")
  List.filled_by(list.int_at("items.size"), i => {
    "{list.text_at("items.{i}.shot")} {list.text_at("items.{i}.direction")}"
  })
}

pub fn Colleague.uphold(self, note: Str) -> Reply {
  @post("/notes/{note}/uphold", `{"reason":"It matches the plate"}`)
}

pub fn Colleague.submit(self, shot: Str, done: List<Text>) -> Reply {
  @post("/shots/{shot}/versions", json.object().put("done", done).finish())
}

// The same kind of note as `ask` posts, on the whole of a sequence.
pub fn Colleague.ask_sequence(self, sequence: Str, direction: Str) -> Text {
  @post("/notes", note_on(sequence, direction).replace(`"shot"`, `"sequence"`)).text_at("id")
}

pub fn Colleague.is_complete(self, note: Str) -> Bool {
  @get("/notes/{note}").json_at("is_complete") == "true"
}

pub fn Colleague.excuse(self, note: Str, shot: Str) -> Reply {
  @post("/notes/{note}/excuse", json.object().put("shot", shot).put("reason", "Cut").finish())
}

pub fn Colleague.withdraw(self, note: Str) -> Reply { @post("/notes/{note}/withdraw", "") }

// The body of an approval of the brightness of a shot's smoke.
pub fn approval_on(shot: Str) -> Text { note_on(shot, "").replace(`,"direction":""`, "") }

// Posts such an approval, and returns its id.
pub fn Colleague.approve(self, shot: Str) -> Text {
  @post("/approvals", approval_on(shot)).text_at("id")
}

// Adds a third quality, which `ask_bigger` is about.
pub fn Colleague.add_size(self) {
  expect @post("/qualities", `{"name":"size","more":"bigger","less":"smaller"}`).status() == 201
}

pub fn Colleague.ask_bigger(self) -> Text {
  @post("/notes", note_on("s1", "bigger").replace("brightness", "size")).text_at("id")
}

pub fn Colleague.progress(self, note: Str, position: Int = 0) -> replies.Progress {
  json.decode<replies.Progress>(@get("/notes/{note}").json_at("shots.{position}"))
}

pub fn Colleague.size_of(self, list: Str) -> Int { @get(list).int_at("items.size") }

pub fn refusal(reply: Reply) -> (Int, Text) { (reply.status(), reply.text_at("error")) }
