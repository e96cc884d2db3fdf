// What the scripts share. Each starts in an empty folder, with the built program's path in PROGRAM
// and its address in URL.
import exec
import json { Json }
import settings
import web

data Login is Json { name: Text, password: Text }
data Joined is Json { token: Text }
data Saved is Json { id: Text }

// Starts the server, and waits until it says that it's ready.
pub fn start() -> exec.Child {
  program = settings.program("PROGRAM") else panic("PROGRAM isn't set")
  options = exec.Start { output: :pipe, error: :inherit, overrides: exec.any_environment() }
  :started(server) = exec.start(program, options) else panic("the server didn't start")
  if Exec.stream(server, :output)?.next() is none { panic("the server didn't start") }
  server
}

pub fn join(url: Url, name: Str) -> web.Client {
  var api = web.Client { site: web.site(url) }
  login = Login { name, password: "a long password" }
  token = api.post_json<Joined>("/join", json.encode(login)).token
  api.auth = web.bearer_from_secret(copy token, url)
  api
}

// Someone who is signed in, and the production that they act on.
pub data Colleague { api: web.Client, production: Text }

// Starts a production, which has its founder as a supervisor of rank 0.
pub fn found(api: web.Client) -> Colleague {
  Colleague { api, production: api.post_json<Saved>("/productions", `{"title":"Ashfall"}`).id }
}

pub fn Colleague.base(self) -> Url { "/productions/{@production}" }

fn json_call(method: Str, body: Str) -> web.Request {
  web.Request { method, body: :bytes("application/json", body) }
}

pub fn Colleague.seat(self, name: Str, role: Str, rank: Int) {
  seat = json.object().put("role", role).put("rank", rank).finish()
  _ = @api.request("{@base()}/crew/{name}", json_call("PUT", seat))
}

pub fn Colleague.add_quality(self, name: Str, more: Str, less: Str) {
  words = json.object().put("name", name).put("more", more).put("less", less).finish()
  _ = @api.post_json<json.Tree>("{@base()}/qualities", words)
}

// Adds a shot whose one element is smoke.
pub fn Colleague.add_shot(self, name: Str, sequence: Str, artist: Str) {
  shot = json.object().put("name", name).put("sequence", sequence).finish()
  _ = @api.post_json<json.Tree>("{@base()}/shots", shot)
  assignment = json.object().put("artist", artist).finish()
  _ = @api.request("{@base()}/shots/{name}/elements/smoke", json_call("PUT", assignment))
}

// A request about smoke, or with no direction an approval. A field that's none isn't sent.
pub data Draft {
  shot: Text? = none,
  sequence: Text? = none,
  element: Text = "smoke",
  quality: Text,
  direction: Text?,
  text: Text? = none,
}

pub Draft is Json

// Returns the reply, even if it's a refusal.
pub fn Colleague.send_note(self, draft: Draft) -> web.Response {
  route = if draft.direction is none { "approvals" } else { "notes" }
  call = json_call("POST", json.encode(draft))
  :response(reply) = @api.send("{@base()}/{route}", call) else panic("no reply came")
  reply
}

// Returns the new note's id.
pub fn Colleague.post_note(self, draft: Draft) -> Text {
  reply = @send_note(draft)
  if reply.status != 201 { panic("a note was refused") }
  json.decode<Saved>(reply.body).id
}
