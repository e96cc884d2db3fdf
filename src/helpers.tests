// Steps that the scenes share.
import json
import server/scenarios { Reply, TestClient, anonymous, as_user }
import ./main

pub fn with_server(scene: fn()) { scenarios.run(main.main, scene) }

pub fn sign_up(name: Str) -> TestClient {
  as_user(name).with_login(anonymous().post("/join", "name={name}&password={name}+password", :form))
}

// Someone who is signed in, with paths that are relative to one production.
pub data Colleague { client: TestClient, base: Text }

pub fn Colleague.get(self, path: Str) -> Reply { @client.get("{@base}{path}") }
pub fn Colleague.post(self, path: Str, body: Str) -> Reply { @client.post("{@base}{path}", body) }
pub fn Colleague.put(self, path: Str, body: Str) -> Reply { @client.put("{@base}{path}", body) }
pub fn Colleague.delete(self, path: Str) -> Reply { @client.delete("{@base}{path}") }

// Signs someone up, and has them start a production.
pub fn founder(name: Str) -> Colleague {
  client = sign_up(name)
  id = client.post("/productions", `{"title":"NAME's film"}`.replace("NAME", name)).text_at("id")
  Colleague { client, base: "/productions/{id}" }
}

pub fn Colleague.hire(self, name: Str, role: Str, rank: Int = 0) -> Colleague {
  client = sign_up(name)
  seat = json.object().put("role", role).put("rank", rank).finish()
  expect @put("/crew/{name}", seat).status() == 200
  Colleague { client, base: @base }
}
