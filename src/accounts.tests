// Logging out, which names can sign up, and that a crew can manage everyone who has.
import json
import random
import server/saved_state
import server/scenarios { anonymous, as_user, kill, start }
import ./helpers { Colleague, enter, founder, refusal, sign_up, studio, with_server }
import ./main

with scenarios

fn either_build() -> u8 {
  if Env.get("BUILD") != "old" { return main.main() }
  serve_old_sign_up() catch _ { return 1 }
  0
}

// Stands in for an earlier release, whose sign-up took names with an @.
fn serve_old_sign_up() {
  with saved_state.Store = database.open() {
    http.serve(
      "127.0.0.1",
      scenarios.port,
      http.Config {},
      request => members.identify_caller(request, database.members()),
      http.coded_errors,
      add_old_sign_up,
      store: database.upkeep(),
    )
  }
}

fn add_old_sign_up(edit router: http.Router<Text>) {
  router.with(members.slow, group => {
    group.write("POST /join", (_: Anyone<NoLimit>, request: Request) => {
      members.sign_up_by_name(request, database)
    })
  })
}

// Runs a scene on data from an earlier release. It's given those of the names that got an account.
fn with_old_accounts(names: [Text], scene: fn([Text])) {
  scenarios.run(either_build, settings: ["BUILD=old"], () => {
    accepted = names.filter(name => enter("/join", name).status() == 200)
    kill()
    start(["BUILD=new"])
    scene(accepted)
  })
}

// Logs someone in, and has them start a production with the shot s1, which Sue supervises too.
fn found_with_sue(name: Str) -> Colleague {
  client = as_user("founder").with_login(enter("/login", name))
  id = client.post("/productions", `{"title":"Ashfall"}`).text_at("id")
  owner = Colleague { client, base: "/productions/{id}" }
  expect owner.post("/shots", `{"name":"s1","sequence":"chase"}`).status() == 201
  expect owner.put("/crew/sue", `{"role":"supervisor"}`).status() == 200
  owner
}

test "a logout ends just its own token, and that outlasts a restart" {
  with_server(() => {
    first = studio().ann
    second = Colleague { ..first, client: as_user("ann").with_login(enter("/login", "ann")) }
    expect second.client.post("/logout", "").status() == 204
    expect second.client.post("/logout", "").status() == 401

    kill()
    start([])
    expect second.get("/crew").status() == 401 and first.get("/crew").status() == 200
  })
}

test "a name with an @ can't sign up" {
  with_server(() => {
    for name in ["eve@studio.com", "cy@home", "@cy"] {
      for reply in [enter("/join", name), enter("/join", name, is_form: true)] {
        expect reply.status() == 400 and reply.text_at("error") == "bad_name"
      }

      expect enter("/login", name).status() == 401
    }

    sue = founder("sue")
    for name in ["e", "a.b", "a b", "Zoë"] {
      expect enter("/join", name).status() == 200
      expect sue.put("/crew/{name.percent_encode()}", `{"role":"artist"}`).text_at("name") == name
    }
  })
}

test "a sign-up whose name is missing or unreadable gets bad_name" {
  twice = `{"name":"eve","name":"eve@studio.com","password":"ash and smoke"}`
  with_server(() => {
    for body in [`{"password":"ash and smoke"}`, `{"name":5}`, "junk", twice] {
      expect refusal(anonymous().post("/join", body)) == (400, "bad_name")
    }
  })
}

test "an account that's named by an email address can be managed where it's on the crew" {
  with_old_accounts(["eve@studio.com"], _ => {
    elsewhere = founder("sue")
    eve = found_with_sue("eve@studio.com")
    sue = Colleague { ..eve, client: elsewhere.client }
    expect eve.put("/crew/eve@studio.com", `{"role":"supervisor","rank":9}`).status() == 200
    expect sue.put("/shots/s1/elements/smoke", `{"artist":"eve@studio.com"}`).status() == 200
    expect sue.todo("Eve@Studio.com").is_empty()
    expect sue.delete("/crew/eve@studio.com").status() == 204

    kill()
    start([])
    expect sue.get("/crew").body == `{"crew":[{"name":"sue","role":"supervisor","rank":0}]}`
    expect eve.get("/crew").status() == 404
    expect elsewhere.put("/crew/eve@studio.com", `{"role":"artist"}`).status() == 404
    expect refusal(enter("/join", "eve@studio.com")) == (400, "bad_name")
  })
}

// What's special in a path, in an address, or when names are compared.
const awkward_pieces: List<Text> = [
  "e", "E", "@", "@x.com", ".", " ", "/", "\\", "%", "%40", "?", "#", ";", "+", "ë", "İ", "ß", "李",
]

fn awkward_name(edit rng: random.Rng) -> Text {
  List.filled_by(1 + rng.below(4), _ => awkward_pieces[rng.below(awkward_pieces.size)]).join("")
}

// Sue manages `name` by each route that takes one, and can't leave once she's the last supervisor.
fn expect_manageable(sue: Colleague, name: Str) {
  (seat, list) = ("/crew/{name.percent_encode()}", "/lists/{name.percent_encode()}")
  assignment = json.object().put("artist", name).finish()
  expect sue.delete(seat).status() == 204
  expect sue.get("/crew").int_at("crew.size") == 1 and sue.get(list).status() == 200
  expect refusal(sue.delete("/crew/sue")) == (409, "last_supervisor")

  expect sue.put(seat, `{"role":"artist"}`).text_at("name") == name
  expect sue.put("/shots/s1/elements/smoke", assignment).text_at("elements.0.artist") == name
  expect sue.get(list).status() == 200 and sue.delete(seat).status() == 204
}

test "a supervisor can manage anyone whom /crew lists, whatever their name" (seed: u64) {
  set_time_limit(120s)
  var rng = random.new(seed)
  with_old_accounts(List.filled_by(6, _ => awkward_name(edit rng)), names => {
    client = sign_up("sue")
    for name in names {
      sue = Colleague { ..found_with_sue(name), client }
      listed = [0, 1].map(i => sue.get("/crew").text_at("crew.{i}.name"))
      for other in listed.filter(it => it != "sue") { expect_manageable(sue, other) }
    }
  })
}

test "whoever can sign up can be added to a crew, whatever their name" (seed: u64) {
  set_time_limit(120s)
  var rng = random.new(seed)
  with_server(() => {
    sue = founder("sue")
    for _ in 0..6 {
      name = awkward_name(edit rng)
      if enter("/join", name).status() != 200 { continue }
      expect sue.put("/crew/{name.percent_encode()}", `{"role":"artist"}`).status() == 200
    }
  })
}
