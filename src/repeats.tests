// What every write gets when it has a query, or is repeated under its idempotency key while crews
// change.
import json
import server/scenarios { Reply, kill, served_routes, start, stored_rows }
import ./helpers { Colleague, approval_on, founder, note_on, studio, with_server }

with scenarios

// A write that was accepted, and its first reply.
data Write { route: Text, path: Text, body: Text, first: Reply }

fn Colleague.send(self, route: Str, path: Str, body: Str) -> Reply {
  @with_key("{route.replace(" ", "")}").client.call(route.cut(' ').0, "{@base}{path}", body)
}

// A route, a path and a body for each way that `sam`, a supervisor, can change a production.
fn every_write(sam: Colleague, held: Str) -> List<(Text, Text, Text)> {
  own = sam.ask("s4", "darker")
  requests: List<(Text, Text, Text)> = [
    ("PUT /crew/:name", "/crew/dee", `{"role":"artist"}`),
    ("DELETE /crew/:name", "/crew/dee", ""),
    ("POST /qualities", "/qualities", `{"name":"size","more":"bigger","less":"smaller"}`),
    ("POST /shots", "/shots", `{"name":"s5","sequence":"chase"}`),
    ("PUT /shots/:shot/elements/:element", "/shots/s5/elements/smoke", `{"artist":"sam"}`),
    ("POST /shots/:shot/versions", "/shots/s5/versions", "\{}"),
    ("POST /notes", "/notes", note_on("s2", "darker").body()),
    ("POST /approvals", "/approvals", approval_on("s5").body()),
    ("POST /notes/:id/uphold", "/notes/{held}/uphold", `{"reason":"It matches"}`),
    ("POST /notes/:id/excuse", "/notes/{held}/excuse", `{"shot":"s1","reason":"Cut"}`),
    ("POST /notes/:id/withdraw", "/notes/{own}/withdraw", ""),
  ]

  // A new route has to be added above.
  served = served_routes().filter_map(((method, pattern)) => {
    if method == "GET" { return none }
    "{method} {try pattern.strip_prefix("/productions/:production")}"
  })

  expect served.sorted() == requests.map(request => request.0).sorted()
  requests
}

fn write_everything(sam: Colleague, held: Str) -> List<Write> {
  every_write(sam, held).map(((route, path, body)) => {
    first = sam.send(route, path, body)
    expect first.status() is 200 | 201 | 204
    Write { route, path, body, first }
  })
}

test "every write under /productions refuses a query, and saves nothing" {
  no_query = each("", "?")
  with_server(() => {
    team = studio()
    sam = team.sue.hire("sam", "supervisor")
    _ = team.bo.ask("s1", "lighter")
    var writes = every_write(sam, team.ann.ask("s1", "darker"))
      .map(((route, path, body)) => { (Text(route.cut(' ').0), "{sam.base}{path}", body) })

    writes.push(("POST", "/productions", `{"title":"Ashfall"}`))
    for (method, path, body) in writes {
      before = stored_rows()
      for query in ["shot=s1", "shot=", "shot", "dry_run=1", "=", "&"] {
        expect sam.client.call(method, "{path}?{query}", body).status() == 400
      }

      expect stored_rows() == before
      expect sam.client.call(method, path + no_query, body).status() is 200 | 201 | 204
    }
  })
}

type Role = supervisor | reviewer | artist

// Sam is given a role, or taken off the crew, in the production that he wrote to or in another.
type Step = seat_here(Role?) | seat_elsewhere(Role?) | crash

// Each kind of step, followed by each kind.
fn all_pairs() -> List<Step> {
  var steps: List<Step> = [:seat_elsewhere(none), :seat_here(none), :crash]
  for role in Role.all { steps.append([:seat_elsewhere(role), :seat_here(role)]) }
  var pairs = List<Step>()
  for first in steps {
    for second in steps { pairs.append([first, second]) }
  }

  pairs
}

fn Colleague.seat_sam(self, role: Role?) {
  match role {
    some(given) => {
      expect @put("/crew/sam", json.object().put("role", given.name).finish()).status() == 200
    }
    none => { expect @delete("/crew/sam").status() == 204 }
  }
}

test "a repeat gets the first reply just while its sender is on that crew" {
  with_server(() => {
    (team, eve) = (studio(), founder("eve"))
    sam = team.sue.hire("sam", "supervisor")
    eve.seat_sam(:artist)
    _ = team.bo.ask("s1", "lighter")
    writes = write_everything(sam, team.ann.ask("s1", "darker"))
    var is_on_crew = true
    for step in all_pairs() {
      match step {
        :seat_here(role) => {
          team.sue.seat_sam(role)
          is_on_crew = role is not none
        }
        :seat_elsewhere(role) => eve.seat_sam(role)
        :crash => {
          kill()
          start([])
        }
      }

      refusal = eve.client.get("{sam.base}/crew")
      for write in writes {
        repeat = sam.send(write.route, write.path, write.body)
        wanted = if is_on_crew { write.first } else { refusal }
        expect (repeat.status(), repeat.body) == (wanted.status(), wanted.body)
      }
    }
  })
}
