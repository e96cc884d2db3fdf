// What a write gets when it's repeated under its idempotency key, while crews change.
import json
import tasks
import server/scenarios { Reply, kill, start }
import ./helpers { Colleague, every_write, founder, note_on, studio, with_server }

with scenarios

// A write that was accepted, and its first reply.
data Write { route: Text, path: Text, body: Text, first: Reply }

fn Colleague.send(self, route: Str, path: Str, body: Str) -> Reply {
  @with_key("{route.replace(" ", "")}").client.call(route.cut(' ').0, "{@base}{path}", body)
}

fn write_everything(sam: Colleague, held: Str) -> List<Write> {
  every_write(sam, held).map(((route, path, body)) => {
    first = sam.send(route, path, body)
    expect first.status() is 200 | 201 | 204
    Write { route, path, body, first }
  })
}

type Role = supervisor | reviewer | artist

// Sam is given a role, or taken off the crew, in the production that he wrote to or in another.
type Step = seat_here(Role?) | seat_elsewhere(Role?) | crash

// Each kind of step, followed by each kind.
fn all_pairs() -> List<Step> {
  var steps: List<Step> = [:seat_elsewhere(none), :seat_here(none), :crash]
  for role in Role.all { steps.append([:seat_elsewhere(role), :seat_here(role)]) }
  var pairs = List<Step>()
  for first in steps {
    for second in steps { pairs.append([first, second]) }
  }

  pairs
}

fn Colleague.seat_sam(self, role: Role?) {
  match role {
    some(given) => {
      expect @put("/crew/sam", json.object().put("role", given.name).finish()).status() == 200
    }
    none => { expect @delete("/crew/sam").status() == 204 }
  }
}

test "a repeat gets the first reply just while its sender is on that crew" {
  with_server(() => {
    (team, eve) = (studio(), founder("eve"))
    sam = team.sue.hire("sam", "supervisor")
    eve.seat_sam(:artist)
    _ = team.bo.ask("s1", "lighter")
    writes = write_everything(sam, team.ann.ask("s1", "darker"))
    var is_on_crew = true
    for step in all_pairs() {
      match step {
        :seat_here(role) => {
          team.sue.seat_sam(role)
          is_on_crew = role is not none
        }
        :seat_elsewhere(role) => eve.seat_sam(role)
        :crash => {
          kill()
          start([])
        }
      }

      refusal = eve.client.get("{sam.base}/crew")
      for write in writes {
        repeat = sam.send(write.route, write.path, write.body)
        wanted = if is_on_crew { write.first } else { refusal }
        expect (repeat.status(), repeat.body) == (wanted.status(), wanted.body)
      }
    }
  })
}

test "someone who is taken off the crew can't get a reply again by repeating its key" {
  with_server(() => {
    team = studio()
    ann = team.ann.with_key("k")
    note = ann.ask("s1", "darker")
    expect ann.ask("s1", "darker") == note
    expect team.sue.delete("/crew/ann").status() == 204
    if each(false, true) {
      kill()
      start([])
    }

    repeat = ann.post_note(note_on("s1", "darker"))
    expect repeat.text_at("error") == "not_found" and not repeat.contains(note)
    expect team.sue.size_of("/notes") == 1
  })
}

test "a note that races its author's removal is saved or refused, and never sent again" {
  with_server(() => {
    team = studio()
    (ann, note) = (team.ann.with_key("k"), note_on("s1", "darker"))
    statuses = simulate(only: [], () => tasks.map_index(2, i => {
      if i == 0 { ann.post_note(note).status() } else { team.sue.delete("/crew/ann").status() }
    }))

    was_saved = team.sue.size_of("/notes") == 1
    expect statuses == [if was_saved { 201 } else { 404 }, 204]
    expect ann.post_note(note).status() == 404
  })
}

test "a stranger who adds someone to a crew and drops them doesn't spoil their retries" {
  with_server(() => {
    ann = studio().ann.with_key("k")
    note = ann.ask("s1", "darker")
    eve = founder("eve")
    expect eve.put("/crew/ann", `{"role":"artist"}`).status() == 200
    expect eve.delete("/crew/ann").status() == 204

    repeat = ann.post_note(note_on("s1", "darker"))
    expect repeat.status() == 201 and repeat.text_at("id") == note
  })
}
