// Runs the largest review that the quotas allow through the built server: 100 notes of the longest
// kind, on a sequence of 500 shots. The last is a request, or else an approval.
import exec
import json { Json }
import settings
import unix
import web
import ./client { Saved, join, put, start }

const shot_count = 500
const notes_in_thread = 100

// Sue supervises and does the work, and outranks Ann. Returns the production's id.
fn set_up(sue: web.Client) -> Text {
  id = sue.post_json<Saved>("/productions", `{"title":"Ashfall"}`).id
  put(sue, "/productions/{id}/crew/sue", `{"role":"supervisor","rank":9}`)
  put(sue, "/productions/{id}/crew/ann", `{"role":"reviewer","rank":5}`)
  quality = `{"name":"brightness","more":"lighter","less":"darker"}`
  _ = sue.post_json<json.Tree>("/productions/{id}/qualities", quality)
  for number in 0..shot_count {
    name = number.zero_pad(64)
    shot = json.object().put("name", name).put("sequence", "chase").finish()
    _ = sue.post_json<json.Tree>("/productions/{id}/shots", shot)
    put(sue, "/productions/{id}/shots/{name}/elements/smoke", `{"artist":"sue"}`)
  }

  id
}

data Remark is Json {
  sequence: Text = "chase",
  element: Text = "smoke",
  quality: Text = "brightness",
  direction: Text?,
  text: Text,
}

fn longest(direction: Text?) -> Text { json.encode(Remark { direction, text: "🔥".repeat(2_000) }) }

fn post_note(author: web.Client, production: Str, direction: Text) -> Text {
  author.post_json<Saved>("/productions/{production}/notes", longest(direction)).id
}

fn approve(author: web.Client, production: Str) -> web.Response {
  request = web.Request { method: "POST", body: :bytes("application/json", longest(none)) }
  :response(reply) =
    author.send("/productions/{production}/approvals", request) else panic("no reply came")
  reply
}

// Sue is Ann's equal here, and upholds Ann's notes over her own. That leaves room for one more.
fn set_up_ruling(sue: web.Client, ann: web.Client) -> Text {
  id = set_up(sue)
  put(sue, "/productions/{id}/crew/sue", `{"role":"supervisor","rank":5}`)
  _ = post_note(sue, id, "lighter")
  notes = List.filled_by(notes_in_thread - 2, _ => post_note(ann, id, "darker"))
  _ = sue.post_json<Saved>("/productions/{id}/notes/{notes[0]}/uphold", `{"reason":"Sooty"}`)
  id
}

// Sue's approval overrules all of Ann's notes, and takes the last place in each thread.
fn set_up_approval(sue: web.Client, ann: web.Client) -> Text {
  id = set_up(sue)
  for _ in 1..notes_in_thread { _ = post_note(ann, id, "darker") }
  if approve(sue, id).status != 201 { panic("the approval was refused") }
  again = approve(sue, id)
  if again.status != 409 or not again.body.contains("over_quota") { panic("the quota didn't hold") }
  id
}

data Row is Json { shot: Text?, direction: Text? }
data Page is Json { items: List<Row>, next: Text? }

fn read_all(api: web.Client, path: Url) -> List<Row> {
  var cursor = "", rows = List<Row>()
  loop {
    page = api.get_json<Page>("{path}?limit=200&from={cursor}")
    rows.extend(page.items)
    cursor = page.next else return rows
  }
}

// Panics unless a list has `size` items that all have `direction`.
fn check_list(api: web.Client, path: Url, direction: Str, size: Int) {
  rows = read_all(api, path)
  if rows.any(row => row.direction != direction) { panic("an item pulls the wrong way") }
  if rows.size != size { panic("a list has the wrong number of items") }
}

fn main() {
  url = settings.url("URL") else panic("URL isn't set")
  var server = start()
  (sue, ann) = (join(url, "sue"), join(url, "ann"))
  production = set_up(sue)
  for _ in 1..notes_in_thread { _ = post_note(ann, production, "darker") }
  check_list(sue, "/productions/{production}/lists/sue", "darker", shot_count)
  _ = post_note(sue, production, "lighter")
  ruled = set_up_ruling(sue, ann)
  approved = set_up_approval(sue, ann)

  // The overrulings, all of their notices and the ruling are really on the disk.
  _ = exec.stop(server, :kill, 0s)
  server = start()
  check_list(sue, "/productions/{production}/lists/sue", "lighter", shot_count)
  check_list(ann, "/productions/{production}/notices", "darker", (notes_in_thread - 1) * shot_count)
  _ = post_note(sue, ruled, "lighter")
  check_list(sue, "/productions/{ruled}/lists/sue", "darker", shot_count)
  check_list(sue, "/productions/{ruled}/notices", "lighter", 2 * shot_count)
  check_list(sue, "/productions/{approved}/lists/sue", "darker", 0)
  check_list(ann, "/productions/{approved}/notices", "darker", (notes_in_thread - 1) * shot_count)
  looks = read_all(sue, "/productions/{approved}/approvals").filter_map(row => row.shot)
  if looks != List.filled_by(shot_count, number => number.zero_pad(64)) {
    panic("the approvals don't have each shot once")
  }

  // On Windows, :term is a kill.
  stopped = exec.stop(server, :term, 10s)
  if stopped is not :exited(0) and Process.system() is not :windows {
    panic("the server didn't stop cleanly")
  }
}
