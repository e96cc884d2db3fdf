// Has the built server take a version that names as many overruled requests as a body can hold,
// from threads that are full.
import exec
import json { Json }
import settings
import web
import ./client { Saved, join, put, start }

const max_body = 65_536
const overruled_in_thread = 99

data Submission is Json { done: List<Text> }

data Overruling is Json { cause: Text }
data Progress is Json { done_in: Int?, overruled: Overruling? }
data Note is Json { shots: List<Progress> }

// Sue supervises and does the work, and outranks Ann. Returns the production's id.
fn set_up(sue: web.Client) -> Text {
  id = sue.post_json<Saved>("/productions", `{"title":"Ashfall"}`).id
  put(sue, "/productions/{id}/crew/sue", `{"role":"supervisor","rank":9}`)
  put(sue, "/productions/{id}/crew/ann", `{"role":"reviewer","rank":5}`)
  _ = sue.post_json<json.Tree>("/productions/{id}/shots", `{"name":"s10","sequence":"chase"}`)
  put(sue, "/productions/{id}/shots/s10/elements/smoke", `{"artist":"sue"}`)
  id
}

fn ask(author: web.Client, production: Str, quality: Str, direction: Str) -> Text {
  note = json.object()
    .put("shot", "s10")
    .put("element", "smoke")
    .put("quality", quality)
    .put("direction", direction)
  author.post_json<Saved>("/productions/{production}/notes", note.finish()).id
}

// Fills a new quality's thread with Ann's notes, which Sue then overrules. Returns Ann's.
fn overrule_thread(sue: web.Client, ann: web.Client, production: Str, quality: Str) -> List<Text> {
  words = json.object().put("name", quality).put("more", "more").put("less", "less")
  _ = sue.post_json<json.Tree>("/productions/{production}/qualities", words.finish())
  notes = List.filled_by(overruled_in_thread, _ => ask(ann, production, quality, "less"))
  _ = ask(sue, production, quality, "more")
  notes
}

fn main() {
  url = settings.url("URL") else panic("URL isn't set")
  var server = start()
  (sue, ann) = (join(url, "sue"), join(url, "ann"))
  production = set_up(sue)
  var version = Submission { done: [] }
  while json.encode(version).size <= max_body {
    version.done.append(overrule_thread(sue, ann, production, "q{version.done.size}"))
  }

  while json.encode(version).size > max_body { _ = version.done.pop() }
  _ = sue.post_json<json.Tree>("/productions/{production}/shots/s10/versions", json.encode(version))

  _ = exec.stop(server, :kill, 0s)
  server = start()
  expected = Progress { done_in: 2, overruled: Overruling { cause: "higher_rank" } }
  for id in version.done {
    if sue.get_json<Note>("/productions/{production}/notes/{id}").shots != [expected] {
      panic("a note doesn't show both its work and its overruling")
    }
  }

  _ = exec.stop(server, :term, 10s)
}
