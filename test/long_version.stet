// Has the built server take a version that names as many overruled requests as a body can hold,
// from threads that are full.
import exec
import json { Json }
import settings
import ./client { Colleague, Draft, found, join, start }

const max_body = 65_536
const overruled_in_thread = 99

data Submission is Json { done: List<Text> }

data Overruling is Json { cause: Text }
data Progress is Json { done_in: Int?, overruled: Overruling? }
data Note is Json { shots: List<Progress> }

// Sue supervises and does the work, and outranks Ann.
fn set_up(url: Url) -> (Colleague, Colleague) {
  sue = found(join(url, "sue"))
  ann = Colleague { ..sue, api: join(url, "ann") }
  sue.seat("sue", "supervisor", 9)
  sue.seat("ann", "reviewer", 5)
  sue.add_shot("s10", "chase", "sue")
  (sue, ann)
}

// Fills a new quality's thread with Ann's notes, which Sue then overrules. Returns Ann's.
fn overrule_thread(sue: Colleague, ann: Colleague, quality: Str) -> List<Text> {
  sue.add_quality(quality, "more", "less")
  less = Draft { shot: "s10", quality, direction: "less" }
  notes = List.filled_by(overruled_in_thread, _ => ann.post_note(less))
  _ = sue.post_note(Draft { ..less, direction: "more" })
  notes
}

fn main() {
  url = settings.url("URL") else panic("URL isn't set")
  var server = start()
  (sue, ann) = set_up(url)
  var version = Submission { done: [] }
  while json.encode(version).size <= max_body {
    version.done.append(overrule_thread(sue, ann, "q{version.done.size}"))
  }

  while json.encode(version).size > max_body { _ = version.done.pop() }
  _ = sue.api.post_json<json.Tree>("{sue.base()}/shots/s10/versions", json.encode(version))

  _ = exec.stop(server, :kill, 0s)
  server = start()
  expected = Progress { done_in: 2, overruled: Overruling { cause: "higher_rank" } }
  for id in version.done {
    if sue.api.get_json<Note>("{sue.base()}/notes/{id}").shots != [expected] {
      panic("a note doesn't show both its work and its overruling")
    }
  }

  _ = exec.stop(server, :term, 10s)
}
