// Checks that a short list stays quick in a production that's crowded with other people's work. It
// compares with a quiet production on the same server, so the machine's speed doesn't matter.
import exec
import json
import settings
import web
import ./client { Saved, join, put, start }

const shot_count = 500
const quality_count = 100

// Reading the crowd's rows takes tens or hundreds of times as long as skipping them.
const max_slowdown = 5

fn post(api: web.Client, path: Url, body: Str) { _ = api.post_json<json.Tree>(path, body) }

fn add_shot(sue: web.Client, production: Str, name: Str, sequence: Str, artist: Str) {
  shot = json.object().put("name", name).put("sequence", sequence).finish()
  post(sue, "/productions/{production}/shots", shot)
  assignment = json.object().put("artist", artist).finish()
  put(sue, "/productions/{production}/shots/{name}/elements/smoke", assignment)
}

fn ask(author: web.Client, production: Str, scope: Str, target: Str, quality: Int, way: Str) {
  note = json.object()
    .put(scope, target)
    .put("element", "smoke")
    .put("quality", "q{quality}")
    .put("direction", way)
  post(author, "/productions/{production}/notes", note.finish())
}

// Sue has one shot, with one note. Returns the production's id.
fn set_up(sue: web.Client) -> Text {
  id = sue.post_json<Saved>("/productions", `{"title":"Ashfall"}`).id
  put(sue, "/productions/{id}/crew/ann", `{"role":"supervisor"}`)
  for quality in 0..quality_count {
    words = json.object().put("name", "q{quality}").put("more", "more").put("less", "less")
    post(sue, "/productions/{id}/qualities", words.finish())
  }

  add_shot(sue, id, "own", "own", "sue")
  ask(sue, id, "shot", "own", 0, "more")
  id
}

// Gives Ann a list of 50,000 items. She changes her mind on 5,000, each with a note and a notice.
fn add_crowd(ann: web.Client, production: Str) {
  for shot in 0..shot_count { add_shot(ann, production, "s{shot}", "chase", "ann") }
  for quality in 0..quality_count { ask(ann, production, "sequence", "chase", quality, "more") }
  for quality in 0..10 {
    for shot in 0..shot_count { ask(ann, production, "shot", "s{shot}", quality, "less") }
  }
}

// Each of these has the same few items in both productions, or as many.
type Listing =
  | own_list
  | shot_record
  | newest_note
  | first_shot
  | clashes
  | swings
  | approvals
  | notices

fn address(listing: Listing, id: Str) -> Url {
  match listing {
    :own_list => "/productions/{id}/lists/sue"
    :shot_record => "/productions/{id}/notes?shot=own"
    :newest_note => "/productions/{id}/notes?limit=1"
    :first_shot => "/productions/{id}/shots?limit=1"
    :clashes => "/productions/{id}/clashes"
    :swings => "/productions/{id}/swings"
    :approvals => "/productions/{id}/approvals"
    :notices => "/productions/{id}/notices"
  }
}

// Only the quickest reads count, since other work on the machine can slow any of them.
fn stays_quick(api: web.Client, quiet: Str, crowded: Str, listing: Listing) -> Bool {
  var quickest: [Duration; 2] = [forever, forever]
  for _ in 0..100 {
    for i, production in [quiet, crowded] {
      began = Clock.monotonic()
      _ = api.get_json<json.Tree>(address(listing, production))
      quickest[i] = min(quickest[i], Clock.monotonic() - began)
    }
  }

  if quickest[1] <= quickest[0] * max_slowdown { return true }
  Console.print("{listing.name} took {quickest[0]} when quiet, and {quickest[1]} when crowded")
  false
}

fn main() -> u8 {
  url = settings.url("URL") else panic("URL isn't set")
  server = start()
  (sue, ann) = (join(url, "sue"), join(url, "ann"))
  (quiet, crowded) = (set_up(sue), set_up(sue))
  add_crowd(ann, crowded)
  slow_count = Listing.all.count(listing => not stays_quick(sue, quiet, crowded, listing))
  _ = exec.stop(server, :term, 10s)
  if slow_count == 0 { 0 } else { 1 }
}
