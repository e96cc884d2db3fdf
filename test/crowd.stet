// Checks that a short list stays quick in a production that's crowded with other people's work. It
// compares with a quiet production on the same server, so the machine's speed doesn't matter.
import exec
import json
import settings
import web
import ./client { Colleague, Draft, found, join, start }

const shot_count = 500
const quality_count = 100

// Reading the crowd's rows takes tens or hundreds of times as long as skipping them.
const max_slowdown = 5

// Sue has one shot, with one note.
fn set_up(api: web.Client) -> Colleague {
  sue = found(api)
  sue.seat("ann", "supervisor", 0)
  for quality in 0..quality_count { sue.add_quality("q{quality}", "more", "less") }
  sue.add_shot("own", "own", "sue")
  _ = sue.post_note(Draft { shot: "own", quality: "q0", direction: "more" })
  sue
}

// Gives Ann a list of 50,000 items. She changes her mind on 5,000, each with a note and a notice.
fn add_crowd(ann: Colleague) {
  for shot in 0..shot_count { ann.add_shot("s{shot}", "chase", "ann") }
  for quality in 0..quality_count {
    _ = ann.post_note(Draft { sequence: "chase", quality: "q{quality}", direction: "more" })
  }

  for quality in 0..10 {
    for shot in 0..shot_count {
      _ = ann.post_note(Draft { shot: "s{shot}", quality: "q{quality}", direction: "less" })
    }
  }
}

// Each of these has the same few items in both productions, or as many.
type Listing =
  | own_list
  | shot_record
  | newest_note
  | first_shot
  | clashes
  | swings
  | approvals
  | notices

fn address(listing: Listing, id: Str) -> Url {
  match listing {
    :own_list => "/productions/{id}/lists/sue"
    :shot_record => "/productions/{id}/notes?shot=own"
    :newest_note => "/productions/{id}/notes?limit=1"
    :first_shot => "/productions/{id}/shots?limit=1"
    :clashes => "/productions/{id}/clashes"
    :swings => "/productions/{id}/swings"
    :approvals => "/productions/{id}/approvals"
    :notices => "/productions/{id}/notices"
  }
}

// Only the quickest reads count, since other work on the machine can slow any of them.
fn stays_quick(quiet: Colleague, crowded: Colleague, listing: Listing) -> Bool {
  var quickest: [Duration; 2] = [forever, forever]
  productions = [quiet, crowded]
  for _ in 0..100 {
    for i, sue in productions {
      began = Clock.monotonic()
      _ = sue.api.get_json<json.Tree>(address(listing, sue.production))
      quickest[i] = min(quickest[i], Clock.monotonic() - began)
    }
  }

  if quickest[1] <= quickest[0] * max_slowdown { return true }
  Console.print("{listing.name} took {quickest[0]} when quiet, and {quickest[1]} when crowded")
  false
}

fn main() -> u8 {
  url = settings.url("URL") else panic("URL isn't set")
  server = start()
  (sue, ann) = (join(url, "sue"), join(url, "ann"))
  (quiet, crowded) = (set_up(sue), set_up(sue))
  add_crowd(Colleague { ..crowded, api: ann })
  slow_count = Listing.all.count(listing => not stays_quick(quiet, crowded, listing))
  _ = exec.stop(server, :term, 10s)
  if slow_count == 0 { 0 } else { 1 }
}
