// Runs the largest review that the quotas allow through the built server: 100 notes of the longest
// kind, on a sequence of 500 shots. The last is a request, or else an approval.
import exec
import json { Json }
import settings
import unix
import web
import ./client { Colleague, Draft, found, join, start }

const shot_count = 500
const notes_in_thread = 100

// A production, as each of its two people. Sue supervises and does the work, and outranks Ann.
data Review { sue: Colleague, ann: Colleague }

fn set_up(sue_api: web.Client, ann_api: web.Client) -> Review {
  sue = found(sue_api)
  sue.seat("sue", "supervisor", 9)
  sue.seat("ann", "reviewer", 5)
  sue.add_quality("brightness", "lighter", "darker")
  for number in 0..shot_count { sue.add_shot(number.zero_pad(64), "chase", "sue") }
  Review { sue, ann: Colleague { ..sue, api: ann_api } }
}

fn longest(direction: Text?) -> Draft {
  Draft { sequence: "chase", quality: "brightness", direction, text: "🔥".repeat(2_000) }
}

// Sue is Ann's equal here, and upholds Ann's notes over her own. That leaves room for one more.
fn Review.rule_for_ann(self) {
  @sue.seat("sue", "supervisor", 5)
  _ = @sue.post_note(longest("lighter"))
  notes = List.filled_by(notes_in_thread - 2, _ => @ann.post_note(longest("darker")))
  _ = @sue.api.post_json<json.Tree>("{@sue.base()}/notes/{notes[0]}/uphold", `{"reason":"Sooty"}`)
}

// Sue's approval overrules all of Ann's notes, and takes the last place in each thread.
fn Review.approve_over_ann(self) {
  for _ in 1..notes_in_thread { _ = @ann.post_note(longest("darker")) }
  _ = @sue.post_note(longest(none))
  again = @sue.send_note(longest(none))
  if again.status != 409 or not again.body.contains("over_quota") { panic("the quota didn't hold") }
}

data Row is Json { shot: Text?, direction: Text? }
data Page is Json { items: List<Row>, next: Text? }

fn read_all(api: web.Client, path: Url) -> List<Row> {
  var cursor = "", rows = List<Row>()
  loop {
    page = api.get_json<Page>("{path}?limit=200&from={cursor}")
    rows.extend(page.items)
    cursor = page.next else return rows
  }
}

// Panics unless a list has `size` items that all have `direction`.
fn check_rows(rows: [Row], direction: Str, size: Int) {
  if rows.any(row => row.direction != direction) { panic("an item pulls the wrong way") }
  if rows.size != size { panic("a list has the wrong number of items") }
}

fn check_list(sue: Colleague, direction: Str, size: Int) {
  check_rows(read_all(sue.api, "{sue.base()}/lists/sue"), direction, size)
}

fn check_notices(author: Colleague, direction: Str, size: Int) {
  check_rows(read_all(author.api, "{author.base()}/notices"), direction, size)
}

fn main() {
  url = settings.url("URL") else panic("URL isn't set")
  var server = start()
  (sue, ann) = (join(url, "sue"), join(url, "ann"))
  (ranked, ruled, approved) = (set_up(sue, ann), set_up(sue, ann), set_up(sue, ann))
  for _ in 1..notes_in_thread { _ = ranked.ann.post_note(longest("darker")) }
  check_list(ranked.sue, "darker", shot_count)
  _ = ranked.sue.post_note(longest("lighter"))
  ruled.rule_for_ann()
  approved.approve_over_ann()

  // The overrulings, all of their notices and the ruling are really on the disk.
  _ = exec.stop(server, :kill, 0s)
  server = start()
  check_list(ranked.sue, "lighter", shot_count)
  check_notices(ranked.ann, "darker", (notes_in_thread - 1) * shot_count)
  _ = ruled.sue.post_note(longest("lighter"))
  check_list(ruled.sue, "darker", shot_count)
  check_notices(ruled.sue, "lighter", 2 * shot_count)
  check_list(approved.sue, "darker", 0)
  check_notices(approved.ann, "darker", (notes_in_thread - 1) * shot_count)
  looks = read_all(sue, "{approved.sue.base()}/approvals").filter_map(row => row.shot)
  if looks != List.filled_by(shot_count, number => number.zero_pad(64)) {
    panic("the approvals don't have each shot once")
  }

  // On Windows, :term is a kill.
  stopped = exec.stop(server, :term, 10s)
  if stopped is not :exited(0) and Process.system() is not :windows {
    panic("the server didn't stop cleanly")
  }
}
