// Recording work on a request that has since been overruled.
import json
import tasks
import server/scenarios { kill, start }
import ./helpers { Studio, bracket_at, item_count, refusal, studio, with_server }
import ./replies

with scenarios

// Ann asks for darker smoke in s1, and Dee overrules her with lighter. Returns both notes.
fn overrule_ann(team: Studio) -> (Text, Text) {
  darker = team.ann.ask("s1", "darker")
  (darker, team.dee.ask("s1", "lighter"))
}

// A version of s1 that names these notes is refused, and saves nothing.
fn expect_not_live(team: Studio, done: List<Text>) {
  before = ["/notes", "/shots"].map(path => team.sue.get(path).body)
  expect refusal(team.art.submit("s1", done)) == (409, "not_live")
  expect ["/notes", "/shots"].map(path => team.sue.get(path).body) == before
}

test "an overruled request that a version names is done, and still shows what overruled it" {
  with_server(() => {
    team = studio()
    (darker, lighter) = overrule_ann(team)
    version = team.art.submit("s1", [darker])
    expect version.status() == 201 and version.int_at("version") == 2

    kill()
    start([])
    progress = team.ann.progress(darker)
    expect progress.status == "done" and progress.done_in == 2 and team.ann.is_complete(darker)
    expect progress.overruled
      == replies.Overruling { cause: "higher_rank", by: "dee", note: lighter }
    expect team.ann.size_of("/notices") == 1 and team.dee.size_of("/notices") == 0
    expect team.art.todo("art") == ["s1 lighter"]
    item = json.decode<replies.Item>(team.art.get("/lists/art").json_at("items.0"))
    expect item.bracket is none and item.notes.map(voice => voice.id) == [lighter]
    expect item.notes[0].reverses is none

    again = team.bo.get("/notes/{team.bo.ask("s1", "lighter")}")
    expect again.text_at("shots.0.reverses") == darker and bracket_at(again, "shots.0") == (1, 2)
    expect refusal(team.sue.excuse(darker, "s1")) == (409, "closed")
  })
}

test "work on a shot where its author changed their mind completes a sequence note" {
  with_server(() => {
    team = studio()
    darker = team.ann.ask_sequence("chase", "darker")
    expect team.art.submit("s2", [darker]).int_at("version") == 2
    lighter = team.ann.ask("s1", "lighter")
    expect team.ann.progress(darker).overruled?.cause == "changed_mind"
    expect not team.ann.is_complete(darker)

    expect team.art.submit("s1", [darker]).int_at("version") == 2
    expect team.ann.is_complete(darker) and team.ann.status_of(lighter) == "live"
  })
}

test "work on the loser of a clash waits for the ruling, which then still stands" {
  with_server(() => {
    team = studio()
    darker = team.ann.ask("s1", "darker")
    lighter = team.bo.ask("s1", "lighter")
    expect_not_live(team, [darker])

    expect team.sue.uphold(lighter).status() == 200
    expect team.art.submit("s1", [darker]).int_at("version") == 2
    expect team.bo.status_of(lighter) == "live"
    again = team.ann.progress(team.ann.ask("s1", "darker"))
    expect again.status == "overruled" and again.overruled?.cause == "ruling"
  })
}

test "its artist can name overruled requests beside live ones, but not beside their opposite" {
  with_server(() => {
    team = studio()
    team.sue.add_size()
    ava = team.sue.hire("ava", "artist")
    expect team.sue.put("/shots/s1/elements/fire", `{"artist":"ava"}`).status() == 200
    first_three: List<Text> = [
      team.ann.ask("s1", "darker"),
      team.bo.ask("s1", "darker"),
      team.ann.ask_bigger(),
    ]
    (darker, lighter) = (first_three[0], team.dee.ask("s1", "lighter"))

    expect_not_live(team, [darker, lighter])
    expect_not_live(team, [lighter, darker])
    expect refusal(ava.submit("s1", [darker])) == (403, "not_assigned")
    expect team.art.get("/shots").int_at("items.0.version") == 1

    expect team.art.submit("s1", first_three).status() == 201
    expect first_three.all(note => team.art.progress(note).done_in == 2)
    expect team.art.submit("s1", [lighter]).int_at("version") == 3
  })
}

test "a request can't be named while an opposing one from before it is live or held" {
  with_server(() => {
    team = studio()
    lighter = team.dee.ask("s1", "lighter")
    darker = team.ann.ask("s1", "darker")
    expect_not_live(team, [darker])

    _ = team.sue.hire("eve", "reviewer", 9).ask("s1", "darker")
    expect team.dee.status_of(lighter) == "held"
    expect_not_live(team, [darker])

    expect team.dee.withdraw(lighter).status() == 200
    expect team.art.submit("s1", [darker]).status() == 201
  })
}

test "an overruled request can't be named once a later version has done it or its opposite" {
  is_opposite = each(true, false)
  with_server(() => {
    team = studio()
    (darker, lighter) = overrule_ann(team)
    expect team.art.submit("s1", [if is_opposite { lighter } else { darker }]).status() == 201
    expect_not_live(team, [darker])
  })
}

test "an overruled request can't be named on a shot that's excused from it" {
  with_server(() => {
    team = studio()
    (darker, _) = overrule_ann(team)
    expect team.sue.excuse(darker, "s1").status() == 200
    expect_not_live(team, [darker])
  })
}

test "work on an overruled request can make a swing" {
  with_server(() => {
    team = studio()
    expect team.art.submit("s1", [team.ann.ask("s1", "darker")]).int_at("version") == 2
    lighter = team.bo.ask("s1", "lighter")
    darker = team.dee.ask("s1", "darker")
    expect team.sue.size_of("/swings") == 0

    expect team.art.submit("s1", [lighter]).int_at("version") == 3
    swing = json.decode<replies.Swing>(team.sue.get("/swings").json_at("items.0"))
    expect swing.reversals == 2 and swing.is_open
    expect swing.course.map(step => "{step.needs} on {step.version}")
      == ["darker on 1", "lighter on 2", "darker on 2"]
    expect team.sue.first_bracket("/swings") == (1, 2)
    list = team.art.get("/lists/art")
    expect item_count(list) == 1 and list.text_at("items.0.notes.0.id") == darker
    expect list.json_at("items.0.is_swinging") == "true"
  })
}

test "work on an overruled request leaves a later clash held" {
  with_server(() => {
    team = studio()
    (darker, lighter) = overrule_ann(team)
    rival = team.sue.hire("eve", "reviewer", 9).ask("s1", "darker")
    expect team.art.submit("s1", [darker]).status() == 201
    expect [lighter, rival].all(note => team.art.status_of(note) == "held")
  })
}

test "an overruled request can't be named while an approval of that look is live or held" {
  with_server(() => {
    team = studio()
    darker = team.ann.ask("s1", "darker")
    approval = team.dee.approve("s1")
    expect_not_live(team, [darker])

    _ = team.sue.hire("eve", "reviewer", 9).ask("s1", "darker")
    expect team.dee.status_of(approval) == "held"
    expect_not_live(team, [darker])

    expect team.dee.withdraw(approval).status() == 200
    expect team.art.submit("s1", [darker]).status() == 201
    expect refusal(team.dee.approve_version(1)) == (409, "changed_since")
  })
}

test "a version is accepted whether it lands just before its note is overruled, or just after" {
  with_server(() => {
    team = studio()
    darker = team.ann.ask("s1", "darker")
    (lighter, version) = simulate(only: [], () => {
      tasks.all(() => team.dee.ask("s1", "lighter"), () => team.art.submit("s1", [darker]))
    })

    expect version.status() == 201 and team.dee.status_of(lighter) == "live"
    progress = team.ann.progress(darker)
    expect progress.done_in == 2
    expect team.ann.size_of("/notices") == if progress.overruled is none { 0 } else { 1 }
  })
}
