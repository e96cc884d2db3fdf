// What /swings lists, and when.
import json
import server/scenarios
import ./helpers { bracket_at, item_count, studio, with_server }
import ./replies

with scenarios

test "a shot that goes darker, lighter and darker again is reported as swinging" {
  with_server(() => {
    team = studio()
    expect team.art.submit("s1", [team.ann.ask("s1", "darker")]).status() == 201
    expect team.art.submit("s1", [team.bo.ask("s1", "lighter")]).status() == 201
    expect team.sue.size_of("/swings") == 0

    again = team.ann.ask("s1", "darker")
    expect team.art.get("/lists/art").json_at("items.0.is_swinging") == "true"
    report = team.sue.get("/swings")
    expect report.int_at("items.0.reversals") == 2 and report.json_at("items.0.is_open") == "true"
    expect [0, 1, 2].map(i => report.text_at("items.0.course.{i}.needs"))
      == ["darker", "lighter", "darker"]
    expect bracket_at(report, "items.0") == (2, 3)

    expect team.art.submit("s1", [again]).status() == 201
    expect team.sue.get("/swings").json_at("items.0.is_open") == "false"
  })
}

test "a swing is open while its notes are held in a clash" {
  with_server(() => {
    team = studio()
    for direction in ["darker", "lighter", "darker"] {
      expect team.art.submit("s1", [team.ann.ask("s1", direction)]).status() == 201
    }

    _ = team.ann.ask("s1", "darker")
    expect team.bo.status_of(team.bo.ask("s1", "lighter")) == "held"
    report = team.sue.get("/swings")
    expect report.json_at("items.0.is_open") == "true" and report.int_at("items.0.reversals") == 3
  })
}

test "a swing stays listed while its reversal is held, until a ruling goes against it" {
  is_reversal_first = each(true, false)
  with_server(() => {
    team = studio()
    expect team.art.submit("s1", [team.ann.ask("s1", "darker")]).status() == 201
    expect team.art.submit("s1", [team.bo.ask("s1", "lighter")]).status() == 201
    if is_reversal_first { _ = team.ann.ask("s1", "darker") }
    lighter = team.bo.ask("s1", "lighter")
    if not is_reversal_first { _ = team.ann.ask("s1", "darker") }
    expect team.art.todo("art").is_empty()

    swings = json.decode<replies.Page<replies.Swing>>(team.sue.get("/swings").body).items
    expect swings.map(it => (it.shot, it.reversals, it.is_open)) == [("s1", 2, true)]
    expect swings[0].course.map(step => "{step.needs} on {step.version}")
      == ["darker on 1", "lighter on 2", "darker on 3"]
    expect team.sue.first_bracket("/swings") == (2, 3)

    expect team.sue.uphold(lighter).status() == 200
    expect team.sue.size_of("/swings") == 0
  })
}

test "an approval that overrules the second reversal ends a swing, even once it's withdrawn" {
  with_server(() => {
    team = studio()
    expect team.art.submit("s1", [team.ann.ask("s1", "darker")]).int_at("version") == 2
    expect team.art.submit("s1", [team.bo.ask("s1", "lighter")]).int_at("version") == 3
    again = team.ann.ask("s1", "darker")
    report = team.sue.get("/swings")
    expect item_count(report) == 1 and report.int_at("items.0.reversals") == 2

    approval = team.dee.approve("s1")
    expect team.ann.status_of(again) == "overruled" and team.sue.size_of("/swings") == 0

    expect team.dee.withdraw(approval).status() == 200
    expect team.ann.status_of(again) == "overruled" and team.sue.size_of("/swings") == 0
    expect team.art.todo("art").is_empty()
  })
}
