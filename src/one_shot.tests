// A write that names one shot never changes where a note stands on another.
import server/scenarios
import ./helpers { Colleague, studio, with_server }

with scenarios

// Where a note on the sequence "chase" stands, on s1 and on s2.
fn Colleague.statuses(self, note: Str) -> List<Text> { [0, 1].map(at => @status_of(note, at)) }

test "a withdrawal takes an empty body or an empty object, and nothing else" {
  with_server(() => {
    ann = studio().ann
    note = ann.ask_sequence("chase", "darker")
    path = "/notes/{note}/withdraw"
    for body in [`{"shot":"s1"}`, `{"shot":null}`, "junk", "null", "[]", `"s1"`, " ", `{}{}`] {
      expect ann.post(path, body).status() == 400
    }

    expect ann.client.post("{ann.base}{path}", "shot=s1", :form).status() == 400
    expect ann.post("{path}?shot=s1", "").status() == 400
    expect ann.statuses(note) == ["live", "live"]
    expect ann.post(path, each("", `{}`, `{ }`)).status() == 200
    expect ann.statuses(note) == ["withdrawn", "withdrawn"]
  })
}

test "a ruling takes its shot from the body, and refuses one in the query" {
  with_server(() => {
    team = studio()
    darker = team.ann.ask_sequence("chase", "darker")
    lighter = team.bo.ask_sequence("chase", "lighter")
    path = "/notes/{darker}/uphold"
    expect team.sue.post("{path}?shot=s1", `{"reason":"Sooty"}`).status() == 400
    for note in [darker, lighter] { expect team.sue.statuses(note) == ["held", "held"] }
    expect team.bo.size_of("/notices") == 0

    expect team.sue.post(path, `{"shot":"s1","reason":"Sooty"}`).status() == 200
    expect team.sue.statuses(darker) == ["live", "held"]
  })
}
