// A write refuses a query or a field that it wouldn't read.
import server/scenarios { stored_rows }
import ./helpers { every_write, studio, with_server }

with scenarios

test "every write under /productions refuses a query, and saves nothing" {
  no_query = each("", "?")
  with_server(() => {
    team = studio()
    sam = team.sue.hire("sam", "supervisor")
    _ = team.bo.ask("s1", "lighter")
    var writes = every_write(sam, team.ann.ask("s1", "darker"))
      .map(((route, path, body)) => { (Text(route.cut(' ').0), "{sam.base}{path}", body) })

    writes.push(("POST", "/productions", `{"title":"Ashfall"}`))
    for (method, path, body) in writes {
      before = stored_rows()
      for query in ["shot=s1", "shot=", "shot", "dry_run=1", "=", "&"] {
        expect sam.client.call(method, "{path}?{query}", body).status() == 400
      }

      expect stored_rows() == before
      expect sam.client.call(method, path + no_query, body).status() is 200 | 201 | 204
    }
  })
}

test "a withdrawal takes an empty body or an empty object, and nothing else" {
  with_server(() => {
    ann = studio().ann
    note = ann.ask_sequence("chase", "darker")
    path = "/notes/{note}/withdraw"
    for body in [`{"shot":"s1"}`, `{"shot":null}`, "junk", "null", "[]", `"s1"`, " ", `{}{}`] {
      expect ann.post(path, body).status() == 400
    }

    expect ann.client.post("{ann.base}{path}", "shot=s1", :form).status() == 400
    expect ann.post("{path}?shot=s1", "").status() == 400
    expect ann.statuses(note) == ["live", "live"]
    expect ann.post(path, each("", `{}`, `{ }`)).status() == 200
    expect ann.statuses(note) == ["withdrawn", "withdrawn"]
  })
}

test "a ruling takes its shot from the body, and refuses one in the query" {
  with_server(() => {
    team = studio()
    darker = team.ann.ask_sequence("chase", "darker")
    lighter = team.bo.ask_sequence("chase", "lighter")
    path = "/notes/{darker}/uphold"
    expect team.sue.post("{path}?shot=s1", `{"reason":"Sooty"}`).status() == 400
    for note in [darker, lighter] { expect team.sue.statuses(note) == ["held", "held"] }
    expect team.bo.size_of("/notices") == 0

    expect team.sue.post(path, `{"shot":"s1","reason":"Sooty"}`).status() == 200
    expect team.sue.statuses(darker) == ["live", "held"]
  })
}
