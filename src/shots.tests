// Setting up shots, their elements and qualities.
import server/scenarios
import ./helpers { founder, studio, with_server }

with scenarios

test "a shot lists its elements, and an element can change hands" {
  with_server(() => {
    sue = studio().sue
    _ = sue.hire("zed", "artist")
    expect sue.put("/shots/s1/elements/smoke", `{"artist":"zed"}`).status() == 200
    expect sue.get("/shots").json_at("items.0")
      == `{"name":"s1","sequence":"chase","version":1,"elements":[{"name":"smoke","artist":"zed"}]}`
  })
}

test "a name has one spelling, and is only used once" {
  with_server(() => {
    sue = studio().sue
    expect sue.post("/shots", `{"name":"S1","sequence":"chase"}`).status() == 400
    expect sue.post("/shots", `{"name":"..","sequence":"chase"}`).status() == 400
    expect sue.post("/shots", `{"name":"s1","sequence":"other"}`).status() == 409
    expect sue.put("/shots/s1/elements/Smoke", `{"artist":"art"}`).status() == 404
    expect sue.post("/qualities", `{"name":"brightness","more":"a","less":"b"}`).status() == 409
    expect sue.post("/qualities", `{"name":"size","more":"a","less":"a"}`).status() == 400
    expect sue.get("/qualities").json_at("qualities.0")
      == `{"name":"brightness","more":"lighter","less":"darker"}`
  })
}

test "only a supervisor sets up shots, and only for someone who can work on them" {
  with_server(() => {
    team = studio()
    _ = founder("outsider")
    for person in [team.ann, team.art] {
      expect person.post("/shots", `{"name":"s9","sequence":"chase"}`).status() == 403
      expect person.post("/qualities", `{"name":"size","more":"a","less":"b"}`).status() == 403
      expect person.put("/shots/s1/elements/dust", `{"artist":"art"}`).status() == 403
    }

    for name in ["ann", "outsider", "nobody"] {
      body = json.object().put("artist", name).finish()
      expect team.sue.put("/shots/s1/elements/dust", body).text_at("error") == "not_an_artist"
    }
  })
}
