// Starting a production.
import server/scenarios { anonymous }
import ./helpers { sign_up, with_server }

with scenarios

test "starting a production takes an account and a title" {
  with_server(() => {
    sue = sign_up("sue")
    expect anonymous().post("/productions", `{"title":"Ashfall"}`).status() == 401
    expect sue.post("/productions", `{"title":" "}`).status() == 400
    expect sue.post("/productions", `{"title":"Ashfall"}`).text_at("title") == "Ashfall"
  })
}

test "an account starts at most 100 productions" {
  with_server(() => {
    sue = sign_up("sue")
    for _ in 0..100 {
      expect sue.post("/productions", `{"title":"A"}`).status() == 201
    }

    expect sue.post("/productions", `{"title":"A"}`).text_at("error") == "over_quota"
    expect sign_up("bo").post("/productions", `{"title":"A"}`).status() == 201
  })
}
