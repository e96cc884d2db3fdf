// Starting a production.
import server/scenarios { anonymous }
import ./helpers { sign_up, with_server }

with scenarios

test "starting a production takes an account and a title" {
  with_server(() => {
    sue = sign_up("sue")
    expect anonymous().post("/productions", `{"title":"Ashfall"}`).status() == 401
    expect sue.post("/productions", `{"title":" "}`).status() == 400
    expect sue.post("/productions", `{"title":"Ashfall"}`).text_at("title") == "Ashfall"
  })
}
