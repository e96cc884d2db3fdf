// Adding people to a crew, ranking them and taking them off it.
import tasks
import server/scenarios { main_host }
import ./helpers { founder, item_count, note_on, sign_up, studio, with_server }

with scenarios

test "the crew is listed in its order of authority" {
  with_server(() => {
    sue = founder("sue")
    _ = sue.hire("ann", "reviewer", 5)
    dee = sue.hire("dee", "reviewer", 9)
    expect dee.client.get("/productions").text_at("items.0.title") == "sue's film"
    crew = dee.get("/crew")
    expect [0, 1, 2].map(i => crew.text_at("crew.{i}.name")) == ["dee", "ann", "sue"]
  })
}

test "a change of role keeps a rank, and someone who is new or comes back starts at 0" {
  with_server(() => {
    team = studio()
    expect team.sue.put("/crew/dee", `{"role":"supervisor"}`).int_at("rank") == 9
    _ = team.dee.ask("s1", "lighter")
    expect team.ann.status_of(team.ann.ask("s1", "darker")) == "overruled"

    expect team.sue.put("/crew/ann", `{"role":"reviewer","rank":null}`).status() == 400
    expect team.sue.put("/crew/ann", `{"role":"reviewer","rank":0}`).int_at("rank") == 0
    expect team.sue.delete("/crew/bo").status() == 204
    _ = sign_up("cy")
    for name in ["bo", "cy"] {
      expect team.sue.put("/crew/{name}", `{"role":"reviewer"}`).int_at("rank") == 0
    }
  })
}

test "only a supervisor changes the crew, and someone who is removed is shut out" {
  with_server(() => {
    sue = founder("sue")
    ann = sue.hire("ann", "reviewer", 5)
    expect ann.put("/crew/ann", `{"role":"reviewer","rank":99}`).status() == 403
    expect ann.delete("/crew/sue").status() == 403
    expect sue.put("/crew/nobody", `{"role":"artist"}`).status() == 404
    expect sue.put("/crew/ann", `{"role":"former"}`).status() == 400

    expect sue.delete("/crew/ann").status() == 204
    expect ann.get("/crew").status() == 404
    expect item_count(ann.client.get("/productions")) == 0
    expect sue.get("/crew").int_at("crew.size") == 1
  })
}

test "removing someone who was never on the crew gets 404, and removing them twice doesn't" {
  with_server(() => {
    team = studio()
    _ = sign_up("cy")
    expect ["nobody", "cy", "ann", "ann"].map(name => team.sue.delete("/crew/{name}").status())
      == [404, 404, 204, 204]
    expect ["cy", "ann"].map(name => team.sue.get("/lists/{name}").status()) == [404, 200]
  })
}

test "when both supervisors step down at once, one has to stay" {
  with_server(() => {
    sue = founder("sue")
    leaving = [(sue, "sue"), (sue.hire("sam", "supervisor"), "sam")]
    statuses = simulate(only: [], () => {
      tasks.map_index(2, i => leaving[i].0.delete("/crew/{leaving[i].1}").status())
    })

    expect statuses.sorted() == [204, 409]
  })
}

test "someone can be taken off a crew when the disk has no room for anything else" {
  with_server(() => {
    team = studio()
    main_host().edit_disk(disk => { disk.free_bytes = 0 })
    expect team.ann.post_note(note_on("s1", "darker")).status() == 507
    expect team.sue.delete("/crew/ann").status() == 204

    // Neither of these may use up the room that's kept for removals.
    expect team.sue.put("/crew/ann", `{"role":"artist"}`).status() == 507
    expect team.sue.delete("/crew/ann").status() == 507
    expect team.ann.get("/notes").status() == 404
  })
}
