// Keeping /notes and /approvals to one shot, by ?shot=.
import server/scenarios
import ./helpers { item_count, studio, with_server }

with scenarios

test "one shot's record has its own notes and its sequence's, newest first" {
  with_server(() => {
    ann = studio().ann
    on_sequence = ann.ask_sequence("chase", "darker")
    _ = ann.ask("s2", "darker")
    on_shot = ann.ask("s1", "darker")
    first = ann.get("/notes?shot=s1&limit=1")
    rest = ann.get("/notes?shot=s1&from={first.text_at("next")}")
    expect first.text_at("items.0.id") == on_shot
    expect item_count(rest) == 1 and rest.text_at("items.0.id") == on_sequence
  })
}

test "an empty ?shot= is refused, and doesn't list every shot" {
  with_server(() => {
    team = studio()
    for shot in ["s1", "s2"] { _ = team.ann.approve(shot) }
    for list in ["/approvals", "/notes"] {
      for query in ["?shot=", "?shot", "?shot=&limit=5", "?shot=&shot=s1"] {
        expect team.ann.get("{list}{query}").status() == 400
      }

      expect ["", "?shot=s1", "?shot=s99"].map(query => team.ann.size_of("{list}{query}"))
        == [2, 1, 0]
    }
  })
}

test "a ?shot= lists just that shot, or is refused if it can't be a name" {
  in_names: List<Text> = ["", "s", "1", "2"]
  pieces = in_names + ["S", "+", ",", "*", "%00"]
  with_server(() => {
    team = studio()
    for shot in ["s1", "s2"] { _ = team.ann.approve(shot) }
    for first in pieces {
      for second in pieces {
        value = first + second
        is_name = value != "" and in_names.has(first) and in_names.has(second)
        for (list, field) in [("/approvals", "shot"), ("/notes", "shots.0.shot")] {
          reply = team.ann.get("{list}?shot={value}")
          expect reply.status() == if is_name { 200 } else { 400 }
          if not is_name { continue }
          shots = List.filled_by(item_count(reply), i => reply.text_at("items.{i}.{field}"))
          expect shots == [value].filter(shot => shot == "s1" or shot == "s2")
        }
      }
    }
  })
}
