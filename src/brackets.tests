// Which two versions are shown to bracket the wanted look.
import json
import server/scenarios
import ./helpers { bracket_at, note_on, studio, with_server }
import ./swings { carried_out, request }

test "a bracket narrows with each version, from whichever side" {
  expect other_end(carried_out([:less, :less]), request(:more, 3))?.seen == 2
  expect other_end(carried_out([:less, :more]), request(:less, 3))?.seen == 2
  expect other_end(carried_out([:less, :more]), request(:more, 3))?.seen == 1
  expect other_end(carried_out([:less, :less]), request(:less, 3)) is none
}

test "a late note on an old version isn't bracketed by work that it hadn't seen" {
  thread = carried_out([:less, :less])
  expect other_end(thread, request(:more, 1)) is none
  expect other_end(thread, request(:more, 2))?.seen == 1
}

test "a reversal is pointed out to its author and to the artist, with the versions around it"
    with scenarios {
  with_server(() => {
    team = studio()
    darker = team.dee.ask("s1", "darker")
    expect team.art.submit("s1", [darker]).status() == 201
    reversal = team.ann.post_note(note_on("s1", "lighter"))
    bracket = json
      .object()
      .object("earlier", json.object().put("version", 1).put("needs", "darker").put("note", darker))
      .object(
        "later",
        json.object().put("version", 2).put("needs", "lighter").put("note", reversal.text_at("id")),
      )
      .finish()
    expect reversal.text_at("shots.0.reverses") == darker
    expect reversal.json_at("shots.0.bracket") == bracket

    list = team.art.get("/lists/art")
    expect list.text_at("items.0.notes.0.reverses") == darker
    expect list.json_at("items.0.bracket") == bracket
  })
}

test "a reversal that's about the version before the work has no bracket" with scenarios {
  with_server(() => {
    team = studio()
    darker = team.dee.ask("s1", "darker")
    expect team.art.submit("s1", [darker]).status() == 201
    late = team.ann.ask_about(1, "lighter")
    expect late.text_at("shots.0.reverses") == darker and not late.contains("bracket")
  })
}

test "a sequence note is about each shot's latest version, and its brackets say so" with scenarios {
  with_server(() => {
    team = studio()
    expect team.art.submit("s1", [team.ann.ask("s1", "darker")]).int_at("version") == 2
    lighter = team.bo.ask_sequence("chase", "lighter")
    note = team.bo.get("/notes/{lighter}")
    expect [0, 1].map(i => note.int_at("shots.{i}.version")) == [2, 1]
    expect team.art.first_bracket() == (1, 2)

    expect team.art.submit("s1", [lighter]).int_at("version") == 3
    _ = team.ann.ask("s1", "darker")
    expect team.art.first_bracket() == (2, 3)
  })
}

test "an item's bracket is the latest version's, and the newest note's on a tie, whatever the ranks"
    with scenarios {
  with_server(() => {
    team = studio()
    expect team.art.submit("s1", [team.ann.ask("s1", "darker")]).int_at("version") == 2
    _ = team.dee.ask("s1", "lighter")
    expect team.art.submit("s1", []).int_at("version") == 3
    _ = team.bo.ask("s1", "lighter")
    expect team.art.first_bracket() == (1, 3)

    expect team.ann.ask_about(2, "lighter").status() == 201
    expect team.art.first_bracket() == (1, 3)

    newest = team.sue.ask("s1", "lighter")
    expect team.art.get("/lists/art").text_at("items.0.bracket.later.note") == newest
  })
}

test "a late note that agrees doesn't take the bracket off an item or a swing" with scenarios {
  with_server(() => {
    team = studio()
    for direction in ["darker", "lighter"] {
      expect team.art.submit("s1", [team.ann.ask("s1", direction)]).status() == 201
    }

    _ = team.dee.ask("s1", "darker")
    bracket = team.art.get("/lists/art").json_at("items.0.bracket")
    expect team.art.first_bracket() == (2, 3)

    late = team.bo.ask_about(2, "darker")
    expect late.text_at("shots.0.status") == "live" and not late.contains("bracket")
    for path in ["/lists/art", "/swings"] {
      expect team.art.get(path).json_at("items.0.bracket") == bracket
    }
  })
}

test "a late note that agrees doesn't drag the bracket back" with scenarios {
  with_server(() => {
    team = studio()
    expect team.art.submit("s1", [team.ann.ask("s1", "darker")]).status() == 201
    expect team.art.submit("s1", [team.bo.ask("s1", "lighter")]).status() == 201
    expect team.art.submit("s1", []).status() == 201
    expect team.art.submit("s1", [team.ann.ask("s1", "darker")]).status() == 201

    lighter = team.bo.ask("s1", "lighter")
    cy = team.sue.hire("cy", "reviewer", 5)
    late = cy.ask_about(3, "lighter")
    expect bracket_at(late, "shots.0") == (1, 3)
    expect team.art.first_bracket() == (4, 5) and team.art.first_bracket("/swings") == (4, 5)

    expect team.bo.withdraw(lighter).status() == 200
    expect team.art.first_bracket() == (1, 3) and team.art.first_bracket("/swings") == (2, 4)
  })
}
