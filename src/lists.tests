import tasks
import server/scenarios
import ./helpers { Draft, bracket_at, item_count, note_on, studio, with_server }
import ./replies

with scenarios

test "agreeing notes are one item, with the highest rank first" {
  with_server(() => {
    team = studio()
    _ = team.ann.ask("s1", "darker")
    _ = team.dee.post_note(Draft { shot: "s1", direction: "darker", text: "Like soot" })
    list = team.art.get("/lists/art")
    expect item_count(list) == 1
    expect list.text_at("items.0.direction") == "darker"
    expect list.text_at("items.0.notes.0.text") == "Like soot"
    expect list.text_at("items.0.notes.1.author") == "ann"
  })
}

test "a clash is kept off the list, and holds up no other shot or quality" {
  with_server(() => {
    team = studio()
    _ = team.ann.ask("s1", "darker")
    _ = team.bo.ask("s1", "lighter")
    _ = team.bo.ask("s2", "lighter")
    _ = team.bo.post_note(Draft { shot: "s1", quality: "density", direction: "thicker" })
    expect team.art.todo("art") == ["s1 thicker", "s2 lighter"]
  })
}

test "an item follows its element to a new artist" {
  with_server(() => {
    team = studio()
    zed = team.sue.hire("zed", "artist")
    _ = team.ann.ask("s1", "darker")
    _ = team.ann.ask("s2", "darker")
    expect team.sue.put("/shots/s1/elements/smoke", `{"artist":"zed"}`).status() == 200
    expect zed.todo("zed") == ["s1 darker"] and zed.todo("art") == ["s2 darker"]
    expect zed.get("/lists/nobody").status() == 404
  })
}

test "opposing notes that arrive together end the same way in any order" {
  with_server(() => {
    team = studio()
    asks = [(team.ann, "darker"), (team.bo, "lighter"), (team.dee, "lighter")]
    notes = simulate(only: [], () => tasks.map_index(3, i => asks[i].0.ask("s1", asks[i].1)))
    expect notes.map(note => team.art.status_of(note)) == ["overruled", "live", "live"]
    expect team.art.todo("art") == ["s1 lighter"]
  })
}

test "a clash waits for a supervisor, whose ruling puts one side on the list" {
  with_server(() => {
    team = studio()
    darker = team.ann.ask("s1", "darker")
    lighter = team.bo.ask("s1", "lighter")
    queue = team.sue.get("/clashes")
    expect queue.text_at("items.0.sides.0.direction") == "lighter"
    expect [0, 1].map(i => queue.text_at("items.0.sides.{i}.notes.0.id")) == [lighter, darker]
    expect team.ann.status_of(darker) == "held"

    for other in [team.dee, team.ann, team.art] { expect other.uphold(darker).status() == 403 }
    expect team.sue.post("/notes/{darker}/uphold", `{"shot":"s2","reason":"x"}`).status() == 409
    expect team.sue.uphold(darker).text_at("shots.0.status") == "live"
    expect team.art.todo("art") == ["s1 darker"]
    expect team.sue.size_of("/clashes") == 0
    expect team.bo.get("/notices").json_at("items.0.progress.overruled")
      == `{"cause":"ruling","by":"sue","reason":"It matches the plate"}`
  })
}

test "a note that lost one clash can't be upheld in the next" {
  with_server(() => {
    team = studio()
    darker = team.ann.ask("s1", "darker")
    lighter = team.bo.ask("s1", "lighter")
    expect team.sue.uphold(darker).status() == 200
    expect team.art.submit("s1", [darker]).status() == 201
    _ = team.ann.ask("s1", "darker")
    _ = team.bo.ask("s1", "lighter")
    expect team.sue.uphold(lighter).text_at("error") == "no_clash"
    expect team.sue.size_of("/clashes") == 1
  })
}

test "when two supervisors rule opposite ways at once, only one ruling counts" {
  with_server(() => {
    team = studio()
    supervisors = [team.sue, team.sue.hire("sam", "supervisor")]
    notes = [team.ann.ask("s1", "darker"), team.bo.ask("s1", "lighter")]
    statuses =
      simulate(only: [], () => tasks.map_index(2, i => supervisors[i].uphold(notes[i]).status()))
    expect statuses.sorted() == [200, 409]
    expect team.art.todo("art") == [if statuses[0] == 200 { "s1 darker" } else { "s1 lighter" }]
  })
}

test "a reversal is pointed out to its author and to the artist, with the versions around it" {
  with_server(() => {
    team = studio()
    darker = team.dee.ask("s1", "darker")
    expect team.art.submit("s1", [darker]).status() == 201
    reversal = team.ann.post_note(note_on("s1", "lighter"))
    bracket = json
      .object()
      .object("earlier", json.object().put("version", 1).put("needs", "darker").put("note", darker))
      .object(
        "later",
        json.object().put("version", 2).put("needs", "lighter").put("note", reversal.text_at("id")),
      )
      .finish()
    expect reversal.text_at("shots.0.reverses") == darker
    expect reversal.json_at("shots.0.bracket") == bracket

    list = team.art.get("/lists/art")
    expect list.text_at("items.0.notes.0.reverses") == darker
    expect list.json_at("items.0.bracket") == bracket
  })
}

test "a reversal that's about the version before the work has no bracket" {
  with_server(() => {
    team = studio()
    darker = team.dee.ask("s1", "darker")
    expect team.art.submit("s1", [darker]).status() == 201
    late = team.ann.ask_about(1, "lighter")
    expect late.text_at("shots.0.reverses") == darker and not late.contains("bracket")
  })
}

test "a shot that goes darker, lighter and darker again is reported as swinging" {
  with_server(() => {
    team = studio()
    expect team.art.submit("s1", [team.ann.ask("s1", "darker")]).status() == 201
    expect team.art.submit("s1", [team.bo.ask("s1", "lighter")]).status() == 201
    expect team.sue.size_of("/swings") == 0

    again = team.ann.ask("s1", "darker")
    expect team.art.get("/lists/art").json_at("items.0.is_swinging") == "true"
    report = team.sue.get("/swings")
    expect report.int_at("items.0.reversals") == 2 and report.json_at("items.0.is_open") == "true"
    expect [0, 1, 2].map(i => report.text_at("items.0.course.{i}.needs"))
      == ["darker", "lighter", "darker"]
    expect bracket_at(report, "items.0") == (2, 3)

    expect team.art.submit("s1", [again]).status() == 201
    expect team.sue.get("/swings").json_at("items.0.is_open") == "false"
  })
}

test "a sequence note is about each shot's latest version, and its brackets say so" {
  with_server(() => {
    team = studio()
    expect team.art.submit("s1", [team.ann.ask("s1", "darker")]).int_at("version") == 2
    lighter = team.bo.ask_sequence("chase", "lighter")
    note = team.bo.get("/notes/{lighter}")
    expect [0, 1].map(i => note.int_at("shots.{i}.version")) == [2, 1]
    expect team.art.first_bracket() == (1, 2)

    expect team.art.submit("s1", [lighter]).int_at("version") == 3
    _ = team.ann.ask("s1", "darker")
    expect team.art.first_bracket() == (2, 3)
  })
}

test "an item's bracket is the latest version's, and the newest note's on a tie, whatever the ranks" {
  with_server(() => {
    team = studio()
    expect team.art.submit("s1", [team.ann.ask("s1", "darker")]).int_at("version") == 2
    _ = team.dee.ask("s1", "lighter")
    expect team.art.submit("s1", []).int_at("version") == 3
    _ = team.bo.ask("s1", "lighter")
    expect team.art.first_bracket() == (1, 3)

    expect team.ann.ask_about(2, "lighter").status() == 201
    expect team.art.first_bracket() == (1, 3)

    newest = team.sue.ask("s1", "lighter")
    expect team.art.get("/lists/art").text_at("items.0.bracket.later.note") == newest
  })
}

test "a swing is open while its notes are held in a clash" {
  with_server(() => {
    team = studio()
    for direction in ["darker", "lighter", "darker"] {
      expect team.art.submit("s1", [team.ann.ask("s1", direction)]).status() == 201
    }

    _ = team.ann.ask("s1", "darker")
    expect team.bo.status_of(team.bo.ask("s1", "lighter")) == "held"
    report = team.sue.get("/swings")
    expect report.json_at("items.0.is_open") == "true" and report.int_at("items.0.reversals") == 3
  })
}

test "a swing stays listed while its reversal is held, until a ruling goes against it" {
  is_reversal_first = each(true, false)
  with_server(() => {
    team = studio()
    expect team.art.submit("s1", [team.ann.ask("s1", "darker")]).status() == 201
    expect team.art.submit("s1", [team.bo.ask("s1", "lighter")]).status() == 201
    if is_reversal_first { _ = team.ann.ask("s1", "darker") }
    lighter = team.bo.ask("s1", "lighter")
    if not is_reversal_first { _ = team.ann.ask("s1", "darker") }
    expect team.art.todo("art").is_empty()

    swings = json.decode<replies.Page<replies.Swing>>(team.sue.get("/swings").body).items
    expect swings.map(it => (it.shot, it.reversals, it.is_open)) == [("s1", 2, true)]
    expect swings[0].course.map(step => "{step.needs} on {step.version}")
      == ["darker on 1", "lighter on 2", "darker on 3"]
    expect team.sue.first_bracket("/swings") == (2, 3)

    expect team.sue.uphold(lighter).status() == 200
    expect team.sue.size_of("/swings") == 0
  })
}

test "a late note that agrees doesn't take the bracket off an item or a swing" {
  with_server(() => {
    team = studio()
    for direction in ["darker", "lighter"] {
      expect team.art.submit("s1", [team.ann.ask("s1", direction)]).status() == 201
    }

    _ = team.dee.ask("s1", "darker")
    bracket = team.art.get("/lists/art").json_at("items.0.bracket")
    expect team.art.first_bracket() == (2, 3)

    late = team.bo.ask_about(2, "darker")
    expect late.text_at("shots.0.status") == "live" and not late.contains("bracket")
    for path in ["/lists/art", "/swings"] {
      expect team.art.get(path).json_at("items.0.bracket") == bracket
    }
  })
}

test "a late note that agrees doesn't drag the bracket back" {
  with_server(() => {
    team = studio()
    expect team.art.submit("s1", [team.ann.ask("s1", "darker")]).status() == 201
    expect team.art.submit("s1", [team.bo.ask("s1", "lighter")]).status() == 201
    expect team.art.submit("s1", []).status() == 201
    expect team.art.submit("s1", [team.ann.ask("s1", "darker")]).status() == 201

    lighter = team.bo.ask("s1", "lighter")
    cy = team.sue.hire("cy", "reviewer", 5)
    late = cy.ask_about(3, "lighter")
    expect bracket_at(late, "shots.0") == (1, 3)
    expect team.art.first_bracket() == (4, 5) and team.art.first_bracket("/swings") == (4, 5)

    expect team.bo.withdraw(lighter).status() == 200
    expect team.art.first_bracket() == (1, 3) and team.art.first_bracket("/swings") == (2, 4)
  })
}

// Names that begin alike, and an element of Sue's between two of Art's, try the cursor's edges.
test "a list has each of its items once and in order, whatever the size of its pages" {
  with_server(() => {
    team = studio()
    team.sue.add_shot("s1-b", "chase", "smoke", "art")
    var wanted = List<Text>()
    for shot in ["s1", "s1-b", "s2"] {
      for (element, artist) in [("ash", "art"), ("ash-2", "sue"), ("smoke", "art")] {
        assignment = json.object().put("artist", artist).finish()
        expect team.sue.put("/shots/{shot}/elements/{element}", assignment).status() == 200
        for (quality, direction) in [("brightness", "darker"), ("density", "thicker")] {
          note = Draft { shot, element, quality, direction }
          expect team.ann.post_note(note).status() == 201
          if artist == "art" { wanted.push("{shot} {element} {quality}") }
        }
      }
    }

    for limit in 1..=13 {
      var found = List<Text>(), cursor = "junk"
      loop {
        reply = team.art.get("/lists/art?limit={limit}&from={cursor}")
        page = json.decode<replies.Page<replies.Item>>(reply.body)
        expect page.items.size == min(limit, wanted.size - found.size) and not page.items.is_empty()
        found.append(page.items.map(item => "{item.shot} {item.element} {item.quality}"))
        cursor = page.next else break
      }

      expect found == wanted
    }
  })
}

test "a list goes on from an item that has been done since its page was read" {
  with_server(() => {
    team = studio()
    note = team.ann.ask_sequence("chase", "darker")
    next = team.art.get("/lists/art?limit=1").text_at("next")
    expect team.art.submit("s1", [note]).status() == 201
    expect team.art.get("/lists/art?limit=1&from={next}").text_at("items.0.shot") == "s2"
  })
}
