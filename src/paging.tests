// How long lists come in pages.
import server/scenarios
import ./helpers { Draft, item_count, studio, with_server }
import ./replies

test "large items end a page early, but it always has one" {
  (size, count) = each((2_000_000, 1), (600_000, 2))
  page = Paging {}.page_of([1, 2, 3], row => "{row}", _ => "x".repeat(size))
  expect page.items.size == count and page.next == "{count}"
}

test "shots come in pages" with scenarios {
  with_server(() => {
    sue = studio().sue
    first = sue.get("/shots?limit=3")
    rest = sue.get("/shots?from={first.text_at("next")}")
    expect item_count(first) == 3 and item_count(rest) == 1
    expect rest.text_at("items.0.name") == "s4" and rest.json_at("next") == "null"
  })
}

// Names that begin alike, and an element of Sue's between two of Art's, try the cursor's edges.
test "a list has each of its items once and in order, whatever the size of its pages"
    with scenarios {
  with_server(() => {
    team = studio()
    team.sue.add_shot("s1-b", "chase", "smoke", "art")
    var wanted = List<Text>()
    for shot in ["s1", "s1-b", "s2"] {
      for (element, artist) in [("ash", "art"), ("ash-2", "sue"), ("smoke", "art")] {
        assignment = json.object().put("artist", artist).finish()
        expect team.sue.put("/shots/{shot}/elements/{element}", assignment).status() == 200
        for (quality, direction) in [("brightness", "darker"), ("density", "thicker")] {
          note = Draft { shot, element, quality, direction }
          expect team.ann.post_note(note).status() == 201
          if artist == "art" { wanted.push("{shot} {element} {quality}") }
        }
      }
    }

    for limit in 1..=13 {
      var found = List<Text>(), cursor = "junk"
      loop {
        reply = team.art.get("/lists/art?limit={limit}&from={cursor}")
        page = json.decode<replies.Page<replies.Item>>(reply.body)
        expect page.items.size == min(limit, wanted.size - found.size) and not page.items.is_empty()
        found.append(page.items.map(item => "{item.shot} {item.element} {item.quality}"))
        cursor = page.next else break
      }

      expect found == wanted
    }
  })
}

test "a list goes on from an item that has been done since its page was read" with scenarios {
  with_server(() => {
    team = studio()
    note = team.ann.ask_sequence("chase", "darker")
    next = team.art.get("/lists/art?limit=1").text_at("next")
    expect team.art.submit("s1", [note]).status() == 201
    expect team.art.get("/lists/art?limit=1&from={next}").text_at("items.0.shot") == "s2"
  })
}
