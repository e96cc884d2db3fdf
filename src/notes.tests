// Who may post a note, and what it has to name.
import server/scenarios
import ./helpers { Draft, note_on, studio, with_server }

with scenarios

test "a note has to be from a reviewer, and name things that exist" {
  with_server(() => {
    team = studio()
    note = note_on("s1", "darker")
    expect team.art.post_note(note).status() == 403
    mistakes = [
      (Draft { ..note, shot: "s9" }, "unknown_shot"),
      (Draft { ..note, element: "fire" }, "unknown_element"),
      (Draft { ..note, quality: "darkness" }, "unknown_quality"),
      (Draft { ..note, direction: "thicker" }, "unknown_direction"),
      (Draft { ..note, version: 2 }, "unknown_version"),
    ]

    for (draft, code) in mistakes { expect team.ann.post_note(draft).text_at("error") == code }

    expect team.ann.size_of("/notes") == 0
  })
}

test "a note names one shot or one sequence" {
  with_server(() => {
    ann = studio().ann
    targets = [
      (Draft {}, "bad_request"),
      (Draft { shot: "s1", sequence: "chase" }, "bad_request"),
      (Draft { sequence: "chase", version: 1 }, "bad_request"),
      (Draft { sequence: "opening" }, "unknown_sequence"),
    ]

    for (target, code) in targets {
      expect ann.post_note(Draft { ..target, direction: "darker" }).text_at("error") == code
    }
  })
}
