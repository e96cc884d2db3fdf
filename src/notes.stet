// The routes for posting notes and approvals, deciding on them, and reading the record.
import error
import json { Json }
import server/http { Created, Reply, Request, Response, SignedIn }
import server/verbs { Verbs }
import ./note_view { NoteView }
import ./paging { Filter, Listing, Paging }
import ./state { Comment, database, Name, Reason, Remark, Target, write_as_crew }
import ./stray_input
import ./thread { Version }

pub fn add_routes(edit router: http.Router<Text>) {
  router.read("GET /productions/:production/notes", list)
  router.read("GET /productions/:production/notes/:id", show)

  // One of these may overrule 99 notes on each of 500 shots, and save a notice for every one.
  router.with(http.Options { cpu: 2s }, group => {
    group.write("POST /productions/:production/notes", post)
    group.write("POST /productions/:production/approvals", approve)
    group.write("POST /productions/:production/notes/:id/uphold", uphold)
    group.write("POST /productions/:production/notes/:id/excuse", excuse)
    group.write("POST /productions/:production/notes/:id/withdraw", withdraw)
  })
}

data NewNote is Json {
  shot: Name?,
  sequence: Name?,
  version: Version?,
  element: Name,
  quality: Name,
  direction: Name,
  text: Comment = "",
}

data NewApproval is Json {
  shot: Name?,
  sequence: Name?,
  version: Version?,
  element: Name,
  quality: Name,
  text: Comment = "",
}

// Where a request says that its note goes.
data Address { shot: Name?, sequence: Name?, version: Version? }

fn Address.target(self) -> Target {
  match (@shot, @sequence, @version) {
    (some(shot), none, version) => :shot(shot, version)
    (none, some(sequence), none) => :sequence(sequence)
    else => fail error.bad_request("Name either a shot or a sequence. Only a shot takes a version.")
  }
}

fn post(caller: SignedIn<Text>, request: Request, production: Str, new: NewNote) -> Response {
  NewNote { shot, sequence, version, element, quality, direction, text } = new
  remark = Remark { element, quality, direction, text }
  save(caller, request, production, Address { shot, sequence, version }, remark)
}

fn approve(
  caller: SignedIn<Text>,
  request: Request,
  production: Str,
  new: NewApproval,
) -> Response {
  NewApproval { shot, sequence, version, element, quality, text } = new
  remark = Remark { element, quality, direction: none, text }
  save(caller, request, production, Address { shot, sequence, version }, remark)
}

fn save(
  caller: SignedIn<Text>,
  request: Request,
  production: Str,
  address: Address,
  remark: Remark,
) -> Response {
  write_as_crew(request, caller, production, (state, tx, viewer) => {
    id = state.post_note(edit tx, viewer, address.target(), remark)
    Created(note_view.of_note(state, viewer, id)).respond()
  })
}

fn list(
  caller: SignedIn<Text>,
  request: Request,
  production: Str,
  filter: Filter,
  paging: Paging,
) -> Listing<NoteView> {
  database.read(request, state => {
    viewer = state.viewer(caller, production)
    if filter.shot is some(shot) {
      ids = state.notes_on(viewer, shot)
      first = ids.find(paging.from).map(at => at + 1) else 0
      return paging.page_of(ids[first..], id => id, id => note_view.of_note(state, viewer, id))
    }

    paging.page(state.newest_notes(viewer), ((_, id), _) => note_view.of_note(state, viewer, id))
  })
}

fn show(caller: SignedIn<Text>, request: Request, production: Str, id: Str) -> NoteView {
  database.read(request, state => note_view.of_note(state, state.viewer(caller, production), id))
}

data Ruling is Json { shot: Name?, reason: Reason }

fn uphold(
  caller: SignedIn<Text>,
  request: Request,
  production: Str,
  id: Str,
  ruling: Ruling,
) -> Response {
  write_as_crew(request, caller, production, (state, tx, viewer) => {
    state.uphold(edit tx, viewer, id, ruling.shot, ruling.reason)
    http.json_of(200, note_view.of_note(state, viewer, id))
  })
}

data Excuse is Json { shot: Name, reason: Reason }

fn excuse(
  caller: SignedIn<Text>,
  request: Request,
  production: Str,
  id: Str,
  given: Excuse,
) -> Response {
  write_as_crew(request, caller, production, (state, tx, viewer) => {
    state.excuse(edit tx, viewer, id, given.shot, given.reason)
    http.json_of(200, note_view.of_note(state, viewer, id))
  })
}

fn withdraw(
  caller: SignedIn<Text>,
  request: Request,
  production: Str,
  id: Str,
  body: http.Body,
) -> Response {
  stray_input.refuse_fields(body)
  write_as_crew(request, caller, production, (state, tx, viewer) => {
    state.withdraw(tx, viewer, id)
    http.json_of(200, note_view.of_note(state, viewer, id))
  })
}
