// The routes for what notes can be about: shots, their elements and versions, and qualities.
import json { Json }
import server/http { Created, Reply, Request, Response, SignedIn }
import server/verbs { Verbs }
import ./paging { Listing, Paging }
import ./state { database, Name, Quality, Shot, State, Viewer, write_as_crew }
import ./thread { Version }

pub fn add_routes(edit router: http.Router<Text>) {
  router.write("POST /productions/:production/qualities", add_quality)
  router.read("GET /productions/:production/qualities", list_qualities)
  router.write("POST /productions/:production/shots", add_shot)
  router.read("GET /productions/:production/shots", list_shots)
  router.write("PUT /productions/:production/shots/:shot/elements/:element", assign)
  router.write("POST /productions/:production/shots/:shot/versions", submit_version)
}

data QualityView is Json { name: Name, more: Name, less: Name }
data QualitiesView is Json { qualities: List<QualityView> }

fn add_quality(
  caller: SignedIn<Text>,
  request: Request,
  production: Str,
  new: QualityView,
) -> Response {
  write_as_crew(request, caller, production, (state, _, viewer) => {
    state.add_quality(viewer, new.name, Quality { more: new.more, less: new.less })
    Created(new).respond()
  })
}

fn list_qualities(caller: SignedIn<Text>, request: Request, production: Str) -> QualitiesView {
  database.read(request, state => {
    qualities = state.all_qualities(state.viewer(caller, production))
    QualitiesView {
      qualities: qualities.map(((name, words)) => QualityView {
        name,
        more: words.more,
        less: words.less,
      }),
    }
  })
}

data ElementView is Json { name: Text, artist: Text }
data ShotView is Json { name: Text, sequence: Text, version: Int, elements: List<ElementView> }

fn view_of(state: State, viewer: Viewer, name: Str, shot: Shot) -> ShotView {
  elements = shot.artists.map((element, artist) => {
    ElementView { name: element, artist: state.name_of(viewer, artist) }
  })

  ShotView { name, sequence: shot.sequence, version: shot.version, elements }
}

data NewShot is Json { name: Name, sequence: Name, version: Version = 1 }

fn add_shot(caller: SignedIn<Text>, request: Request, production: Str, new: NewShot) -> Response {
  write_as_crew(request, caller, production, (state, _, viewer) => {
    shot = Shot { sequence: new.sequence, version: new.version }
    state.add_shot(viewer, new.name, shot)
    Created(view_of(state, viewer, new.name, shot)).respond()
  })
}

fn list_shots(
  caller: SignedIn<Text>,
  request: Request,
  production: Str,
  paging: Paging,
) -> Listing<ShotView> {
  database.read(request, state => {
    viewer = state.viewer(caller, production)
    paging.page(state.all_shots(viewer), ((_, name), shot) => view_of(state, viewer, name, shot))
  })
}

data Assignment is Json { artist: Text }

fn assign(
  caller: SignedIn<Text>,
  request: Request,
  production: Str,
  shot: Str,
  element: Name,
  assignment: Assignment,
) -> Response {
  write_as_crew(request, caller, production, (state, tx, viewer) => {
    state.assign(tx, viewer, shot, element, assignment.artist)
    http.json_of(200, view_of(state, viewer, shot, state.shot(viewer, shot)))
  })
}

// `done` names notes and not items, so that it can't close one that the artist hasn't seen.
data Submission is Json { done: List<Text> = [] }
data Submitted is Json { shot: Text, version: Int }

fn submit_version(
  caller: SignedIn<Text>,
  request: Request,
  production: Str,
  shot: Str,
  submission: Submission,
) -> Response {
  write_as_crew(request, caller, production, (state, tx, viewer) => {
    version = state.submit_version(tx, viewer, shot, Set.of(submission.done))
    Created(Submitted { shot, version }).respond()
  })
}
