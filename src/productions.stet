// The routes for productions.
import json { Json }
import server/http { Created, Reply, Request, Response, SignedIn }
import server/verbs { Verbs }
import ./state { database, Title }

pub fn add_routes(edit router: http.Router<Text>) { router.write("POST /productions", create) }

data NewProduction is Json { title: Title }
data ProductionView is Json { id: Text, title: Text }

fn create(caller: SignedIn<Text>, request: Request, new: NewProduction) -> Response {
  database.write(request, caller, (state, tx) => {
    id = state.add_production(edit tx, new.title)
    Created(ProductionView { id, title: new.title }).respond()
  })
}
