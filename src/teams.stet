// The routes for teams.
import json { Json }
import server/http { Created, Reply, Request, Response, SignedIn }
import server/private_rows { Private }
import server/verbs { Verbs }
import ./state { database, Name, Team }

pub fn add_routes(edit router: http.Router<Text>) { router.write("POST /teams", create) }

data Named is Json { name: Name }
data TeamView is Json { id: Text, name: Text }

fn create(caller: SignedIn<Text>, request: Request, new: Named) -> Response {
  database.write(request, caller, (state, tx) => {
    id = tx.new_id()
    state.teams.insert(id, Private(id, Team { name: new.name }))
    Created(TeamView { id, name: new.name }).respond()
  })
}
