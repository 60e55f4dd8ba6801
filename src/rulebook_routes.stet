// The routes by which advisers keep their rulebooks.
import json { Json }
import server/http { Created, Reply, Request, Response, SignedIn }
import server/verbs { Verbs }
import ./rulebook { Rulebook }
import ./state { database, Published }

pub fn add_routes(edit router: http.Router<Text>) { router.write("POST /rulebooks", create) }

data Summary is Json { id: Text, title: Text }

fn create(caller: SignedIn<Text>, request: Request, rulebook: Rulebook) -> Response {
  database.write(request, caller, (state, tx) => {
    id = tx.new_id()
    state.rulebooks.insert(id, Published { adviser: tx.user_id, rulebook })
    Created(Summary { id, title: rulebook.title }).respond()
  })
}
