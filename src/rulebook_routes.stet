// The routes by which advisers keep their rulebooks.
import error
import json { Json }
import server/http { Created, Reply, Request, Response, SignedIn }
import server/saved_state { Tx }
import server/verbs { Verbs }
import ./rulebook { Rulebook }
import ./state { database, Published, State }

pub fn add_routes(edit router: http.Router<Text>) {
  router.read("GET /rulebooks", list)
  router.read("GET /rulebooks/:id", show)
  router.write("DELETE /rulebooks/:id", delete)

  router.with(http.Options { max_body: 256 << 10 }, group => {
    group.write("POST /rulebooks", create)
    group.write("PATCH /rulebooks/:id", amend)
  })
}

data Summary is Json { id: Text, title: Text }
data Summaries is Json { rulebooks: List<Summary> }

// `adviser` is their name, and is left out if they've closed their account.
data RulebookReply is Json { id: Text, adviser: Text?, rules: Rulebook }

fn list(caller: SignedIn<Text>, request: Request) -> Summaries {
  database.read(request, state => {
    rows = state.rulebooks.all_with_key(it => it.adviser, caller.id).to_list()
    Summaries { rulebooks: rows.map(((id, row)) => Summary { id, title: row.rulebook.title }) }
  })
}

fn show(_: SignedIn<Text>, request: Request, id: Str) -> RulebookReply {
  row = database.read(request, state => error.found(state.rulebooks.get(id)))
  RulebookReply { id, adviser: database.members().get(row.adviser)?.name, rules: row.rulebook }
}

fn create(caller: SignedIn<Text>, request: Request, rulebook: Rulebook) -> Response {
  database.write(request, caller, (state, tx) => {
    id = tx.new_id()
    state.rulebooks.insert(id, Published { adviser: tx.user_id, rulebook })
    Created(Summary { id, title: rulebook.title }).respond()
  })
}

fn amend(
  caller: SignedIn<Text>,
  request: Request,
  id: Str,
  patch: http.Patch<Rulebook>,
) -> Response {
  database.write(request, caller, (state, tx) => {
    rulebook = patch.applied_to(own_rulebook(state, tx, id))
    state.rulebooks.put(id, Published { adviser: tx.user_id, rulebook })
    http.json_of(200, Summary { id, title: rulebook.title })
  })
}

fn delete(caller: SignedIn<Text>, request: Request, id: Str) -> Response {
  database.write(request, caller, (state, tx) => {
    _ = own_rulebook(state, tx, id)
    if state.is_rulebook_in_use(id) {
      fail error.conflict("An application follows this rulebook.", code: "rulebook_in_use")
    }

    state.rulebooks.remove(id)
    http.empty(204)
  })
}

fn own_rulebook(state: State, tx: Tx, id: Str) -> Rulebook {
  row = error.found(state.rulebooks.get(id))
  if row.adviser != tx.user_id {
    fail error.forbidden("Only its adviser may change a rulebook.", code: "not_its_adviser")
  }

  row.rulebook
}
