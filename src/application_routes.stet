// The routes by which an applicant keeps their family line and their appointment.
import error
import json { Json }
import server/http { Created, Reply, Request, Response, SignedIn }
import server/saved_state { Tx }
import server/verbs { Verbs }
import ./access { Viewer }
import ./application { Application, are_ancestors_papers, Details }
import ./dates { Day }
import ./family { Applicant, Person }
import ./state { database, State }

pub fn add_routes(edit router: http.Router<Text>) {
  router.read("GET /applications", list)
  router.write("POST /applications", create)
  router.read("GET /applications/:id", show)
  router.write("PATCH /applications/:id", amend)
  router.write("DELETE /applications/:id", delete)
  router.write("POST /applications/:id/sibling", create_sibling)
}

pub data Summary is Json { id: Text, applicant: Text, appointment: Day? }
data Summaries is Json { applications: List<Summary> }

pub data ApplicationReply is Json {
  id: Text,
  rulebook: Text,
  appointment: Day?,
  line: List<Person>,
  shared: Bool,
}

pub fn reply(id: Str, details: Details) -> ApplicationReply {
  Details { rulebook, appointment, line, shared } = details
  ApplicationReply { id, rulebook, appointment, line, shared }
}

pub fn summary(id: Str, application: Application) -> Summary {
  details = application.details
  Summary { id, applicant: details.line[0].full_name(), appointment: details.appointment }
}

fn list(caller: SignedIn<Text>, request: Request) -> Summaries {
  database.read(request, state => {
    viewer = access.viewer_for(caller)
    rows = state.applications.all().under(viewer.applicant()).to_list()
    applications = rows.filter_map((((_, id), stored)) => {
      summary(id, try access.read_application(viewer, stored))
    })

    Summaries { applications }
  })
}

fn create(caller: SignedIn<Text>, request: Request, details: Details) -> Response {
  database.write(request, caller, (state, tx) => {
    check_rulebook(state, details)
    id = tx.new_id()
    access.save_application(edit state, access.writer_for(tx), id, Application { details })
    Created(reply(id, details)).respond()
  })
}

// The body is read late, so that someone else's application gets 404 whatever is sent.
fn create_sibling(
  caller: SignedIn<Text>,
  request: Request,
  id: Str,
  sibling: http.Later<Applicant>,
) -> Response {
  database.write(request, caller, (state, tx) => {
    Created(start_sibling(edit state, edit tx, id, sibling)).respond()
  })
}

fn start_sibling(
  edit state: State,
  edit tx: Tx,
  id: Str,
  sibling: http.Later<Applicant>,
) -> ApplicationReply {
  spec me = access.writer_for(old tx)
  claim if succeeds {
    are_ancestors_papers(
      access.papers_in(me, state.applications.row(me.key(result.id))),
      access.papers_in(me, (old state).applications.row(me.key(id))),
    )
  }

  // Every application that there was is as it was.
  claim every key: (Text, Text) {
    was = (old state).applications.row(key)
    if was is not none { identical(state.applications.row(key), was) }
  }

  viewer = access.writer_for(tx)
  source = access.find_application(state, viewer, id)
  started = source.for_sibling(sibling.read(), () => {
    invariant tx.user_id == (old tx).user_id

    tx.new_id()
  })

  new_id = tx.new_id()
  if state.applications.has(viewer.key(new_id)) { panic("a new id is unused") }
  access.save_application(edit state, viewer, new_id, started)
  reply(new_id, started.details)
}

fn show(caller: SignedIn<Text>, request: Request, id: Str) -> ApplicationReply {
  database.read(request, state => details_for(state, access.viewer_for(caller), id))
}

pub fn details_for(state: State, viewer: Viewer, id: Str) -> ApplicationReply {
  reply(id, access.find_application(state, viewer, id).details)
}

fn amend(
  caller: SignedIn<Text>,
  request: Request,
  id: Str,
  patch: http.Patch<Details>,
) -> Response {
  database.write(request, caller, (state, tx) => {
    viewer = access.writer_for(tx)
    var application = access.find_application(state, viewer, id)
    details = patch.applied_to(application.details)
    check_rulebook(state, details)
    application.set_details(details)
    access.save_application(edit state, viewer, id, application)
    http.json_of(200, reply(id, application.details))
  })
}

fn delete(caller: SignedIn<Text>, request: Request, id: Str) -> Response {
  database.write(request, caller, (state, tx) => {
    viewer = access.writer_for(tx)
    _ = access.find_application(state, viewer, id)
    state.applications.remove(viewer.key(id))
    http.empty(204)
  })
}

fn check_rulebook(state: State, details: Details) {
  error.check(
    state.rulebooks.has(details.rulebook),
    "There's no such rulebook.",
    code: "no_such_rulebook",
  )
}
