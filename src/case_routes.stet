// The routes by which an adviser follows the applications that are shared with them, and rules on
// their differences.
import error
import json { Json }
import time
import server/http { Created, Reply, Request, Response, SignedIn }
import server/verbs { Verbs }
import ./access
import ./application_routes { ApplicationReply, Summary }
import ./certificate_routes { CertificatesReply }
import ./differences
import ./family { Generation }
import ./guide_routes { DossierReply, StepsReply }
import ./readings { Field, Role, Topic, Who }
import ./ruling { Reason, Ruling, Values }
import ./state { database }

pub fn add_routes(edit router: http.Router<Text>) {
  router.read("GET /rulebooks/:id/cases", list)
  router.read("GET /rulebooks/:id/cases/:application", show)
  router.read("GET /rulebooks/:id/cases/:application/certificates", show_papers)
  router.read("GET /rulebooks/:id/cases/:application/dossier", show_dossier)
  router.read("GET /rulebooks/:id/cases/:application/steps", show_steps)
  router.write("POST /rulebooks/:id/cases/:application/rulings", make_ruling)
  router.write("DELETE /rulebooks/:id/cases/:application/rulings/:ruling_id", withdraw)
}

data Cases is Json { cases: List<Summary> }

fn list(caller: SignedIn<Text>, request: Request, id: Str) -> Cases {
  database.read(request, state => {
    var cases = access.map_cases(state, access.viewer_for(caller), id, application_routes.summary)
    cases.sort_by(
      case => (case.appointment is none, case.appointment?.day_number() else 0, case.id[..])
    )
    Cases { cases }
  })
}

fn show(caller: SignedIn<Text>, request: Request, id: Str, application: Str) -> ApplicationReply {
  database.read(request, state => {
    case = access.find_case(state, access.viewer_for(caller), id, application)
    application_routes.reply(application, case.details)
  })
}

fn show_papers(
  caller: SignedIn<Text>,
  request: Request,
  id: Str,
  application: Str,
) -> CertificatesReply {
  database.read(request, state => {
    case = access.find_case(state, access.viewer_for(caller), id, application)
    certificate_routes.papers_reply(case, state.rulebook_of(case))
  })
}

fn show_dossier(
  caller: SignedIn<Text>,
  request: Request,
  id: Str,
  application: Str,
) -> DossierReply {
  today = time.date(Clock.now())
  database.read(request, state => {
    case = access.find_case(state, access.viewer_for(caller), id, application)
    guide_routes.dossier_reply(case, state.rulebook_of(case), today)
  })
}

fn show_steps(caller: SignedIn<Text>, request: Request, id: Str, application: Str) -> StepsReply {
  today = time.date(Clock.now())
  database.read(request, state => {
    case = access.find_case(state, access.viewer_for(caller), id, application)
    guide_routes.steps_reply(case, state.rulebook_of(case), today)
  })
}

data NewRuling is Json {
  generation: Generation,
  role: Role,
  field: Field,
  values: Values,
  reason: Reason,
}

// The body is read last, so that 403 and 404 come before 400.
fn make_ruling(
  caller: SignedIn<Text>,
  request: Request,
  id: Str,
  application: Str,
  body: http.Later<NewRuling>,
) -> Response {
  database.write(request, caller, (state, tx) => {
    viewer = access.writer_for(tx)
    case = access.find_case(state, viewer, id, application)
    NewRuling { generation, role, field, values, reason } = body.read()
    topic = Topic { who: Who { generation, role }, field }
    rows = differences.find(readings.all_readings(case), state.rulebook_of(case).excuses())
    ruling.check_values(topic, values, rows)

    made = Ruling { id: tx.new_id(), date: time.date(tx.now), values, reason }
    access.change_rulings(edit state, viewer, id, application, rulings => rulings[topic] = made)
    Created(guide_routes.ruling_reply(topic, made)).respond()
  })
}

fn withdraw(
  caller: SignedIn<Text>,
  request: Request,
  id: Str,
  application: Str,
  ruling_id: Str,
) -> Response {
  database.write(request, caller, (state, tx) => {
    access.change_rulings(edit state, access.writer_for(tx), id, application, rulings => {
      topic = error.found(rulings.keys().first_where(row => rulings[row].id == ruling_id))
      rulings.swap_remove(topic)
    })

    http.empty(204)
  })
}
