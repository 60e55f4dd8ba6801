// The routes by which an adviser follows the applications that are shared with them.
import json { Json }
import time
import server/http { Request, SignedIn }
import server/verbs { Verbs }
import ./access
import ./application_routes { ApplicationReply, Summary }
import ./certificate_routes { CertificatesReply }
import ./guide_routes { DossierReply, StepsReply }
import ./state { database }

pub fn add_routes(edit router: http.Router<Text>) {
  router.read("GET /rulebooks/:id/cases", list)
  router.read("GET /rulebooks/:id/cases/:application", show)
  router.read("GET /rulebooks/:id/cases/:application/certificates", show_papers)
  router.read("GET /rulebooks/:id/cases/:application/dossier", show_dossier)
  router.read("GET /rulebooks/:id/cases/:application/steps", show_steps)
}

data Cases is Json { cases: List<Summary> }

fn list(caller: SignedIn<Text>, request: Request, id: Str) -> Cases {
  database.read(request, state => {
    var cases = access.map_cases(state, access.viewer_for(caller), id, application_routes.summary)
    cases.sort_by(
      case => (case.appointment is none, case.appointment?.day_number() else 0, case.id[..])
    )
    Cases { cases }
  })
}

fn show(caller: SignedIn<Text>, request: Request, id: Str, application: Str) -> ApplicationReply {
  database.read(request, state => {
    case = access.find_case(state, access.viewer_for(caller), id, application)
    application_routes.reply(application, case.details)
  })
}

fn show_papers(
  caller: SignedIn<Text>,
  request: Request,
  id: Str,
  application: Str,
) -> CertificatesReply {
  database.read(request, state => {
    case = access.find_case(state, access.viewer_for(caller), id, application)
    certificate_routes.papers_reply(case, state.rulebook_of(case))
  })
}

fn show_dossier(
  caller: SignedIn<Text>,
  request: Request,
  id: Str,
  application: Str,
) -> DossierReply {
  today = time.date(Clock.now())
  database.read(request, state => {
    case = access.find_case(state, access.viewer_for(caller), id, application)
    guide_routes.dossier_reply(case, state.rulebook_of(case), today)
  })
}

fn show_steps(caller: SignedIn<Text>, request: Request, id: Str, application: Str) -> StepsReply {
  today = time.date(Clock.now())
  database.read(request, state => {
    case = access.find_case(state, access.viewer_for(caller), id, application)
    guide_routes.steps_reply(case, state.rulebook_of(case), today)
  })
}
