// Proves that no GET of an application gives away anything of another, even that it exists.
// Nothing calls this code.
import error
import time
import server/private_rows { Private }
import ./access { Viewer }
import ./application { Application }
import ./application_routes { ApplicationReply }
import ./certificate_routes { CertificatesReply }
import ./guide_routes { DossierReply, StepsReply }
import ./state { State }

// Every GET route under /applications/:id. Add a case for each new one. The list of applications
// walks the table, which such a proof can't follow, so main.tests covers that.
pub type Get = details | papers | dossier | steps

type Outcome =
  | details(ApplicationReply)
  | papers(CertificatesReply)
  | dossier(DossierReply)
  | steps(StepsReply)
  | refused(error.Error)

fn outcome_of(state: State, viewer: Viewer, get: Get, id: Str, today: time.Date) -> Outcome {
  {
    match get {
      :details => Outcome.details(application_routes.details_for(state, viewer, id))
      :papers => :papers(certificate_routes.papers_for(state, viewer, id))
      :dossier => :dossier(guide_routes.dossier_for(state, viewer, id, today))
      :steps => :steps(guide_routes.steps_for(state, viewer, id, today))
    }
  } catch refusal {
    :refused(refusal)
  }
}

// Adding, changing or deleting any other application, whether another member's or a sibling's,
// makes no difference to a reply or a refusal.
pub fn others_change_no_reply(
  edit state: State,
  viewer: Viewer,
  get: Get,
  id: Str,
  today: time.Date,
  other_key: (Text, Text),
  other: Private<Application>?,
) -> ProofOnly<Bool> fails nothing {
  claim result

  if other_key == viewer.key(id) { return proof_only(true) }
  before = outcome_of(state, viewer, get, id, today)
  if other is some(row) {
    state.applications.put(other_key, row)
  } else {
    state.applications.remove(other_key)
  }

  after = outcome_of(state, viewer, get, id, today)
  proof_only(identical(before, after))
}
