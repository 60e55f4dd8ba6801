// The routes by which an applicant keeps their papers.
import error
import json { Json }
import time
import server/http { Created, Reply, Request, Response, SignedIn }
import server/saved_state { Tx }
import server/verbs { Verbs }
import ./access { Viewer }
import ./application { Application }
import ./certificate { Certificate, Transcript, Translation, TranslationStatus }
import ./dates { Day }
import ./family { Generation }
import ./matching
import ./rulebook { Rulebook }
import ./state { database, State }
import ./steps { Step }

pub fn add_routes(edit router: http.Router<Text>) {
  router.read("GET /applications/:id/certificates", list)
  router.write("POST /applications/:id/certificates", transcribe)
  router.write("PATCH /applications/:id/certificates/:paper_id", correct)
  router.write("PUT /applications/:id/certificates/:paper_id/translation", translate)
  router.write("PUT /applications/:id/certificates/:paper_id/person", move)
  router.write("DELETE /applications/:id/certificates/:paper_id", remove)
}

pub data CertificateReply is Json {
  id: Text,
  generation: Generation,
  person: Text,
  version: Int,
  transcript: Transcript,
  translation_status: TranslationStatus,
  translation: Translation?,
  next: Step? = none,  // After a change, the first step that's left in the whole application.
}

pub data CertificatesReply is Json { certificates: List<CertificateReply> }

fn reply(application: Application, rules: Rulebook, paper: Certificate) -> CertificateReply {
  CertificateReply {
    id: paper.id,
    generation: paper.generation,
    person: application.details.line[paper.generation].full_name(),
    version: paper.version,
    transcript: paper.transcript,
    translation_status: paper.translation_status(rules.languages),
    translation: paper.translation,
  }
}

fn reply_to_change(
  application: Application,
  rules: Rulebook,
  paper: Certificate,
  tx: Tx,
) -> CertificateReply {
  left = steps.plan(application, rules, time.date(tx.now))
  CertificateReply { ..reply(application, rules, paper), next: left.first() }
}

fn list(caller: SignedIn<Text>, request: Request, id: Str) -> CertificatesReply {
  database.read(request, state => papers_for(state, access.viewer_for(caller), id))
}

pub fn papers_for(state: State, viewer: Viewer, id: Str) -> CertificatesReply {
  application = access.find_application(state, viewer, id)
  papers_reply(application, state.rulebook_of(application))
}

pub fn papers_reply(application: Application, rules: Rulebook) -> CertificatesReply {
  CertificatesReply {
    certificates: application.certificates.map(paper => reply(application, rules, paper)),
  }
}

// The applicant may say whose paper it is, and has to if the service can't tell.
data Whose is http.Query { generation: Generation? }

fn transcribe(
  caller: SignedIn<Text>,
  request: Request,
  id: Str,
  whose: Whose,
  transcript: Transcript,
) -> Response {
  // Unless the applicant says so, it never goes to someone whose birth records rule them out.
  claim before Application.add(filed_in, added) {
    added.generation == whose.generation
      or not matching.is_ruled_out(added.transcript.subject, filed_in, added.generation)
  }

  database.write(request, caller, (state, tx) => {
    viewer = access.writer_for(tx)
    var application = access.find_application(state, viewer, id)
    rules = state.rulebook_of(application)
    check_not_future(transcript.issued, tx)
    transcript.check_credible()
    generation = whose.generation
      else matching.whose(transcript.subject, application, rules.excuses())
      else fail error.conflict(
        "It isn't clear whose paper this is. Send it again with ?generation=N.",
        code: "whose_paper",
      )

    paper = Certificate(tx.new_id(), generation, transcript)

    // allow(slow-guard): it checks that the id is new, among at most 100 papers.
    application.add(paper)
    access.save_application(edit state, viewer, id, application)
    Created(reply_to_change(application, rules, paper, tx)).respond()
  })
}

fn correct(
  caller: SignedIn<Text>,
  request: Request,
  id: Str,
  paper_id: Str,
  patch: http.Patch<Transcript>,
) -> Response {
  database.write(request, caller, (state, tx) => {
    change_paper(edit state, tx, id, paper_id, paper => {
      transcript = patch.applied_to(paper.transcript)
      check_not_future(transcript.issued, tx)
      transcript.check_credible()
      paper.correct(transcript)
    })
  })
}

fn translate(
  caller: SignedIn<Text>,
  request: Request,
  id: Str,
  paper_id: Str,
  translation: Translation,
) -> Response {
  database.write(request, caller, (state, tx) => {
    change_paper(edit state, tx, id, paper_id, paper => {
      check_not_future(translation.date, tx)
      paper.translate(translation)
    })
  })
}

data Move is Json { generation: Generation }

fn move(caller: SignedIn<Text>, request: Request, id: Str, paper_id: Str, to: Move) -> Response {
  database.write(request, caller, (state, tx) => {
    change_paper(edit state, tx, id, paper_id, paper => paper.move_to(to.generation))
  })
}

fn remove(caller: SignedIn<Text>, request: Request, id: Str, paper_id: Str) -> Response {
  database.write(request, caller, (state, tx) => {
    viewer = access.writer_for(tx)
    var application = access.find_application(state, viewer, id)
    application.remove(paper_id)
    access.save_application(edit state, viewer, id, application)
    http.empty(204)
  })
}

fn change_paper(
  edit state: State,
  tx: Tx,
  id: Str,
  paper_id: Str,
  change: fn(edit Certificate) fails error.Error,
) -> Response {
  viewer = access.writer_for(tx)
  var application = access.find_application(state, viewer, id)
  paper = application.change(paper_id, change)
  access.save_application(edit state, viewer, id, application)
  http.json_of(200, reply_to_change(application, state.rulebook_of(application), paper, tx))
}

fn check_not_future(day: Day, tx: Tx) {
  error.check(
    day <= time.date(tx.now),
    "A paper can't be dated in the future.",
    code: "future_date",
  )
}
