// The routes by which an applicant keeps their papers.
import error
import json { Json }
import time
import server/http { Created, Reply, Request, Response, SignedIn }
import server/saved_state { Tx }
import server/verbs { Verbs }
import ./access
import ./application { Application }
import ./certificate { Certificate, Transcript }
import ./dates { Day }
import ./family { Generation }
import ./matching
import ./state { database }

pub fn add_routes(edit router: http.Router<Text>) {
  router.read("GET /applications/:id/certificates", list)
  router.write("POST /applications/:id/certificates", transcribe)
}

data CertificateReply is Json {
  id: Text,
  generation: Generation,
  person: Text,
  transcript: Transcript,
}

data CertificatesReply is Json { certificates: List<CertificateReply> }

fn reply(application: Application, paper: Certificate) -> CertificateReply {
  CertificateReply {
    id: paper.id,
    generation: paper.generation,
    person: application.details.line[paper.generation].full_name(),
    transcript: paper.transcript,
  }
}

fn list(caller: SignedIn<Text>, request: Request, id: Str) -> CertificatesReply {
  database.read(request, state => {
    application = access.find_application(state, access.viewer_for(caller), id)
    CertificatesReply {
      certificates: application.certificates.map(paper => reply(application, paper)),
    }
  })
}

// The applicant may say whose paper it is, and has to if the service can't tell.
data Whose is http.Query { generation: Generation? }

fn transcribe(
  caller: SignedIn<Text>,
  request: Request,
  id: Str,
  whose: Whose,
  transcript: Transcript,
) -> Response {
  database.write(request, caller, (state, tx) => {
    viewer = access.writer_for(tx)
    var application = access.find_application(state, viewer, id)
    check_not_future(transcript.issued, tx)
    generation = whose.generation
      else matching.whose(
        transcript.subject,
        application.details.line,
        state.rulebook_of(application).excuses(),
      )
      else fail error.conflict(
        "It isn't clear whose paper this is. Send it again with ?generation=N.",
        code: "whose_paper",
      )

    paper = Certificate(tx.new_id(), generation, transcript)
    application.add(paper)
    access.save_application(edit state, viewer, id, application)
    Created(reply(application, paper)).respond()
  })
}

fn check_not_future(day: Day, tx: Tx) {
  error.check(
    day <= time.date(tx.now),
    "A paper can't be dated in the future.",
    code: "future_date",
  )
}
