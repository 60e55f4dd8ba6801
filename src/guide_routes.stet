// The routes that show where an application stands.
import json { Json }
import time
import server/http { Request, SignedIn }
import server/verbs { Verbs }
import ./access
import ./application { Application }
import ./certificate { TranslationStatus }
import ./dates
import ./differences { Difference }
import ./dossier { Dossier, Entry, Status }
import ./family { Generation }
import ./links { Link }
import ./readings { Field, Role }
import ./rulebook { Place, Rulebook }
import ./state { database }
import ./steps { Step }
import ./wording

pub fn add_routes(edit router: http.Router<Text>) {
  router.read("GET /applications/:id/dossier", show_dossier)
  router.read("GET /applications/:id/steps", show_steps)
}

data StepsReply is Json { steps: List<Step> }

fn show_steps(caller: SignedIn<Text>, request: Request, id: Str) -> StepsReply {
  today = time.date(Clock.now())
  database.read(request, state => {
    application = access.find_application(state, access.viewer_for(caller), id)
    StepsReply { steps: steps.plan(application, state.rulebook_of(application), today) }
  })
}

data DossierReply is Json {
  ready: Bool,
  rulebook: Text,
  appointment: time.Date?,
  generations: List<GenerationReply>,
  discrepancies: List<DifferenceReply>,
  excused: List<DifferenceReply>,
}

data GenerationReply {
  generation: Generation,
  person: Text,
  place: Place,
  link: Link,
  papers: List<PaperReply>,
  missing: List<Text>,
}

data PaperReply {
  id: Text,
  kind: Text,
  reference: Text?,
  issued: time.Date,
  valid_until: time.Date?,
  translation_status: TranslationStatus,
  status: Status,
}

data DifferenceReply {
  generation: Generation,
  role: Role,
  person: Text,
  field: Field,
  readings: List<ReadingReply>,
}

data ReadingReply { value: Text, source: Text, certificate: Text? }

fn show_dossier(caller: SignedIn<Text>, request: Request, id: Str) -> DossierReply {
  today = time.date(Clock.now())
  database.read(request, state => {
    application = access.find_application(state, access.viewer_for(caller), id)
    rules = state.rulebook_of(application)
    dossier_reply(dossier.assemble(application, rules, today), application, rules)
  })
}

fn dossier_reply(assembled: Dossier, application: Application, rules: Rulebook) -> DossierReply {
  claim result.ready == assembled.is_ready
  claim result.discrepancies.size == assembled.differences.count(row => not row.is_excused)

  DossierReply {
    ready: assembled.is_ready,
    rulebook: rules.title,
    appointment: assembled.appointment,
    generations: assembled.sections.map(section => GenerationReply {
      generation: section.generation,
      person: section.person.full_name(),
      place: section.person.place(),
      link: section.link,
      papers: section.entries.map(entry => paper_reply(entry, rules)),
      missing: section.missing.map(rule => rule.kind),
    }),
    discrepancies: assembled.differences
      .filter(row => not row.is_excused)
      .map(row => difference_reply(row, application)),
    excused: assembled.differences
      .filter(row => row.is_excused)
      .map(row => difference_reply(row, application)),
  }
}

fn paper_reply(entry: Entry, rules: Rulebook) -> PaperReply {
  says = entry.paper.transcript
  PaperReply {
    id: entry.paper.id,
    kind: says.kind,
    reference: says.reference,
    issued: says.issued,
    valid_until: entry.rule?.valid_days.map(days => dates.add_days(says.issued, days - 1)),
    translation_status: entry.paper.translation_status(rules.languages),
    status: entry.status,
  }
}

fn difference_reply(row: Difference, application: Application) -> DifferenceReply {
  DifferenceReply {
    generation: row.topic.who.generation,
    role: row.topic.who.role,
    person: wording.who(application, row.topic.who),
    field: row.topic.field,
    readings: row.readings.map(reading => ReadingReply {
      value: reading.written,
      source: wording.source(application, reading),
      certificate: reading.paper,
    }),
  }
}
