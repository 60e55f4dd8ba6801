// The routes that show where an application stands.
import json { Json }
import time
import server/http { Request, SignedIn }
import server/verbs { Verbs }
import ./access { Viewer }
import ./application { Application }
import ./certificate { TranslationStatus }
import ./dates
import ./differences { clash, Difference }
import ./dossier { Dossier, Entry, Section, Status }
import ./family { Generation }
import ./links { Link }
import ./lives { Impossibility }
import ./readings { Field, Reading, Role, Topic }
import ./rulebook { Place, Rulebook }
import ./ruling { Ruling, Rulings }
import ./state { database, State }
import ./steps { Step }
import ./wording

pub fn add_routes(edit router: http.Router<Text>) {
  router.read("GET /applications/:id/dossier", show_dossier)
  router.read("GET /applications/:id/steps", show_steps)
}

pub data StepsReply is Json { steps: List<Step> }

fn show_steps(caller: SignedIn<Text>, request: Request, id: Str) -> StepsReply {
  today = time.date(Clock.now())
  database.read(request, state => steps_for(state, access.viewer_for(caller), id, today))
}

pub fn steps_for(state: State, viewer: Viewer, id: Str, today: time.Date) -> StepsReply {
  application = access.find_application(state, viewer, id)
  steps_reply(application, state.rulebook_of(application), today)
}

pub fn steps_reply(application: Application, rules: Rulebook, today: time.Date) -> StepsReply {
  StepsReply { steps: steps.plan(application, rules, today) }
}

pub data DossierReply is Json {
  ready: Bool,
  rulebook: Text,
  appointment: time.Date?,
  generations: List<GenerationReply>,
  discrepancies: List<DifferenceReply>,
  excused: List<DifferenceReply>,
  impossible: List<ImpossibilityReply>,
  rulings: List<RulingReply>,
}

pub data GenerationReply {
  generation: Generation,
  person: Text,
  place: Place,
  link: Link,
  papers: List<PaperReply>,
  missing: List<Text>,
}

pub data PaperReply {
  id: Text,
  kind: Text,
  reference: Text?,
  issued: time.Date,
  valid_until: time.Date?,
  translation_status: TranslationStatus,
  status: Status,
}

pub data DifferenceReply {
  generation: Generation,
  role: Role,
  person: Text,
  field: Field,
  readings: List<ReadingReply>,
  reason: Text?,  // The ruling's, if it took that to excuse the row.
}

pub data RulingReply is Json {
  id: Text,
  generation: Generation,
  role: Role,
  field: Field,
  values: List<Text>,
  reason: Text,
  date: time.Date,
}

pub data ImpossibilityReply {
  generation: Generation,
  person: Text,
  text: Text,
  readings: List<ReadingReply>,
}

pub data ReadingReply { value: Text, source: Text, certificate: Text? }

fn show_dossier(caller: SignedIn<Text>, request: Request, id: Str) -> DossierReply {
  today = time.date(Clock.now())
  database.read(request, state => dossier_for(state, access.viewer_for(caller), id, today))
}

pub fn dossier_for(state: State, viewer: Viewer, id: Str, today: time.Date) -> DossierReply {
  application = access.find_application(state, viewer, id)
  dossier_reply(application, state.rulebook_of(application), today)
}

pub fn dossier_reply(application: Application, rules: Rulebook, today: time.Date) -> DossierReply {
  claim result.ready == dossier.assemble(application, rules, today).is_ready
  claim result.discrepancies.size
    == dossier.assemble(application, rules, today).differences.count(row => not row.is_excused)

  // The papers are shown as they were assembled.
  spec sections = dossier.assemble(application, rules, today).sections
  claim result.generations.size == sections.size
  claim every at, shown in result.generations { reports(shown, sections[at]) }

  // Both sides of every clash are shown, in one row.
  claim every a in readings.all_readings(application) {
    every b in readings.all_readings(application) {
      if clash(a, b, rules.excuses()) {
        any row in result.discrepancies { shows(row, a) and shows(row, b) }
      }
    }
  }

  // Whatever the rulings say, a difference that the rulebook doesn't excuse holds the dossier back,
  // unless the ruling on its own row has both values.
  claim if result.ready {
    every a in readings.all_readings(application) {
      every b in readings.all_readings(application) {
        a.topic != b.topic
          or readings.are_alike(a.value, b.value)
          or readings.is_excused(a.value, b.value, rules.excuses())
          or (ruling.is_ruled_on(a, application.rulings)
            and ruling.is_ruled_on(b, application.rulings))
      }
    }
  }

  // No row blames a paper, or the line, for what it doesn't say.
  claim every row in result.discrepancies { is_fair(row, application) }
  claim every row in result.excused { is_fair(row, application) }

  // Each impossible life is shown, with its dates and their papers.
  spec impossible = dossier.assemble(application, rules, today).impossible
  claim result.impossible.size == impossible.size
  claim every at, shown in result.impossible { quotes(shown, impossible[at]) }

  assembled = dossier.assemble(application, rules, today)
  DossierReply {
    ready: assembled.is_ready,
    rulebook: rules.title,
    appointment: assembled.appointment,
    generations: assembled.sections.map(section => generation_reply(section, rules)),
    discrepancies: table_of(assembled.differences, application, is_excused: false),
    excused: table_of(assembled.differences, application, is_excused: true),
    impossible: assembled.impossible.map(row => impossibility_reply(row, application)),
    rulings: rulings_reply(application.rulings),
  }
}

fn rulings_reply(rulings: Rulings) -> List<RulingReply> {
  rulings.keys().sorted_by(topic => topic.rank()).map(topic => ruling_reply(topic, rulings[topic]))
}

pub fn ruling_reply(topic: Topic, made: Ruling) -> RulingReply {
  Topic { who, field } = topic
  Ruling { id, date, values, reason } = made
  RulingReply { id, generation: who.generation, role: who.role, field, values, reason, date }
}

spec fn is_shown_as(reading: Reading, row: DifferenceReply, cell: ReadingReply) -> Bool {
  row.generation == reading.topic.who.generation
    and row.role == reading.topic.who.role
    and row.field == reading.topic.field
    and cell.value == reading.written
    and cell.certificate == reading.paper
}

spec fn shows(row: DifferenceReply, reading: Reading) -> Bool {
  opaque
  any cell in row.readings { is_shown_as(reading, row, cell) }
}

spec fn is_fair(row: DifferenceReply, application: Application) -> Bool {
  opaque
  every cell in row.readings {
    any reading: Reading {
      is_shown_as(reading, row, cell) and readings.is_faithful(reading, application)
    }
  }
}

spec fn quotes(shown: ImpossibilityReply, row: Impossibility) -> Bool {
  opaque
  shown.generation == row.generation
    and shown.readings.size == row.readings.size
    and every at, cell in shown.readings {
      cell.value == row.readings[at].written and cell.certificate == row.readings[at].paper
    }
}

spec fn reports(shown: GenerationReply, section: Section) -> Bool {
  opaque
  shown.generation == section.generation
    and shown.link == section.link
    and shown.missing == section.missing.map(rule => rule.kind)
    and shown.papers.size == section.entries.size
    and every at, paper in shown.papers {
      paper.id == section.entries[at].paper.id and paper.status == section.entries[at].status
    }
}

fn generation_reply(section: Section, rules: Rulebook) -> GenerationReply {
  claim reports(result, section)

  GenerationReply {
    generation: section.generation,
    person: section.person.full_name(),
    place: section.person.place(),
    link: section.link,
    papers: section.entries.map(entry => paper_reply(entry, rules)),
    missing: section.missing.map(rule => rule.kind),
  }
}

fn paper_reply(entry: Entry, rules: Rulebook) -> PaperReply {
  says = entry.paper.transcript
  PaperReply {
    id: entry.paper.id,
    kind: says.kind,
    reference: says.reference,
    issued: says.issued,
    valid_until: entry.rule?.valid_days.map(days => dates.add_days(says.issued, days - 1)),
    translation_status: entry.paper.translation_status(rules.languages),
    status: entry.status,
  }
}

fn table_of(
  rows: [Difference],
  application: Application,
  is_excused: Bool,
) -> List<DifferenceReply> {
  proved require every row in rows { differences.is_faithful(row, application) }
  claim result.size == rows.count(row => row.is_excused == is_excused)
  claim every shown in result { is_fair(shown, application) }
  claim every row in rows {
    if row.is_excused == is_excused {
      any shown in result {
        every reading in row.readings { shows(shown, reading) }
      }
    }
  }

  rows.filter(row => row.is_excused == is_excused).map(row => difference_reply(row, application))
}

fn difference_reply(row: Difference, application: Application) -> DifferenceReply {
  proved require differences.is_faithful(row, application)
  claim is_fair(result, application) and every reading in row.readings { shows(result, reading) }
  claim result.readings.size == row.readings.size
  claim every at, cell in result.readings {
    cell.source == wording.source(application, row.readings[at])
  }

  DifferenceReply {
    generation: row.topic.who.generation,
    role: row.topic.who.role,
    person: wording.who(application, row.topic.who),
    field: row.topic.field,
    readings: row.readings.map(reading => reading_reply(reading, application)),
    reason: if row.takes_ruling { application.rulings[row.topic].reason } else { none },
  }
}

fn impossibility_reply(row: Impossibility, application: Application) -> ImpossibilityReply {
  claim quotes(result, row)

  ImpossibilityReply {
    generation: row.generation,
    person: wording.name_at(application, row.generation),
    text: wording.impossibility(application, row),
    readings: row.readings.map(reading => reading_reply(reading, application)),
  }
}

fn reading_reply(reading: Reading, application: Application) -> ReadingReply {
  ReadingReply {
    value: reading.written,
    source: wording.source(application, reading),
    certificate: reading.paper,
  }
}
