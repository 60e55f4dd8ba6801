// The rulebook and the family that the tests share.
import json
import time
import ./application { Application, Details }
import ./bodies { Form, Kin, named, Paper }
import ./certificate { Certificate, Transcript, Translation }
import ./dates { Day }
import ./family { Applicant, Generation }
import ./readings { Field, Role, Topic, Who }
import ./rulebook { Rulebook }
import ./ruling { Ruling, Values }

pub const rulebook_json = """
  \{
    "title": "Italian descent",
    "languages": ["it"],
    "given_names": [["Giuseppe", "José"], ["Maria", "María"]],
    "surnames": [["Bianchi", "Blanco"]],
    "date_tolerance_days": 3,
    "appointment_wait_days": 100,
    "papers": [
      \{"kind": "birth", "of": ["emigrant"], "wait_days": 120, "correction_days": 200},
      \{"kind": "birth", "of": ["applicant", "between"], "valid_days": 365, "wait_days": 20,
        "correction_days": 90, "translation_days": 10},
      \{"kind": "marriage", "of": ["applicant", "between", "emigrant"], "required": "if_married",
        "wait_days": 30, "correction_days": 90, "translation_days": 10},
      \{"kind": "death", "of": ["between", "emigrant"], "required": "if_dead", "wait_days": 15,
        "correction_days": 60, "translation_days": 10},
      \{"kind": "no_naturalization", "of": ["emigrant"], "valid_days": 180, "wait_days": 60,
        "correction_days": 60, "translation_days": 10},
      \{"kind": "baptism", "of": ["emigrant"], "required": "optional", "wait_days": 45,
        "correction_days": 45}
    ]
  }
  """

pub fn italian_rules() -> Rulebook { json.decode<Rulebook>(rulebook_json) }

pub const sample_line: List<Kin> = [
  Kin { relation: "applicant", given: "Ana", born: "1975-06-01" },
  Kin { given: "Carlos" },
  Kin { given: "Giuseppe", born: "1910", married: true, emigrant: true },
]

// Ana Rossi's application, before she has any papers.
pub fn new_application(rulebook: Str = "italy") -> Application {
  Application { details: json.decode<Details>(Form { rulebook, line: sample_line }.json()) }
}

// The five papers that her application needs. Giuseppe is José in Argentina.
pub const ana_birth = Paper {
  kind: "birth",
  language: "es",
  issued: "2027-02-01",
  subject: named("Ana", "Rossi", born: "1975-06-01"),
  father: named("Carlos", "Rossi"),
}

pub const carlos_birth = Paper {
  kind: "birth",
  language: "es",
  issued: "2027-02-01",
  subject: named("Carlos", "Rossi", born: "1945-09-20"),
  father: named("José", "Rossi"),
  mother: named("María", "Blanco"),
}

pub const giuseppe_birth = Paper {
  kind: "birth",
  language: "it",
  issued: "2026-01-15",
  subject: named("Giuseppe", "Rossi", born: "1910-03-04"),
  father: named("Luigi"),
}

pub const giuseppe_marriage = Paper {
  kind: "marriage",
  language: "es",
  issued: "2026-11-01",
  subject: named("José", "Rossi", born: "1910"),
  spouse: named("Maria", "Bianchi"),
  married: "1940-05-11",
}

pub const giuseppe_no_naturalization = Paper {
  kind: "no_naturalization",
  language: "es",
  issued: "2027-02-01",
  subject: named("Giuseppe", "Rossi", born: "1910-03-04"),
}

pub fn date(text: Str) -> Day { time.Date.parse(text) else panic("that's no date") }

// Adds a paper under this id.
pub fn file(edit application: Application, id: Str, generation: Generation, paper: Paper) {
  application.add(Certificate(id, generation, json.decode<Transcript>(paper.json())))
}

// Corrects a paper, by replacing a piece of its JSON. The test fails if that changes nothing.
pub fn rewrite(edit application: Application, id: Str, from: Str, to: Str) {
  _ = application.change(id, paper => {
    corrected = json.try_decode<Transcript>(json.encode(paper.transcript).replace(from, to))
    expect corrected != paper.transcript
    paper.correct(corrected else panic("that's no transcript"))
  })
}

pub fn translate(edit application: Application, id: Str) {
  _ = application.change(id, paper => {
    paper.translate(Translation {
      version: paper.version,
      language: "it",
      translator: "T. Ferro",
      date: paper.transcript.issued,
    })
  })
}

pub fn topic(generation: Generation, role: Role, field: Field) -> Topic {
  Topic { who: Who { generation, role }, field }
}

// Gives the row a ruling, whether or not it has these values.
pub fn rule_on(edit application: Application, row: Topic, values: Values) {
  application.rulings[row] = Ruling {
    id: "{row}",
    date: date("2027-03-01"),
    values,
    reason: "It's usual.",
  }
}

// Ana's application, with every paper in hand and translated.
pub fn full_application() -> Application {
  var application = new_application()
  file(edit application, "ana", 0, ana_birth)
  file(edit application, "carlos", 1, carlos_birth)
  file(edit application, "marriage", 2, giuseppe_marriage)
  file(edit application, "giuseppe", 2, giuseppe_birth)
  file(edit application, "electoral", 2, giuseppe_no_naturalization)
  for id in ["ana", "carlos", "marriage", "electoral"] { translate(edit application, id) }
  application
}

// The full application, with one paper corrected as by `rewrite`.
pub fn rewritten(id: Str, from: Str, to: Str) -> Application {
  var application = full_application()
  rewrite(edit application, id, from, to)
  application
}

pub const luis = Kin { relation: "applicant", given: "Luis", born: "1968-09-12" }

// Starts her brother's application, whose papers are "luis 1", "luis 2" and so on.
pub fn for_luis(application: Application) -> Application {
  var carried = 0
  application.for_sibling(json.decode<Applicant>(luis.json()), () => {
    carried += 1
    "luis {carried}"
  })
}
