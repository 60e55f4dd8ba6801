// The rulebook and the family that the tests share.
import json
import ./application { Application, Details }
import ./rulebook { Rulebook }

pub const rulebook_json = """
  \{
    "title": "Italian descent",
    "languages": ["it"],
    "given_names": [["Giuseppe", "José"], ["Maria", "María"]],
    "surnames": [["Bianchi", "Blanco"]],
    "date_tolerance_days": 3,
    "appointment_wait_days": 100,
    "papers": [
      \{"kind": "birth", "of": ["emigrant"], "wait_days": 120, "correction_days": 200},
      \{"kind": "birth", "of": ["applicant", "between"], "valid_days": 365, "wait_days": 20,
        "correction_days": 90, "translation_days": 10},
      \{"kind": "marriage", "of": ["applicant", "between", "emigrant"], "required": "if_married",
        "wait_days": 30, "correction_days": 90, "translation_days": 10},
      \{"kind": "death", "of": ["between", "emigrant"], "required": "if_dead", "wait_days": 15,
        "correction_days": 60, "translation_days": 10},
      \{"kind": "no_naturalization", "of": ["emigrant"], "valid_days": 180, "wait_days": 60,
        "correction_days": 60, "translation_days": 10},
      \{"kind": "baptism", "of": ["emigrant"], "required": "optional", "wait_days": 45,
        "correction_days": 45}
    ]
  }
  """

pub fn italian_rules() -> Rulebook { json.decode<Rulebook>(rulebook_json) }

pub const line_json = """
  [
    \{"relation": "applicant", "given": "Ana", "surname": "Rossi", "born": "1975-06-01",
      "married": false, "dead": false},
    \{"relation": "father", "given": "Carlos", "surname": "Rossi", "married": false, "dead": false},
    \{"relation": "father", "given": "Giuseppe", "surname": "Rossi", "born": "1910",
      "married": true, "dead": false, "emigrant": true}
  ]
  """

pub fn details_json(rulebook: Str) -> Text {
  "\{\"rulebook\": \"{rulebook}\", \"appointment\": \"2027-07-01\", \"line\": {line_json}}"
}

// Ana Rossi's application, before she has any papers.
pub fn new_application(rulebook: Str = "italy") -> Application {
  Application { details: json.decode<Details>(details_json(rulebook)) }
}
