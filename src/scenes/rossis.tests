// A plain rulebook, and a family whose line and papers a scene can vary. Unless a scene changes
// them, the papers are in Italian, never expire and agree with the line.
import ../bodies { Kin, named, Named, Paper, ruling_json }

// It has no groups and no tolerance.
pub const plain_rules = """
  \{"title": "Plain", "languages": ["it"], "papers": [
    \{"kind": "birth", "of": ["applicant", "between", "emigrant"], "wait_days": 20,
      "correction_days": 90, "translation_days": 10},
    \{"kind": "marriage", "of": ["applicant", "between", "emigrant"], "required": "if_married",
      "wait_days": 30, "correction_days": 90, "translation_days": 10},
    \{"kind": "death", "of": ["between", "emigrant"], "required": "if_dead", "wait_days": 15,
      "correction_days": 90, "translation_days": 10}]}
  """

pub const ana_rossi = Kin { relation: "applicant", given: "Ana", born: "1965-06-01" }
pub const giuseppe = Kin { given: "Giuseppe", born: "1930-03-04" }
pub const pietro = Kin { given: "Pietro", born: "1900-01-02" }
pub const carlo = Kin { given: "Carlo", born: "1870-07-08" }

// The oldest is the emigrant.
pub fn line_of(take people: List<Kin>) -> List<Kin> {
  people[people.size - 1].emigrant = true
  people
}

pub const short_line = line_of([ana_rossi, giuseppe])

// His papers may give any date of birth without differing from this one.
pub const undated_line = line_of([ana_rossi, Kin { ..giuseppe, born: none }])

pub const her_birth = ana_rossi.birth(father: named("Giuseppe", "Rossi"))

pub fn his_birth(born: Str = "1930-03-04") -> Paper { Kin { ..giuseppe, born }.birth() }

pub fn his_marriage(married: Text?, spouse: Named? = named("Eva")) -> Paper {
  Paper { kind: "marriage", subject: named("Giuseppe", "Rossi"), spouse, married }
}

pub fn his_death(died: Text?) -> Paper {
  Paper { kind: "death", subject: named("Giuseppe", "Rossi", died: died) }
}

pub fn birth_naming_both(child: Kin) -> Paper {
  child.birth(father: named("Giuseppe", "Rossi"), mother: named("Rosa", "Gómez"))
}

// Ana's birth record has her mother as Gómez, and the marriage record has Gomez.
pub const gomez_papers: List<Paper> = [
  birth_naming_both(ana_rossi),
  his_birth(),
  his_marriage("1960-05-05", named("Rosa", "Gomez")),
]

pub fn gomez_ruling(values: [Text] = ["Gómez", "Gomez"]) -> Text {
  ruling_json(1, "spouse", "surname", values)
}
