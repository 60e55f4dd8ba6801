// What a client sends. These check nothing, so a test can also write what the service refuses.
import json { Json }

// Someone whom a paper names.
pub data Named { given: Text, surname: Text? = none, born: Text? = none, died: Text? = none }

pub fn named(given: Str, surname: Text? = none, born: Text? = none, died: Text? = none) -> Named {
  Named { given, surname, born, died }
}

// A certificate's transcript.
pub data Paper is Json {
  kind: Text,
  language: Text = "it",
  issued: Text = "2026-11-02",
  reference: Text? = none,
  subject: Named,
  father: Named? = none,
  mother: Named? = none,
  spouse: Named? = none,
  married: Text? = none,
  other_marriage: Bool? = none,
}

pub fn Paper.json(self) -> Text { json.encode(self) }

// Someone in the line.
pub data Kin is Json {
  relation: Text = "father",
  given: Text,
  surname: Text? = "Rossi",
  born: Text? = none,
  married: Bool = false,
  dead: Bool = false,
  emigrant: Bool? = none,
}

pub fn Kin.json(self) -> Text { json.encode(self) }

// A birth record that agrees with the line.
pub fn Kin.birth(self, father: Named? = none, mother: Named? = none) -> Paper {
  Paper { kind: "birth", subject: named(@given, @surname, @born), father, mother }
}

// An application's details.
pub data Form is Json {
  rulebook: Text,
  appointment: Text? = "2027-07-01",
  line: List<Kin>,
  shared: Bool? = none,
}

pub fn Form.json(self) -> Text { json.encode(self) }

pub fn translation_json(version: Int, date: Str) -> Text {
  json.object()
    .put("version", version)
    .put("language", "it")
    .put("translator", "T. Ferro")
    .put("date", date)
    .finish()
}

pub fn ruling_json(
  generation: Int,
  role: Str,
  field: Str,
  values: [Text],
  reason: Str = "The consulate ignores accents.",
) -> Text {
  json.object()
    .put("generation", generation)
    .put("role", role)
    .put("field", field)
    .put("values", copy values)
    .put("reason", reason)
    .finish()
}
