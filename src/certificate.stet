// A paper that the applicant has in hand.
import json { Json }
import server/store
import ./dates { Day, WrittenDate }
import ./family { Generation }
import ./names { Name }
import ./rulebook { birth, Kind, Label, Language }

// What a paper says of one person.
pub data Mention {
  given: Name,
  surname: Name? = none,  // Old records often give a parent's first name alone.
  born: WrittenDate? = none,
  died: WrittenDate? = none,
}

// What a paper says. Its subject is the person in the line, and the others are their relatives.
pub data Transcript {
  kind: Kind,
  language: Language,
  issued: Day,               // When this copy was issued, which its validity counts from.
  reference: Label? = none,  // Such as the registry, the year and the entry's number.
  subject: Mention,
  father: Mention? = none,
  mother: Mention? = none,
  spouse: Mention? = none,
  married: WrittenDate? = none,
  other_marriage: Bool = false,  // `spouse` and `married` aren't those that the line descends from.
}
  where subject.surname is not none, "must give its subject's surname",
    kind != birth or subject.born is not none, "must give a birth record's date of birth"

pub Transcript is Json

pub type Certificate {
  pub readonly id: Text,
  pub generation: Generation,
  pub readonly transcript: Transcript,
}

pub Certificate is store.Row
pub Certificate is Equal

pub fn Certificate.new(
  id: Str,
  generation: Generation,
  take transcript: Transcript,
) -> Certificate {
  Certificate { id, generation, transcript }
}
