// How people, papers and facts are named to the applicant.
import ./application { Application }
import ./certificate { Certificate }
import ./family { Generation }
import ./lives { Impossibility }
import ./readings { Field, Reading, Role, Who }

pub fn name_at(application: Application, generation: Generation) -> Text {
  application.details.line[generation].full_name()
}

pub fn who(application: Application, person: Who) -> Text {
  "{role_prefix(person.role)}{name_at(application, person.generation)}"
}

table role_prefix(role: Role) -> Str {
  :subject      => ""
  :spouse       => "the spouse of "
  :other_spouse => "the other spouse of "
  :father       => "the father of "
  :mother       => "the mother of "
}

pub table field(which: Field) -> Str {
  :given   => "given name"
  :surname => "surname"
  :born    => "date of birth"
  :married => "date of marriage"
  :died    => "date of death"
}

pub fn impossibility(application: Application, row: Impossibility) -> Text {
  what = match row.fault {
    :died_before_birth => "died before they were born"
    :married_outside_life => "married before they were born or after they died"
    :too_young_for_child =>
      "was born less than twelve years before {name_at(application, row.generation - 1)}"
    :died_before_child => {
      margin = if application.details.line[row.generation].relation is :father {
        "over 300 days "
      } else {
        ""
      }

      "died {margin}before {name_at(application, row.generation - 1)} was born"
    }
  }

  "By the papers, {name_at(application, row.generation)} {what}."
}

// The date of a marriage is kept under the spouse, but is told as the person's own.
pub fn date(application: Application, reading: Reading) -> Text {
  name = name_at(application, reading.topic.who.generation)
  "The {field(reading.topic.field)} of {name} is {reading.written} on {source(application, reading)}."
}

pub fn record(application: Application, kind: Str, generation: Generation) -> Text {
  "the {kind.replace("_", " ")} record of {name_at(application, generation)}"
}

pub fn paper(application: Application, certificate: Certificate) -> Text {
  record(application, certificate.transcript.kind, certificate.generation)
}

pub fn source(application: Application, reading: Reading) -> Text {
  claim if reading.paper is some(id) {
    any named in application.certificates {
      named.id == id and result == record(application, named.transcript.kind, named.generation)
    }
  } else {
    result == "the line that you entered"
  }

  id = reading.paper else return "the line that you entered"
  paper(application, application.paper(id))
}
