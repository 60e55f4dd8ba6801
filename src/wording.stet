// How people, papers and facts are named to the applicant.
import ./application { Application }
import ./certificate { Certificate }
import ./family { Generation }
import ./readings { Field, Reading, Role, Who }

pub fn name_at(application: Application, generation: Generation) -> Text {
  application.details.line[generation].full_name()
}

pub fn who(application: Application, person: Who) -> Text {
  "{role_prefix(person.role)}{name_at(application, person.generation)}"
}

table role_prefix(role: Role) -> Str {
  :subject      => ""
  :spouse       => "the spouse of "
  :other_spouse => "the other spouse of "
  :father       => "the father of "
  :mother       => "the mother of "
}

pub table field(which: Field) -> Str {
  :given   => "given name"
  :surname => "surname"
  :born    => "date of birth"
  :married => "date of marriage"
  :died    => "date of death"
}

pub fn record(application: Application, kind: Str, generation: Generation) -> Text {
  "the {kind.replace("_", " ")} record of {name_at(application, generation)}"
}

pub fn paper(application: Application, certificate: Certificate) -> Text {
  record(application, certificate.transcript.kind, certificate.generation)
}

pub fn source(application: Application, reading: Reading) -> Text {
  claim if reading.paper is some(id) {
    any named in application.certificates {
      named.id == id and result == record(application, named.transcript.kind, named.generation)
    }
  } else {
    result == "the line that you entered"
  }

  id = reading.paper else return "the line that you entered"
  paper(application, application.paper(id))
}
