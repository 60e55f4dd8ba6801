// Gathers every name and date in an application, and says whom each is about. The father on one
// paper is the subject of another, and this is where the two meet.
import ./application { Application }
import ./certificate { Certificate, Mention }
import ./dates { WrittenDate }
import ./family { Generation, Line, Person, Relation }
import ./names { Spelling, Verdict }
import ./rulebook { Excuses }

// What someone is to a person in the line. An ancestor's `spouse` is the other parent of their
// child in the line, so only the oldest generation has a `father` and a `mother`.
pub type Role = subject | spouse | other_spouse | father | mother

pub data Who { generation: Generation, role: Role }

// The date of a marriage is kept under the spouse, since a person may marry twice.
pub type Field = given | surname | born | married | died

pub data Topic { who: Who, field: Field }

pub type Value = given(Spelling) | surname(Spelling) | date(WrittenDate)

// `paper` is a certificate's id, or none for the line as the applicant entered it.
pub data Reading { topic: Topic, paper: Text?, written: Text, value: Value }

pub fn compare(a: Value, b: Value, excuses: Excuses) -> Verdict {
  claim (result is :same) == are_alike(a, b)
  claim (result is :different) == not (are_alike(a, b) or is_excused(a, b, excuses))

  match (a, b) {
    (:given(x), :given(y)) => excuses.given_names.compare(x, y)
    (:surname(x), :surname(y)) => excuses.surnames.compare(x, y)
    (:date(x), :date(y)) => dates.compare(x, y, excuses.tolerance_days)
    else => :different
  }
}

// A year or a month is like any day inside it.
pub spec fn are_alike(a: Value, b: Value) -> Bool {
  match (a, b) {
    (:given(x), :given(y)) | (:surname(x), :surname(y)) => x.whole == y.whole
    (:date(x), :date(y)) => x.first <= y.last and y.first <= x.last
    else => false
  }
}

// Each kind of name has its own groups, and the tolerance covers the most that two dates could
// differ by.
pub spec fn is_excused(a: Value, b: Value, excuses: Excuses) -> Bool {
  match (a, b) {
    (:given(x), :given(y)) => names.is_excused(excuses.given_names.groups, x, y)
    (:surname(x), :surname(y)) => names.is_excused(excuses.surnames.groups, x, y)
    (:date(x), :date(y)) => max(x.last - y.first, y.last - x.first) <= excuses.tolerance_days
    else => false
  }
}

// It doesn't matter which of two papers was transcribed first, and a reading agrees with itself.
pub proof fn order_is_ignored(a: Value, b: Value, excuses: Excuses) {
  claim compare(a, b, excuses) == compare(b, a, excuses)
  claim compare(a, a, excuses) is :same
}

pub fn all_readings(application: Application) -> List<Reading> {
  claim every paper in application.certificates {
    has_paper(result, paper, application.details.line)
  }

  line = application.details.line
  application.certificates.flat_map(paper => readings_on(paper, line)) + entered_readings(line)
}

fn entered_readings(line: Line) -> List<Reading> {
  var found = List<Reading>()
  for generation, person in line {
    entered = Mention { given: person.given, surname: person.surname, born: person.born }
    found.append(readings_in(entered, Who { generation, role: :subject }, none))
  }

  found
}

fn readings_on(paper: Certificate, line: Line) -> List<Reading> {
  claim has_paper(result, paper, line)

  (generation, says) = (paper.generation, paper.transcript)
  spouse = Who { generation, role: if says.other_marriage { :other_spouse } else { :spouse } }
  (father, mother) = (parent_of(generation, :father, line), parent_of(generation, :mother, line))
  found = readings_in(says.subject, Who { generation, role: :subject }, paper.id)
    + readings_in(says.father, father, paper.id)
    + readings_in(says.mother, mother, paper.id)
    + readings_in(says.spouse, spouse, paper.id)
    + date_readings(says.married, Topic { who: spouse, field: :married }, paper.id)

  prove has_mention(found, Who { generation, role: :subject }, says.subject)
  found
}

fn parent_of(child: Generation, parent: Relation, line: Line) -> Who {
  next = line.get(child + 1)
    else return Who { generation: child, role: if parent is :father { :father } else { :mother } }

  Who { generation: child + 1, role: if next.relation == parent { :subject } else { :spouse } }
}

fn readings_in(mention: Mention?, who: Who, paper: Text?) -> List<Reading> {
  claim if mention is some(said) { has_mention(result, who, said) }

  Mention { given, surname, born, died } = mention else return []
  var found: List<Reading> = [
    Reading {
      topic: Topic { who, field: :given },
      paper,
      written: given,
      value: :given(names.spelling(given)),
    },
  ]

  if surname is some(written) {
    found.push(Reading {
      topic: Topic { who, field: :surname },
      paper,
      written,
      value: :surname(names.spelling(written)),
    })
  }

  found
    + date_readings(born, Topic { who, field: :born }, paper)
    + date_readings(died, Topic { who, field: :died }, paper)
}

fn date_readings(given: WrittenDate?, topic: Topic, paper: Text?) -> List<Reading> {
  date = given else return []
  [Reading { topic, paper, written: "{date}", value: :date(date) }]
}

// Nothing on the paper is left out, or put under the wrong person.
spec fn has_paper(all: [Reading], paper: Certificate, line: [Person]) -> Bool {
  (generation, says) = (paper.generation, paper.transcript)
  spouse = Who { generation, role: if says.other_marriage { :other_spouse } else { :spouse } }
  (father, mother) = if generation + 1 >= line.size {
    (Who { generation, role: :father }, Who { generation, role: :mother })
  } else if line[generation + 1].relation is :father {
    (
      Who { generation: generation + 1, role: :subject },
      Who { generation: generation + 1, role: :spouse },
    )
  } else {
    (
      Who { generation: generation + 1, role: :spouse },
      Who { generation: generation + 1, role: :subject },
    )
  }

  has_mention(all, Who { generation, role: :subject }, says.subject)
    and (if says.father is some(named) { has_mention(all, father, named) })
    and (if says.mother is some(named) { has_mention(all, mother, named) })
    and (if says.spouse is some(named) { has_mention(all, spouse, named) })
    and (if says.married is some(date) { has_reading(all, spouse, :married, :date(date)) })
}

spec fn has_reading(all: [Reading], who: Who, field: Field, value: Value) -> Bool {
  any reading in all {
    reading.topic == Topic { who, field } and reading.value == value
  }
}

spec fn has_mention(all: [Reading], who: Who, mention: Mention) -> Bool {
  has_reading(all, who, :given, :given(names.spelling(mention.given)))
    and (if mention.surname is some(name) {
      has_reading(all, who, :surname, :surname(names.spelling(name)))
    })
    and (if mention.born is some(date) { has_reading(all, who, :born, :date(date)) })
    and (if mention.died is some(date) { has_reading(all, who, :died, :date(date)) })
}
