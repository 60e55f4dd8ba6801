// Gathers every name and date in an application, and says whom each is about. The father on one
// paper is the subject of another, and this is where the two meet.
import ./application { Application }
import ./certificate { Certificate, Mention }
import ./dates { WrittenDate }
import ./family { Generation, Line, Person, Relation }
import ./names { Spelling, Verdict }
import ./rulebook { Excuses }
import ./ruling

// What someone is to a person in the line. An ancestor's `spouse` is the other parent of their
// child in the line, so only the oldest generation has a `father` and a `mother`.
pub type Role = subject | spouse | other_spouse | father | mother

pub data Who { generation: Generation, role: Role }

// The date of a marriage is kept under the spouse, since a person may marry twice.
pub type Field = given | surname | born | married | died

pub data Topic { who: Who, field: Field }

// The dossier's rows run from the oldest generation down.
pub fn Topic.rank(self) -> (Int, Int, Int) { (-@who.generation, Int(@who.role), Int(@field)) }

pub type Value = given(Spelling) | surname(Spelling) | date(WrittenDate)

pub data Reading {
  topic: Topic,
  paper: Text?,  // A certificate's id, or none for the line as the applicant entered it.
  written: Text,
  value: Value,
  is_ruled_on: Bool = false,  // It's among the values of the adviser's ruling on its row.
}

// A ruling excuses a pair only if it has both, so it never chains with the rulebook.
pub fn compare(a: Reading, b: Reading, excuses: Excuses) -> Verdict {
  claim (result is :same) == are_alike(a.value, b.value)
  claim (result is :different)
    == not (are_alike(a.value, b.value)
      or is_excused(a.value, b.value, excuses)
      or are_ruled_on(a, b))

  verdict = by_rulebook(a.value, b.value, excuses)
  if verdict is :different and a.is_ruled_on and b.is_ruled_on and a.topic == b.topic {
    :excused
  } else {
    verdict
  }
}

pub spec fn are_ruled_on(a: Reading, b: Reading) -> Bool {
  a.topic == b.topic and a.is_ruled_on and b.is_ruled_on
}

pub fn by_rulebook(a: Value, b: Value, excuses: Excuses) -> Verdict {
  claim (result is :same) == are_alike(a, b)
  claim (result is :different) == not (are_alike(a, b) or is_excused(a, b, excuses))

  match (a, b) {
    (:given(x), :given(y)) => excuses.given_names.compare(x, y)
    (:surname(x), :surname(y)) => excuses.surnames.compare(x, y)
    (:date(x), :date(y)) => dates.compare(x, y, excuses.tolerance_days)
    else => :different
  }
}

// A year or a month is like any day inside it.
pub spec fn are_alike(a: Value, b: Value) -> Bool {
  match (a, b) {
    (:given(x), :given(y)) | (:surname(x), :surname(y)) => x.whole == y.whole
    (:date(x), :date(y)) => x.first <= y.last and y.first <= x.last
    else => false
  }
}

// Each kind of name has its own groups, and the tolerance covers the most that two dates could
// differ by.
pub spec fn is_excused(a: Value, b: Value, excuses: Excuses) -> Bool {
  match (a, b) {
    (:given(x), :given(y)) => names.is_excused(excuses.given_names.groups, x, y)
    (:surname(x), :surname(y)) => names.is_excused(excuses.surnames.groups, x, y)
    (:date(x), :date(y)) => max(x.last - y.first, y.last - x.first) <= excuses.tolerance_days
    else => false
  }
}

// It doesn't matter which of two papers was transcribed first, and a reading agrees with itself.
pub proof fn order_is_ignored(a: Reading, b: Reading, excuses: Excuses) {
  claim compare(a, b, excuses) == compare(b, a, excuses)
  claim compare(a, a, excuses) is :same
}

pub fn all_readings(application: Application) -> List<Reading> {
  // Nothing on a paper or in the line is left out, or put under the wrong person.
  claim every paper in application.certificates {
    has_paper(result, paper, application.details.line)
  }

  claim every generation, person in application.details.line {
    has_person(result, generation, person)
  }

  // Nothing is made up, reworded or put down to another paper.
  claim every reading in result { is_faithful(reading, application) }
  claim has_deaths(result, application)

  // A ruling covers its own values in its own row, and nothing else.
  claim every reading in result {
    reading.is_ruled_on == ruling.is_ruled_on(reading, application.rulings)
  }

  written = written_readings(application)
  marked = ruling.mark(written, application.rulings)
  proof marking_keeps_readings(written, marked, application)
  marked
}

fn written_readings(application: Application) -> List<Reading> {
  claim every paper in application.certificates {
    has_paper(result, paper, application.details.line)
  }

  claim every generation, person in application.details.line {
    has_person(result, generation, person)
  }

  claim every reading in result { is_faithful(reading, application) }
  claim has_deaths(result, application)

  line = application.details.line
  application.certificates.flat_map(paper => readings_on(paper, line)) + entered_readings(line)
}

// A ruling's marks change nothing of what's written.
proof fn marking_keeps_readings(written: [Reading], marked: [Reading], application: Application) {
  require marked.size == written.size,
    every at, reading in written {
      marked[at] == Reading { ..reading, is_ruled_on: marked[at].is_ruled_on }
    }

  claim every paper: Text?, who: Who, mention: Mention? {
    if has_mention(written, paper, who, mention) { has_mention(marked, paper, who, mention) }
  }

  claim every paper in application.certificates {
    if has_paper(written, paper, application.details.line) {
      has_paper(marked, paper, application.details.line)
    }
  }

  claim every at, reading in marked {
    if is_faithful(written[at], application) { is_faithful(reading, application) }
  }

  claim if has_deaths(written, application) { has_deaths(marked, application) }
}

fn entered_readings(line: Line) -> List<Reading> {
  claim every generation, person in line { has_person(result, generation, person) }
  claim every reading in result { is_in_line(reading, line) }

  var found = List<Reading>()
  for generation, person in line {
    entered = Mention { given: person.given, surname: person.surname, born: person.born }
    found.append(readings_in(entered, Who { generation, role: :subject }, none))
  }

  found
}

fn readings_on(paper: Certificate, line: Line) -> List<Reading> {
  claim has_paper(result, paper, line)
  claim every reading in result { is_on_paper(reading, paper, line) }

  (generation, says) = (paper.generation, paper.transcript)
  spouse = Who { generation, role: if says.other_marriage { :other_spouse } else { :spouse } }
  (father, mother) = (parent_of(generation, :father, line), parent_of(generation, :mother, line))
  readings_in(says.subject, Who { generation, role: :subject }, paper.id)
    + readings_in(says.father, father, paper.id)
    + readings_in(says.mother, mother, paper.id)
    + readings_in(says.spouse, spouse, paper.id)
    + date_readings(says.married, Topic { who: spouse, field: :married }, paper.id)
}

fn parent_of(child: Generation, parent: Relation, line: Line) -> Who {
  next = line.get(child + 1)
    else return Who { generation: child, role: if parent is :father { :father } else { :mother } }

  Who { generation: child + 1, role: if next.relation == parent { :subject } else { :spouse } }
}

fn readings_in(mention: Mention?, who: Who, paper: Text?) -> List<Reading> {
  claim has_mention(result, paper, who, mention)
  claim every reading in result { reading.paper == paper and quotes(reading, who, mention) }

  Mention { given, surname, born, died } = mention else return []
  var found: List<Reading> = [
    Reading {
      topic: Topic { who, field: :given },
      paper,
      written: given,
      value: :given(names.spelling(given)),
    },
  ]

  if surname is some(written) {
    found.push(Reading {
      topic: Topic { who, field: :surname },
      paper,
      written,
      value: :surname(names.spelling(written)),
    })
  }

  found
    + date_readings(born, Topic { who, field: :born }, paper)
    + date_readings(died, Topic { who, field: :died }, paper)
}

fn date_readings(given: WrittenDate?, topic: Topic, paper: Text?) -> List<Reading> {
  date = given else return []
  [Reading { topic, paper, written: "{date}", value: :date(date) }]
}

// Whom the people on a paper are taken to be.
spec data Cast { subject: Who, father: Who, mother: Who, spouse: Who }

spec fn cast_of(paper: Certificate, line: [Person]) -> Cast {
  generation = paper.generation
  (father, mother) = if generation + 1 >= line.size {
    (Who { generation, role: :father }, Who { generation, role: :mother })
  } else if line[generation + 1].relation is :father {
    (
      Who { generation: generation + 1, role: :subject },
      Who { generation: generation + 1, role: :spouse },
    )
  } else {
    (
      Who { generation: generation + 1, role: :spouse },
      Who { generation: generation + 1, role: :subject },
    )
  }

  spouse = Who {
    generation,
    role: if paper.transcript.other_marriage { :other_spouse } else { :spouse },
  }

  Cast { subject: Who { generation, role: :subject }, father, mother, spouse }
}

// A paper has a place for one spouse only.
pub spec fn can_name(paper: Certificate, role: Role) -> Bool {
  role is not :spouse | :other_spouse or role == cast_of(paper, []).spouse.role
}

pub spec fn has_paper(all: [Reading], paper: Certificate, line: [Person]) -> Bool {
  (cast, says) = (cast_of(paper, line), paper.transcript)
  has_mention(all, paper.id, cast.subject, says.subject)
    and has_mention(all, paper.id, cast.father, says.father)
    and has_mention(all, paper.id, cast.mother, says.mother)
    and has_mention(all, paper.id, cast.spouse, says.spouse)
    and has_date(all, paper.id, cast.spouse, :married, says.married)
}

spec fn has_person(all: [Reading], generation: Generation, person: Person) -> Bool {
  has_mention(all, none, Who { generation, role: :subject }, as_entered(person))
}

spec fn as_entered(person: Person) -> Mention {
  Mention { given: person.given, surname: person.surname, born: person.born }
}

spec fn has_mention(all: [Reading], paper: Text?, who: Who, mention: Mention?) -> Bool {
  if mention is some(said) {
    has_reading(all, paper, who, :given, said.given, :given(names.spelling(said.given)))
      and (if said.surname is some(name) {
        has_reading(all, paper, who, :surname, name, :surname(names.spelling(name)))
      })
      and has_date(all, paper, who, :born, said.born)
      and has_date(all, paper, who, :died, said.died)
  }
}

spec fn has_date(all: [Reading], paper: Text?, who: Who, field: Field, date: WrittenDate?) -> Bool {
  if date is some(said) {
    has_reading(all, paper, who, field, said.text(), :date(said))
  }
}

spec fn has_reading(
  all: [Reading],
  paper: Text?,
  who: Who,
  field: Field,
  written: Text,
  value: Value,
) -> Bool {
  any reading in all {
    reading.topic == Topic { who, field }
      and reading.paper == paper
      and reading.written == written
      and reading.value == value
  }
}

// The paper that it names, or else the line, says just that about that person.
pub spec fn is_faithful(reading: Reading, application: Application) -> Bool {
  opaque
  line = application.details.line
  is_in_line(reading, line)
    or any paper in application.certificates { is_on_paper(reading, paper, line) }
}

spec fn is_in_line(reading: Reading, line: [Person]) -> Bool {
  who = reading.topic.who
  reading.paper is none
    and who.role is :subject
    and line.get(who.generation) is some(person)
    and quotes(reading, who, as_entered(person))
}

spec fn is_on_paper(reading: Reading, paper: Certificate, line: [Person]) -> Bool {
  (cast, says) = (cast_of(paper, line), paper.transcript)
  reading.paper == paper.id
    and (quotes(reading, cast.subject, says.subject)
      or quotes(reading, cast.father, says.father)
      or quotes(reading, cast.mother, says.mother)
      or quotes(reading, cast.spouse, says.spouse)
      or (reading.topic == Topic { who: cast.spouse, field: :married }
        and quotes_date(reading, says.married)))
}

spec fn quotes(reading: Reading, who: Who, mention: Mention?) -> Bool {
  reading.topic.who == who and mention is some(said) and match reading.topic.field {
    :given => reading.written == said.given and reading.value == :given(names.spelling(said.given))
    :surname => said.surname is some(name)
      and reading.written == name
      and reading.value == :surname(names.spelling(name))
    :born => quotes_date(reading, said.born)
    :died => quotes_date(reading, said.died)
    :married => false
  }
}

spec fn quotes_date(reading: Reading, date: WrittenDate?) -> Bool {
  date is some(said) and reading.written == said.text() and reading.value == :date(said)
}

// Someone in the line has a date of death among the readings just if a paper gives one.
pub spec fn has_deaths(all: [Reading], application: Application) -> Bool {
  every generation, person in application.details.line {
    (any reading in all { is_death_of(reading, generation) })
      == any paper in application.certificates {
        tells_of_death(paper, generation, person.relation)
      }
  }
}

spec fn is_death_of(reading: Reading, generation: Int) -> Bool {
  reading.topic.who.generation == generation
    and reading.topic.who.role is :subject
    and reading.topic.field is :died
}

// It's on a paper of their own, or of their child's.
pub spec fn tells_of_death(paper: Certificate, generation: Generation, relation: Relation) -> Bool {
  says = paper.transcript
  (paper.generation == generation and says.subject.died is not none)
    or (paper.generation == generation - 1
      and relation is :father
      and says.father?.died is not none)
    or (paper.generation == generation - 1
      and relation is :mother
      and says.mother?.died is not none)
}
