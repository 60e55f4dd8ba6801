// Finds the dates that can't all be true of one person in the line. The adviser excuses none.
part proofs/lives

import ./application { Application }
import ./certificate { Certificate, Mention }
import ./dates { WrittenDate }
import ./family { Generation, Person, Relation }
import ./readings { Reading, Topic }

pub type Fault = died_before_birth | married_outside_life | too_young_for_child | died_before_child

// `readings` has just the dates that clash, from the earliest.
pub data Impossibility { generation: Generation, fault: Fault, readings: List<Reading> }

type Event = birth | marriage | death | birth_of_child

data Dated { event: Event, date: WrittenDate, reading: Reading }

// The fewest days from one event of a life to another, if this fault is about those two.
table least_days(fault: Fault, from: Event, to: Event, relation: Relation) -> Int? {
  :died_before_birth    | :birth          | :death          | _       => 0
  :married_outside_life | :birth          | :marriage       | _       => 0
  :married_outside_life | :marriage       | :death          | _       => 0
  :too_young_for_child  | :birth          | :birth_of_child | _       => 4380
  :died_before_child    | :birth_of_child | :death          | :father => -300
  :died_before_child    | :birth_of_child | :death          | _       => 0
  _                     | _               | _               | _       => none
}

// The oldest generation comes first, as in the dossier.
pub fn find(application: Application, all: [Reading]) -> List<Impossibility> {
  proved require are_readings_of(all, application)
  claim lists_faults(result, application)

  oldest = application.details.line.size - 1
  List.filled_by(oldest + 1, at => find_for(application, oldest - at, all)).flat_map(rows => rows)
}

// Whether one of these rows has that date for that event, on whichever paper.
pub fn is_listed(reading: Reading, rows: [Impossibility]) -> Bool {
  rows.any(row => {
    row.readings.any(other => other.topic == reading.topic and other.written == reading.written)
  })
}

fn find_for(
  application: Application,
  generation: Generation,
  all: [Reading],
) -> List<Impossibility> {
  require generation < application.details.line.size
  proved require are_readings_of(all, application)
  claim every row in result {
    row.generation == generation and is_founded(row, application)
  }

  claim every fault in Fault.all {
    if has_fault(application, generation, fault) {
      any row in result { row.fault == fault }
    }
  }

  life = life_of(application, generation, all)
  Fault.all.filter_map(fault => find_fault(application, generation, life, fault))
}

fn find_fault(
  application: Application,
  generation: Generation,
  life: [Dated],
  fault: Fault,
) -> Impossibility? {
  require generation < application.details.line.size
  proved require is_on_file(life, application, generation), is_whole(life, application, generation)
  claim (result is not none) == has_fault(application, generation, fault)
  claim if result is some(row) {
    row.generation == generation and row.fault == fault and is_founded(row, application)
  }

  relation = application.details.line[generation].relation
  clashing = life.filter(a => {
    life.any(b => is_too_soon(a, b, fault, relation) or is_too_soon(b, a, fault, relation))
  })

  if clashing.is_empty() { return none }
  Impossibility { generation, fault, readings: clashing.map(each => each.reading) }
}

fn life_of(application: Application, generation: Generation, all: [Reading]) -> List<Dated> {
  require generation < application.details.line.size
  proved require are_readings_of(all, application)
  claim is_on_file(result, application, generation)
  claim is_whole(result, application, generation)

  // Each date that a paper gives for this life is among the readings, as that event.
  spec line = application.details.line
  prove every paper in application.certificates {
    every event: Event {
      is_read(all, generation, event, date_on(paper, event, generation, line))
    }
  }

  all.filter_map(reading => dated(reading, generation)).sorted_by(each => each.date.first)
}

// The line's own dates don't count.
fn dated(reading: Reading, generation: Generation) -> Dated? {
  (some(_), :date(date)) = (reading.paper, reading.value) else return none
  Dated { event: try event_in(reading.topic, generation), date, reading }
}

fn event_in(topic: Topic, generation: Generation) -> Event? {
  match (generation - topic.who.generation, topic.who.role, topic.field) {
    (0, :subject, :born) => :birth
    (0, _, :married) => :marriage
    (0, :subject, :died) => :death
    (1, :subject, :born) => :birth_of_child
    else => none
  }
}

fn is_too_soon(from: Dated, to: Dated, fault: Fault, relation: Relation) -> Bool {
  // A year or a month is impossible only if every day in it is.
  claim if result and least_days(fault, from.event, to.event, relation) is some(days) {
    every start in from.date.first..=from.date.last {
      every end in to.date.first..=to.date.last { end - start < days }
    }
  }

  least_days(fault, from.event, to.event, relation) is some(days)
    and to.date.last - from.date.first < days
}

// There's a row for a person and a fault exactly when the papers give them that fault.
pub spec fn lists_faults(rows: [Impossibility], application: Application) -> Bool {
  size = application.details.line.size
  (every row in rows { row.generation < size and is_founded(row, application) })
    and every generation in 0..size {
      every fault in Fault.all {
        if has_fault(application, generation, fault) {
          any row in rows { row.generation == generation and row.fault == fault }
        }
      }
    }
}

// The fault is real, and the row only quotes what's really written on papers.
spec fn is_founded(row: Impossibility, application: Application) -> Bool {
  has_fault(application, row.generation, row.fault) and every reading in row.readings {
    reading.paper is not none and readings.is_faithful(reading, application)
  }
}

pub spec fn is_possible(application: Application, generation: Generation) -> Bool {
  every fault in Fault.all { not has_fault(application, generation, fault) }
}

// Two papers, or one by itself, give this person that fault.
pub spec fn has_fault(application: Application, generation: Generation, fault: Fault) -> Bool {
  opaque
  line = application.details.line
  any a in application.certificates {
    any b in application.certificates {
      (born, died) = (said_of(a, generation, line)?.born, said_of(b, generation, line)?.died)
      match fault {
        :died_before_birth => is_under(0, born, died)
        :married_outside_life => is_under(0, born, marriage_of(b, generation))
          or is_under(0, marriage_of(a, generation), died)
        :too_young_for_child => is_under(4380, born, said_of(b, generation - 1, line)?.born)
        :died_before_child => is_under(
          if line.get(generation)?.relation is some(:father) { -300 } else { 0 },
          said_of(a, generation - 1, line)?.born,
          died,
        )
      }
    }
  }
}

// Someone is the subject of their own papers, and a parent on their child's.
spec fn said_of(paper: Certificate, generation: Int, line: [Person]) -> Mention? {
  if paper.generation == generation { return paper.transcript.subject }
  if paper.generation != generation - 1 { return none }
  match (try line.get(generation)).relation {
    :father => paper.transcript.father
    :mother => paper.transcript.mother
    :applicant => none
  }
}

spec fn marriage_of(paper: Certificate, generation: Generation) -> WrittenDate? {
  if paper.generation == generation { paper.transcript.married } else { none }
}

// Even the longest time that the two dates allow is under this many days.
spec fn is_under(days: Int, from: WrittenDate?, to: WrittenDate?) -> Bool {
  (from, to) is (some(start), some(end)) and end.last - start.first < days
}
