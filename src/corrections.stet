// Decides which side of each discrepancy should change.
import ./application { Application }
import ./differences { Difference }
import ./dossier { Dossier, Section }
import ./family { Generation }
import ./links
import ./readings { Reading, Topic }
import ./rulebook { birth, Excuses, marriage }
import ./wording

// What has to change: a certificate, by its id, or a person as the applicant entered them.
pub type Target = paper(Text) | line(Generation)

pub data Correction { target: Target, reason: Text }

// The kind of record, among that generation's papers, that the others should agree with.
pub fn deciding_kind(topic: Topic) -> Str {
  match topic.who.role {
    :subject => if topic.field is :died { "death" } else { birth }
    :spouse | :other_spouse => marriage
    :father | :mother => birth
  }
}

// A correction is slow, so none is asked for while the record that would decide is still to come.
pub fn awaits_record(row: Difference, assembled: Dossier) -> Bool {
  not row.is_excused
    and assembled.section(row.topic.who.generation).missing
      .any(rule => rule.kind == deciding_kind(row.topic))
}

pub fn needed(assembled: Dossier, application: Application, excuses: Excuses) -> List<Correction> {
  // These are to be removed, so they neither need a correction nor call for one.
  unaccepted = Set.of(assembled.sections.flat_map(section => {
    section.entries.filter(entry => entry.status is :not_accepted).map(entry => entry.paper.id)
  }))

  var found = assembled.sections.flat_map(section => for_link(section, application))
  for row in assembled.differences {
    if row.is_excused or awaits_record(row, assembled) { continue }
    kept = row.readings.filter(reading => not (reading.paper is some(id) and unaccepted.has(id)))
    found.append(for_readings(kept, application, excuses))
  }

  found
}

// Goes from the most trusted reading down, and keeps each that agrees with all those kept so far.
fn for_readings(all: [Reading], application: Application, excuses: Excuses) -> List<Correction> {
  var trusted = List<Reading>(), found = List<Correction>()
  for reading in all.sorted_by(each => distrust(each, application)) {
    better = trusted.first_where(
      each => readings.compare(each.value, reading.value, excuses) is :different
    ) else {
      trusted.push(reading)
      continue
    }

    Topic { who, field } = reading.topic
    found.push(Correction {
      target: if reading.paper is some(id) { :paper(id) } else { :line(who.generation) },
      reason: "It gives the {wording.field(field)} of {wording.who(application, who)} as {reading.written}, but {wording.source(application, better)} has {better.written}.",
    })
  }

  found
}

// The deciding record comes first, then the other papers from the oldest generation down, and then
// the applicant's memory.
fn distrust(reading: Reading, application: Application) -> (Int, Int) {
  paper = application.paper(reading.paper else return (2, 0))
  decides = paper.generation == reading.topic.who.generation
    and paper.transcript.kind == deciding_kind(reading.topic)
  (if decides { 0 } else { 1 }, -paper.generation)
}

fn for_link(section: Section, application: Application) -> List<Correction> {
  if section.link is not :not_named | :born_too_late { return [] }
  child_births = links.births_of(application, section.generation - 1)
  if section.link is :not_named {
    reason = "It has to give the {section.person.relation}'s given name and surname."
    return [Correction { target: :paper(child_births[0].id), reason }]
  }

  child = wording.name_at(application, section.generation - 1)
  reason = "It has them born no earlier than their child, {child}. It may be a namesake's."
  links.births_of(application, section.generation)
    .filter(parent => child_births.any(each => not links.is_older(parent, each)))
    .map(parent => Correction { target: :paper(parent.id), reason })
}
