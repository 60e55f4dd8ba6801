// Puts an application's papers in order, and decides whether it's ready. Nothing here is stored, so
// it always follows the rulebook, the appointment and the papers as they are now.
import time
import ./application { Application }
import ./certificate { Certificate }
import ./differences { clash, Difference }
import ./family { Generation, Person }
import ./links { is_linked, Link }
import ./lives { Impossibility }
import ./readings { Reading, Topic, Who }
import ./rulebook { birth, Excuses, marriage, PaperRule, Place, Rulebook }

pub type Status = valid | not_accepted | out_of_date | untranslated

// `rule` is none if the rulebook doesn't accept such a paper.
pub data Entry { paper: Certificate, rule: PaperRule?, status: Status }

pub data Section {
  generation: Generation,
  person: Person,
  link: Link,
  entries: List<Entry>,
  missing: List<PaperRule>,
}

pub data Dossier {
  appointment: time.Date?,  // It's none once the day has passed.
  sections: List<Section>,  // From the emigrant down to the applicant.
  differences: List<Difference>,
  impossible: List<Impossibility>,
  is_ready: Bool,
}

pub fn assemble(application: Application, rules: Rulebook, today: time.Date) -> Dossier {
  spec line = application.details.line
  spec papers = application.certificates

  // Every generation is linked, up to the emigrant.
  claim if result.is_ready {
    line[line.size - 1].emigrant
      and every generation in 0..line.size { is_linked(application, generation) }
  }

  // The papers give nobody in the line an impossible life.
  claim if result.is_ready {
    every generation in 0..line.size { lives.is_possible(application, generation) }
  }

  // The appointment is still to come, and every paper is good on that day.
  claim if result.is_ready {
    application.details.appointment is some(day)
      and today <= day
      and every paper in papers { is_good(paper, line[paper.generation].place(), rules, day) }
  }

  // No required paper is missing.
  claim if result.is_ready {
    every generation in 0..line.size { has_required(application, generation, rules) }
  }

  // A record is listed as missing exactly when it's lacking.
  claim every section in result.sections { lists_missing(section, application, rules) }

  // Every clash is in the table, and holds the dossier back.
  claim every a in readings.all_readings(application) {
    every b in readings.all_readings(application) {
      if clash(a, b, rules.excuses()) {
        not result.is_ready and any row in result.differences {
          not row.is_excused and row.readings.has(a) and row.readings.has(b)
        }
      }
    }
  }

  claim every row in result.differences { differences.is_faithful(row, application) }
  claim lives.lists_faults(result.impossible, application)

  // Nothing else holds it back.
  claim result.is_ready
    or not (line[line.size - 1].emigrant
      and (every generation in 0..line.size {
        is_linked(application, generation)
          and has_required(application, generation, rules)
          and lives.is_possible(application, generation)
      })
      and application.details.appointment is some(day)
      and today <= day
      and (every paper in papers { is_good(paper, line[paper.generation].place(), rules, day) })
      and every a in readings.all_readings(application) {
        every b in readings.all_readings(application) { not clash(a, b, rules.excuses()) }
      })

  // It runs from the oldest generation down, and each person has all of their own papers, once.
  claim result.sections.size == line.size
  claim every at, section in result.sections {
    section.generation == line.size - 1 - at and holds_own_papers(section, application)
  }

  // What the steps are planned from.
  claim result.accounts_for(application, rules.excuses())
  claim result.is_ready
    == (result.appointment is not none
      and not result.is_in_doubt(application)
      and every section in result.sections { section.is_in_hand() })

  all = readings.all_readings(application)
  found = differences.find(all, rules.excuses())
  prove every row in found { differences.is_faithful(row, application) }
  impossible = lives.find(application, all)
  prove if impossible.first() is some(row) {
    row.generation < line.size and not lives.is_possible(application, row.generation)
  }

  appointment = upcoming(application.details.appointment, today)
  sections = sections_for(application, rules, appointment else today, all, found, impossible)
  is_ready = appointment is not none
    and application.details.line[sections.size - 1].emigrant
    and sections.all(section => section.is_complete())
    and found.all(row => row.is_excused)
    and impossible.is_empty()
  Dossier { appointment, sections, differences: found, impossible, is_ready }
}

// There's a discrepancy, an impossible life or a broken link, or the line stops short of the
// emigrant.
pub spec fn Dossier.is_in_doubt(self, application: Application) -> Bool {
  line = application.details.line
  not line[line.size - 1].emigrant
    or (any row in @differences { not row.is_excused })
    or not @impossible.is_empty()
    or any section in @sections { section.link is :not_named | :born_too_late }
}

pub spec fn Section.is_in_hand(self) -> Bool {
  @missing.is_empty() and every entry in @entries { entry.status is :valid }
}

// Each person and paper is there, and each fault that it gives is real.
pub spec fn Dossier.accounts_for(self, application: Application, excuses: Excuses) -> Bool {
  @sections.size == application.details.line.size
    and (every at, section in @sections {
      section.generation == @sections.size - 1 - at and section.accounts_for(application)
    })
    and (every row in @impossible { row.generation < @sections.size })
    and every row in @differences {
      differences.is_faithful(row, application)
        and (row.is_excused or differences.has_clash(row, excuses))
    }
}

pub spec fn Section.accounts_for(self, application: Application) -> Bool {
  opaque
  application.details.line.get(@generation)?.emigrant == @person.emigrant
    and links.is_borne_out(@link, application, @generation)
    and (links.has_birth(application, @generation) or any rule in @missing { rule.kind == birth })
    and (every paper in application.certificates {
      if paper.generation == @generation {
        any entry in @entries { entry.paper == paper }
      }
    })
    and every entry in @entries { entry.is_sound() }
}

// A birth record is always accepted.
pub spec fn Entry.is_sound(self) -> Bool {
  (@rule is none) == (@status is :not_accepted)
    and (@rule is not none or @paper.transcript.kind != birth)
}

spec fn holds_own_papers(section: Section, application: Application) -> Bool {
  opaque
  is_permutation(
    section.entries.map(entry => entry.paper),
    application.certificates.filter(paper => paper.generation == section.generation),
  )
}

spec fn is_good(paper: Certificate, place: Place, rules: Rulebook, day: time.Date) -> Bool {
  opaque
  age = day.day_number() - paper.transcript.issued.day_number()
  (rules.languages.has(paper.transcript.language)
      or (paper.translation is some(done)
        and done.version == paper.version
        and rules.languages.has(done.language)))
    and any rule in rules.papers {
      rule.kind == paper.transcript.kind
        and rule.of.has(place)
        and age >= 0
        and if rule.valid_days is some(days) { age < days }
    }
}

spec fn has_required(application: Application, generation: Generation, rules: Rulebook) -> Bool {
  opaque
  every rule in rules.papers { not lacks(application, generation, rule) }
}

spec fn lists_missing(section: Section, application: Application, rules: Rulebook) -> Bool {
  opaque
  every rule in rules.papers {
    section.missing.has(rule) == lacks(application, section.generation, rule)
  }
}

pub spec fn lacks(application: Application, generation: Generation, rule: PaperRule) -> Bool {
  opaque
  is_asked_of(application, generation, rule) and not any paper in application.certificates {
    paper.generation == generation
      and paper.transcript.kind == rule.kind
      and if rule.kind == "marriage" or rule.required is :if_married {
        not paper.transcript.other_marriage
      }
  }
}

spec fn is_asked_of(application: Application, generation: Generation, rule: PaperRule) -> Bool {
  application.details.line.get(generation) is some(person)
    and rule.of.has(person.place())
    and match rule.required {
      :always => true
      :if_married => person.married
        or any paper in application.certificates { tells_of_marriage(paper, generation) }
      :if_dead => person.dead or any paper in application.certificates {
        readings.tells_of_death(paper, generation, person.relation)
      }
      :optional => false
    }
}

spec fn tells_of_marriage(paper: Certificate, generation: Generation) -> Bool {
  paper.generation == generation
    and not paper.transcript.other_marriage
    and not (paper.transcript.spouse is none and paper.transcript.married is none)
}

fn upcoming(appointment: time.Date?, today: time.Date) -> time.Date? {
  if appointment is some(day) and today <= day { day } else { none }
}

pub fn Dossier.section(self, generation: Generation) -> read Section {
  @sections[@sections.size - 1 - generation]
}

fn Section.is_complete(self) -> Bool {
  @link is :linked and @missing.is_empty() and @entries.all(entry => entry.status is :valid)
}

fn sections_for(
  application: Application,
  rules: Rulebook,
  day: time.Date,
  all: [Reading],
  found: [Difference],
  impossible: [Impossibility],
) -> List<Section> {
  proved require readings.has_deaths(all, application)
  spec line = application.details.line
  spec is_complete = every section in result { section.is_complete() }
  claim result.size == line.size
  claim every section in result { lists_missing(section, application, rules) }
  claim every at, section in result {
    section.generation == line.size - 1 - at
      and holds_own_papers(section, application)
      and section.accounts_for(application)
  }

  claim if impossible.is_empty() and every row in found { row.is_excused } {
    is_complete == every generation in 0..line.size { is_done(application, generation, rules, day) }
  }

  claim if impossible.is_empty() and every row in found { row.is_excused } {
    is_complete == every section in result {
      section.is_in_hand() and section.link is not :not_named | :born_too_late
    }
  }

  oldest = application.details.line.size - 1
  sections = List.filled_by(
    oldest + 1,
    at => section_for(application, oldest - at, rules, day, all, found, impossible),
  )
  prove every generation in 0..line.size { sections[oldest - generation].generation == generation }
  prove every section in sections {
    if section.is_in_hand() { links.has_birth(application, section.generation) }
  }

  prove every section in sections {
    if section.link is :birth_missing { not section.is_in_hand() }
  }

  prove every section in sections {
    if section.link is :child_birth_missing {
      section.generation > 0 and not sections[oldest - section.generation + 1].is_in_hand()
    }
  }

  sections
}

spec fn is_done(
  application: Application,
  generation: Generation,
  rules: Rulebook,
  day: time.Date,
) -> Bool {
  is_linked(application, generation)
    and has_required(application, generation, rules)
    and application.details.line.get(generation) is some(person)
    and every paper in application.certificates {
      if paper.generation == generation { is_good(paper, person.place(), rules, day) }
    }
}

fn section_for(
  application: Application,
  generation: Generation,
  rules: Rulebook,
  day: time.Date,
  all: [Reading],
  found: [Difference],
  impossible: [Impossibility],
) -> Section {
  require generation < application.details.line.size
  proved require readings.has_deaths(all, application)
  claim result.generation == generation and holds_own_papers(result, application)
  claim result.accounts_for(application) and lists_missing(result, application, rules)
  claim if impossible.is_empty() and every row in found { row.is_excused } {
    result.link is not :disputed
      and result.is_complete() == is_done(application, generation, rules, day)
  }

  papers = application.certificates.filter(paper => paper.generation == generation)
  person = as_papers_show(application.details.line[generation], generation, papers, all)
  Section {
    generation,
    person,
    link: links.link_of(application, generation, found, impossible),
    missing: missing_for(application, generation, person, rules),
    entries: entries_for(papers, person.place(), rules, day),
  }
}

fn entries_for(
  take papers: List<Certificate>,
  place: Place,
  rules: Rulebook,
  day: time.Date,
) -> List<Entry> {
  claim is_permutation(result.map(entry => entry.paper), old papers)
  claim every paper in old papers {
    any entry in result { entry.paper == paper }
  }

  claim every entry in result { entry.is_sound() }
  claim (every entry in result { entry.status is :valid })
    == every paper in old papers { is_good(paper, place, rules, day) }

  papers.sort_by(paper => {
    rules.papers.find_where(rule => rule.covers(paper.transcript.kind, place))
      else rules.papers.size
  })

  papers.map(paper => entry_for(paper, place, rules, day))
}

fn missing_for(
  application: Application,
  generation: Generation,
  person: Person,
  rules: Rulebook,
) -> List<PaperRule> {
  proved require every rule in rules.papers {
    is_required(rule, person) == is_asked_of(application, generation, rule)
  }

  claim every rule in rules.papers { result.has(rule) == lacks(application, generation, rule) }
  claim result.is_empty() == has_required(application, generation, rules)
  claim links.has_birth(application, generation) or any rule in result { rule.kind == birth }

  rules.papers.filter(rule => {
    is_required(rule, person)
      and not application.certificates.any(
        paper => paper.generation == generation and meets(paper, rule)
      )
  })
}

// A marriage or a death that a paper shows needs its record, whatever the applicant entered.
fn as_papers_show(
  person: Person,
  generation: Generation,
  own: [Certificate],
  all: [Reading],
) -> Person {
  death = Topic { who: Who { generation, role: :subject }, field: :died }
  Person {
    ..person,
    married: person.married or own.any(paper => shows_marriage(paper)),
    dead: person.dead or all.any(reading => reading.topic == death),
  }
}

fn shows_marriage(paper: Certificate) -> Bool {
  says = paper.transcript
  not says.other_marriage and (says.spouse is not none or says.married is not none)
}

fn is_required(rule: PaperRule, person: Person) -> Bool {
  rule.of.has(person.place()) and match rule.required {
    :always => true
    :if_married => person.married
    :if_dead => person.dead
    :optional => false
  }
}

// The record of another marriage doesn't stand in for that of the line's.
pub fn meets(paper: Certificate, rule: PaperRule) -> Bool {
  is_for_marriage = rule.kind == marriage or rule.required is :if_married
  paper.transcript.kind == rule.kind and not (is_for_marriage and paper.transcript.other_marriage)
}

fn entry_for(paper: Certificate, place: Place, rules: Rulebook, day: time.Date) -> Entry {
  claim result.paper == paper and result.is_sound()
  claim (result.status is :valid) == is_good(paper, place, rules, day)

  rule = rules.rule_for(paper.transcript.kind, place)
    else return Entry { paper, rule: none, status: :not_accepted }
  status = if not rule.is_valid_on(paper.transcript.issued, day) {
    Status.out_of_date
  } else if paper.translation_status(rules.languages) is :missing | :reopened {
    :untranslated
  } else {
    :valid
  }

  Entry { paper, rule, status }
}
