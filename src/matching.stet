// Works out whose paper a certificate is. This is more forgiving than the comparison of papers,
// since a misspelled certificate has to be filed before its difference can be listed.
import text_search
import unicode
import ./application { Application }
import ./certificate { Mention }
import ./dates { WrittenDate }
import ./family { Generation, Person }
import ./links
import ./names { Equivalents, Name }
import ./readings
import ./rulebook { Excuses }

// Further apart than this, two dates of birth suggest a namesake rather than a clerk's slip.
const namesake_days = 5 * 365

// Returns none unless just one person fits. Families reuse names, so only a date of birth decides
// between several.
pub fn whose(subject: Mention, application: Application, excuses: Excuses) -> Generation? {
  spec line = application.details.line

  // It goes to the one person who fits, or else to the one of those who has its date of birth.
  claim if result is some(chosen) {
    chosen < line.size and is_best(subject, application, chosen, excuses)
  }

  claim every generation in 0..line.size {
    if is_best(subject, application, generation, excuses) { result == generation }
  }

  // It never goes to a namesake who was born over five years earlier or later.
  claim if result is some(chosen) and (subject.born, line[chosen].born) is (some(a), some(b)) {
    a.first <= b.last + 1825 and b.first <= a.last + 1825
  }

  claim if result is some(chosen) { not is_ruled_out(subject, application, chosen) }

  // If it has someone's own names and date of birth, it never goes to anyone else.
  claim every generation, person in line {
    if is_exactly(subject, person) { result is none or result == generation }
  }

  var fitting = List<Generation>()
  for generation, person in application.details.line {
    invariant every at in fitting {
      at < generation and may_be(subject, application, at, excuses)
    }

    invariant every at in 0..generation {
      if may_be(subject, application, at, excuses) { fitting.has(at) }
    }

    invariant every j in 0..fitting.size {
      every i in 0..j { fitting[i] < fitting[j] }
    }

    if fits(subject, person, excuses) and not is_namesake(subject, application, generation) {
      fitting.push(generation)
    }
  }

  if fitting is [only] { return only }
  [only] = fitting.filter(at => shares_birth_date(subject, application.details.line[at], excuses))
    else return none
  only
}

// It takes two of the three clues: the given name, the surname and the date of birth.
fn fits(subject: Mention, person: Person, excuses: Excuses) -> Bool {
  claim result == is_candidate(subject, person, excuses)
  claim if is_exactly(subject, person) { result }

  if are_far_apart(subject.born, person.born) { return false }
  clues = [
    resembles(subject.given, person.given, excuses.given_names),
    subject.surname is some(surname) and resembles(surname, person.surname, excuses.surnames),
    shares_birth_date(subject, person, excuses),
  ]

  clues.count(clue => clue) >= 2
}

// Where the line has no date of birth, the records on file can rule someone out. They're no clue
// for them.
fn is_namesake(subject: Mention, application: Application, generation: Generation) -> Bool {
  require generation < application.details.line.size
  claim result == is_ruled_out(subject, application, generation)

  if application.details.line[generation].born is not none { return false }
  records = links.births_of(application, generation)
  not records.is_empty()
    and records.all(record => are_far_apart(subject.born, record.transcript.subject.born))
}

fn are_far_apart(first: WrittenDate?, second: WrittenDate?) -> Bool {
  (first, second) is (some(a), some(b)) and dates.days_apart(a, b) > namesake_days
}

fn shares_birth_date(subject: Mention, person: Person, excuses: Excuses) -> Bool {
  claim result == has_birth_date(subject, person, excuses)

  (subject.born, person.born) is (some(a), some(b))
    and dates.compare(a, b, excuses.tolerance_days) is not :different
}

// Whether the names agree, or have a word each that's equivalent or starts alike.
fn resembles(a: Name, b: Name, equivalents: Equivalents) -> Bool {
  claim if a == b or names.is_excused(equivalents.groups, names.spelling(a), names.spelling(b)) {
    result
  }

  if agree(a, b, equivalents) { return true }
  unicode.words(a).any(x => {
    unicode.words(b).any(y => agree(x, y, equivalents) or start_of(x) == start_of(y))
  })
}

fn agree(a: Str, b: Str, equivalents: Equivalents) -> Bool {
  equivalents.compare(names.spelling(a), names.spelling(b)) is not :different
}

fn start_of(word: Str) -> Text { unicode.first_graphemes(text_search.fold(word), 3) }

spec fn is_best(subject: Mention, application: Application, chosen: Int, excuses: Excuses) -> Bool {
  line = application.details.line
  line.get(chosen) is some(person)
    and may_be(subject, application, chosen, excuses)
    and every other in 0..line.size {
      if other != chosen and may_be(subject, application, other, excuses) {
        has_birth_date(subject, person, excuses)
          and not has_birth_date(subject, line[other], excuses)
      }
    }
}

spec fn may_be(
  subject: Mention,
  application: Application,
  generation: Int,
  excuses: Excuses,
) -> Bool {
  application.details.line.get(generation) is some(person)
    and is_candidate(subject, person, excuses)
    and not is_ruled_out(subject, application, generation)
}

spec fn is_candidate(subject: Mention, person: Person, excuses: Excuses) -> Bool {
  given = resembles(subject.given, person.given, excuses.given_names)
  surname = subject.surname is some(name) and resembles(name, person.surname, excuses.surnames)
  born = has_birth_date(subject, person, excuses)
  ((given and surname) or (given and born) or (surname and born))
    and if (subject.born, person.born) is (some(a), some(b)) {
      a.first <= b.last + 1825 and b.first <= a.last + 1825
    }
}

// The line doesn't say when this person was born, and each of their birth records is over five
// years from the subject's birth.
pub spec fn is_ruled_out(subject: Mention, application: Application, generation: Int) -> Bool {
  application.details.line.get(generation)?.born is none
    and links.has_birth(application, generation)
    and every paper in application.certificates {
      if links.is_birth_of(paper, generation) {
        (subject.born, paper.transcript.subject.born) is (some(a), some(b))
          and (a.first > b.last + 1825 or b.first > a.last + 1825)
      }
    }
}

spec fn has_birth_date(subject: Mention, person: Person, excuses: Excuses) -> Bool {
  (subject.born, person.born) is (some(a), some(b))
    and (readings.are_alike(:date(a), :date(b)) or readings.is_excused(:date(a), :date(b), excuses))
}

spec fn is_exactly(subject: Mention, person: Person) -> Bool {
  subject.given == person.given
    and subject.surname == person.surname
    and person.born is not none
    and subject.born == person.born
}
