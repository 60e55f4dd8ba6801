// Works out whose paper a certificate is. This is more forgiving than the comparison of papers,
// since a misspelled certificate has to be filed before its difference can be listed.
import text_search
import unicode
import ./certificate { Mention }
import ./dates
import ./family { Generation, Line, Person }
import ./names { Equivalents, Name }
import ./rulebook { Excuses }

// Further apart than this, two dates of birth suggest a namesake rather than a clerk's slip.
const namesake_days = 5 * 365

// Returns none unless just one person fits. Families reuse names, so only a date of birth decides
// between several.
pub fn whose(subject: Mention, line: Line, excuses: Excuses) -> Generation? {
  var fitting = List<Generation>()
  for generation, person in line {
    if fits(subject, person, excuses) { fitting.push(generation) }
  }

  if fitting is [only] { return only }
  [only] = fitting.filter(at => shares_birth_date(subject, line[at], excuses)) else return none
  only
}

// It takes two of the three clues: the given name, the surname and the date of birth.
fn fits(subject: Mention, person: Person, excuses: Excuses) -> Bool {
  if (subject.born, person.born) is (some(a), some(b)) and dates.days_apart(a, b) > namesake_days {
    return false
  }

  clues = [
    resembles(subject.given, person.given, excuses.given_names),
    subject.surname is some(surname) and resembles(surname, person.surname, excuses.surnames),
    shares_birth_date(subject, person, excuses),
  ]

  clues.count(clue => clue) >= 2
}

fn shares_birth_date(subject: Mention, person: Person, excuses: Excuses) -> Bool {
  (subject.born, person.born) is (some(a), some(b))
    and dates.compare(a, b, excuses.tolerance_days) is not :different
}

// Whether the names agree, or have a word each that's equivalent or starts alike.
fn resembles(a: Name, b: Name, equivalents: Equivalents) -> Bool {
  if agree(a, b, equivalents) { return true }
  unicode.words(a).any(x => {
    unicode.words(b).any(y => agree(x, y, equivalents) or start_of(x) == start_of(y))
  })
}

fn agree(a: Str, b: Str, equivalents: Equivalents) -> Bool {
  equivalents.compare(names.spelling(a), names.spelling(b)) is not :different
}

fn start_of(word: Str) -> Text { unicode.first_graphemes(text_search.fold(word), 3) }
