// The family line, as the applicant knows it.
import json { Json }
import ./dates { WrittenDate }
import ./names { Name }
import ./rulebook { Place }

pub const max_generations = 12

// A position in the line. The applicant is 0, and their parent is 1.
pub type Generation = Int where 0 <= it < max_generations

// What someone is to the person before them in the line.
pub type Relation = applicant | father | mother

// `married` and `dead` have no defaults, since leaving one out would drop a required paper.
pub data Person {
  relation: Relation,
  given: Name,
  surname: Name,
  born: WrittenDate? = none,
  married: Bool,  // For an ancestor, to the other parent of their child in the line.
  dead: Bool,
  emigrant: Bool = false,
}

// It starts with the applicant, and may not reach the emigrant yet.
pub type Line = List<Person>
  where 1 <= it.size <= max_generations, "must have 1 to 12 people",
    every i in 0..it.size { (it[i].relation is :applicant) == (i == 0) },
    "must start with the applicant, and go on with fathers or mothers",
    every i in 0..it.size { not it[i].emigrant or (i > 0 and i == it.size - 1) },
    "can have the emigrant only as its last ancestor"

// Someone who can start a line.
pub type Applicant = Person
  where it.relation is :applicant, "must be the applicant", not it.emigrant, "can't be the emigrant"

pub Applicant is Json

pub fn Person.place(self) -> Place {
  claim (result is :applicant) == (@relation is :applicant)
  claim (result is :emigrant) == (@emigrant and @relation is not :applicant)

  if @relation is :applicant { :applicant } else if @emigrant { :emigrant } else { :between }
}

pub fn Person.full_name(self) -> Text { "{@given} {@surname}" }

// Whether an edit of the line drops the person at this generation, or gives them another relation.
pub fn is_lost(before: Line, after: Line, generation: Int) -> Bool {
  spec has_changed = 0 <= generation < before.size
    and (generation >= after.size or after[generation].relation != before[generation].relation)
  claim if has_changed { result }
  claim if after.size >= before.size { result == has_changed }

  was = before.get(generation) else return false
  now = after.get(generation) else return true
  now.relation != was.relation or is_displaced(before, after, generation)
}

// People have no ids, so a drop from the middle only shows by an older person moving down.
fn is_displaced(before: Line, after: Line, generation: Size) -> Bool {
  after.size < before.size
    and after.get(generation) is some(now)
    and not now.is_entered_as(before[generation])
    and before[generation + 1..].any(older => now.is_entered_as(older))
}

// Each person's generation after an edit of the line, by the one that they had. It leaves out those
// who are dropped, and anyone whose place is unclear because another was entered alike.
pub fn new_places(before: Line, after: Line) -> Map<Generation, Generation> {
  claim every from, to in result { to < after.size and may_be_same(before, from, after, to) }
  claim if after.size >= before.size {
    every from in 0..before.size { result.has(from) }
  }

  var places = Map<Generation, Generation>()
  if not List.filled_by(after.size, at => is_displaced(before, after, at)).has(true) {
    for at in 0..min(before.size, after.size) { places[at] = at }
    return places
  }

  // Each is the next who was entered so. Anyone new is a renaming of whoever comes next, and is
  // only as clear as the person before them.
  var next = 0, is_clear = true
  for at, now in after {
    if now.find_in(before[next..]) is some(dropped) {
      next += dropped
      is_clear = now.count_in(after) <= now.count_in(before)
        and not may_start_at(before, next + 1, after[at..])
    } else if next == before.size or now.find_in(before) is not none {
      continue
    }

    if is_clear { places[next] = at }
    next += 1
  }

  places
}

// Whether these people, apart from any who are new, are all in the line from there on, in order.
fn may_start_at(line: Line, start: Size, people: [Person]) -> Bool {
  var next = start
  for person in people {
    if person.find_in(line) is not none {
      next += person.find_in(line[min(next, line.size)..]) else return false
    }

    next += 1
  }

  true
}

// Whether the person who was at `from` can be the one who is at `to` after an edit. Only a shorter
// line moves anyone, and it's no renaming if an older person has come to that place.
pub spec fn may_be_same(before: [Person], from: Int, after: [Person], to: Int) -> Bool {
  if after.size >= before.size { return to == from }
  (before.get(from), after.get(to)) is (some(was), some(now))
    and (now.is_entered_as(was)
      or every older in from + 1..before.size { not now.is_entered_as(before[older]) })
}

fn Person.is_entered_as(self, other: Person) -> Bool {
  @given == other.given and @surname == other.surname and @born == other.born
}

fn Person.find_in(self, people: [Person]) -> Size? {
  people.find_where(other => @is_entered_as(other))
}

fn Person.count_in(self, people: [Person]) -> Size { people.count(other => @is_entered_as(other)) }
