// Works out who is who after an edit of the line. People have no ids, so it goes by their names and
// dates of birth, just as they were entered. README.md has the rule, under "Editing the line".
import ./family { Generation, Line, Person }

pub data LineEdit {
  // Each person's new generation, by the one that they had. It leaves out those who are dropped,
  // and anyone who can't be told from another.
  places: Map<Generation, Generation>,

  // The youngest generation whose person is dropped or given another relation. From there up, the
  // line no longer descends as it did.
  first_break: Size?,
}

pub fn LineEdit.new(before: Line, after: Line) -> LineEdit {
  claim every from, to in result.places { to < after.size and may_be_same(before, from, after, to) }
  claim if after.size >= before.size {
    every from in 0..before.size { result.places.has(from) }
  }

  claim if result.first_break is some(first) { breaks_at(before, after, first) }
  claim every generation in 0..(result.first_break else before.size) {
    not breaks_at(before, after, generation)
  }

  first_move = find_first_move(before, after)
  first_dropped = first_move else after.size  // It's the oldest who go, unless someone moved down.
  LineEdit {
    places: if first_move is none {
      same_places(before, after)
    } else {
      moved_places(before, after)
    },
    first_break: find_first_break(before, after, first_dropped),
  }
}

// The first place in a shorter line that an older person has moved down into.
fn find_first_move(before: Line, after: Line) -> Size? {
  if after.size >= before.size { return none }
  for at, now in after {
    if find(now, before[at..]) is some(passed) and passed > 0 { return at }
  }

  none
}

fn find_first_break(before: Line, after: Line, first_dropped: Size) -> Size? {
  for at, was in before {
    if at >= first_dropped or after[at].relation != was.relation { return at }
  }

  none
}

fn same_places(before: Line, after: Line) -> Map<Generation, Generation> {
  claim every from, to in result { to == from and to < min(before.size, after.size) }
  claim every at in 0..min(before.size, after.size) { result.has(at) }

  var places = Map<Generation, Generation>()
  for at in 0..min(before.size, after.size) { places[at] = at }
  places
}

fn moved_places(before: Line, after: Line) -> Map<Generation, Generation> {
  claim every from, to in result { to < after.size and may_have_been(after[to], before, from) }

  var places = Map<Generation, Generation>()
  for to, origin in origins(after, before, start: 0) {
    match origin {
      :same(from) => if not is_ambiguous(before, from, after, to) { places[from] = to }
      // A renaming is only as certain as the person before it.
      :renamed(from) => if from == 0 or places.has(from - 1) { places[from] = to }
      :added | :out_of_order => {}
    }
  }

  places
}

// Who someone in the new line was in the old one.
type Origin = same(Generation) | renamed(Generation) | added | out_of_order

// Goes up the old line from `start`. Each of these people is the next who was entered so, and those
// whom they pass are dropped. Anyone new is a renaming of whoever comes next.
fn origins(people: [Person], before: Line, start: Size) -> List<Origin> {
  claim result.size == people.size
  claim every at, origin in result {
    if origin is :same(from) | :renamed(from) { may_have_been(people[at], before, from) }
  }

  var found = List<Origin>(), next = start
  for person in people {
    origin = if find(person, before[next..]) is some(passed) {
      Origin.same(next + passed)
    } else if find(person, before) is not none {
      :out_of_order
    } else if next < before.size {
      :renamed(next)
    } else {
      :added
    }

    if origin is :same(from) | :renamed(from) { next = from + 1 }
    found.push(origin)
  }

  found
}

// The person is now entered more often than they were, or else the rest of the new line would fit
// as well if they were someone older who was entered alike.
fn is_ambiguous(before: Line, from: Generation, after: Line, to: Size) -> Bool {
  count(after[to], after) > count(after[to], before)
    or not origins(after[to..], before, start: from + 1).has(:out_of_order)
}

fn are_entered_alike(a: Person, b: Person) -> Bool {
  a.given == b.given and a.surname == b.surname and a.born == b.born
}

fn find(person: Person, people: [Person]) -> Size? {
  people.find_where(other => are_entered_alike(person, other))
}

fn count(person: Person, people: [Person]) -> Size {
  people.count(other => are_entered_alike(person, other))
}

// Whether the person who was at `from` can be the one who is at `to` after an edit. Only a shorter
// line moves anyone.
pub spec fn may_be_same(before: [Person], from: Int, after: [Person], to: Int) -> Bool {
  if after.size >= before.size { return to == from }
  after.get(to) is some(now) and may_have_been(now, before, from)
}

// They're entered as that person was, or else it's a renaming, as nobody older was entered so.
spec fn may_have_been(now: Person, before: [Person], from: Int) -> Bool {
  before.get(from) is some(was)
    and (are_entered_alike(now, was)
      or every older in from + 1..before.size { not are_entered_alike(now, before[older]) })
}

// The generation is cut off the end, or has another relation, or an older person has taken its
// place in a shorter line.
pub spec fn breaks_at(before: [Person], after: [Person], generation: Int) -> Bool {
  was = before.get(generation) else return false
  now = after.get(generation) else return true
  now.relation != was.relation or not may_be_same(before, generation, after, generation)
}
