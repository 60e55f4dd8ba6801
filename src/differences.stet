// The table of discrepancies.
import ./application { Application }
import ./names { Verdict }
import ./readings { compare, Reading, Topic }
import ./rulebook { Excuses }

// Everything that's written about one name or date, when it isn't all the same.
pub data Difference {
  topic: Topic,
  readings: List<Reading>,
  is_excused: Bool,
  takes_ruling: Bool = false,  // It's excused, and wouldn't be by the rulebook alone.
}

// They're about the same thing, they differ, and neither the rulebook nor a ruling excuses it.
pub spec fn clash(a: Reading, b: Reading, excuses: Excuses) -> Bool {
  a.topic == b.topic
    and not readings.are_alike(a.value, b.value)
    and not readings.is_excused(a.value, b.value, excuses)
    and not readings.are_ruled_on(a, b)
}

// The row only quotes what's really written about its name or date.
pub spec fn is_faithful(row: Difference, application: Application) -> Bool {
  opaque
  every reading in row.readings {
    reading.topic == row.topic and readings.is_faithful(reading, application)
  }
}

pub spec fn has_clash(row: Difference, excuses: Excuses) -> Bool {
  opaque
  any a in row.readings {
    any b in row.readings { clash(a, b, excuses) }
  }
}

// It's excused, though the rulebook alone would leave two of its readings at odds.
spec fn rests_on_ruling(row: Difference, excuses: Excuses) -> Bool {
  opaque
  row.is_excused and any a in row.readings {
    any b in row.readings {
      not readings.are_alike(a.value, b.value)
        and not readings.is_excused(a.value, b.value, excuses)
    }
  }
}

// The oldest generation comes first, as in the dossier.
pub fn find(all: [Reading], excuses: Excuses) -> List<Difference> {
  // Whatever clashes is listed, together and unexcused.
  claim every a in all {
    every b in all {
      if clash(a, b, excuses) {
        any row in result {
          not row.is_excused
            and row.topic == a.topic
            and row.readings.has(a)
            and row.readings.has(b)
        }
      }
    }
  }

  // A row has all that's written about its name or date, and nothing about another.
  claim every row in result {
    row.readings == all.filter(reading => reading.topic == row.topic)
  }

  claim every row in result { row.is_excused or has_clash(row, excuses) }
  claim every row in result { row.takes_ruling == rests_on_ruling(row, excuses) }

  var topics = List<Topic>()
  for at, reading in all {
    invariant every done in all[..at] { topics.has(done.topic) }

    topics.push_unique(reading.topic)
  }

  topics.sort_by(topic => topic.rank())
  topics.filter_map(topic => difference_in(topic, all, excuses))
}

fn difference_in(topic: Topic, all: [Reading], excuses: Excuses) -> Difference? {
  claim if result is some(row) {
    row.topic == topic and row.readings == all.filter(reading => reading.topic == topic)
  }

  claim every a in all {
    every b in all {
      if a.topic == topic and clash(a, b, excuses) {
        result is some(row) and not row.is_excused and row.readings.has(a) and row.readings.has(b)
      }
    }
  }

  claim if result is some(row) and not row.is_excused {
    any a in all {
      any b in all { a.topic == topic and clash(a, b, excuses) }
    }
  }

  claim if result is some(row) { row.takes_ruling == rests_on_ruling(row, excuses) }

  readings = all.filter(reading => reading.topic == topic)
  match worst_verdict(readings, excuses) {
    :same => none
    :excused => Difference {
      topic,
      readings,
      is_excused: true,
      takes_ruling: needs_ruling(readings, excuses),
    }
    :different => Difference { topic, readings, is_excused: false }
  }
}

// Every pair is compared, since two readings may each agree with a third and not with one another.
fn worst_verdict(readings: [Reading], excuses: Excuses) -> Verdict {
  claim (result is :different) == any a in readings {
    any b in readings { compare(a, b, excuses) is :different }
  }

  var worst = Verdict.same
  for a in readings {
    for b in readings {
      match compare(a, b, excuses) {
        :same => {}
        :excused => worst = :excused
        :different => return :different
      }
    }
  }

  worst
}

fn needs_ruling(all: [Reading], excuses: Excuses) -> Bool {
  all.any(a => {
    a.is_ruled_on
      and all.any(
        b => b.is_ruled_on and readings.by_rulebook(a.value, b.value, excuses) is :different
      )
  })
}
