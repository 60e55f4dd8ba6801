// An adviser's ruling, which excuses some values in one row of one case's dossier.
import error
import time
import unicode
import ./differences { Difference }
import ./names
import ./readings { Field, Reading, Topic }

pub type Values = List<Text> where 2 <= it.size <= 10, "must have 2 to 10 values"

pub type Reason = Text
  where it.char_count() <= 500 and not unicode.trim(it).is_empty(),
    "must have 1 to 500 characters, and not be blank"

// The values are kept as the adviser typed them.
pub data Ruling { id: Text, date: time.Date, values: Values, reason: Reason }

// A row has at most one.
pub type Rulings = Map<Topic, Ruling>

// Unlike on papers, a year isn't the same as a day inside it.
pub spec fn is_same_value(field: Field, a: Str, b: Str) -> Bool {
  if field is :given | :surname {
    names.spelling(a).whole == names.spelling(b).whole
  } else {
    a == b
  }
}

// Its own row has a ruling, and it's among the values.
pub spec fn is_ruled_on(reading: Reading, rulings: Rulings) -> Bool {
  rulings.get(reading.topic) is some(ruling)
    and any value in ruling.values { is_same_value(reading.topic.field, value, reading.written) }
}

// Sets each reading's `is_ruled_on`.
pub fn mark(all: [Reading], rulings: Rulings) -> List<Reading> {
  claim result.size == all.size
  claim every at, reading in all {
    result[at] == Reading { ..reading, is_ruled_on: is_ruled_on(reading, rulings) }
  }

  keys = Map.of_pairs(rulings.map((topic, ruling) => (topic, keys_of(topic.field, ruling.values))))
  all.map(reading => Reading {
    ..reading,
    is_ruled_on: keys.get(reading.topic) is some(ruled)
      and ruled.has(key_of(reading.topic.field, reading.written)),
  })
}

// `rows` is the dossier's discrepancies and excused differences.
pub fn check_values(topic: Topic, values: Values, rows: [Difference]) {
  spec field = topic.field
  claim succeeds
    == ((every j in 0..values.size {
      every i in 0..j { not is_same_value(field, values[i], values[j]) }
    })
      and every value in values {
        any row in rows {
          row.topic == topic
            and any reading in row.readings { is_same_value(field, value, reading.written) }
        }
      })

  keys = keys_of(topic.field, values)
  for at, key in keys {
    error.check(not keys[..at].has(key), "A value is repeated.", code: "repeated_value")
  }

  written = rows
    .filter(row => row.topic == topic)
    .flat_map(row => row.readings.map(reading => key_of(topic.field, reading.written)))
  if not keys.all(key => written.has(key)) {
    fail error.conflict(
      "That row of the dossier doesn't have these values.",
      code: "no_such_difference",
    )
  }
}

fn keys_of(field: Field, values: [Text]) -> List<Text> { values.map(value => key_of(field, value)) }

// Two values are the same if their keys are equal.
fn key_of(field: Field, value: Str) -> Text {
  match field {
    :given | :surname => names.spelling(value).whole
    :born | :married | :died => value
  }
}
