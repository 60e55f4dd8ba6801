import ./family { Person }
import ./samples { new_application, rule_on, topic }

// Each generation starts with a ruling. Returns those that still have theirs after this edit.
fn ruled_after(make_edit: fn(edit Details)) -> List<Int> {
  var application = new_application(), details = copy application.details
  for generation in 0..3 {
    rule_on(edit application, topic(generation, :spouse, :surname), ["Gómez", "Gomez"])
  }

  make_edit(edit details)
  application.set_details(details)
  application.rulings.keys().map(row => Int(row.who.generation)).sorted()
}

test "moving to another rulebook removes every ruling" {
  expect ruled_after(details => details.rulebook = "spain").is_empty()
}

test "changing a relation removes the rulings of that generation and the older ones" {
  expect ruled_after(details => details.line[2].relation = :mother) == [0, 1]
  expect ruled_after(details => details.line[1].relation = :mother) == [0]
}

test "so does dropping a person, from the end of the line or from the middle" {
  expect ruled_after(details => details.line = details.line[..2]) == [0, 1]
  expect ruled_after(details => details.line = details.line[..1]) == [0]
  expect ruled_after(details => details.line = [details.line[0], details.line[2]]) == [0]

  // Carlos stays, and is now the emigrant, under another name.
  expect ruled_after(details => {
    details.line = [details.line[0], Person { ..details.line[1], given: "Carlo", emigrant: true }]
  }) == [0, 1]
}

test "other edits keep the rulings" {
  expect ruled_after(details => details.appointment = none) == [0, 1, 2]
  expect ruled_after(details => details.shared = true) == [0, 1, 2]
  expect ruled_after(details => details.line[1].dead = true) == [0, 1, 2]

  // A father may turn out to have his own father's name, and the line may grow.
  expect ruled_after(details => {
    details.line[1] = Person { ..details.line[2], emigrant: false }
  }) == [0, 1, 2]

  expect ruled_after(details => {
    details.line = details.line[..2] + [details.line[1], details.line[2]]
  }) == [0, 1, 2]
}
