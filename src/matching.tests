import ./dates { WrittenDate }
import ./samples { italian_rules, new_application }

fn ancestor(given: Name, born: Str = "") -> Person {
  Person {
    relation: :father,
    given,
    surname: "Rossi",
    born: WrittenDate.read(born),
    married: true,
    dead: true,
  }
}

// The line starts with Ana, so the first of these ancestors is generation 1.
fn whose_in(ancestors: [Person], given: Name, surname: Name, born: Str = "") -> Generation? {
  line = [new_application().details.line[0]] + ancestors
  whose(Mention { given, surname, born: WrittenDate.read(born) }, line, italian_rules().excuses())
}

test "equivalents, accents, slips and second names don't stop a match" {
  line = [ancestor("Carlos"), ancestor("Giuseppe")]
  expect whose_in(line, each("José", "José María", "Giusepe"), each("Rossi", "Rosi")) == 2
  expect whose_in(line, "CÁRLO", "Rossi") == 1
}

test "a surname alone isn't enough, but a date of birth stands in for a name" {
  line = [ancestor("Carlos"), ancestor("Giovanni", "1880-03-04")]
  expect whose_in(line, "Juan", "Rossi") is none
  expect whose_in(line, "Juan", "Rossi", "1880-03-04") == 2
  expect whose_in(line, "Juan", "Ferrari", "1880-03-04") is none
}

test "namesakes are told apart by date of birth, or not at all" {
  line = [ancestor("José", "1950"), ancestor("Carlos"), ancestor("Giuseppe")]
  expect whose_in(line, "José", "Rossi") is none
  expect whose_in(line, "Giuseppe", "Rossi", "1950-02-02") == 1
  expect whose_in(line, "José", "Rossi", "1880-03-04") == 3
  expect whose_in(line, "José", "Rossi", "1952") is none
}
