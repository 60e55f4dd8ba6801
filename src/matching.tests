import ./bodies { named, Paper }
import ./rulebook { Rulebook }
import ./samples { file, giuseppe_birth, italian_rules, new_application }

fn ancestor(given: Name, born: Str = "") -> Person {
  Person {
    relation: :father,
    given,
    surname: "Rossi",
    born: WrittenDate.read(born),
    married: true,
    dead: true,
  }
}

// The line starts with Ana, so the first of these ancestors is generation 1.
fn application_with(ancestors: [Person]) -> Application {
  var application = new_application()
  application.details.line = [application.details.line[0]] + ancestors
  application
}

fn whose_of(application: Application, given: Name, surname: Name, born: Str) -> Generation? {
  whose(
    Mention { given, surname, born: WrittenDate.read(born) },
    application,
    italian_rules().excuses(),
  )
}

fn whose_in(ancestors: [Person], given: Name, surname: Name, born: Str = "") -> Generation? {
  whose_of(application_with(ancestors), given, surname, born)
}

test "equivalents, accents, slips and second names don't stop a match" {
  line = [ancestor("Carlos"), ancestor("Giuseppe")]
  expect whose_in(line, each("José", "José María", "Giusepe"), each("Rossi", "Rosi")) == 2
  expect whose_in(line, "CÁRLO", "Rossi") == 1
  expect whose_in([Person { ..ancestor("Carlos"), surname: "Aßmann" }], "Carlos", "Assmann") == 1
}

test "a surname alone isn't enough, but a date of birth stands in for a name" {
  line = [ancestor("Carlos"), ancestor("Giovanni", "1880-03-04")]
  expect whose_in(line, "Juan", "Rossi") is none
  expect whose_in(line, "Juan", "Rossi", "1880-03-04") == 2
  expect whose_in(line, "Juan", "Ferrari", "1880-03-04") is none
}

test "namesakes are told apart by date of birth, or not at all" {
  line = [ancestor("José", "1950"), ancestor("Carlos"), ancestor("Giuseppe")]
  expect whose_in(line, "José", "Rossi") is none
  expect whose_in(line, "Giuseppe", "Rossi", "1950-02-02") == 1
  expect whose_in(line, "José", "Rossi", "1880-03-04") == 3
  expect whose_in(line, "José", "Rossi", "1952") is none
}

test "names that are nothing alike are no clue, and a word or its first three letters is one" {
  line = [ancestor("Carlos Alberto")]
  expect whose_in(line, each("Alberto", "Carmelo", "Juan Carlos"), "Rossi") == 1
  expect whose_in(line, each("Camilo", "Ca", "Roberto"), "Rossi") is none
  expect whose_in(line, "Carlos", each("Romano", "Grossi")) is none
}

test "given names and surnames are matched by their own equivalents" {
  line = [Person { ..ancestor("Giuseppe"), surname: "Bianchi" }]
  expect whose_in(line, "José", "Blanco") == 1
  expect whose_in([Person { ..ancestor("Bianchi"), surname: "Giuseppe" }], "Blanco", "José") is none
}

test "a birth may be 1,825 days off, and no more" {
  line = [ancestor("Giuseppe", "1910-03-04")]
  expect whose_in(line, "Giuseppe", "Rossi", each("1915-03-03", "1905-03-05", "1915")) == 1
  expect whose_in(line, "Giuseppe", "Rossi", each("1915-03-04", "1905-03-04", "2999")) is none
}

test "a date of birth that two people share decides nothing" {
  line = [ancestor("José", "1950"), ancestor("Giuseppe", "1950-02")]
  expect whose_in(line, "José", "Rossi", "1950-02-02") is none
  expect whose_in(line, "José", "Rossi", "1950-08-02") == 1
}

// The first of these ancestors has a record of this kind for each date of birth.
fn with_records(ancestors: [Person], dates: [Str], kind: Str = "birth") -> Application {
  var application = application_with(ancestors)
  for born in dates {
    subject = named("Giuseppe", "Rossi", born)
    file(edit application, born, 1, Paper { ..giuseppe_birth, kind, subject })
  }

  application
}

test "someone with no date in the line is ruled out only by every one of their birth records" {
  application = with_records([ancestor("José")], ["1910-03-04", "1958"])
  expect whose_of(application, "José", "Rossi", each("1915-03-03", "1905-03-05", "1963", "")) == 1
  expect whose_of(application, "José", "Rossi", each("1915-03-04", "1905-03-04", "1964")) is none
}

test "other kinds of record rule nobody out, and nor does any against a date in the line" {
  expect whose_of(with_records([ancestor("José")], ["1958"], "baptism"), "José", "Rossi", "1920")
    == 1
  expect whose_of(with_records([ancestor("José", "1920")], ["1958"]), "José", "Rossi", "1920") == 1
}

test "a birth record on file is no clue, and decides nothing between namesakes" {
  expect whose_of(with_records([ancestor("José")], ["1958"]), "Pedro", "Rossi", "1958") is none
  expect whose_of(
    with_records([ancestor("José"), ancestor("Giuseppe")], ["1958"]),
    "José",
    "Rossi",
    "1958",
  ) is none
}

test "names are matched whichever apostrophes they have, by their start or by a group" {
  marks = ["'", "ʼ", "‘", "’"]
  (entered, typed) = (each(marks), each(marks))
  line = [Person { ..ancestor("Carlos"), surname: "D{entered}Angelo" }]
  expect whose_in(line, "Carlos", "D{typed}Angeli") == 1

  rules = Rulebook { ..italian_rules(), surnames: [["D{typed}Angelo", "Ángel"]] }
  subject = Mention { given: "Carlos", surname: "Ángel" }
  expect whose(subject, application_with(line), rules.excuses()) == 1
}

test "names are matched whichever capital of i they have, by their start or by a group" {
  (entered, typed) = (each("i", "I", "İ"), each("i", "I", "İ"))
  line = [Person { ..ancestor("Carlos"), surname: "{entered}nan" }]
  expect whose_in(line, "Carlos", "{typed}nal") == 1

  rules = Rulebook { ..italian_rules(), surnames: [["{typed}nan", "Ynan"]] }
  subject = Mention { given: "Carlos", surname: "Ynan" }
  expect whose(subject, application_with(line), rules.excuses()) == 1
}
