import json
import ./bodies { Paper }
import ./family { Person }
import ./samples {
  ana_birth, carlos_birth, file, for_luis, full_application, giuseppe_marriage, new_application,
  rewrite, rule_on, topic, translate,
}

// Each generation starts with a ruling. Returns those that still have theirs after this edit.
fn ruled_after(make_edit: fn(edit Details)) -> List<Int> {
  var application = new_application(), details = copy application.details
  for generation in 0..3 {
    rule_on(edit application, topic(generation, :spouse, :surname), ["Gómez", "Gomez"])
  }

  make_edit(edit details)
  application.set_details(details)
  application.rulings.keys().map(row => Int(row.who.generation)).sorted()
}

test "moving to another rulebook removes every ruling" {
  expect ruled_after(details => details.rulebook = "spain").is_empty()
}

test "changing a relation removes the rulings of that generation and the older ones" {
  expect ruled_after(details => details.line[2].relation = :mother) == [0, 1]
  expect ruled_after(details => details.line[1].relation = :mother) == [0]
}

test "so does dropping a person, from the end of the line or from the middle" {
  expect ruled_after(details => details.line = details.line[..2]) == [0, 1]
  expect ruled_after(details => details.line = details.line[..1]) == [0]
  expect ruled_after(details => details.line = [details.line[0], details.line[2]]) == [0]

  // Carlos stays, and is now the emigrant, under another name.
  expect ruled_after(details => {
    details.line = [details.line[0], Person { ..details.line[1], given: "Carlo", emigrant: true }]
  }) == [0, 1]
}

test "other edits keep the rulings" {
  expect ruled_after(details => details.appointment = none) == [0, 1, 2]
  expect ruled_after(details => details.shared = true) == [0, 1, 2]
  expect ruled_after(details => details.line[1].dead = true) == [0, 1, 2]

  // A father may turn out to have his own father's name, and the line may grow.
  expect ruled_after(details => {
    details.line[1] = Person { ..details.line[2], emigrant: false }
  }) == [0, 1, 2]

  expect ruled_after(details => {
    details.line = details.line[..2] + [details.line[1], details.line[2]]
  }) == [0, 1, 2]
}

test "a sibling takes the applicant's place, with no appointment, sharing or rulings" {
  var hers = full_application()
  hers.details.shared = true
  rule_on(edit hers, topic(2, :spouse, :given), ["María", "Maria"])
  his = for_luis(hers)
  expect his.details.line.map(person => person.given) == ["Luis", "Carlos", "Giuseppe"]
  expect his.details.line[1..] == hers.details.line[1..]
  expect his.details.rulebook == "italy" and his.details.appointment is none
  expect not his.details.shared and his.rulings.is_empty()
}

test "a sibling gets the ancestors' papers in their order, by where they're filed" {
  var hers = new_application()
  file(edit hers, "marriage", 2, giuseppe_marriage)
  file(edit hers, "misfiled", 0, carlos_birth)
  file(edit hers, "carlos", 1, carlos_birth)
  file(edit hers, "ana", 0, ana_birth)

  // This is blank, as a paper from before that was refused may be.
  file(edit hers, "blank", 2, Paper { ..carlos_birth, kind: "death" })
  expect for_luis(hers).certificates.map(paper => (paper.id, paper.generation, paper.transcript))
    == [
      ("luis 1", 2, hers.paper("marriage").transcript),
      ("luis 2", 1, hers.paper("carlos").transcript),
      ("luis 3", 2, hers.paper("blank").transcript),
    ]
}

test "a carried paper starts at version 1, and its translation counts only if the original's does" {
  var hers = new_application()
  file(edit hers, "carlos", 1, carlos_birth)
  corrections = [("José", "Pepe"), ("Pepe", "Giuseppe")][..each(0..=2)]
  translated_version = each(0..=corrections.size + 1)  // With 0, it never is.
  if translated_version == 1 { translate(edit hers, "carlos") }
  for at, (from, to) in corrections {
    rewrite(edit hers, "carlos", from, to)
    if translated_version == at + 2 { translate(edit hers, "carlos") }
  }

  his = for_luis(hers)
  (original, carried) = (hers.paper("carlos"), his.paper("luis 1"))
  expect carried.version == 1 and carried.transcript == original.transcript
  expect carried.translation_status(["it"]) == original.translation_status(["it"])
  expect carried.translation.map(made => (made.language, made.translator, made.date))
    == original.translation.map(made => (made.language, made.translator, made.date))
}

// Each letter is a given name, and those with the same letter are entered alike.
fn line_of(letters: Str) -> family.Line {
  List.filled_by(letters.size, at => Person {
    relation: if at == 0 { :applicant } else { :father },
    given: letters[at..at + 1],
    surname: "Rossi",
    married: false,
    dead: false,
  })
}

const any_paper = json.decode<certificate.Transcript>(carlos_birth.json())

// Says where an edit of the line takes a paper of this person's, or "-" if it's refused.
fn paper_after(before: Str, after: Str, generation: Generation) -> Text {
  var application = Application { details: Details { rulebook: "italy", line: line_of(before) } }
  application.add(Certificate("paper", generation, any_paper))
  details = Details { ..application.details, line: line_of(after) }
  application.set_details(details) catch error.Error { status: 409, .. } { return "-" }
  "{application.paper("paper").generation}"
}

fn papers_after(before: Str, after: Str) -> Text {
  List.filled_by(before.size, generation => paper_after(before, after, generation)).join("")
}

// Each way to keep some of these people, but not all or none, as the generations that are kept.
fn ways_to_keep(size: Size) -> List<List<Int>> {
  var ways: List<List<Int>> = [[]]
  for generation in 0..size { ways.append(ways.map(kept => kept + [generation])) }
  ways.filter(kept => 0 < kept.size < size)
}

fn kept_from(letters: Str, kept: [Int]) -> Text { kept.map(at => letters[at..at + 1]).join("") }

test "whoever is dropped, a paper follows its person, or the edit is refused" {
  var before = "A"
  for _ in 0..each(1..=4) { before.add(each("A", "G", "P", "C")) }

  ways = ways_to_keep(before.size)
  for kept in ways {
    after = kept_from(before, kept)

    // The oldest are dropped, if that gives this line. If not, it may be any way that does.
    possible = ways
      .filter(way => kept_from(before, way) == after)
      .filter(way => not before.starts_with(after) or way.last() == after.size - 1)
    places = List.filled_by(before.size, generation => {
      place = possible[0].find(generation) else return "-"
      if possible.all(way => way.find(generation) == place) { "{place}" } else { "-" }
    })

    expect papers_after(before, after) == places.join("")
  }
}

test "someone who is edited while the line gets shorter is renamed, and keeps their papers" {
  expect papers_after("AGP", "AX") == "01-"
  expect papers_after("AGPC", "AXC") == "01-2"
  expect papers_after("AGPC", "APX") == "0-12"
  expect papers_after("AGPCL", "APX") == "0-12-"
  expect papers_after("AGPGC", "AGXC") == "012-3"
}

test "no paper goes to a newcomer, or to someone who is out of order or entered twice" {
  expect papers_after("AGPC", "ACX") == "0--1"
  expect papers_after("AGPC", "APG") == "0-1-"
  expect papers_after("AGPC", "APP") == "0---"
  expect papers_after("AGPPC", "APX") == "0----"
  expect papers_after("AGPPC", "APCX") == "0---2"
}

test "papers stay at their generations unless the line gets shorter" {
  expect papers_after("AGP", each("APG", "APC", "AXGP", "AGPC")) == "012"
}
