import json
import ./bodies { named, Paper }
import ./samples {
  carlos_birth, date, file, full_application, giuseppe_birth, italian_rules, rewrite, rewritten,
}

// No discrepancy in these tests should wait for an impossible date to be checked.
fn corrections_of(application: Application) -> List<Correction> {
  rules = italian_rules()
  assembled = dossier.assemble(application, rules, date("2027-03-01"))
  found = needed(assembled, application, rules.excuses())
  awaited = assembled.differences.filter(row => awaits_record(row, assembled))
  expect found.waiting == awaited.map(row => row.topic)
  found.fixes
}

fn targets(application: Application) -> List<Target> {
  corrections_of(application).map(correction => correction.target)
}

test "a person's own birth record decides their name, even against the rest" {
  expect targets(full_application()).is_empty()
  expect targets(rewritten("ana", "Carlos", "Carlo")) == [:paper("ana")]
  expect targets(rewritten("giuseppe", "Rossi", "Rosso"))
    == [:paper("marriage"), :paper("electoral"), :paper("carlos"), :line(2)]
}

test "the marriage record decides the spouse's name, and the reason quotes both" {
  var application = full_application()
  rewrite(edit application, "marriage", "Maria", "Rosa")
  expect corrections_of(application).map(correction => correction.reason) == [
    "It gives the given name of the spouse of Giuseppe Rossi as María, but the marriage record of Giuseppe Rossi has Rosa.",
  ]
}

test "nothing is corrected until the deciding record has come" {
  var application = full_application()
  rewrite(edit application, "carlos", "José", "Josué")
  application.remove("giuseppe")
  expect targets(application).is_empty()
}

test "when two papers agree with the record and not with each other, one is corrected" {
  var application = full_application()
  rewrite(edit application, "marriage", `"1910"`, `"1910-03-01"`)
  rewrite(edit application, "electoral", "1910-03-04", "1910-03-07")
  expect targets(application) == [:paper("electoral")]
}

test "a corrected copy of the deciding record isn't changed back to match the old one" {
  var application = full_application()
  rewrite(edit application, "giuseppe", "Rossi", "Rosso")
  file(edit application, "corrected", 2, Paper { ..giuseppe_birth, issued: "2027-03-01" })
  expect targets(application) == [:paper("giuseppe")]
}

// The wrong copy may be the one that was corrected, or a later one that was mistyped.
test "a copy that contradicts every other paper is blamed alone, whenever it was issued or filed" {
  for right in full_application().certificates {
    for (from, to) in [("Rossi", "Rosso"), ("José", "Josué"), ("Maria", "Rosa"), ("1910", "1911")] {
      says = json.encode(right.transcript)
      if not says.contains(from) { continue }
      wrong = json.decode<Paper>(says.replace(from, to))
      for issued in ["2020-01-01", "{right.transcript.issued}", "2027-03-01"] {
        var application = full_application()
        file(edit application, "wrong", right.generation, Paper { ..wrong, issued })
        expect Set.of(targets(application)) == Set.of([Target.paper("wrong")])
        application.certificates.reverse()
        expect Set.of(targets(application)) == Set.of([Target.paper("wrong")])
      }
    }
  }
}

test "where each copy has another paper on its side, the later copy decides" {
  var application = full_application()
  for id in ["giuseppe", "electoral"] { rewrite(edit application, id, "Rossi", "Rosso") }
  file(edit application, "corrected", 2, Paper { ..giuseppe_birth, issued: "2027-03-01" })
  if each(false, true) { application.certificates.reverse() }
  expect targets(application) == [:paper("giuseppe"), :paper("electoral")]
}

test "a paper that's to be removed isn't corrected" {
  var application = full_application()
  subject = named("Giuseppe", "Rosi", born: "1910-03-04")
  file(edit application, "census", 2, Paper { ..giuseppe_birth, kind: "census", subject })
  expect targets(application).is_empty()
}

test "a broken link is blamed on the birth record that breaks it" {
  expect targets(rewritten("ana", `"father"`, `"mother"`)) == [:paper("ana")]
  expect targets(rewritten("carlos", "1945", "2001")) == [:paper("carlos")]
}

// Carlos has these copies of his birth record, a month apart. Each gives his name and his father's.
fn targets_with_copies(in_line: Text, copies: [(Str, Str)]) -> Set<Target> {
  var application = full_application()
  application.details.line[1].given = in_line
  for id in ["ana", "carlos"] { application.remove(id) }
  for at, (own, father) in copies {
    file(edit application, "{at}", 1, Paper {
      ..carlos_birth,
      issued: "2026-0{at + 1}-01",
      subject: named(own, "Rossi", born: "1945-09-20"),
      father: named(father, "Rossi"),
    })
  }

  if each(false, true) { application.certificates.reverse() }
  Set.of(targets(application))
}

test "two copies that both mend an old one are weighed without it" {
  expect targets_with_copies("Carlos", [("Carlo", "Josué"), ("Carlos", "José"), ("Carlo", "José")])
    == Set.of([Target.paper("0"), :paper("2")])
  expect targets_with_copies("Karl", [("Carlo", "Josué"), ("Carlo", "José"), ("Carlos", "José")])
    == Set.of([Target.paper("0"), :paper("1"), :line(1)])
}

test "a fresh copy that still has the fault is held to the one that mends it" {
  expect targets_with_copies("Carlo", [("Carlo", "Josué"), ("Carlos", "José"), ("Carlo", "Josué")])
    == Set.of([Target.paper("0"), :paper("2"), :line(1)])
}

test "one copy may mend several" {
  expect targets_with_copies("Carlo", [("Carlo", "Josué"), ("Carlo", "Pepe"), ("Carlos", "José")])
    == Set.of([Target.paper("0"), :paper("1"), :line(1)])
}
