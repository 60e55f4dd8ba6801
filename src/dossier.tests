import error
import ./bodies { Paper }
import ./samples {
  ana_birth, date, file, full_application, giuseppe_birth, giuseppe_marriage, italian_rules,
  new_application, rewrite, translate,
}

fn dossier_of(application: Application, today: Str = "2027-03-01") -> Dossier {
  assemble(application, italian_rules(), date(today))
}

// Lists what's wrong with the papers, and checks that it holds the dossier back.
fn faults(application: Application) -> List<Text> {
  dossier = dossier_of(application)
  found = dossier.sections.flat_map(section => {
    section.entries
        .filter(entry => entry.status is not :valid)
        .map(entry => "{entry.paper.id} {entry.status}")
      + section.missing.map(rule => "{section.generation} lacks {rule.kind}")
  })

  expect dossier.is_ready == found.is_empty()
  found
}

test "a full dossier is ready, and runs from the emigrant down in the rulebook's order" {
  dossier = dossier_of(full_application())
  expect dossier.is_ready
  expect dossier.sections.flat_map(section => section.entries.map(entry => entry.paper.id))
    == ["giuseppe", "marriage", "electoral", "carlos", "ana"]
}

test "an empty one lacks what's required of each person" {
  expect faults(new_application()) == [
    "2 lacks birth",
    "2 lacks marriage",
    "2 lacks no_naturalization",
    "1 lacks birth",
    "0 lacks birth",
  ]
}

test "a paper has to be valid on the appointment day, and not just today" {
  var application = full_application()
  application.details.appointment = date("2027-07-30")  // The 180th day from 1 February.
  expect faults(application).is_empty()
  application.details.appointment = date("2027-07-31")
  expect faults(application) == ["electoral out_of_date"]
  application.details.appointment = date("2999-12-31")
  expect faults(application) == ["electoral out_of_date", "carlos out_of_date", "ana out_of_date"]
}

test "it takes an appointment that hasn't passed" {
  var application = full_application()
  expect dossier_of(application, "2027-07-01").is_ready
  expect not dossier_of(application, "2027-07-02").is_ready
  application.details.appointment = none
  expect not dossier_of(application).is_ready
}

test "a corrected paper holds it back until it's translated again" {
  var application = full_application()
  rewrite(edit application, "carlos", "José", "Giuseppe")
  expect faults(application) == ["carlos untranslated"]
  translate(edit application, "carlos")
  expect faults(application).is_empty()
}

test "any discrepancy holds it back, even about a spouse" {
  var application = full_application()
  rewrite(edit application, "carlos", "María", "Rosa")
  translate(edit application, "carlos")
  expect not dossier_of(application).is_ready
}

test "the line has to reach the emigrant" {
  var application = full_application()
  application.remove("electoral")
  application.details.line[2].emigrant = false
  rewrite(edit application, "giuseppe", "2026-01-15", "2027-01-15")
  dossier = dossier_of(application)
  expect dossier.sections.all(section => section.is_complete()) and not dossier.is_ready
}

test "papers that aren't required have to be accepted and valid too" {
  var application = full_application()
  file(edit application, "baptism", 2, Paper { ..giuseppe_birth, kind: "baptism" })
  expect faults(application).is_empty()
  file(edit application, "typo", 0, Paper { ..ana_birth, kind: "brith" })
  file(edit application, "old copy", 0, Paper { ..ana_birth, issued: "2020-02-01" })
  expect faults(application) == ["old copy out_of_date", "typo not_accepted"]
}

test "a marriage or a death that a paper shows needs its record" {
  var application = full_application()
  rewrite(edit application, "carlos", `"José"`, `"José","died":"1944"`)
  rewrite(edit application, "carlos", `"subject"`, `"married":"1970","subject"`)
  translate(edit application, "carlos")
  expect faults(application) == ["2 lacks death", "1 lacks marriage"]
}

test "the record of another marriage won't do" {
  var application = full_application()
  rewrite(edit application, "marriage", `"other_marriage":false`, `"other_marriage":true`)
  translate(edit application, "marriage")
  expect faults(application) == ["2 lacks marriage"]
}

test "nor will it where the adviser always asks for a marriage record" {
  var application = full_application(), rules = italian_rules()
  rules.papers[2] = PaperRule { ..rules.papers[2], of: [:emigrant], required: :always }
  expect assemble(application, rules, date("2027-03-01")).is_ready

  rewrite(edit application, "marriage", `"other_marriage":false`, `"other_marriage":true`)
  translate(edit application, "marriage")
  dossier = assemble(application, rules, date("2027-03-01"))
  expect dossier.section(2).missing.map(rule => rule.kind) == ["marriage"] and not dossier.is_ready
}

test "any other record will do, even if it names a second spouse" {
  var application = full_application()
  rewrite(
    edit application,
    "electoral",
    `"other_marriage":false`,
    `"spouse":{"given":"Rosa"},"other_marriage":true`,
  )
  translate(edit application, "electoral")
  expect faults(application).is_empty()
}

test "a paper that was saved blank, or with a date after its issue, still opens and counts" {
  var application = full_application()
  application.remove("marriage")
  saved = each(
    Paper { ..giuseppe_marriage, married: none },
    Paper { ..giuseppe_marriage, spouse: none, mother: giuseppe_marriage.spouse },
    Paper { ..giuseppe_marriage, married: "2940-05-11" },
  )

  file(edit application, "marriage", 2, saved)
  translate(edit application, "marriage")
  expect application.paper("marriage").transcript.check_credible() fails error.Error {
    status: 400,
    ..,
  }

  expect faults(application).is_empty()
}

test "a translation counts only while its language is accepted" {
  rules = Rulebook { ..italian_rules(), languages: ["de"] }
  dossier = assemble(full_application(), rules, date("2027-03-01"))
  expect not dossier.is_ready
  expect dossier.sections.all(
    section => section.entries.all(entry => entry.status is :untranslated)
  )
}

test "Weiß and Weiss are a discrepancy, unless the adviser excuses it" {
  var application = full_application(), rules = italian_rules()
  rewrite(edit application, "marriage", "Bianchi", "Weiß")
  rewrite(edit application, "carlos", "Blanco", "Weiss")
  for id in ["marriage", "carlos"] { translate(edit application, id) }
  expect not dossier_of(application).is_ready

  rules.surnames = [["Weiß", "Weiss"]]
  expect assemble(application, rules, date("2027-03-01")).is_ready
}
