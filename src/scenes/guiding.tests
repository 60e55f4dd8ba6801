// Following the steps to a ready dossier.
import server/scenarios { day, wait }
import ../bodies { named, Paper }
import ../samples {
  ana_birth, carlos_birth, giuseppe_birth, giuseppe_marriage, giuseppe_no_naturalization,
  rulebook_json,
}
import ./cases { Case, column, open_sample_case, with_server }

with scenarios

// It has every paper that the sample needs. All but the first are in Spanish, and translated.
fn open_full_case() -> Case {
  case = open_sample_case([
    giuseppe_birth,
    ana_birth,
    carlos_birth,
    giuseppe_marriage,
    giuseppe_no_naturalization,
  ])

  for paper in 1..5 { expect case.translate(paper, version: 1).status() == 200 }
  case
}

const naming_carlo = Paper { ..ana_birth, father: named("Carlo", "Rossi") }

test "an applicant who does each next step ends with a ready dossier" {
  with_server(() => {
    var case = open_sample_case([])
    first = case.steps()
    expect first.int_at("steps.size") == 5
    expect first.text_at("steps.0.text") == "Request the birth record of Giuseppe Rossi."
    expect first.text_at("steps.0.start_by") == "2027-03-03"

    for (paper, next) in [
      (giuseppe_birth, "Request the no naturalization record of Giuseppe Rossi."),
      (giuseppe_no_naturalization, "Request the marriage record of Giuseppe Rossi."),
      (giuseppe_marriage, "Request the birth record of Carlos Rossi."),
      (carlos_birth, "Request the birth record of Ana Rossi."),
    ] {
      expect case.send(paper).text_at("next.text") == next
    }

    var last = case.send(naming_carlo)
    expect last.text_at("next.action") == "correct"
    expect last.text_at("next.reasons.0")
      == "It gives the given name of Carlos Rossi as Carlo, but the birth record of Carlos Rossi has Carlos."

    case.paper_ids = column(case.papers(), "certificates", "id")
    last = case.patch(case.position_of(last.text_at("next.certificate")), ana_birth.json())
    for version in [1, 1, 1, 2] {
      expect case.dossier().json_at("ready") == "false"
      expect last.text_at("next.action") == "translate"
      last = case.translate(case.position_of(last.text_at("next.certificate")), version)
    }

    expect not last.body.contains(`"next"`)
    case.expect_ready()
  })
}

test "an applicant who transcribes a fresh copy isn't sent for another" {
  with_server(() => {
    var case = open_full_case()
    case.book("2027-08-15")
    renewal = case.steps()
    expect renewal.text_at("steps.0.action") == "renew"

    case.file(Paper { ..giuseppe_no_naturalization, issued: "2027-03-01" })
    last = case.translate(5, version: 1)
    expect last.text_at("next.action") == "remove"
    expect last.text_at("next.certificate") == renewal.text_at("steps.0.certificate")

    case.remove(case.position_of(last.text_at("next.certificate")))
    case.expect_ready()
  })
}

test "the dossier follows the adviser's rules and the calendar as they are now" {
  with_server(() => {
    case = open_full_case()
    full = case.dossier()
    expect full.json_at("ready") == "true"
    expect full.int_at("discrepancies.size") == 0 and full.int_at("excused.size") == 3
    expect full.text_at("generations.0.person") == "Giuseppe Rossi"
    expect full.text_at("generations.0.papers.2.valid_until") == "2027-07-30"

    case.change_rules(`{"given_names":[["Maria","María"]]}`)
    strict = case.dossier()
    expect strict.json_at("ready") == "false" and strict.text_at("generations.0.link") == "disputed"
    expect column(strict, "discrepancies", "field") == ["given"]
    expect strict.text_at("discrepancies.0.readings.1.value") == "José"
    expect strict.text_at("discrepancies.0.readings.1.source") == "the birth record of Carlos Rossi"

    case.change_rules(rulebook_json)
    case.book("2027-03-01")
    expect case.dossier().json_at("ready") == "true"
    wait(day)
    expect case.dossier().json_at("ready") == "false"
  })
}

test "a row of the table quotes each paper's own words, beside its id" {
  with_server(() => {
    in_capitals = Paper { ..carlos_birth, subject: named("CARLOS", "Rossi", born: "1945-09-20") }
    case = open_sample_case([in_capitals, naming_carlo])
    (own, childs) = (case.paper_ids[0], case.paper_ids[1])
    row = """
      \{"generation":1,"role":"subject","person":"Carlos Rossi","field":"given","readings":[
      \{"value":"CARLOS","source":"the birth record of Carlos Rossi","certificate":"{own}"},
      \{"value":"Carlo","source":"the birth record of Ana Rossi","certificate":"{childs}"},
      \{"value":"Carlos","source":"the line that you entered"}]}
      """
    expect case.dossier().json_at("discrepancies") == "[{row.replace("\n", "")}]"
  })
}
