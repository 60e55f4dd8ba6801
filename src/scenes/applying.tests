// Starting an application, and editing its line.
import server/scenarios { kill, start }
import ../bodies { Form, Kin, Paper }
import ./cases {
  Case, enter_rules, expect_refusal, open_case, open_sample_case, sign_up, with_server,
}
import ./rossis { ana_rossi, carlo, giuseppe, her_birth, his_birth, line_of, pietro, short_line }

with scenarios

test "an applicant enters their line, moves the appointment and withdraws" {
  with_server(() => {
    case = open_sample_case([])
    (ana, ada) = (case.applicant, case.adviser)
    expect ana.get("/applications").text_at("applications.0.applicant") == "Ana Rossi"
    expect ada.get(case.path()).status() == 404

    case.book("2027-09-15")
    expect_refusal(case.amend(`{"rulebook":"missing"}`), 400, "no_such_rulebook")
    expect case.details().text_at("appointment") == "2027-09-15"
    expect case.details().text_at("line.2.born") == "1910"

    expect_refusal(ada.delete(case.rulebook_path()), 409, "rulebook_in_use")
    expect ana.delete(case.path()).status() == 204
    expect ada.delete(case.rulebook_path()).status() == 204
  })
}

test "a line has to run from the applicant toward the emigrant" {
  with_server(() => {
    ana = sign_up("ana")
    form = Form { rulebook: enter_rules(ana), line: short_line }
    lines: List<(List<Kin>, Text)> = [
      ([Kin { ..ana_rossi, relation: "mother" }, giuseppe], "start with the applicant"),
      ([ana_rossi, Kin { ..giuseppe, relation: "applicant" }], "start with the applicant"),
      ([ana_rossi, Kin { ..giuseppe, emigrant: true }, pietro], "last ancestor"),
      ([ana_rossi, Kin { ..giuseppe, born: "about 1930" }], "must be a date"),
    ]

    for (people, why) in lines {
      refused = ana.post("/applications", Form { ..form, line: line_of(people) }.json())
      expect refused.status() == 400 and refused.contains(why)
    }

    too_late = ana.post("/applications", Form { ..form, appointment: "9999-12-31" }.json())
    expect too_late.status() == 400 and too_late.contains("1500 to 2999")
  })
}

// The PATCH moves the appointment too, and none of it may be saved.
fn expect_line_refused(case: Case, people: List<Kin>) {
  before = case.views()
  changes = Form { rulebook: case.rulebook, appointment: "2027-09-15", line: line_of(people) }
  expect_refusal(case.amend(changes.json()), 409, "person_has_papers")
  expect case.views() == before
}

test "someone who has papers can be renamed, but not dropped from the middle of the line" {
  with_server(() => {
    case = open_case([her_birth, his_birth()], line_of([ana_rossi, giuseppe, pietro]))
    expect_line_refused(case, [ana_rossi, pietro])

    case.set_line(line_of([ana_rossi, Kin { ..giuseppe, given: "José" }]))
    expect case.papers().text_at("certificates.1.person") == "José Rossi"
  })
}

test "those who move down the line keep their papers and translations" {
  with_server(() => {
    papers = [Paper { ..pietro.birth(), language: "es" }, carlo.birth()]
    case = open_case(papers, line_of([ana_rossi, giuseppe, pietro, carlo]))
    case.correct(0, `{"reference":"Book 12"}`)
    expect case.translate(0, version: 2).status() == 200
    expect_line_refused(case, [ana_rossi, giuseppe, pietro])

    before = case.papers().body
    case.set_line(line_of([ana_rossi, pietro, carlo]))
    kill()
    start([])
    expect case.papers().text_at("certificates.0.translation_status") == "done"
    expect case.papers().body == before
      .replace(`"generation":2`, `"generation":1`)
      .replace(`"generation":3`, `"generation":2`)
  })
}

test "of two who were entered alike, one can be dropped once they're told apart" {
  with_server(() => {
    undated = Kin { ..pietro, born: none }
    var case = open_case([], line_of([ana_rossi, undated, undated, carlo]))
    case.file(pietro.birth(), generation: 2)
    expect_line_refused(case, [ana_rossi, undated, carlo])

    case.set_line(line_of([ana_rossi, undated, pietro, carlo]))
    case.set_line(line_of([ana_rossi, pietro, carlo]))
    expect case.papers().int_at("certificates.0.generation") == 1
  })
}
