// Which paper the applicant is told to have corrected.
import server/scenarios
import ../bodies { Kin, named, Paper }
import ./cases { open_case, with_server }
import ./rossis { ana_rossi, giuseppe, her_birth, his_birth, his_marriage, line_of, short_line }

with scenarios

const check_his_dates = "check_dates generation 1: 0"

// This record of hers lacks her father's surname.
const first_name_only = Paper { ..her_birth, language: "es", father: named("Giuseppe") }

test "while no copy names the father in full, each is to be corrected and none translated" {
  with_server(() => {
    var copies: List<Paper> = [first_name_only, reissued(first_name_only)]
    if each(false, true) { copies.reverse() }
    case = open_case(copies + [his_birth()])
    expect case.outline() == ["correct paper 0: 100", "correct paper 1: 100"]
  })
}

test "a record that doesn't name the father is to be corrected, even if he was born too late" {
  with_server(() => {
    var case = open_case([])
    case.file(first_name_only, generation: 0)
    case.file(his_birth("1980-03-04"), generation: 1)
    expect case.dossier().text_at("generations.0.link") == "born_too_late"
    expect case.outline() == ["correct paper 0: 100", "correct paper 1: 90", check_his_dates]
  })
}

test "nothing is corrected to an impossible date, or translated while that's checked" {
  with_server(() => {
    marriage = Paper { ..his_marriage("1960-05-05"), language: "es", subject: his_birth().subject }
    case = open_case([her_birth, his_birth(), marriage])
    case.correct(1, his_birth("1960-03-04").json())
    expect case.dossier().int_at("discrepancies.size") == 1
    expect case.dossier().int_at("impossible.size") == 1
    expect case.outline() == [check_his_dates]

    case.correct(1, his_birth("1980-03-04").json())
    expect case.outline() == ["correct paper 1: 90", check_his_dates, check_his_dates]
    case.correct(1, his_birth("1931-03-04").json())
    expect case.outline() == ["correct paper 2: 100", "fix_line generation 1: 0"]
    case.correct(1, his_birth("1930-03-04").json())
    expect case.outline() == ["translate paper 2: 10"]
    case.correct(2, `{"subject":{"born":"1960-03-04"}}`)
    expect case.outline() == ["correct paper 2: 100", check_his_dates]
  })
}

test "her true date of birth decides nothing until his impossible one is corrected" {
  with_server(() => {
    var case = open_case([], line_of([Kin { ..ana_rossi, born: "1966-06-01" }, giuseppe]))
    case.file(Paper { ..her_birth, language: "es" }, generation: 0)
    case.file(his_birth("1960-03-04"), generation: 1)
    expect case.dossier().int_at("discrepancies.size") == 2
    expect case.outline() == [check_his_dates]

    case.correct(1, `{"subject":{"born":"1930-03-04"}}`)
    expect case.outline() == ["fix_line generation 0: 0", "translate paper 0: 10"]
  })
}

const ana_rosi = Kin { ..ana_rossi, surname: "Rosi" }

// This copy has both her and her father as Rosi.
const misspelled = ana_rosi.birth(father: named("Giuseppe", "Rosi"))

fn reissued(paper: Paper) -> Paper { Paper { ..paper, issued: "2027-01-07" } }

test "a copy that mends her father's name isn't to be corrected back for her own" {
  with_server(() => {
    case = open_case([misspelled, reissued(her_birth), his_birth()], line_of([ana_rosi, giuseppe]))
    expect case.outline() == ["fix_line generation 0: 0", "remove paper 0: 0"]

    case.remove(0)
    case.set_line(short_line)
    case.expect_ready()
  })
}

test "a fresh copy that mends nothing is to be corrected, if it alone differs" {
  with_server(() => {
    fresh = reissued(ana_rosi.birth(father: named("Giuseppe", "Rossi")))
    expect open_case([her_birth, fresh, his_birth()]).outline() == ["correct paper 1: 90"]
  })
}

test "her daughter's record is held to the copy that mends hers" {
  with_server(() => {
    eva = Kin { ..ana_rosi, given: "Eva", born: "1990-02-03" }
    case = open_case(
      [eva.birth(mother: named("Ana", "Rosi")), misspelled, reissued(her_birth), his_birth()],
      line_of([eva, Kin { ..ana_rosi, relation: "mother" }, giuseppe]),
    )
    expect case.outline()
      == ["correct paper 0: 90", "fix_line generation 1: 0", "remove paper 1: 0"]
  })
}
