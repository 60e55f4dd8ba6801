// Dates that can't all be true of one life.
import server/scenarios
import ../bodies { Kin, named, Paper }
import ./cases { open_case, with_server }
import ./rossis { ana_rossi, her_birth, his_birth, his_death, his_marriage, line_of, undated_line }

with scenarios

test "a father can't have died over 300 days before the birth, whatever the tolerance" {
  with_server(() => {
    case = open_case([her_birth, his_birth(), his_death("1964-08-04")])
    for tolerance in [0, 30] {
      case.change_rules("\{\"date_tolerance_days\":{tolerance}}")
      for (died, rows) in [("1964-08-04", 1), ("1964-07", 1), ("1964-08-05", 0), ("1964", 0)] {
        case.correct(2, his_death(died).json())
        case.expect_impossible(rows)
      }
    }
  })
}

test "an impossible life is shown with its dates and their papers, and so is its step" {
  with_server(() => {
    case = open_case([her_birth, his_birth(), his_death("1964-08-04")])
    (birth, death) = (case.paper_ids[0], case.paper_ids[2])
    row = """
      \{"generation":1,"person":"Giuseppe Rossi",
      "text":"By the papers, Giuseppe Rossi died over 300 days before Ana Rossi was born.","readings":[
      \{"value":"1964-08-04","source":"the death record of Giuseppe Rossi","certificate":"{death}"},
      \{"value":"1965-06-01","source":"the birth record of Ana Rossi","certificate":"{birth}"}]}
      """
    expect case.dossier().json_at("impossible") == "[{row.replace("\n", "")}]"

    step = """
      \{"action":"check_dates",
      "text":"By the papers, Giuseppe Rossi died over 300 days before Ana Rossi was born. Check these dates.","reasons":[
      "The date of death of Giuseppe Rossi is 1964-08-04 on the death record of Giuseppe Rossi.",
      "The date of birth of Ana Rossi is 1965-06-01 on the birth record of Ana Rossi."],
      "generation":1,"doubtful":true,"days":0,"late":false}
      """
    expect case.steps().json_at("steps") == "[{step.replace("\n", "")}]"
  })
}

test "a mother can't have died before the birth" {
  with_server(() => {
    rosa = Kin { relation: "mother", given: "Rosa", surname: "Gil", born: "1930-03-04" }
    death = Paper { kind: "death", subject: named("Rosa", "Gil", died: "1965-05-31") }
    papers = [ana_rossi.birth(mother: named("Rosa", "Gil")), rosa.birth(), death]
    case = open_case(papers, line_of([ana_rossi, rosa]))
    case.expect_impossible(1)
    case.correct(2, `{"subject":{"died":"1965-06-01"}}`)
    case.expect_impossible(0)
  })
}

test "a parent is at least 4,380 days older than their child" {
  with_server(() => {
    case = open_case([her_birth, his_birth()], undated_line)
    for (born, rows) in [("1965-05-31", 1), ("1953-06-05", 1), ("1953-06-04", 0), ("1953", 0)] {
      case.correct(1, his_birth(born).json())
      case.expect_impossible(rows)
    }

    case.correct(1, his_birth("1966").json())
    expect case.dossier().text_at("generations.0.link") == "born_too_late"
    expect case.dossier().int_at("impossible.size") == 1
    expect case.actions() == ["correct", "check_dates"]
  })
}

test "nobody marries after their death, and each rule that's broken has a row" {
  with_server(() => {
    second = Paper { ..his_marriage("1981"), other_marriage: true }
    case = open_case([her_birth, his_birth(), his_death("1980-02-02"), second])
    case.expect_impossible(1)
    case.correct(3, `{"married":"1980"}`)
    case.expect_impossible(0)
    case.correct(3, `{"married":"1981"}`)
    case.correct(2, his_death("1920").json())
    case.expect_impossible(3)
  })
}
