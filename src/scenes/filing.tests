// Transcribing a paper: whose it is, when it's refused, and that it's kept.
import tasks
import server/scenarios { Reply }
import ../bodies { Form, Kin, named, Paper }
import ../samples { ana_birth, carlos_birth, giuseppe_birth, giuseppe_marriage }
import ./cases { Case, expect_refusal, open_case, open_sample_case, with_server }
import ./rossis { ana_rossi, her_birth, his_birth, his_death, his_marriage }

with scenarios

test "a transcribed certificate is linked to its person, or the applicant is asked" {
  with_server(() => {
    case = open_sample_case([])
    expect case.send(ana_birth).int_at("generation") == 0
    expect case.send(giuseppe_marriage).text_at("person") == "Giuseppe Rossi"

    stranger = Paper { ..carlos_birth, subject: named("Ernesto", "Rossi", born: "1945-09-20") }
    expect_refusal(case.send(stranger), 409, "whose_paper")
    expect_refusal(case.send(stranger, generation: 3), 400, "no_such_generation")
    expect case.send(stranger, generation: 1).text_at("person") == "Carlos Rossi"

    expect case.papers().int_at("certificates.size") == 3
    expect case.papers().text_at("certificates.2.transcript.subject.given") == "Ernesto"

    alone = Kin { relation: "applicant", given: "A", surname: "R" }
    refused = case.amend(Form { rulebook: case.rulebook, line: [alone] }.json())
    expect_refusal(refused, 409, "person_has_papers")
  })
}

// Ana's father José has no date of birth in the line, which then has these ancestors. His birth
// record is on file.
fn open_namesake_case(ancestors: [Kin]) -> Case {
  var case = open_case([], [Kin { ..ana_rossi, born: "1990" }, Kin { given: "José" }] + ancestors)
  case.change_rules(`{"given_names":[["Giuseppe","José"]]}`)
  case.file(Kin { given: "José", born: "1958-01-01" }.birth(), generation: 1)
  case
}

test "a grandfather's record isn't filed under his namesake, unless the applicant says so" {
  with_server(() => {
    case = open_namesake_case([])
    for born in ["1920-01-01", "1953-01-01"] {
      expect_refusal(case.send(his_birth(born)), 409, "whose_paper")
    }

    expect case.send(his_birth("1953-01-02")).int_at("generation") == 1
    expect case.send(his_birth("1920-01-01"), generation: 1).int_at("generation") == 1
  })
}

test "once the line reaches the grandfather, his record goes to him" {
  with_server(() => {
    filed = open_namesake_case([Kin { given: "Giuseppe" }]).send(his_birth("1920-01-01"))
    expect filed.status() == 201 and filed.int_at("generation") == 2
  })
}

test "a misfiled certificate can be moved or removed" {
  with_server(() => {
    case = open_sample_case([giuseppe_birth])
    expect_refusal(case.move(0, generation: 3), 400, "no_such_generation")
    moved = case.move(0, generation: 1)
    expect moved.text_at("person") == "Carlos Rossi"
    expect moved.text_at("translation_status") == "not_needed"

    case.remove(0)
    expect case.applicant.delete(case.paper_path(0)).status() == 404
  })
}

test "a transcript that can't be right is refused" {
  with_server(() => {
    case = open_sample_case([])
    for (paper, why) in [
      (Paper { ..giuseppe_birth, issued: "2027-03-02" }, "future"),
      (Paper { ..giuseppe_birth, subject: named("Giuseppe", "Rossi") }, "date of birth"),
      (Paper { ..giuseppe_birth, subject: named("Giuseppe", born: "1910-03-04") }, "surname"),
    ] {
      refused = case.send(paper)
      expect refused.status() == 400 and refused.contains(why)
    }
  })
}

test "a blank record, or a date after its paper's issue, is refused and not saved" {
  with_server(() => {
    case = open_case([her_birth, his_birth(), his_death("1980-02-02")])
    before = case.papers().body
    unborn = named("Eva", born: "2026-11-03")
    for (paper, why) in [
      (his_marriage("1960", spouse: none), "has to name the spouse"),
      (his_marriage(married: none), "has to give the date of marriage"),
      (his_death(died: none), "has to give its subject's date of death"),
      (Paper { ..her_birth, mother: unborn }, "The mother's date of birth is after"),
      (his_birth("2965"), "The subject's date of birth is after"),
      (his_marriage("2026-12"), "The date of marriage is after"),
      (Kin { given: "Ernesto", born: "2965" }.birth(), "The subject's date of birth is after"),
    ] {
      refused = case.send(paper)
      expect refused.status() == 400 and refused.text_at("message").contains(why)
    }

    for (changes, why) in [
      (`{"issued":"1979-12-31"}`, "The subject's date of death is after"),
      (`{"subject":{"died":null}}`, "has to give its subject's date of death"),
      (`{"kind":"marriage"}`, "has to name the spouse"),
    ] {
      refused = case.patch(2, changes)
      expect refused.status() == 400 and refused.text_at("message").contains(why)
    }

    expect case.papers().body == before
    for died in ["2026", "2026-11", "2026-11-02"] {
      expect case.send(his_death(died)).status() == 201
    }
  })
}

test "a paper with several faults is refused for each in turn, and not saved" {
  with_server(() => {
    case = open_case([])
    subject = named("Ernesto", "Paz")
    var paper = Paper { kind: "marriage", issued: "2027-03-02", subject, married: "2965" }
    expect_refusal(case.send(paper), 400, "future_date")
    paper.issued = "2027-03-01"
    expect_refusal(case.send(paper), 400, "blank_record")
    paper.spouse = named("Eva")
    expect_refusal(case.send(paper), 400, "after_issue")
    paper.married = "1960"
    expect_refusal(case.send(paper), 409, "whose_paper")
    expect case.papers().json_at("certificates") == "[]"
  })
}

test "a full application takes another paper once one is removed" {
  set_time_limit(120s)
  with_server(() => {
    var case = open_case([])
    for _ in 0..100 { case.file(his_birth(), generation: 1) }
    expect_refusal(case.send(his_birth(), generation: 1), 409, "too_many_papers")
    expect_refusal(case.send(his_birth(), generation: 2), 400, "no_such_generation")

    case.remove(0)
    expect case.send(his_birth(), generation: 1).status() == 201
  })
}

// Sends three papers at once, each under its own idempotency key.
fn send_three(case: Case) -> List<Reply> {
  tasks.map_index(3, i => case.with_key("key-{i}").send(ana_birth))
}

// This runs many times, each with a different fault inside `simulate`: a crash, a power loss, a
// full disk or a failed sync.
test "whatever fails, an acknowledged paper is kept and a retry doesn't save it twice" {
  with_server(() => {
    case = open_sample_case([])
    replies = simulate(() => send_three(case))

    saved = case.papers()
    for reply in replies {
      if reply.end is :status(201) { expect saved.contains(reply.text_at("id")) }
    }

    expect send_three(case).all(reply => reply.status() == 201)
    expect case.papers().int_at("certificates.size") == 3
  })
}
