// Who sees a case, and when.
import server/scenarios { TestClient }
import ../bodies { Form }
import ./cases {
  apply, Case, column, enter_rules, expect_refusal, open_case, sign_up, view_paths, with_server,
}
import ./rossis { gomez_papers, gomez_ruling, short_line }

with scenarios

// Its adviser can't tell it from a case that doesn't exist.
pub fn expect_hidden(case: Case) {
  listing = "{case.rulebook_path()}/cases"
  expect case.adviser.get(listing).json_at("cases") == "[]"
  for view in view_paths {
    hidden = case.adviser.get("{case.advisers_path()}{view}")
    expect hidden.status() == 404
    expect hidden.body == case.adviser.get("{listing}/made-up{view}").body
  }

  expect case.rule(gomez_ruling()).status() == 404
  expect case.rule("\{}").status() == 404
}

pub fn expect_forbidden(case: Case, member: TestClient) {
  listing = "{case.rulebook_path()}/cases"
  replies = [case.advisers_path(), "{listing}/made-up"].flat_map(path => {
    view_paths.map(view => member.get("{path}{view}")) + [
      member.post("{path}/rulings", gomez_ruling()),
      member.post("{path}/rulings", "\{}"),
      member.delete("{path}/rulings/made-up"),
    ]
  })

  for reply in replies + [member.get(listing)] { expect_refusal(reply, 403, "not_its_adviser") }
}

test "an application is shared only when its applicant says so, and a move unshares it" {
  with_server(() => {
    case = open_case([])
    expect case.details().json_at("shared") == "false"
    expect case.amend(`{"shared":true}`).json_at("shared") == "true"

    // Naming the rulebook that it already follows isn't a move.
    same = Form { rulebook: case.rulebook, line: short_line }
    expect case.amend(same.json()).json_at("shared") == "true"

    other = Form { ..same, rulebook: enter_rules(case.adviser), shared: true }
    expect case.amend(other.json()).json_at("shared") == "false"
    expect case.details().json_at("shared") == "false"
    expect case.applicant.post("/applications", other.json()).json_at("shared") == "true"
  })
}

test "an adviser sees a case just while it's shared, and nobody else does" {
  with_server(() => {
    case = open_case(gomez_papers)
    ada = case.adviser
    expect_hidden(case)

    case.share()
    expect ada.get("{case.rulebook_path()}/cases").json_at("cases")
      == "[\{\"id\":\"{case.id}\",\"applicant\":\"Ana Rossi\",\"appointment\":\"2027-07-01\"}]"
    for view in view_paths {
      shown = ada.get("{case.advisers_path()}{view}")
      expect shown.status() == 200 and shown.body == case.applicant.get("{case.path()}{view}").body
      expect ada.get("{case.path()}{view}").status() == 404
    }

    expect ada.patch(case.path(), `{"appointment":"2027-09-15"}`).status() == 404
    expect_forbidden(case, sign_up("bea"))
    expect_forbidden(case, case.applicant)

    // It isn't under her other rulebook, or under one that doesn't exist.
    expect_hidden(Case { ..case, rulebook: enter_rules(ada) })
    expect ada.get("/rulebooks/made-up/cases/{case.id}").status() == 404

    case.share(false)
    expect_hidden(case)
  })
}

test "cases are listed by appointment, with none last, and then by id" {
  with_server(() => {
    (ada, ana, bea) = (sign_up("ada"), sign_up("ana"), sign_up("bea"))
    form = Form { rulebook: enter_rules(ada), line: short_line }
    booked: List<(TestClient, Text?)> = [
      (bea, none),
      (ana, none),
      (bea, "2027-07-01"),
      (ana, "2027-07-01"),
      (ana, "2999-12-31"),
      (bea, "2020-01-01"),
    ]

    ids = booked.map(((client, appointment)) => {
      apply(client, ada, Form { ..form, appointment, shared: true }, []).id
    })

    expect ana.post("/applications", form.json()).status() == 201
    expect column(ada.get("/rulebooks/{form.rulebook}/cases"), "cases", "id")
      == [ids[5]] + ids[2..4].sorted() + [ids[4]] + ids[..2].sorted()
  })
}
