// These tests try every route of the real server, for leaks and for broken rules. What each route
// does is tested in scenes/.
import server/access_test { Customer }
import server/request_search
import server/scenarios { anonymous }
import server/two_worlds
import ./bodies { Form, Kin, named, Paper, ruling_json }
import ./readings { Field, Role }
import ./samples {
  ana_birth, carlos_birth, giuseppe_birth, giuseppe_marriage, rulebook_json, sample_line,
}
import ./scenes/cases { apply, Case, enter_rules, log_in, sign_up, with_server }

// These two use every optional field, with the customer's name in each text so that a leak shows.
fn full_rulebook_json(name: Str, valid_days: Int = 365, wait_days: Int = 120) -> Text {
  """
    \{"title": "{name}'s rules", "languages": ["it", "de"],
      "given_names": [["Giuseppe", "José"], ["Maria", "{name}"]],
      "surnames": [["Bianchi", "Blanco"], ["Rossi", "{name}"]],
      "date_tolerance_days": 3, "appointment_wait_days": 100,
      "papers": [
        \{"kind": "birth", "of": ["applicant", "between", "emigrant"], "required": "always",
          "valid_days": {valid_days}, "wait_days": {wait_days}, "correction_days": 90,
          "translation_days": 10},
        \{"kind": "marriage", "of": ["emigrant"], "required": "if_married", "wait_days": 30,
          "correction_days": 90},
        \{"kind": "death", "of": ["between", "emigrant"], "required": "if_dead", "wait_days": 15,
          "correction_days": 60},
        \{"kind": "baptism", "of": ["emigrant"], "required": "optional", "wait_days": 45,
          "correction_days": 45}]}
    """
}

fn full_paper(name: Str) -> Paper {
  person = named(name, name, born: "1910-03", died: "1990")
  Paper {
    kind: "marriage",
    language: "es",
    issued: "2027-02-02",
    reference: "{name}, Book 12",
    subject: person,
    father: person,
    mother: person,
    spouse: person,
    married: "1960-05-11",
    other_marriage: true,
  }
}

// The tests below find each route by themselves. If one of them can't make a request work, send
// that route one here.
fn set_up_customer(name: Str) -> Customer {
  (owner, spare) = (sign_up(name), log_in(name))
  var line = copy sample_line
  line[0].given = name
  line[1].relation = "mother"
  form = Form { rulebook: enter_rules(owner, full_rulebook_json(name)), line, shared: true }
  var case = apply(applicant: owner, adviser: owner, form, [])
  case.change_rules(full_rulebook_json(name, wait_days: 150))
  case.share(false)
  expect case.amend(Form { ..form, appointment: "2027-07-02" }.json()).status() == 200

  case.file(Paper { ..full_paper(name), other_marriage: false }, generation: 0)
  case.file(full_paper(name), generation: 1)
  case.file(Paper { ..carlos_birth, father: named(name, "Rossi") })
  expect case.translate(2, version: 1).status() == 200
  case.correct(2, Paper { ..full_paper(name), reference: "{name}, Book 13" }.json())
  case.correct(2, `{"issued":"2027-02-03","reference":"Book 14"}`)
  expect case.move(2, generation: 0).status() == 200
  case.file(Paper { ..giuseppe_marriage, spouse: named(name, "Bianchi") }, generation: 2)

  _ = owner.get("{case.rulebook_path()}/cases")
  _ = owner.get("{case.advisers_path()}/certificates")
  ruling = ruling_json(0, "subject", "surname", [name, "Rossi"], "{name}'s reason")
  expect case.rule(ruling).status() == 201
  Customer { people: [owner], leavers: [(spare, spare.new_request("POST", "/logout", ""))] }
}

test "each route keeps customers apart" with scenarios {
  set_time_limit(5m)
  access_test.run(with_server, set_up_customer, [
    :shared_input("GET /rulebooks/:id", "id"),
    :shared_input("/applications/*", "rulebook"),
  ])
}

// The test above doesn't vary `?generation`, the fields of a rule for papers or a ruling's row, so
// this sends them.
test "another customer's requests change nothing, whichever fields they have" with scenarios {
  with_server(() => {
    (ana, bo) = (set_up_customer("ana").people[0], set_up_customer("bo").people[0])
    rulebook = "/rulebooks/{ana.get("/rulebooks").text_at("rulebooks.0.id")}"
    path = "/applications/{ana.get("/applications").text_at("applications.0.id")}"
    own = "/applications/{bo.get("/applications").text_at("applications.0.id")}"
    paper = "certificates/{ana.get("{path}/certificates").text_at("certificates.0.id")}"
    views = ["/rulebooks", rulebook, path, "{path}/certificates", "{path}/dossier", "{path}/steps"]
    before = views.map(view => ana.get(view).body)

    (rules, transcript) = (full_rulebook_json("bo", valid_days: 30), full_paper("bo").json())
    expect bo.patch(rulebook, rules).status() == 403
    expect bo.post("/rulebooks", rules).status() == 201
    expect bo.post("{path}/certificates?generation=2", transcript).status() == 404
    expect bo.post("{own}/certificates?generation=2", transcript).status() == 201
    expect bo.patch("{path}/{paper}", transcript).status() == 404
    expect bo.patch("{own}/{paper}", transcript).status() == 404
    case = path.replace("/applications", "{rulebook}/cases")
    for role in Role.all {
      for field in Field.all {
        ruling = ruling_json(0, role.name, field.name, ["ana", "Rossi"])
        expect bo.post("{case}/rulings", ruling).status() == 403
      }
    }

    expect views.map(view => ana.get(view).body) == before
  })
}

// This sends thousands of generated requests, and fails if one breaks a rule in state.stet, causes
// a panic or gets a 500.
test "no sequence of requests breaks a rule" (seed: request_search.Seed) with scenarios {
  set_time_limit(480s)
  request_search.run(with_server, seed, set_up_customer)
}

// The next two tests would try every three words of the scene in this path, which is some 400,000
// requests and more than a run allows. So their scenes send it themselves.
const withdrawal = "DELETE /rulebooks/:id/cases/:application/rulings/:ruling_id"

// This runs in two worlds, and Ana adds a paper in only one. Then Bo and a guest try every route,
// and the test fails if they're sent anything different.
test "nobody else can tell that Ana has a paper" with scenarios {
  set_time_limit(5m)
  two_worlds.run(with_server, except: [withdrawal], worlds => {
    (ana, bo) = (set_up_customer("ana").people[0], set_up_customer("bo").people[0])
    path = "/applications/{ana.get("/applications").text_at("applications.0.id")}"
    _ = worlds.secretly(
      owner: ana,
      outsiders: [bo, anonymous()],
      () => ana.post("{path}/certificates", giuseppe_birth.json()),
    )

    ruling = "rulings/{ana.get("{path}/dossier").text_at("rulings.0.id")}"
    for (adviser, status) in [(ana, 403), (bo, 404)] {
      cases = "/rulebooks/{adviser.get("/rulebooks").text_at("rulebooks.0.id")}/cases"
      expect bo.delete("{path.replace("/applications", cases)}/{ruling}").status() == status
    }
  })
}

// Deleting the rulebook is meant to tell: it's refused while an application follows it.
test "not even her adviser can tell that Ana has applied" with scenarios {
  set_time_limit(5m)
  two_worlds.run(with_server, except: ["DELETE /rulebooks/:id", withdrawal], worlds => {
    (ana, ada) = (sign_up("ana"), sign_up("ada"))
    form = Form { rulebook: enter_rules(ada, rulebook_json), line: sample_line }
    line = [Kin { ..sample_line[0], given: "Ada" }] + sample_line[1..]
    var own = apply(applicant: ada, adviser: ada, Form { ..form, line }, [])
    applied = worlds.secretly(
      owner: ana,
      outsiders: [ada, anonymous()],
      () => ana.post("/applications", form.json()),
    )

    hidden = Case { ..own, id: applied.text_at("id") }  // Ada sends its requests too.
    own.change_rules(`{"languages":["it","es"]}`)
    own.file(carlos_birth)
    expect hidden.send(carlos_birth).status() == 404

    own.share()
    own.file(ana_birth, generation: 0)
    ruling = ruling_json(0, "subject", "given", ["Ada", "Ana"])
    expect hidden.rule(ruling).status() == 404
    made = own.rule(ruling)
    expect hidden.withdraw(made).status() == 404
    expect own.withdraw(made).status() == 204
  })
}
