// These tests run the real server on a simulated network, disk and clock.
import json
import tasks
import server/access_test { Customer }
import server/request_search
import server/scenarios { Reply, TestClient, anonymous, as_user, day, kill, start, wait }
import server/two_worlds
import ./bodies { Form, named, Paper, ruling_json }
import ./readings { Field, Role }
import ./samples {
  ana_birth, carlos_birth, giuseppe_birth, giuseppe_marriage, giuseppe_no_naturalization, luis,
  rulebook_json, sample_line,
}

fn details_json(rulebook: Str) -> Text { Form { rulebook, line: sample_line }.json() }

fn with_server(scenario: fn()) { scenarios.run(main, scenario) }

fn sign_up(name: Str) -> TestClient {
  as_user(name).with_login(anonymous().post("/join", "name={name}&password={name}+password", :form))
}

fn log_in(name: Str) -> TestClient {
  as_user(name)
    .with_login(anonymous().post("/login", "name={name}&password={name}+password", :form))
}

// Returns the new certificate's path.
fn transcribe(client: TestClient, application: Str, transcript: Str) -> Text {
  id = client.post("{application}/certificates", transcript).text_at("id")
  "{application}/certificates/{id}"
}

fn translate(client: TestClient, paper: Str, version: Int, date: Str = "2027-03-01") -> Reply {
  body = json.object()
    .put("version", version)
    .put("language", "it")
    .put("translator", "T. Ferro")
    .put("date", date)
  client.put("{paper}/translation", body.finish())
}

// These two use every optional field, with the customer's name in each text so that a leak shows.
fn full_rulebook_json(name: Str) -> Text {
  """
    \{"title": "{name}'s rules", "languages": ["it", "de"],
      "given_names": [["Giuseppe", "José"], ["Maria", "{name}"]],
      "surnames": [["Bianchi", "Blanco"], ["Rossi", "{name}"]],
      "date_tolerance_days": 3, "appointment_wait_days": 100,
      "papers": [
        \{"kind": "birth", "of": ["applicant", "between", "emigrant"], "required": "always",
          "valid_days": 365, "wait_days": 120, "correction_days": 90, "translation_days": 10},
        \{"kind": "marriage", "of": ["emigrant"], "required": "if_married", "wait_days": 30,
          "correction_days": 90},
        \{"kind": "death", "of": ["between", "emigrant"], "required": "if_dead", "wait_days": 15,
          "correction_days": 60},
        \{"kind": "baptism", "of": ["emigrant"], "required": "optional", "wait_days": 45,
          "correction_days": 45}]}
    """
}

fn full_transcript_json(name: Str) -> Text {
  mention =
    `{"given": "NAME", "surname": "NAME", "born": "1910-03", "died": "1990"}`.replace("NAME", name)
  """
    \{"kind": "marriage", "language": "es", "issued": "2027-02-02", "reference": "{name}, Book 12",
      "subject": {mention}, "father": {mention}, "mother": {mention}, "spouse": {mention},
      "married": "1960-05-11", "other_marriage": true}
    """
}

// The next two tests find each route by themselves. If one of them can't make a request work, send
// that route one here.
fn set_up_customer(name: Str) -> Customer {
  (owner, spare) = (sign_up(name), log_in(name))
  rules = full_rulebook_json(name)
  rulebook = owner.post("/rulebooks", rules).text_at("id")
  _ = owner.patch("/rulebooks/{rulebook}", rules.replace("120", "150"))
  line = [
    bodies.Kin { ..sample_line[0], given: name },
    bodies.Kin { ..sample_line[1], relation: "mother" },
    sample_line[2],
  ]

  details = Form { rulebook, line, shared: true }.json()
  path = "/applications/{owner.post("/applications", details).text_at("id")}"
  _ = owner.patch(path, `{"shared":false}`)
  _ = owner.patch(path, details.replace("07-01", "07-02"))
  _ = owner.post(
    "{path}/certificates?generation=0",
    full_transcript_json(name).replace("true", "false"),
  )
  _ = owner.post("{path}/certificates?generation=1", full_transcript_json(name))
  paper = transcribe(owner, path, carlos_birth.json().replace("José", name))
  _ = translate(owner, paper, 1)
  _ = owner.patch(paper, full_transcript_json(name).replace("Book 12", "Book 13"))
  _ = owner.patch(paper, `{"issued":"2027-02-03","reference":"Book 14"}`)
  _ = owner.put("{paper}/person", `{"generation":0}`)
  _ = owner.post(
    "{path}/certificates?generation=2",
    giuseppe_marriage.json().replace("Maria", name),
  )
  _ = owner.get("/rulebooks/{rulebook}/cases")
  case = path.replace("/applications", "/rulebooks/{rulebook}/cases")
  _ = owner.get("{case}/certificates")
  ruling = ruling_json(0, "subject", "surname", [name, "Rossi"], "{name}'s reason")
  expect owner.post("{case}/rulings", ruling).status() == 201
  Customer { people: [owner], leavers: [(spare, spare.new_request("POST", "/logout", ""))] }
}

test "each route keeps customers apart" with scenarios {
  set_time_limit(5m)
  access_test.run(with_server, set_up_customer, [
    :shared_input("GET /rulebooks/:id", "id"),
    :shared_input("/applications/*", "rulebook"),
  ])
}

// The test above doesn't vary `?generation`, the fields of a rule for papers or a ruling's row, so
// this sends them.
test "another customer's requests change nothing, whichever fields they have" with scenarios {
  with_server(() => {
    (ana, bo) = (set_up_customer("ana").people[0], set_up_customer("bo").people[0])
    rulebook = "/rulebooks/{ana.get("/rulebooks").text_at("rulebooks.0.id")}"
    path = "/applications/{ana.get("/applications").text_at("applications.0.id")}"
    own = "/applications/{bo.get("/applications").text_at("applications.0.id")}"
    paper = "certificates/{ana.get("{path}/certificates").text_at("certificates.0.id")}"
    views = ["/rulebooks", rulebook, path, "{path}/certificates", "{path}/dossier", "{path}/steps"]
    before = views.map(view => ana.get(view).body)

    (rules, transcript) =
      (full_rulebook_json("bo").replace("365", "30"), full_transcript_json("bo"))
    expect bo.patch(rulebook, rules).status() == 403
    expect bo.post("/rulebooks", rules).status() == 201
    expect bo.post("{path}/certificates?generation=2", transcript).status() == 404
    expect bo.post("{own}/certificates?generation=2", transcript).status() == 201
    expect bo.patch("{path}/{paper}", transcript).status() == 404
    expect bo.patch("{own}/{paper}", transcript).status() == 404
    case = path.replace("/applications", "{rulebook}/cases")
    for role in Role.all {
      for field in Field.all {
        ruling = ruling_json(0, role.name, field.name, ["ana", "Rossi"])
        expect bo.post("{case}/rulings", ruling).status() == 403
      }
    }

    expect views.map(view => ana.get(view).body) == before
  })
}

// This sends thousands of generated requests, and fails if one breaks a rule in state.stet, causes
// a panic or gets a 500.
test "no sequence of requests breaks a rule" (seed: request_search.Seed) with scenarios {
  set_time_limit(480s)
  request_search.run(with_server, seed, set_up_customer)
}

// Has the adviser enter the sample rulebook, and returns the paths of that and of the client's
// application.
fn apply(client: TestClient, adviser: TestClient) -> (Text, Text) {
  rulebook = adviser.post("/rulebooks", rulebook_json).text_at("id")
  application = client.post("/applications", details_json(rulebook)).text_at("id")
  ("/rulebooks/{rulebook}", "/applications/{application}")
}

// The next two tests would try every three words of the scene in this path, which is some 400,000
// requests and more than a run allows. So their scenes send it themselves.
const withdrawal = "DELETE /rulebooks/:id/cases/:application/rulings/:ruling_id"

// This runs in two worlds, and Ana adds a paper in only one. Then Bo and a guest try every route,
// and the test fails if they're sent anything different.
test "nobody else can tell that Ana has a paper" with scenarios {
  set_time_limit(5m)
  two_worlds.run(with_server, except: [withdrawal], worlds => {
    (ana, bo) = (set_up_customer("ana").people[0], set_up_customer("bo").people[0])
    path = "/applications/{ana.get("/applications").text_at("applications.0.id")}"
    _ = worlds.secretly(
      owner: ana,
      outsiders: [bo, anonymous()],
      () => ana.post("{path}/certificates", giuseppe_birth.json()),
    )

    ruling = "rulings/{ana.get("{path}/dossier").text_at("rulings.0.id")}"
    for (adviser, status) in [(ana, 403), (bo, 404)] {
      cases = "/rulebooks/{adviser.get("/rulebooks").text_at("rulebooks.0.id")}/cases"
      expect bo.delete("{path.replace("/applications", cases)}/{ruling}").status() == status
    }
  })
}

// Deleting the rulebook is meant to tell: it's refused while an application follows it.
test "not even her adviser can tell that Ana has applied" with scenarios {
  set_time_limit(5m)
  two_worlds.run(with_server, except: ["DELETE /rulebooks/:id", withdrawal], worlds => {
    (ana, ada) = (sign_up("ana"), sign_up("ada"))
    rulebook = ada.post("/rulebooks", rulebook_json).text_at("id")
    details = details_json(rulebook)
    own = ada.post("/applications", details.replace("Ana", "Ada")).text_at("id")
    hidden = worlds
      .secretly(owner: ana, outsiders: [ada, anonymous()], () => ana.post("/applications", details))
      .text_at("id")

    expect ada.patch("/rulebooks/{rulebook}", `{"languages":["it","es"]}`).status() == 200
    expect ada.post("/applications/{own}/certificates", carlos_birth.json()).status() == 201
    expect ada.post("/applications/{hidden}/certificates", carlos_birth.json()).status() == 404

    expect ada.patch("/applications/{own}", `{"shared":true}`).status() == 200
    expect ada.post("/applications/{own}/certificates?generation=0", ana_birth.json()).status()
      == 201
    ruling = ruling_json(0, "subject", "given", ["Ada", "Ana"])
    cases = "/rulebooks/{rulebook}/cases"
    expect ada.post("{cases}/{hidden}/rulings", ruling).status() == 404
    made = ada.post("{cases}/{own}/rulings", ruling).text_at("id")
    expect ada.delete("{cases}/{hidden}/rulings/{made}").status() == 404
    expect ada.delete("{cases}/{own}/rulings/{made}").status() == 204
  })
}

// Transcribes and translates every paper that the sample needs.
fn gather_papers(client: TestClient, application: Str) {
  _ = transcribe(client, application, giuseppe_birth.json())
  for transcript in [
    ana_birth.json(),
    carlos_birth.json(),
    giuseppe_marriage.json(),
    giuseppe_no_naturalization.json(),
  ] {
    expect translate(client, transcribe(client, application, transcript), 1).status() == 200
  }
}

test "the dossier follows the adviser's rules and the calendar as they are now" with scenarios {
  with_server(() => {
    (ana, ada) = (sign_up("ana"), sign_up("ada"))
    (rulebook, path) = apply(ana, ada)
    gather_papers(ana, path)
    full = ana.get("{path}/dossier")
    expect full.json_at("ready") == "true"
    expect full.int_at("discrepancies.size") == 0 and full.int_at("excused.size") == 3
    expect full.text_at("generations.0.person") == "Giuseppe Rossi"
    expect full.text_at("generations.0.papers.2.valid_until") == "2027-07-30"

    _ = ada.patch(rulebook, `{"given_names":[["Maria","María"]]}`)
    strict = ana.get("{path}/dossier")
    expect strict.json_at("ready") == "false" and strict.text_at("generations.0.link") == "disputed"
    expect strict.int_at("discrepancies.size") == 1
    expect strict.text_at("discrepancies.0.field") == "given"
    expect strict.text_at("discrepancies.0.readings.1.value") == "José"
    expect strict.text_at("discrepancies.0.readings.1.source") == "the birth record of Carlos Rossi"

    _ = ada.patch(rulebook, rulebook_json)
    _ = ana.patch(path, `{"appointment":"2027-03-01"}`)
    expect ana.get("{path}/dossier").json_at("ready") == "true"
    wait(day)
    expect ana.get("{path}/dossier").json_at("ready") == "false"
  })
}

test "a row of the table quotes each paper's own words, beside its id" with scenarios {
  with_server(() => {
    ana = sign_up("ana")
    (_, path) = apply(ana, sign_up("ada"))
    own = ana.post("{path}/certificates", carlos_birth.json().replace("Carlos", "CARLOS"))
      .text_at("id")
    childs =
      ana.post("{path}/certificates", ana_birth.json().replace("Carlos", "Carlo")).text_at("id")
    row = """
      \{"generation":1,"role":"subject","person":"Carlos Rossi","field":"given","readings":[
      \{"value":"CARLOS","source":"the birth record of Carlos Rossi","certificate":"{own}"},
      \{"value":"Carlo","source":"the birth record of Ana Rossi","certificate":"{childs}"},
      \{"value":"Carlos","source":"the line that you entered"}]}
      """
    expect ana.get("{path}/dossier").json_at("discrepancies") == "[{row.replace("\n", "")}]"
  })
}

test "an applicant who does each next step ends with a ready dossier" with scenarios {
  with_server(() => {
    ana = sign_up("ana")
    (_, path) = apply(ana, sign_up("ada"))
    papers = "{path}/certificates"
    first = ana.get("{path}/steps")
    expect first.int_at("steps.size") == 5
    expect first.text_at("steps.0.text") == "Request the birth record of Giuseppe Rossi."
    expect first.text_at("steps.0.start_by") == "2027-03-03"

    for (transcript, next) in [
      (giuseppe_birth.json(), "Request the no naturalization record of Giuseppe Rossi."),
      (giuseppe_no_naturalization.json(), "Request the marriage record of Giuseppe Rossi."),
      (giuseppe_marriage.json(), "Request the birth record of Carlos Rossi."),
      (carlos_birth.json(), "Request the birth record of Ana Rossi."),
    ] {
      expect ana.post(papers, transcript).text_at("next.text") == next
    }

    var last = ana.post(papers, ana_birth.json().replace("Carlos", "Carlo"))
    expect last.text_at("next.action") == "correct"
    expect last.text_at("next.reasons.0")
      == "It gives the given name of Carlos Rossi as Carlo, but the birth record of Carlos Rossi has Carlos."

    last = ana.patch("{papers}/{last.text_at("next.certificate")}", ana_birth.json())
    for version in [1, 1, 1, 2] {
      expect ana.get("{path}/dossier").json_at("ready") == "false"
      expect last.text_at("next.action") == "translate"
      last = translate(ana, "{papers}/{last.text_at("next.certificate")}", version)
    }

    expect not last.body.contains(`"next"`)
    expect ana.get("{path}/steps").int_at("steps.size") == 0
    expect ana.get("{path}/dossier").json_at("ready") == "true"
  })
}

test "an applicant who transcribes a fresh copy isn't sent for another" with scenarios {
  with_server(() => {
    ana = sign_up("ana")
    (_, path) = apply(ana, sign_up("ada"))
    gather_papers(ana, path)
    _ = ana.patch(path, `{"appointment":"2027-08-15"}`)
    renewal = ana.get("{path}/steps")
    expect renewal.text_at("steps.0.action") == "renew"

    fresh =
      transcribe(ana, path, giuseppe_no_naturalization.json().replace("2027-02-01", "2027-03-01"))
    last = translate(ana, fresh, 1)
    expect last.text_at("next.action") == "remove"
    expect last.text_at("next.certificate") == renewal.text_at("steps.0.certificate")

    _ = ana.delete("{path}/certificates/{last.text_at("next.certificate")}")
    expect ana.get("{path}/dossier").json_at("ready") == "true"
  })
}
