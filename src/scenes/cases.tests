// Runs the real server on a simulated network, disk and clock, and acts on one application in it.
// Today is 2027-03-01 there.
import json
import server/scenarios { Reply, TestClient, anonymous, as_user }
import ../bodies { Form, Kin, Paper, translation_json }
import ../main
import ../samples { luis, rulebook_json, sample_line }
import ../steps { Step }
import ./rossis { plain_rules, short_line }

pub fn with_server(scene: fn()) { scenarios.run(main.main, scene) }

pub fn sign_up(name: Str) -> TestClient { sign_in_at("/join", name) }

pub fn log_in(name: Str) -> TestClient { sign_in_at("/login", name) }

fn sign_in_at(path: Str, name: Str) -> TestClient {
  as_user(name).with_login(anonymous().post(path, "name={name}&password={name}+password", :form))
}

// Returns the rulebook's id.
pub fn enter_rules(adviser: TestClient, rules: Str = plain_rules) -> Text {
  adviser.post("/rulebooks", rules).text_at("id")
}

pub fn expect_refusal(reply: Reply, status: Int, code: Str) {
  expect reply.status() == status and reply.text_at("error") == code
}

// One field of each item in a reply's list.
pub fn column(reply: Reply, list: Str, field: Str) -> List<Text> {
  List.filled_by(Size(reply.int_at("{list}.size")), at => reply.text_at("{list}.{at}.{field}"))
}

// An application. Its methods take a paper by its position in `paper_ids`.
pub data Case {
  applicant: TestClient,
  adviser: TestClient,
  rulebook: Text,
  id: Text,
  paper_ids: List<Text> = [],
}

// Ada enters the rules, and Ana applies under them.
pub fn open_case(papers: [Paper], line: [Kin] = short_line, rules: Str = plain_rules) -> Case {
  ada = sign_up("ada")
  apply(sign_up("ana"), ada, Form { rulebook: enter_rules(ada, rules), line }, papers)
}

// The same, with the rulebook and the three generations of samples.tests.
pub fn open_sample_case(papers: [Paper]) -> Case { open_case(papers, sample_line, rulebook_json) }

// The service has to tell whose each paper is.
pub fn apply(applicant: TestClient, adviser: TestClient, form: Form, papers: [Paper]) -> Case {
  id = applicant.post("/applications", form.json()).text_at("id")
  var case = Case { applicant, adviser, rulebook: form.rulebook, id }
  for paper in papers { case.file(paper) }
  case
}

// Each write of the case that this returns has this idempotency key.
pub fn Case.with_key(self, key: Str) -> Case {
  Case {
    ..self,
    applicant: @applicant.with_header("idempotency-key", key),
    adviser: @adviser.with_header("idempotency-key", key),
  }
}

// Its paths.

pub const view_paths: List<Text> = ["", "/certificates", "/dossier", "/steps"]

pub fn Case.path(self) -> Text { "/applications/{@id}" }

pub fn Case.paper_path(self, paper: Size) -> Text { "{@path()}/certificates/{@paper_ids[paper]}" }

pub fn Case.rulebook_path(self) -> Text { "/rulebooks/{@rulebook}" }

pub fn Case.advisers_path(self) -> Text { "{@rulebook_path()}/cases/{@id}" }

// What the applicant sees.

pub fn Case.details(self) -> Reply { @applicant.get(@path()) }

pub fn Case.papers(self) -> Reply { @applicant.get("{@path()}/certificates") }

pub fn Case.dossier(self) -> Reply { @applicant.get("{@path()}/dossier") }

pub fn Case.steps(self) -> Reply { @applicant.get("{@path()}/steps") }

pub fn Case.views(self) -> List<Text> {
  view_paths.map(view => @applicant.get("{@path()}{view}").body)
}

pub fn Case.application_count(self) -> Int {
  @applicant.get("/applications").int_at("applications.size")
}

pub fn Case.actions(self) -> List<Text> { column(@steps(), "steps", "action") }

// Each step as its action, its paper or else its generation, and its days.
pub fn Case.outline(self) -> List<Text> {
  json.decode<List<Step>>(@steps().json_at("steps")).map(step => {
    about = if step.certificate is some(id) {
      "paper {@position_of(id)}"
    } else {
      "generation {step.generation else panic("it's about someone")}"
    }

    "{step.action} {about}: {step.days}"
  })
}

pub fn Case.position_of(self, paper_id: Text) -> Size {
  @paper_ids.find(paper_id) else panic("it's one of this case's papers")
}

pub fn Case.expect_ready(self) {
  expect @dossier().json_at("ready") == "true" and @actions().is_empty()
}

// Checks that this many impossible things about her parent are all that holds the dossier back.
pub fn Case.expect_impossible(self, rows: Size) {
  shown = @dossier()
  expect shown.json_at("ready") == "{rows == 0}"
  expect shown.text_at("generations.0.link") == if rows == 0 { "linked" } else { "disputed" }
  expect shown.text_at("generations.1.link") == "linked"
  expect shown.int_at("discrepancies.size") == 0 and shown.int_at("impossible.size") == rows
  for at in 0..rows { expect shown.int_at("impossible.{at}.generation") == 1 }
  expect @actions() == List.filled(rows, "check_dates")
}

// What the applicant does. Those that return no reply have to succeed.

pub fn Case.amend(self, changes: Str) -> Reply { @applicant.patch(@path(), changes) }

pub fn Case.set_line(self, line: List<Kin>) {
  expect @amend(json.object().put("line", line).finish()).status() == 200
}

pub fn Case.book(self, appointment: Str) {
  expect @amend(json.object().put("appointment", appointment).finish()).status() == 200
}

pub fn Case.share(self, is_shared: Bool = true) {
  expect @amend(json.object().put("shared", is_shared).finish()).status() == 200
}

pub fn Case.send(self, paper: Paper, generation: Int? = none) -> Reply {
  query = if generation is some(whose) { "?generation={whose}" } else { "" }
  @applicant.post("{@path()}/certificates{query}", paper.json())
}

pub fn Case.file(edit self, paper: Paper, generation: Int? = none) {
  @paper_ids.push(@send(paper, generation).text_at("id"))
}

pub fn Case.patch(self, paper: Size, changes: Str) -> Reply {
  @applicant.patch(@paper_path(paper), changes)
}

pub fn Case.correct(self, paper: Size, changes: Str) {
  expect @patch(paper, changes).status() == 200
}

pub fn Case.translate(self, paper: Size, version: Int, date: Str = "2027-03-01") -> Reply {
  @applicant.put("{@paper_path(paper)}/translation", translation_json(version, date))
}

pub fn Case.move(self, paper: Size, generation: Int) -> Reply {
  @applicant.put("{@paper_path(paper)}/person", "\{\"generation\":{generation}}")
}

pub fn Case.remove(self, paper: Size) {
  expect @applicant.delete(@paper_path(paper)).status() == 204
}

pub fn Case.send_luis(self) -> Reply { @applicant.post("{@path()}/sibling", luis.json()) }

pub fn Case.start_luis(self) -> Case { @started_by(@send_luis()) }

// Returns the sibling's application that this reply started.
pub fn Case.started_by(self, reply: Reply) -> Case {
  expect reply.status() == 201
  started = Case { ..self, id: reply.text_at("id") }
  Case { ..started, paper_ids: column(started.papers(), "certificates", "id") }
}

// What the adviser does.

pub fn Case.change_rules(self, changes: Str) {
  expect @adviser.patch(@rulebook_path(), changes).status() == 200
}

pub fn Case.rule(self, ruling: Str) -> Reply { @adviser.post("{@advisers_path()}/rulings", ruling) }

// `made` is the reply to a ruling.
pub fn Case.withdraw(self, made: Reply) -> Reply {
  @adviser.delete("{@advisers_path()}/rulings/{made.text_at("id")}")
}
