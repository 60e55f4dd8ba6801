// These tests break each rule in `State.rules` on purpose. The routes never do, so nothing else
// would notice if a rule were weakened or removed.
import ./certificate { Certificate }
import ./samples {
  for_luis, full_application, italian_rules, new_application, rewrite, rewritten, rule_on, topic,
  translate,
}

// Ann has the rulebook "ann 0", and Cy has an application that follows her "ann used".
fn sample_state() -> State {
  var state = State {}
  add_rulebook(edit state, "ann", 0)
  state.rulebooks.put("ann used", Published { adviser: "ann", rulebook: italian_rules() })
  add_application(edit state, "cy", 0)
  state
}

// Returns whether the rules let `user_id` make this edit to this state.
fn is_allowed_in(before: State, user_id: Str, make_edit: fn(edit State)) -> Bool {
  var after = copy before, tx = saved_state.fake_tx(user_id, Moment.epoch())
  make_edit(edit after)
  saved_state.run_rules(before, after, edit tx)
  tx.broken_rule is none
}

fn is_allowed(user_id: Str, make_edit: fn(edit State)) -> Bool {
  is_allowed_in(sample_state(), user_id, make_edit)
}

// The sample, in which Cy also has this application as "full", and Bo has the rulebook "bo 0".
fn state_with(application: Application) -> State {
  var state = sample_state()
  add_rulebook(edit state, "bo", 0)
  save(edit state, "cy", "full", application)
  state
}

// Returns whether the rules let `user_id` make this edit to this application of Cy's.
fn may_edit(user_id: Str, take case: Application, make_edit: fn(edit Application)) -> Bool {
  before = state_with(case)
  make_edit(edit case)
  is_allowed_in(before, user_id, state => save(edit state, "cy", "full", case))
}

// It has every paper. Carlos's birth record is at version 2, so its translation is reopened.
fn cys_application() -> Application {
  var application = rewritten("carlos", "José", "Giuseppe")
  application.details.rulebook = "ann used"
  application
}

fn save(edit state: State, owner: Str, id: Str, application: Application) {
  state.applications.put((owner, id), Private(owner, application))
}

fn add_rulebook(edit state: State, adviser: Str, number: Int) {
  state.rulebooks.put("{adviser} {number}", Published { adviser, rulebook: italian_rules() })
}

fn add_application(edit state: State, owner: Str, number: Int, rulebook: Str = "ann used") {
  save(edit state, owner, "{number}", new_application(rulebook))
}

test "only its applicant changes an application" {
  expect is_allowed("cy", state => state.applications.remove(("cy", "0")))
  expect not is_allowed("ann", state => state.applications.remove(("cy", "0")))
  expect not is_allowed("bo", state => add_application(edit state, "cy", 1))
  expect not is_allowed("bo", state => {
    state.applications.put(("bo", "0"), Private("cy", new_application("ann used")))
  })
}

test "an application's rulebook exists" {
  expect not is_allowed("cy", state => add_application(edit state, "cy", 0, "missing"))
  expect not is_allowed("ann", state => state.rulebooks.remove("ann used"))
}

fn may_edit_papers(make_edit: fn(edit Application)) -> Bool {
  may_edit("cy", cys_application(), make_edit)
}

test "a correction reopens the translation" {
  expect may_edit_papers(papers => rewrite(edit papers, "ana", "Carlos", "Carlo"))
  expect may_edit_papers(papers => translate(edit papers, "carlos"))

  // It can't be corrected and translated in one change.
  expect not may_edit_papers(papers => {
    rewrite(edit papers, "ana", "Carlos", "Carlo")
    translate(edit papers, "ana")
  })

  // Nor can it be given other words at the same version, or go back to its translated version.
  expect not may_edit_papers(papers => {
    papers.certificates[0] = Certificate("ana", 0, papers.paper("carlos").transcript)
  })

  expect not may_edit_papers(papers => papers.certificates[1] = full_application().paper("carlos"))
}

test "a new paper is untranslated" {
  is_translated = each(false, true)
  expect is_translated != may_edit_papers(papers => {
    papers.add(Certificate("copy", 0, papers.paper("ana").transcript))
    if is_translated { translate(edit papers, "copy") }
  })
}

// Returns whether the rules let `user_id` start a sibling's application from Cy's, edit it and save
// it under this id. Its "luis 1" is Carlos's birth record.
fn may_start_sibling(user_id: Str, id: Str, make_edit: fn(edit Application)) -> Bool {
  var started = for_luis(cys_application())
  make_edit(edit started)
  is_allowed_in(state_with(cys_application()), user_id, state => {
    save(edit state, user_id, id, started)
  })
}

test "only a new application starts with translations, and only with its applicant's own" {
  expect may_start_sibling("cy", "new", _ => {})
  expect not may_start_sibling("bo", "new", _ => {})
  expect not may_start_sibling("cy", each("0", "full"), _ => {})
}

test "a carried paper's translation doesn't count for other words, or come to count again" {
  expect not may_start_sibling("cy", "new", papers => translate(edit papers, "luis 1"))
  expect not may_start_sibling("cy", "new", papers => {
    rewrite(edit papers, "luis 2", "Bianchi", "Blanco")
    translate(edit papers, "luis 2")
  })
}

// The case starts with a ruling.
fn may_edit_case(user_id: Str, is_shared: Bool, make_edit: fn(edit Application)) -> Bool {
  var case = cys_application()
  case.details.shared = is_shared
  rule_on(edit case, topic(2, :subject, :given), ["José", "Giuseppe"])
  may_edit(user_id, case, make_edit)
}

fn add_ruling(edit case: Application) {
  rule_on(edit case, topic(2, :spouse, :given), ["María", "Maria"])
}

test "only the adviser of a shared case makes or replaces a ruling" {
  (user_id, is_shared) = (each("ann", "bo", "cy", ""), each(false, true))
  may_rule = user_id == "ann" and is_shared
  expect may_edit_case(user_id, is_shared, add_ruling) == may_rule
  expect may_rule == may_edit_case(user_id, is_shared, case => {
    rule_on(edit case, topic(2, :subject, :given), ["Pepe", "Giuseppe"])
  })

  // The applicant's edits may end one.
  expect may_edit_case(user_id, is_shared, case => case.rulings.clear())
    == (may_rule or user_id == "cy")
}

test "a ruling doesn't go with its case to another rulebook" {
  expect not may_edit_case(each("ann", "bo", "cy"), true, case => case.details.rulebook = "bo 0")
}

test "an adviser changes nothing of a case but its rulings" {
  expect not may_edit_case("ann", true, case => case.details.appointment = none)
  expect not may_edit_case("ann", true, case => case.details.rulebook = "ann 0")
  expect not may_edit_case("ann", true, case => case.details.shared = false)
  expect not may_edit_case("ann", false, case => case.details.shared = true)
  expect not may_edit_case("ann", true, case => {
    add_ruling(edit case)
    case.remove("ana")
  })
}

test "a member has at most 20 applications" {
  expect is_allowed("cy", state => for i in 1..20 { add_application(edit state, "cy", i) })
  expect not is_allowed("cy", state => for i in 1..21 { add_application(edit state, "cy", i) })
}

test "only its adviser changes a rulebook" {
  expect is_allowed("ann", state => state.rulebooks.remove("ann 0"))
  expect not is_allowed("bo", state => state.rulebooks.remove("ann 0"))
  expect not is_allowed("bo", state => add_rulebook(edit state, "ann", 1))
  expect not is_allowed("bo", state => {
    _ = state.rulebooks.update("ann 0", row => row.adviser = "bo")
  })
}

test "a member has at most 20 rulebooks" {
  expect is_allowed("ann", state => for i in 2..20 { add_rulebook(edit state, "ann", i) })
  expect not is_allowed("ann", state => for i in 2..21 { add_rulebook(edit state, "ann", i) })
}

test "a removed member's rows are deleted, apart from a rulebook that's in use" {
  var state = sample_state(), tx = saved_state.fake_tx("ann", Moment.epoch())
  add_rulebook(edit state, "bo", 0)
  add_application(edit state, "ann", 0, "ann 0")
  state.remove_member(edit tx, "ann")
  expect state.rulebooks.all().keys() == ["ann used", "bo 0"]
  expect state.applications.all().keys() == [("cy", "0")]
}
