// These tests break each rule in `State.rules` on purpose. The routes never do, so nothing else
// would notice if a rule were weakened or removed.
import ./certificate { Certificate }
import ./samples {
  for_luis, full_application, italian_rules, new_application, rewrite, rule_on, topic, translate,
}

// Ann has the rulebook "ann 0", and Cy has an application that follows her "ann used".
fn sample_state() -> State {
  var state = State {}
  add_rulebook(edit state, "ann", 0)
  state.rulebooks.put("ann used", Published { adviser: "ann", rulebook: italian_rules() })
  add_application(edit state, "cy", 0)
  state
}

// Returns whether the rules let `user_id` make this edit to the sample.
fn is_allowed(user_id: Str, make_edit: fn(edit State)) -> Bool {
  before = sample_state()
  var after = copy before, tx = saved_state.fake_tx(user_id, Moment.epoch())
  make_edit(edit after)
  saved_state.run_rules(before, after, edit tx)
  tx.broken_rule is none
}

fn add_rulebook(edit state: State, adviser: Str, number: Int) {
  state.rulebooks.put("{adviser} {number}", Published { adviser, rulebook: italian_rules() })
}

fn add_application(edit state: State, owner: Str, number: Int, rulebook: Str = "ann used") {
  state.applications.put((owner, "{number}"), Private(owner, new_application(rulebook)))
}

test "only its applicant changes an application" {
  expect is_allowed("cy", state => state.applications.remove(("cy", "0")))
  expect not is_allowed("ann", state => state.applications.remove(("cy", "0")))
  expect not is_allowed("bo", state => add_application(edit state, "cy", 1))
  expect not is_allowed("bo", state => {
    state.applications.put(("bo", "0"), Private("cy", new_application("ann used")))
  })
}

test "an application's rulebook exists" {
  expect not is_allowed("cy", state => add_application(edit state, "cy", 0, "missing"))
  expect not is_allowed("ann", state => state.rulebooks.remove("ann used"))
}

// Returns whether the rules let Cy make this edit to her full application.
fn may_edit_papers(make_edit: fn(edit Application)) -> Bool {
  var before = sample_state(), application = full_application()
  application.details.rulebook = "ann used"
  rewrite(edit application, "carlos", "José", "Giuseppe")  // It's now at version 2.
  before.applications.put(("cy", "0"), Private("cy", application))

  var after = copy before, tx = saved_state.fake_tx("cy", Moment.epoch())
  make_edit(edit application)
  after.applications.put(("cy", "0"), Private("cy", application))
  saved_state.run_rules(before, after, edit tx)
  tx.broken_rule is none
}

test "a correction reopens the translation" {
  expect may_edit_papers(papers => rewrite(edit papers, "ana", "Carlos", "Carlo"))
  expect may_edit_papers(papers => translate(edit papers, "carlos"))

  // It can't be corrected and translated in one change.
  expect not may_edit_papers(papers => {
    rewrite(edit papers, "ana", "Carlos", "Carlo")
    translate(edit papers, "ana")
  })

  // Nor can it be given other words at the same version, or go back to its translated version.
  expect not may_edit_papers(papers => {
    papers.certificates[0] = Certificate("ana", 0, papers.paper("carlos").transcript)
  })

  expect not may_edit_papers(papers => papers.certificates[1] = full_application().paper("carlos"))
}

test "a new paper is untranslated" {
  is_translated = each(false, true)
  expect is_translated != may_edit_papers(papers => {
    papers.add(Certificate("copy", 0, papers.paper("ana").transcript))
    if is_translated { translate(edit papers, "copy") }
  })
}

// Returns whether the rules let `user_id` save, under this id, an edited copy of Cy's full
// application. The translation of Carlos's birth record, whose copy is "copy 1", is reopened.
fn may_save_copy(user_id: Str, id: Str, make_edit: fn(edit Application)) -> Bool {
  var before = sample_state(), application = full_application()
  application.details.rulebook = "ann used"
  rewrite(edit application, "carlos", "José", "Giuseppe")
  before.applications.put(("cy", "full"), Private("cy", application))

  var after = copy before, tx = saved_state.fake_tx(user_id, Moment.epoch())
  var started = for_luis(application)
  make_edit(edit started)
  after.applications.put((user_id, id), Private(user_id, started))
  saved_state.run_rules(before, after, edit tx)
  tx.broken_rule is none
}

test "only a new application starts with translations, and only with its applicant's own" {
  expect may_save_copy("cy", "new", _ => {})
  expect not may_save_copy("bo", "new", _ => {})
  expect not may_save_copy("cy", each("0", "full"), _ => {})
}

test "a copy's translation doesn't count for other words, or come to count again" {
  expect not may_save_copy("cy", "new", papers => translate(edit papers, "copy 1"))
  expect not may_save_copy("cy", "new", papers => {
    rewrite(edit papers, "copy 2", "Bianchi", "Blanco")
    translate(edit papers, "copy 2")
  })
}

// Returns whether the rules let `user_id` make this edit to Cy's full application, which has a
// ruling. Bo is the adviser of "bo 0".
fn may_edit_case(user_id: Str, is_shared: Bool, make_edit: fn(edit Application)) -> Bool {
  var before = sample_state(), application = full_application()
  add_rulebook(edit before, "bo", 0)
  application.details.rulebook = "ann used"
  application.details.shared = is_shared
  rule_on(edit application, topic(2, :subject, :given), ["José", "Giuseppe"])
  before.applications.put(("cy", "0"), Private("cy", application))

  var after = copy before, tx = saved_state.fake_tx(user_id, Moment.epoch())
  make_edit(edit application)
  after.applications.put(("cy", "0"), Private("cy", application))
  saved_state.run_rules(before, after, edit tx)
  tx.broken_rule is none
}

fn add_ruling(edit case: Application) {
  rule_on(edit case, topic(2, :spouse, :given), ["María", "Maria"])
}

test "only the adviser of a shared case makes or replaces a ruling" {
  (user_id, is_shared) = (each("ann", "bo", "cy", ""), each(false, true))
  may_rule = user_id == "ann" and is_shared
  expect may_edit_case(user_id, is_shared, add_ruling) == may_rule
  expect may_rule == may_edit_case(user_id, is_shared, case => {
    rule_on(edit case, topic(2, :subject, :given), ["Pepe", "Giuseppe"])
  })

  // The applicant's edits may end one.
  expect may_edit_case(user_id, is_shared, case => case.rulings.clear())
    == (may_rule or user_id == "cy")
}

test "a ruling doesn't go with its case to another rulebook" {
  expect not may_edit_case(each("ann", "bo", "cy"), true, case => case.details.rulebook = "bo 0")
}

test "an adviser changes nothing of a case but its rulings" {
  expect not may_edit_case("ann", true, case => case.details.appointment = none)
  expect not may_edit_case("ann", true, case => case.details.rulebook = "ann 0")
  expect not may_edit_case("ann", true, case => case.details.shared = false)
  expect not may_edit_case("ann", false, case => case.details.shared = true)
  expect not may_edit_case("ann", true, case => {
    add_ruling(edit case)
    case.remove("ana")
  })
}

test "a member has at most 20 applications" {
  expect is_allowed("cy", state => for i in 1..20 { add_application(edit state, "cy", i) })
  expect not is_allowed("cy", state => for i in 1..21 { add_application(edit state, "cy", i) })
}

test "only its adviser changes a rulebook" {
  expect is_allowed("ann", state => state.rulebooks.remove("ann 0"))
  expect not is_allowed("bo", state => state.rulebooks.remove("ann 0"))
  expect not is_allowed("bo", state => add_rulebook(edit state, "ann", 1))
  expect not is_allowed("bo", state => {
    _ = state.rulebooks.update("ann 0", row => row.adviser = "bo")
  })
}

test "a member has at most 20 rulebooks" {
  expect is_allowed("ann", state => for i in 2..20 { add_rulebook(edit state, "ann", i) })
  expect not is_allowed("ann", state => for i in 2..21 { add_rulebook(edit state, "ann", i) })
}

test "a removed member's rows are deleted, apart from a rulebook that's in use" {
  var state = sample_state(), tx = saved_state.fake_tx("ann", Moment.epoch())
  add_rulebook(edit state, "bo", 0)
  add_application(edit state, "ann", 0, "ann 0")
  state.remove_member(edit tx, "ann")
  expect state.rulebooks.all().keys() == ["ann used", "bo 0"]
  expect state.applications.all().keys() == [("cy", "0")]
}
