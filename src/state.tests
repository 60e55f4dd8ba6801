// These tests break each rule in `State.rules` on purpose. The routes never do, so nothing else
// would notice if a rule were weakened or removed.
import ./samples { italian_rules }

// Ann has the rulebook "ann 0".
fn sample_state() -> State {
  var state = State {}
  add_rulebook(edit state, "ann", 0)
  state
}

// Returns whether the rules let `user_id` make this edit to the sample.
fn is_allowed(user_id: Str, make_edit: fn(edit State)) -> Bool {
  before = sample_state()
  var after = copy before, tx = saved_state.fake_tx(user_id, Moment.epoch())
  make_edit(edit after)
  saved_state.run_rules(before, after, edit tx)
  tx.broken_rule is none
}

fn add_rulebook(edit state: State, adviser: Str, number: Int) {
  state.rulebooks.put("{adviser} {number}", Published { adviser, rulebook: italian_rules() })
}

test "only its adviser changes a rulebook" {
  expect is_allowed("ann", state => state.rulebooks.remove("ann 0"))
  expect not is_allowed("bo", state => state.rulebooks.remove("ann 0"))
  expect not is_allowed("bo", state => add_rulebook(edit state, "ann", 1))
  expect not is_allowed("bo", state => {
    _ = state.rulebooks.update("ann 0", row => row.adviser = "bo")
  })
}

test "a member has at most 20 rulebooks" {
  expect is_allowed("ann", state => for i in 1..20 { add_rulebook(edit state, "ann", i) })
  expect not is_allowed("ann", state => for i in 1..21 { add_rulebook(edit state, "ann", i) })
}

test "a removed member's rulebooks are deleted, and nobody else's are" {
  var state = sample_state(), tx = saved_state.fake_tx("ann", Moment.epoch())
  add_rulebook(edit state, "bo", 0)
  state.remove_member(edit tx, "ann")
  expect state.rulebooks.all().keys() == ["bo 0"]
}
