// The stored data, and the rules that it follows. Rows are kept in memory, and each change is
// synced to a log on disk before its response is sent.
import server/saved_state { Tx }
import server/store
import ./rulebook { Rulebook }

pub const max_rulebooks = 20

// Any member who has a rulebook's id may read it, so these rows aren't `Private`.
pub data Published { adviser: Text, rulebook: Rulebook }

pub data RulebookIndexes { adviser: store.Index<Text> }

pub RulebookIndexes is store.Indexes<Text, Published> {
  fn add_keys(edit self, _id: Text, row: Published) { @adviser.add(row.adviser) }
}

pub type State {
  pub rulebooks: store.Table<Text, Published, store.InMemory, RulebookIndexes> = store.Table(),
}

pub State is store.Tables

pub const database = saved_state.Database<State>.new()

// Deletes a removed member's rows. The library calls it as that member.
pub fn State.remove_member(edit self, edit tx: Tx, _member_id: Str) {
  State { rulebooks: _ } = self  // A new table won't compile until it's listed here.
  for id in @rulebooks.all_with_key(it => it.adviser, tx.user_id).keys() { @rulebooks.remove(id) }
}

pub State is saved_state.Stored {
  keeps_members = true

  // This runs after every change, whichever route made it. If a rule is broken, nothing is saved.
  fn rules(before: State, after: State, edit tx: Tx) {
    State { rulebooks } = after  // A new table won't compile until it's listed here.

    only_adviser = rulebooks.all_old_rows(before.rulebooks, row => row.adviser == tx.user_id)
      and rulebooks.all_new_values(before.rulebooks, row => row.adviser, id => id == tx.user_id)
    tx.guard_rule("only its adviser changes a rulebook", only_adviser)

    tx.guard_rule(
      "a member has at most 20 rulebooks",
      rulebooks.count_by(it => it.adviser, tx.user_id) <= max_rulebooks,
      message: "You have too many rulebooks.",
    )
  }
}
