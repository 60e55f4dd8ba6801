// The stored data, and the rules that it follows. Rows are kept in memory, and each change is
// synced to a log on disk before its response is sent.
import server/private_rows { Private }
import server/saved_state { Tx }
import server/store
import ./access
import ./application { adds_no_ruling, Application, reopens_translations }
import ./rulebook { Rulebook }

pub const max_rulebooks = 20
pub const max_applications = 20

// Any member who has a rulebook's id may read it, so these rows aren't `Private`.
pub data Published { adviser: Text, rulebook: Rulebook }

pub data RulebookIndexes { adviser: store.Index<Text> }

pub RulebookIndexes is store.Indexes<Text, Published> {
  fn add_keys(edit self, _id: Text, row: Published) { @adviser.add(row.adviser) }
}

pub data ApplicationIndexes {
  rulebook: store.Index<Text>,
  shared: store.Index<(Text, Text)>,  // By rulebook and id.
}

pub ApplicationIndexes is store.Indexes<(Text, Text), Private<Application>> {
  fn add_keys(edit self, key: (Text, Text), stored: Private<Application>) {
    details = stored.read_for_index(@rulebook).details
    @rulebook.add(details.rulebook)
    if details.shared { @shared.add_unique((details.rulebook, key.1)) }
  }
}

pub type State {
  pub rulebooks: store.Table<Text, Published, store.InMemory, RulebookIndexes> = store.Table(),
  // By applicant and id.
  pub applications: store.Table<(
    Text,
    Text,
  ), Private<Application>, store.InMemory, ApplicationIndexes> = store.Table(),
}

pub State is store.Tables

pub const database = saved_state.Database<State>.new()

pub fn State.rulebook_of(self, application: Application) -> Rulebook {
  (@rulebooks.get(application.details.rulebook)
    else panic("an application's rulebook exists")).rulebook
}

pub fn State.is_rulebook_in_use(self, id: Str) -> Bool {
  @applications.count_by(it => it.rulebook, id) > 0
}

// Deletes a removed member's rows, apart from rulebooks that others rely on. The library calls it
// as that member.
pub fn State.remove_member(edit self, edit tx: Tx, _member_id: Str) {
  // A new table won't compile until it's listed here.
  State { rulebooks: _, applications: _ } = self
  _ = @applications.remove_range(:under(tx.user_id))
  for id in @rulebooks.all_with_key(it => it.adviser, tx.user_id).keys() {
    if not @is_rulebook_in_use(id) { @rulebooks.remove(id) }
  }
}

pub State is saved_state.Stored {
  keeps_members = true

  // This runs after every change, whichever route made it. If a rule is broken, nothing is saved.
  fn rules(before: State, after: State, edit tx: Tx) {
    State { rulebooks, applications } = after  // A new table won't compile until it's listed here.

    only_adviser = rulebooks.all_old_rows(before.rulebooks, row => row.adviser == tx.user_id)
      and rulebooks.all_new_values(before.rulebooks, row => row.adviser, id => id == tx.user_id)
    kept_only_adviser = tx.keeps_rule("only its adviser changes a rulebook", only_adviser)
    proved require kept_only_adviser

    viewer = access.writer_for(tx)
    only_applicant = applications.all_changes(
      before.applications,
      ((owner, _), old_row, new_row) => {
        owner == tx.user_id or access.is_advisers_change(before, viewer, old_row, new_row)
      },
    ) and applications.all_new_values(before.applications, row => row.owner, id => id == tx.user_id)
    kept_only_applicant = tx.keeps_rule(
      "only its applicant changes an application, apart from its rulings",
      only_applicant,
    )
    proved require kept_only_applicant

    adviser_rules = applications.all_changes(before.applications, (_, old_row, new_row) => {
      own = access.own_in(viewer, new_row) else return true  // The rule above covers anyone else's.
      adds_no_ruling(access.own_in(viewer, old_row), own)
        or access.is_advisers_change(before, viewer, old_row, new_row)
    })

    kept_adviser_rules =
      tx.keeps_rule("only the adviser of a shared case rules on it", adviser_rules)
    proved require kept_adviser_rules

    has_rulebook = applications.all_changes(before.applications, (_, _, row) => {
      stored = row else return true
      (access.read_application(viewer, stored) else access.read_case(after, viewer, stored))
          is some(saved)
        and rulebooks.has(saved.details.rulebook)
    })

    keeps_rulebook = rulebooks.all_changes(before.rulebooks, (id, _, _) => {
      rulebooks.has(id) or not after.is_rulebook_in_use(id)
    })

    tx.guard_rule("an application's rulebook exists", has_rulebook and keeps_rulebook)

    reopens = applications.all_changes(before.applications, (key, old_row, new_row) => {
      papers = access.papers_in(viewer, new_row)
      reopens_translations(access.papers_in(viewer, old_row), papers)
        or access.starts_from_own_papers(before, viewer, key, papers)
    })

    kept_reopens = tx.keeps_rule("a correction reopens the translation", reopens)
    proved require kept_reopens

    tx.guard_rule(
      "a member has at most 20 applications",
      applications.count_under(tx.user_id) <= max_applications,
      message: "You have too many applications.",
    )

    tx.guard_rule(
      "a member has at most 20 rulebooks",
      rulebooks.count_by(it => it.adviser, tx.user_id) <= max_rulebooks,
      message: "You have too many rulebooks.",
    )
  }
}
