// An application is its applicant's alone, unless they share it with their adviser, to whom it's a
// case. Handlers look inside one only through these functions.
import error
import server/http
import server/private_rows { Private, Reader }
import server/saved_state { Tx }
import ./application { adds_no_ruling, Application, reopens_translations }
import ./certificate { Certificate }
import ./ruling { Rulings }
import ./state { State }

// Who is asking. The field is private, so that handlers can't read a row themselves.
pub check Viewer { reader: Reader }

pub fn viewer_for(caller: http.SignedIn<Text>) -> Viewer {
  claim result.reader.owner == caller.id

  Viewer { reader: private_rows.read_as(caller.id) }
}

// Who a change is for, which a handler can't set.
pub fn writer_for(tx: Tx) -> Viewer {
  claim result.reader.owner == tx.user_id

  Viewer { reader: private_rows.read_as(tx.user_id) }
}

pub fn Viewer.applicant(self) -> Str { @reader.owner }

pub fn Viewer.key(self, id: Str) -> (Text, Text) { (@applicant(), id) }

// Returns none if it's someone else's.
pub fn read_application(viewer: Viewer, stored: Private<Application>) -> Application? {
  claim if result is not none { stored.owner == viewer.reader.owner }

  stored.read(viewer.reader)
}

// Returns none if there's no such application, or it's someone else's.
pub fn own_in(viewer: Viewer, stored: Private<Application>?) -> Application? {
  read_application(viewer, try stored)
}

// There are none if there's no such application, or it's someone else's.
pub fn papers_in(viewer: Viewer, stored: Private<Application>?) -> List<Certificate> {
  own_in(viewer, stored)?.certificates else []
}

// Someone else's application gets 404, as if it didn't exist.
pub fn find_application(state: State, viewer: Viewer, id: Str) -> Application {
  claim if succeeds {
    identical(result.certificates, papers_in(viewer, state.applications.row(viewer.key(id))))
  }

  stored = error.found(state.applications.get(viewer.key(id)))
  error.found(read_application(viewer, stored))
}

pub fn save_application(edit state: State, viewer: Viewer, id: Str, take application: Application) {
  proved require reopens_translations(
    papers_in(viewer, state.applications.row(viewer.key(id))),
    application.certificates,
  )
    or (state.applications.row(viewer.key(id)) is none
      and are_carried_over(state, viewer, application.certificates))

  proved require adds_no_ruling(own_in(viewer, state.applications.row(viewer.key(id))), application)
  claim own_in(viewer, state.applications.row(viewer.key(id))) is some(saved)
    and identical(saved, old application)
  claim state.applications.differs_only_at((old state).applications, viewer.key(id))

  state.applications.put(viewer.key(id), Private(viewer.applicant(), application))
}

// There's no application under this key yet, and the papers are all carried over from one of the
// viewer's own.
pub fn starts_from_own_papers(
  state: State,
  viewer: Viewer,
  key: (Text, Text),
  papers: [Certificate],
) -> Bool {
  claim result == (state.applications.row(key) is none and are_carried_over(state, viewer, papers))

  not state.applications.has(key)
    and state.applications.keys_in(:under(viewer.applicant())).any(source => {
      originals = papers_in(viewer, state.applications.get(source))
      papers.all(paper => originals.any(original => paper.is_carried_over_from(original)))
    })
}

spec fn are_carried_over(state: State, viewer: Viewer, papers: [Certificate]) -> Bool {
  any source: (Text, Text) {
    source.0 == viewer.reader.owner
      and state.applications.row(source) is some(stored)
      and every paper in papers {
        any original in papers_in(viewer, stored) { paper.is_carried_over_from(original) }
      }
  }
}

spec fn advises(state: State, viewer: Viewer, rulebook: Str) -> Bool {
  state.rulebooks.row(rulebook)?.adviser == viewer.reader.owner
}

// Returns none unless it's shared, and the viewer is the adviser of the rulebook that it follows.
pub fn read_case(state: State, viewer: Viewer, stored: Private<Application>) -> Application? {
  claim if result is some(case) {
    case.details.shared and advises(state, viewer, case.details.rulebook)
  }

  case = try stored.read(private_rows.read_as(stored.owner))
  adviser = (try state.rulebooks.get(case.details.rulebook)).adviser
  if case.details.shared and adviser == viewer.reader.owner { case } else { none }
}

// A case that's unshared, or follows another rulebook, gets 404 as if it didn't exist.
pub fn find_case(state: State, viewer: Viewer, rulebook: Str, id: Str) -> Application {
  claim if succeeds {
    advises(state, viewer, rulebook)
      and result.details.shared
      and result.details.rulebook == rulebook
  }

  (_, stored) = find_shared(state, viewer, rulebook, id)
  error.found(read_case(state, viewer, stored))
}

pub fn change_rulings(
  edit state: State,
  viewer: Viewer,
  rulebook: Str,
  id: Str,
  change: fn(edit Rulings) fails error.Error,
) {
  claim every key: (Text, Text) {
    (was, now) = ((old state).applications.row(key), state.applications.row(key))
    identical(was, now)
      or (is_advisers_change(old state, viewer, was, now)
        and identical(papers_in(viewer, was), papers_in(viewer, now)))
  }

  (key, stored) = find_shared(state, viewer, rulebook, id)
  case = error.found(read_case(state, viewer, stored))
  var rulings = copy case.rulings
  change(edit rulings)
  spec ruled = Application { ..case, rulings }
  changed = Private(stored.owner, Application { ..case, rulings })
  prove read_case(state, viewer, changed) is some(now) and identical(now, ruled)
  prove is_advisers_change(state, viewer, stored, changed)
  state.applications.put(key, changed)
}

// The case is shared with the viewer, and all but its rulings is as it was.
pub fn is_advisers_change(
  state: State,
  viewer: Viewer,
  old_row: Private<Application>?,
  new_row: Private<Application>?,
) -> Bool {
  (old_row, new_row) is (some(before), some(after))
    and after.owner == before.owner
    and read_case(state, viewer, before) is some(was)
    and read_case(state, viewer, after) is some(now)
    and now == Application { ..was, rulings: now.rulings }
}

fn find_shared(
  state: State,
  viewer: Viewer,
  rulebook: Str,
  id: Str,
) -> ((Text, Text), Private<Application>) {
  claim if succeeds {
    state.applications.row(result.0) is some(stored) and identical(stored, result.1)
  }

  check_adviser(state, viewer, rulebook)
  error.found(state.applications.find(it => it.shared, (rulebook, id)))
}

// Returns what `f` makes of each case that's shared under this rulebook, given its id.
pub fn map_cases<T: Owned>(
  state: State,
  viewer: Viewer,
  rulebook: Str,
  f: fn(Str, Application) -> T,
) -> List<T> {
  claim if succeeds { advises(state, viewer, rulebook) }

  check_adviser(state, viewer, rulebook)
  var found = List<T>()
  for row in state.applications.all_by(it => it.shared).under(rulebook) {
    case = read_case(state, viewer, row.value()) else panic("the index has only shared cases")
    found.push(f(row.key().1, case))
  }

  found
}

// This comes before any case is looked for, so that a refusal says nothing of which there are.
fn check_adviser(state: State, viewer: Viewer, rulebook: Str) {
  if error.found(state.rulebooks.get(rulebook)).adviser != viewer.reader.owner {
    fail error.forbidden("Only its adviser has a rulebook's cases.", code: "not_its_adviser")
  }
}
