import ./bodies { named, Paper }
import ./certificate { Transcript }
import ./samples {
  ana_birth, carlos_birth, date, file, full_application, giuseppe_birth, giuseppe_marriage,
  giuseppe_no_naturalization, italian_rules, new_application, rewrite,
}

fn plan_of(application: Application, today: Str = "2027-03-01") -> List<Step> {
  plan(application, italian_rules(), date(today))
}

fn outline(application: Application) -> List<Text> {
  plan_of(application).map(step => {
    about = if step.kind is some(kind) { " {kind}" } else { "" }
    whose = if step.generation is some(generation) { " {generation}" } else { "" }
    "{step.action}{about}{whose}: {step.days}{if step.doubtful { "?" } else { "" }}"
  })
}

test "the slowest record is asked for first, and among equals the oldest" {
  var application = new_application()
  application.details.appointment = none
  expect outline(application) == [
    "request birth 2: 120",
    "book_appointment: 100",
    "request no_naturalization 2: 70",
    "request marriage 2: 40",
    "request birth 1: 30",
    "request birth 0: 30",
  ]
}

test "a doubtful link comes before a slower record" {
  var application = full_application()
  application.remove("giuseppe")
  rewrite(edit application, "ana", "Carlos", "Carlo")
  expect outline(application) == ["correct birth 0: 100?", "request birth 2: 120"]
}

test "the record that would settle a difference is doubtful, and translations wait for it" {
  var application = full_application()
  application.remove("giuseppe")
  application.remove("carlos")
  rewrite(edit application, "ana", "Carlos", "Carlo")
  expect outline(application) == ["request birth 1: 30?", "request birth 2: 120"]
}

test "a difference about a second spouse doesn't wait for the record of the line's marriage" {
  var application = full_application()
  second = `"spouse":{"given":"Rosa"},"other_marriage":true`
  application.remove("marriage")
  rewrite(edit application, "giuseppe", `"other_marriage":false`, second)
  rewrite(edit application, "electoral", `"other_marriage":false`, second.replace("Rosa", "Rita"))
  expect outline(application) == ["correct no_naturalization 2: 70?", "request marriage 2: 40"]
}

test "removing a paper is doubtful if that settles a difference" {
  var application = full_application()
  application.remove("giuseppe")
  file(edit application, "census", 0, Paper { ..ana_birth, kind: "census" })
  expect outline(application) == ["request birth 2: 120", "remove census 0: 0"]
  rewrite(edit application, "census", "Carlos", "Carlo")
  expect outline(application) == ["remove census 0: 0?", "request birth 2: 120"]
}

test "impossible dates put their person in doubt, and hold up no translation" {
  var application = full_application()
  application.remove("giuseppe")
  rewrite(edit application, "marriage", "1940-05-11", "1909")
  expect outline(application)
    == ["request birth 2: 120?", "check_dates 2: 0?", "translate marriage 2: 10"]
  expect plan_of(application)[1].reasons == [
    "The date of marriage of Giuseppe Rossi is 1909 on the marriage record of Giuseppe Rossi.",
    "The date of birth of Giuseppe Rossi is 1910 on the marriage record of Giuseppe Rossi.",
    "The date of birth of Giuseppe Rossi is 1910-03-04 on the no naturalization record of Giuseppe Rossi.",
  ]
}

test "a corrected paper is to be translated again" {
  var application = full_application()
  rewrite(edit application, "carlos", "José", "Giuseppe")
  expect plan_of(application).map(step => step.text)
    == ["Have the birth record of Carlos Rossi translated again, since it has changed."]
}

test "a line that stops short is followed by its last birth record" {
  var application = new_application()
  application.details.line = [application.details.line[0]]
  expect outline(application) == ["request birth 0: 30?"]

  file(edit application, "ana", 0, ana_birth)
  expect outline(application) == ["extend_line 0: 0?", "translate birth 0: 10"]
  expect plan_of(application)[0].reasons == ["The birth record gives the father as Carlos Rossi."]
}

test "a step says when it has to start, and whether that has passed" {
  expect plan_of(new_application(), "2027-03-03")[0].start_by == date("2027-03-03")
  expect not plan_of(new_application(), "2027-03-03")[0].late
  expect plan_of(new_application(), "2027-03-04")[0].late
}

test "a renewal waits until the new copy would last" {
  var application = full_application()
  application.details.appointment = date("2027-12-01")
  rewrite(edit application, "ana", `"subject"`, `"reference":"Book 3","subject"`)
  expect outline(application) == ["translate birth 0: 10", "renew no_naturalization 2: 70"]
  expect plan_of(application)[1].wait_until == date("2027-06-05")
  expect plan_of(application, "2027-06-05")[0].action == :renew

  rewrite(edit application, "electoral", "2027-02-01", "2027-06-05")
  expect plan_of(application, "2027-06-05").all(step => step.action is :translate)
}

type Which = Int where 0 <= it <= 7
type Rewording = misspell | redate | age | swap_parent | rekind | remarry | bury

type Mishap =
  | lose(Which)
  | duplicate(Which)
  | misfile(Which, Which)
  | reword(Which, Rewording)
  | translate(Which)
  | misremember(Which)
  | forget_emigrant
  | reschedule(dates.Day?)

table replacement(rewording: Rewording) -> (Str, Str) {
  :misspell    => ("Rossi", "Rosi")
  :redate      => (`"born":"19`, `"born":"20`)
  :age         => (`"issued":"202`, `"issued":"201`)
  :swap_parent => (`"father"`, `"mother"`)
  :rekind      => (`"kind":"`, `"kind":"x`)
  :remarry     => (`"other_marriage":false`, `"other_marriage":true`)
  :bury        => (`"subject":{`, `"subject":{"died":"1999",`)
}

fn suffer(edit application: Application, mishap: Mishap, new_id: Str) {
  papers = copy application.certificates
  if papers.is_empty() { return }
  match mishap {
    :lose(at) => application.remove(papers[at % papers.size].id)
    :duplicate(at) => if papers.size < 8 {
      paper = papers[at % papers.size]
      application.add(Certificate(new_id, paper.generation, paper.transcript))
    }
    :misfile(at, to) => {
      _ = application.change(papers[at % papers.size].id, paper => paper.move_to(to % 3))
    }
    :reword(at, rewording) => {
      (from, to) = replacement(rewording)
      _ = application.change(papers[at % papers.size].id, paper => {
        reworded = json.encode(paper.transcript).replace(from, to)
        if json.try_decode<certificate.Transcript>(reworded) is some(says) { paper.correct(says) }
      })
    }
    :translate(at) => samples.translate(edit application, papers[at % papers.size].id)
    :misremember(at) => application.details.line[at % 3].given = "Pedro"
    :forget_emigrant => application.details.line[2].emigrant = false
    :reschedule(day) => application.details.appointment = day
  }
}

test "there's a next step exactly when the dossier isn't ready" (mishaps: List<Mishap>) {
  var application = full_application()
  for at, mishap in mishaps {
    suffer(edit application, mishap, "copy {at}")
    assembled = dossier.assemble(application, italian_rules(), date("2027-03-01"))
    expect plan_of(application).is_empty() == assembled.is_ready

    // Whatever has gone wrong, each paper is in the dossier once.
    expect assembled.sections
        .flat_map(section => section.entries.map(entry => entry.paper.id))
        .sorted()
      == application.certificates.map(paper => paper.id).sorted()
  }
}

fn after(mishaps: [Mishap]) -> Application {
  var application = full_application()
  for at, mishap in mishaps { suffer(edit application, mishap, "copy {at}") }
  application
}

// The first paper has expired, so that every run has a renewal to try.
test "transcribing the fresh copy that a step asks for ends the asking" (mishaps: List<Mishap>) {
  application = after([Mishap.reword(0, :age)] + mishaps)
  day = max(application.details.appointment else date("2027-03-01"), date("2027-03-01"))
  for step in plan_of(application).filter(step => step.action is :renew) {
    stale = application.paper(step.certificate else panic("a renewal is of a paper"))
    var renewed = copy application
    renewed.add(Certificate("fresh", stale.generation, Transcript {
      ..stale.transcript,
      issued: day,
    }))

    expect not plan_of(renewed).any(next => {
      next.action is :renew and (next.certificate == stale.id or next.certificate == "fresh")
    })
  }
}

test "once a corrected copy is transcribed, all that's left is to remove the old one" {
  right = full_application().certificates[each(0..5)]
  rewording = each(Rewording.misspell, :redate)
  var application = full_application()
  application.add(Certificate("old", right.generation, right.transcript))
  for (from, to) in [replacement(rewording), replacement(:age)] {
    rewrite(edit application, "old", from, to)
  }

  // Born a century later, Carlos would be too young a father, and Giuseppe a husband too.
  checks = if rewording is :redate { right.generation } else { 0 }
  steps = plan_of(application).map(step => (step.action, step.certificate else "", step.doubtful))
  expect steps
    == [(Action.remove, "old", true)] + List.filled(checks, (Action.check_dates, "", true))
  application.remove("old")
  expect plan_of(application).is_empty()
}

test "the step to remove a copy allows that the later one may be of another record" {
  var application = full_application()
  rewrite(edit application, "electoral", "2027-02-01", "2020-02-01")
  file(edit application, "later", 2, giuseppe_no_naturalization)
  expect plan_of(application).first_where(step => step.certificate == "electoral")?.text
    == "Remove this copy of the no naturalization record of Giuseppe Rossi, if your later one is of the same record. If not, have it renewed."
}

test "a copy isn't given up for a later one that says less, or that's wrong" {
  var application = full_application()
  rewrite(edit application, "ana", "2027-02-01", "2020-02-01")
  father = each(none, named("Carlos"), named("Carlo", "Rossi"))
  file(edit application, "later", 0, Paper { ..ana_birth, father })
  expect plan_of(application).first_where(step => step.certificate == "ana")?.action == :renew
}

test "removing a replaced copy loses no name or date, and no required record" (
  mishaps: List<Mishap>,
) {
  // The marriage record has a later copy, and the earlier one is misspelled.
  application = after([Mishap.duplicate(2), :reword(2, :age), :reword(2, :misspell)] + mishaps)
  for step in plan_of(application).filter(step => step.text.contains("your later one")) {
    var rest = copy application
    rest.remove(step.certificate else panic("a removal is of a paper"))
    expect topics_in(rest) == topics_in(application)
    expect missing_from(rest) == missing_from(application)
  }
}

fn topics_in(application: Application) -> Set<readings.Topic> {
  Set.of(readings.all_readings(application).map(reading => reading.topic))
}

fn missing_from(application: Application) -> List<List<PaperRule>> {
  dossier.assemble(application, italian_rules(), date("2027-03-01")).sections
    .map(section => section.missing)
}

// The link shows only one fault, so her father's own record may be sound, missing or too late.
test "each copy is to be corrected, and nothing else, just while none names the parent in full" {
  var application = full_application()
  application.remove("ana")
  match each("sound", "missing", "too late") {
    "missing" => application.remove("carlos")
    "too late" => rewrite(edit application, "carlos", "1945", "2001")
    else => {}
  }

  (copies, full) = (each(1..=3), named("Carlos", "Rossi"))
  var is_named = false
  for at in 0..copies {
    father = each(none, named("Carlos"), full)
    issued = each("2020-02-01", "2027-02-01")
    file(edit application, "{at}", 0, Paper { ..ana_birth, issued, father })
    is_named = is_named or father == full
  }

  hers = plan_of(application).filter(step => step.generation == 0)
  if is_named {
    expect hers.all(step => step.action is not :correct)
  } else {
    expect hers.map(step => "{step.action} {step.certificate else ""}")
      == List.filled_by(copies, at => "correct {at}")
  }
}

// Each paper that can give one of Giuseppe's dates has a true one, a slip or one that can't be.
test "whichever dates are wrong, no step asks for one that the dossier calls impossible" {
  var application = new_application()
  application.details.line[2].born = dates.WrittenDate.read(each("1910", "1940"))
  born = ["1910-03-04", "1911-03-04", "1940-03-04"]
  died = ["1990-01-01", "1939-01-01"]
  father = named("José", "Rossi", born: each(born), died: each(died))
  on_birth = named("Giuseppe", "Rossi", born: each(born))
  on_marriage = named("José", "Rossi", born: each(born))
  on_death = named("Giuseppe", "Rossi", died: each(died))
  file(edit application, "carlos", 1, Paper { ..carlos_birth, father })
  file(edit application, "birth", 2, Paper { ..giuseppe_birth, subject: on_birth })
  file(edit application, "marriage", 2, Paper { ..giuseppe_marriage, subject: on_marriage })
  file(edit application, "death", 2, Paper { kind: "death", language: "es", subject: on_death })

  assembled = dossier.assemble(application, italian_rules(), date("2027-03-01"))
  impossible = assembled.impossible.flat_map(row => row.readings.map(reading => reading.written))
  steps = plan_of(application)
  for reason in steps.flat_map(step => step.reasons) {
    expect not impossible.any(written => reason.ends_with(" has {written}."))
  }

  // A paper whose date isn't the deciding record's is corrected if that's possible, or else waits.
  for (id, field) in [("birth", readings.Field.born), ("death", :died)] {
    said = readings.all_readings(application)
      .filter(reading => reading.topic == samples.topic(2, :subject, field))
    decided = (said.first_where(reading => reading.paper == id) else panic("it's on file")).written
    for reading in said.filter(each => each.paper is not none and each.written != decided) {
      step = steps.first_where(each => each.certificate == reading.paper)
      expect step?.action != :translate
      expect impossible.has(decided) or step?.action == :correct
    }
  }
}

// What may be wrong with the old copy of Carlos's birth record.
type Flaw = father_misspelled | father_unnamed | mother_outvoted | born_too_late | too_young

// Only his own papers give his mother's year of birth.
const true_record = Paper { ..carlos_birth, mother: named("María", "Blanco", born: "1915") }

const with_josue = Paper { ..carlos_birth, father: named("Josué", "Rossi") }

fn with_flaw(edit application: Application, flaw: Flaw) -> Paper {
  match flaw {
    :father_misspelled => with_josue
    :father_unnamed => Paper { ..carlos_birth, father: named("José") }
    :born_too_late => Paper { ..carlos_birth, subject: named("Carlos", "Rossi", "1985-09-20") }
    :too_young => Paper { ..carlos_birth, subject: named("Carlos", "Rossi", "1970-09-20") }
    :mother_outvoted => {
      for kind in ["marriage", "death"] {
        file(edit application, "his {kind}", 1, Paper { ..true_record, kind })
      }

      Paper { ..carlos_birth, mother: named("María", "Blanco", born: "1916") }
    }
  }
}

// A copy that has him as Carlo.
fn as_carlo(take record: Paper, issued: Str) -> Paper {
  record.subject.given = "Carlo"
  Paper { ..record, issued }
}

// The old copy also has him as Carlo, and so may the line, his daughter's record and an extract.
test "whichever fault a later copy mends, and whatever agrees with the old one, it prevails" {
  var application = full_application()
  application.remove("carlos")
  flawed = with_flaw(edit application, each(Flaw.all))
  file(edit application, "old", 1, as_carlo(flawed, issued: "2027-01-01"))
  file(edit application, "new", 1, true_record)

  var expected: List<Text> = ["remove old"]
  if each(false, true) {
    application.details.line[1].given = "Carlo"
    expected.push("fix_line ")
  }

  if each(false, true) {
    rewrite(edit application, "ana", "Carlos", "Carlo")
    expected.push("correct ana")
  }

  if each(false, true) {
    extract = Paper { ..true_record, father: none, mother: none }
    file(edit application, "extract", 1, as_carlo(extract, issued: "2026-12-01"))
    expected.push("remove extract")
  }

  if each(false, true) { application.certificates.reverse() }
  expect plan_of(application)
      .filter(step => step.action is :correct | :remove | :fix_line)
      .map(step => "{step.action} {step.certificate else ""}")
      .sorted()
    == expected.sorted()
}

// Each of these copies has Carlo, against the line, his daughter's record and the old copy.
test "a copy doesn't prevail if it mends nothing, says less or is no later" {
  var application = full_application()
  (right, flawed) = (carlos_birth, with_josue)
  (earlier, later, issued) = each(
    (right, right, "2027-03-01"),
    (flawed, flawed, "2027-03-01"),
    (flawed, Paper { ..right, father: named("Pepe", "Rossi") }, "2027-03-01"),
    (flawed, Paper { ..right, mother: named("María") }, "2027-03-01"),
    (flawed, right, "2027-02-01"),
    (flawed, right, "2027-01-01"),
  )

  application.remove("carlos")
  file(edit application, "old", 1, earlier)
  file(edit application, "new", 1, as_carlo(later, issued))
  if each(false, true) { application.certificates.reverse() }
  steps = plan_of(application)
  expect steps.first_where(step => step.certificate == "new")?.action == :correct
  expect not steps.any(step => step.action is :fix_line or step.certificate == "ana")
}

// Carlos's record has his father as Josué. If that's to be corrected, the new copy has him as
// Carlo.
fn expect_correction_stands(mishaps: [Mishap]) {
  var application = after(mishaps)
  if application.certificates.any(paper => paper.id == "carlos") { application.remove("carlos") }
  others = links.births_of(application, 1)
  file(edit application, "carlos", 1, with_josue)
  asked = reasons_for(application, "carlos")
  if not asked.any(reason => reason.contains("as Josué") and reason.ends_with("has Giuseppe.")) {
    return
  }

  file(edit application, "corrected", 1, as_carlo(carlos_birth, issued: "2027-03-01"))

  // Only another birth record of his that may itself mend a copy can overrule it.
  rivals = others.filter(other => others.any(earlier => other.can_replace(earlier)))
  expect reasons_for(application, "corrected")
    .filter(reason => reason.contains("as Carlo,"))
    .all(reason => rivals.any(rival => reason.ends_with("has {rival.transcript.subject.given}.")))
}

fn reasons_for(application: Application, id: Str) -> List<Text> {
  plan_of(application).first_where(step => step.certificate == id)?.reasons else []
}

test "whatever else is wrong, a copy that's corrected as asked isn't to be corrected back" (
  mishaps: List<Mishap>,
) {
  expect_correction_stands(mishaps)
}

test "a misfiled record that mends another is the only rival of a corrected copy" {
  expect_correction_stands([
    Mishap.duplicate(3),
    :misfile(0, 4),
    :misfile(5, 1),
    :reword(5, :remarry),
    :reword(0, :remarry),
  ])
}
