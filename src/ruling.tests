import ./application { Application }
import ./bodies { named, Paper }
import ./dossier { Dossier }
import ./readings { Role }
import ./samples {
  date, file, full_application, giuseppe_birth, giuseppe_marriage, italian_rules, rewrite, rule_on,
  topic, translate,
}
import ./steps

fn dossier_of(application: Application) -> Dossier {
  dossier.assemble(application, italian_rules(), date("2027-03-01"))
}

fn discrepancies(application: Application) -> List<Topic> {
  dossier_of(application).differences.filter(row => not row.is_excused).map(row => row.topic)
}

fn to_do(application: Application) -> List<Text> {
  steps.plan(application, italian_rules(), date("2027-03-01"))
    .map(step => "{step.action} {step.certificate else step.kind else ""}".trim())
}

// Ana's birth record has her father as Carlo, where his own and the line have Carlos.
fn with_carlo() -> Application {
  var application = full_application()
  rewrite(edit application, "ana", "Carlos", "Carlo")
  translate(edit application, "ana")
  application
}

test "a ruling excuses its values in its own row, and in no other" {
  row = topic(each(0..3), each(Role.all), each(Field.all))
  var application = with_carlo()
  rule_on(edit application, row, ["Carlo", "Carlos"])
  is_his = row == topic(1, :subject, :given)
  expect dossier_of(application).is_ready == is_his
  expect to_do(application) == if is_his { [] } else { ["correct ana"] }
}

test "a ruled name may differ in capitals, spacing and an apostrophe's curl, and in nothing else" {
  var application = full_application()
  rewrite(edit application, "ana", "Carlos", "Carlo D'Or")
  (value, is_same) =
    each((" CARLO  d’or", true), ("Carló D'Or", false), ("Carlo DOr", false), ("Carlo", false))

  rule_on(edit application, topic(1, :subject, :given), [value, "carlos"])
  expect discrepancies(application).is_empty() == is_same
}

test "a ruling chains with neither a group nor the tolerance" {
  // The rulebook takes José for Giuseppe.
  var named = full_application()
  rewrite(edit named, "carlos", "José", "Pepe")
  rule_on(edit named, topic(2, :subject, :given), ["Pepe", "José"])
  expect discrepancies(named) == [topic(2, :subject, :given)]
  rule_on(edit named, topic(2, :subject, :given), ["Pepe", "José", "Giuseppe"])
  expect discrepancies(named).is_empty()

  // It also allows three days.
  var dated = full_application()
  rewrite(edit dated, "electoral", "1910-03-04", "1910-09-09")
  rule_on(edit dated, topic(2, :subject, :born), ["1910-03-04", "1910-09-09"])
  expect discrepancies(dated).is_empty()
  rewrite(edit dated, "marriage", `"1910"`, `"1910-03-05"`)
  expect discrepancies(dated) == [topic(2, :subject, :born)]
}

test "a ruled year doesn't stand for the days in it" {
  var application = full_application()
  rewrite(edit application, "marriage", `"1910"`, `"1911"`)
  rule_on(edit application, topic(2, :subject, :born), ["1910", "1911"])
  expect discrepancies(application) == [topic(2, :subject, :born)]
  rule_on(edit application, topic(2, :subject, :born), ["1910", "1911", "1910-03-04"])
  expect discrepancies(application).is_empty()
}

test "a row takes its ruling only where the rulebook isn't enough" {
  var application = with_carlo()
  rule_on(edit application, topic(1, :subject, :given), ["Carlo", "Carlos"])
  rule_on(edit application, topic(2, :subject, :given), ["José", "Giuseppe"])
  expect dossier_of(application).differences.filter(row => row.takes_ruling).map(row => row.topic)
    == [topic(1, :subject, :given)]
}

test "a ruled pair waits for no deciding record, and holds up no translation" {
  var application = full_application()
  application.remove("carlos")
  rewrite(edit application, "ana", "Carlos", "Carlo")
  expect to_do(application) == ["request birth"]
  rule_on(edit application, topic(1, :subject, :given), ["Carlo", "Carlos"])
  expect to_do(application) == ["request birth", "translate ana"]
}

test "of two copies, the one that a ruling reconciles with the rest isn't corrected" {
  var application = full_application()
  rewrite(edit application, "marriage", "Maria", "Mara")
  translate(edit application, "marriage")
  later = Paper { ..giuseppe_marriage, issued: "2027-01-01", spouse: named("Rosa", "Bianchi") }
  file(edit application, "later", 2, later)
  rule_on(edit application, topic(2, :spouse, :given), ["Mara", "María"])
  expect to_do(application) == ["correct later"]
}

test "a ruling doesn't excuse a parent who was born too late" {
  var application = full_application()
  namesake = Paper { ..giuseppe_birth, subject: named("Giuseppe", "Rossi", born: "1950") }
  file(edit application, "namesake", 2, namesake)
  rule_on(edit application, topic(2, :subject, :born), ["1910", "1910-03-04", "1950"])
  expect discrepancies(application).is_empty()
  expect dossier_of(application).section(2).link == :born_too_late
  expect not dossier_of(application).is_ready
}

// Such a ruling can't be made, but one may have been saved.
test "a ruling whose values are the same name does no harm" {
  var application = full_application()
  rewrite(edit application, "ana", `"Rossi"}`, `"ROSSİ"}`)
  translate(edit application, "ana")
  rule_on(edit application, topic(1, :subject, :surname), ["Rossi", "ROSSİ"])
  expect dossier_of(application).is_ready
  expect dossier_of(application).differences.all(row => not row.takes_ruling)
}
