import ./samples { italian_rules, rulebook_json }

// Returns why the sample is refused after this edit, or "" if it isn't.
fn refusal(from: Str, to: Str) -> Text {
  _ = json.decode<Rulebook>(rulebook_json.replace(from, to)) catch e { return "{e}" }
  ""
}

test "a paper's rule depends on whose it is" {
  rules = italian_rules()
  expect rules.rule_for("birth", :emigrant)?.wait_days == 120
  expect rules.rule_for("birth", :between)?.wait_days == 20
  expect rules.rule_for("death", :applicant) is none
}

test "a rulebook has to require everyone's birth record" {
  expect refusal(`["applicant", "between"]`, `["applicant"]`).contains("birth record")
  expect refusal(`"wait_days": 120`, `"wait_days": 120, "required": "optional"`)
    .contains("birth record")
}

test "a paper can't have two rules" { expect refusal(`"baptism"`, `"death"`).contains("two rules") }

test "periods, kinds and languages are checked" {
  expect refusal(`"valid_days": 180`, `"valid_days": 0`).contains("valid_days")
  expect refusal(`"wait_days": 45`, `"wait_days": -1`).contains("wait_days")
  expect refusal(`"baptism"`, `"Baptism"`).contains("lower-case")
  expect refusal(`["it"]`, `["Italian"]`).contains("lower-case")
  expect refusal(`["it"]`, `[]`).contains("languages")
}

test "a group of equivalents has at least two names" {
  expect refusal(`["Bianchi", "Blanco"]`, `["Bianchi"]`).contains("2 to 10 names")
  expect refusal(`"Blanco"`, `" "`).contains("1 to 10 words")
}
