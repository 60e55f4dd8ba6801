// What an adviser's ruling excuses, and how long it lasts.
import json
import tasks
import server/scenarios { Reply, day, kill, start, wait }
import ../bodies { Form, Kin, named, Paper, ruling_json }
import ./cases { apply, Case, column, enter_rules, expect_refusal, open_case, sign_up, with_server }
import ./rossis {
  ana_rossi, giuseppe, gomez_papers, gomez_ruling, his_death, his_marriage, line_of, pietro,
  short_line, undated_line,
}
import ./sharing { expect_forbidden, expect_hidden }

with scenarios

// Its one discrepancy is Gómez on paper 0 against Gomez on paper 2.
fn open_shared_case() -> Case {
  case = open_case(gomez_papers, undated_line)
  case.share()
  case
}

// Also returns the reply to Ada's ruling on that.
pub fn open_ruled_case() -> (Case, Reply) {
  case = open_shared_case()
  made = case.rule(gomez_ruling())
  expect made.status() == 201
  (case, made)
}

// There's no ruling, and Ana's birth record is to be corrected.
fn expect_unruled(case: Case) {
  shown = case.dossier()
  expect shown.json_at("ready") == "false" and shown.json_at("rulings") == "[]"
  expect column(shown, "discrepancies", "field") == ["surname"] and shown.json_at("excused") == "[]"
  expect case.outline() == ["correct paper 0: 90"]
}

test "a ruling excuses a difference in one case, until it's withdrawn" {
  with_server(() => {
    (case, made) = open_ruled_case()
    case.expect_ready()
    ruling = """
      \{"id":"{made.text_at("id")}","generation":1,"role":"spouse","field":"surname",
      "values":["Gómez","Gomez"],"reason":"The consulate ignores accents.","date":"2027-03-01"}
      """
    shown = case.dossier()
    expect made.body == ruling.replace("\n", "") and shown.json_at("rulings") == "[{made.body}]"
    expect shown.text_at("excused.0.reason") == "The consulate ignores accents."

    form = Form { rulebook: case.rulebook, line: undated_line }
    beas = apply(sign_up("bea"), case.adviser, form, gomez_papers)
    beas.share()
    expect_unruled(beas)

    expect beas.withdraw(made).status() == 404
    expect case.withdraw(made).status() == 204
    expect case.withdraw(made).status() == 404
    expect_unruled(case)
  })
}

test "a ruling covers any paper with its values, and no third value" {
  with_server(() => {
    var (case, first) = open_ruled_case()
    case.correct(0, `{"issued":"2027-03-01"}`)
    case.file(Paper { ..his_death("1980-02-02"), spouse: named("Rosa", "GOMEZ") })
    case.expect_ready()

    case.correct(3, `{"spouse":{"surname":"Gomes"}}`)
    listed = case.dossier()
    expect listed.int_at("discrepancies.0.readings.size") == 3
    expect not listed.json_at("discrepancies").contains("reason")
    expect case.outline() == ["correct paper 3: 90"]

    case.change_rules(`{"surnames":[["Gomez","Gomes"]]}`)
    expect case.dossier().int_at("discrepancies.size") == 1

    second = case.rule(gomez_ruling(["Gómez", "Gomez", "Gomes"]))
    case.expect_ready()
    expect case.dossier().json_at("rulings") == "[{second.body}]"
    expect case.withdraw(first).status() == 404
  })
}

test "a ruling that's refused saves nothing" {
  with_server(() => {
    case = open_case(gomez_papers)
    expect case.rule(gomez_ruling()).status() == 404
    case.share()
    expect Case { ..case, adviser: case.applicant }.rule(gomez_ruling()).status() == 403

    for ruling in [
      gomez_ruling(["Gómez", "Gomes"]),
      gomez_ruling(["Gómez", "Gomez", ""]),
      ruling_json(1, "subject", "surname", ["Gómez", "Gomez"]),
      ruling_json(2, "spouse", "surname", ["Gómez", "Gomez"]),
    ] {
      expect_refusal(case.rule(ruling), 409, "no_such_difference")
    }

    for ruling in [
      gomez_ruling(["Gomez", "GOMEZ"]),
      gomez_ruling(["Gomez"]),
      gomez_ruling(List.filled_by(11, at => "Gomez {at}")),
      ruling_json(1, "subject", "born", ["1930", "1930"]),
    ]
        + ["", "   ", "\u{a0}", "é".repeat(501)].map(reason => {
          ruling_json(1, "spouse", "surname", ["Gómez", "Gomez"], reason)
        }) {
      expect case.rule(ruling).status() == 400
    }

    expect case.amend(`{"rulings":[]}`).status() == 400
    expect_unruled(case)

    longest = ruling_json(1, "spouse", "surname", [" GÓMEZ", "gomez"], "é".repeat(500))
    expect case.rule(longest).json_at("values") == `[" GÓMEZ","gomez"]`
    case.expect_ready()
  })
}

test "a ruling on dates links a parent, but doesn't excuse an impossible life" {
  with_server(() => {
    case = open_shared_case()
    case.correct(2, `{"spouse":{"surname":"Gómez"},"subject":{"born":"1930"}}`)

    // These agree, so the dossier has no such row.
    expect case.rule(ruling_json(1, "subject", "born", ["1930-03-04", "1930"])).status() == 409

    case.correct(2, `{"subject":{"born":"1931"}}`)
    expect case.dossier().text_at("generations.0.link") == "disputed"
    expect case.rule(ruling_json(1, "subject", "born", ["1930", "1931"])).status() == 409
    _ = case.rule(ruling_json(1, "subject", "born", ["1930-03-04", "1931"]))
    case.expect_impossible(0)

    case.correct(2, `{"subject":{"born":"1931-05"}}`)
    expect case.dossier().int_at("discrepancies.size") == 1

    case.correct(2, `{"subject":{"born":"1954"}}`)
    _ = case.rule(ruling_json(1, "subject", "born", ["1930-03-04", "1954"]))
    expect case.dossier().text_at("excused.0.field") == "born"
    case.expect_impossible(1)
  })
}

test "a ruling names no parent, files no paper and reopens no translation" {
  with_server(() => {
    case = open_shared_case()
    case.correct(0, `{"language":"es","father":{"given":"Pepe","surname":null}}`)
    expect case.translate(0, version: 2).status() == 200
    before = case.papers().body

    expect case.rule(ruling_json(1, "subject", "given", ["Pepe", "Giuseppe"])).status() == 201
    expect case.papers().body == before
    expect case.dossier().text_at("generations.0.link") == "not_named"
    pepes = Paper { kind: "death", subject: named("Pepe", "Rossi", died: "1980") }
    expect_refusal(case.send(pepes), 409, "whose_paper")
  })
}

test "rulings are listed in the order of the rows, even when no paper has their values" {
  with_server(() => {
    case = open_shared_case()
    case.correct(
      0,
      `{"subject":{"given":"Anna"},"mother":{"given":"Rose"},"father":{"surname":"Rosi"}}`,
    )
    made = [
      ruling_json(0, "subject", "given", ["Ana", "Anna"]),
      gomez_ruling(),
      ruling_json(1, "subject", "surname", ["Rossi", "Rosi"]),
      ruling_json(1, "spouse", "given", ["Rosa", "Rose"]),
    ].map(ruling => case.rule(ruling).body)
    in_order = "[{made[2]},{made[3]},{made[1]},{made[0]}]"
    expect case.dossier().json_at("rulings") == in_order

    // Once the rulebook is enough, that row shows no reason.
    case.change_rules(`{"surnames":[["Rossi","Rosi"]]}`)
    expect not case.dossier().json_at("excused.0").contains("reason")
    expect case.dossier().json_at("excused.1").contains("reason")

    expect case.applicant.delete("{case.path()}/certificates/{case.paper_ids[0]}").status() == 204
    expect case.dossier().json_at("excused") == "[]"
      and case.dossier().json_at("rulings") == in_order
  })
}

test "a ruling outlasts sharing, a restart and an edit, but not a change of relation" {
  with_server(() => {
    (case, made) = open_ruled_case()
    case.share(false)
    kill()
    start([])
    expect case.withdraw(made).status() == 404
    case.expect_ready()

    case.set_line(short_line)
    case.expect_ready()

    case.set_line(line_of([ana_rossi, Kin { ..giuseppe, relation: "mother" }]))
    case.set_line(short_line)
    expect_unruled(case)
  })
}

test "a ruling doesn't follow someone who moves down the line" {
  with_server(() => {
    var case = open_case([], line_of([ana_rossi, giuseppe, pietro]))
    case.file(Kin { ..ana_rossi, surname: "Rosi" }.birth(), generation: 0)
    case.file(Kin { ..pietro, surname: "Rosi" }.birth(), generation: 2)
    case.share()
    made = [0, 2].map(generation => {
      case.rule(ruling_json(generation, "subject", "surname", ["Rossi", "Rosi"]))
    })

    expect case.dossier().json_at("discrepancies") == "[]"

    case.set_line(line_of([ana_rossi, pietro]))
    shown = case.dossier()
    expect case.papers().int_at("certificates.1.generation") == 1
    expect shown.json_at("rulings") == "[{made[0].body}]"
    expect column(shown, "discrepancies", "person") == ["Pietro Rossi"]
    expect column(shown, "discrepancies", "field") == ["surname"]
  })
}

test "a case that moves to another rulebook is unshared, and loses its rulings" {
  with_server(() => {
    (case, _) = open_ruled_case()
    bea = sign_up("bea")
    under_bea = Case { ..case, adviser: bea, rulebook: enter_rules(bea) }
    for rulebook in [under_bea.rulebook, case.rulebook] {
      moved = case.amend(json.object().put("shared", true).put("rulebook", rulebook).finish())
      expect moved.json_at("shared") == "false"
      expect_unruled(case)
      expect_hidden(case)
      expect_hidden(under_bea)
    }
  })
}

test "rulings on other marriages outlast their adviser, whose name gives a newcomer nothing" {
  with_server(() => {
    var case = open_shared_case()
    case.correct(2, `{"spouse":{"surname":"Gómez"}}`)
    for (married, spouse) in [("1952", named("Eva", "Paz")), ("1980", named("Ida", "Sol"))] {
      case.file(Paper { ..his_marriage(married, spouse), other_marriage: true })
    }

    expect case.dossier().int_at("discrepancies.size") == 3
    for (field, a, b) in [
      ("married", "1952", "1980"),
      ("given", "Eva", "Ida"),
      ("surname", "Paz", "Sol"),
    ] {
      expect case.rule(ruling_json(1, "other_spouse", field, [a, b])).status() == 201
    }

    case.expect_ready()
    expect case.adviser.delete("/me").status() == 204
    wait(day)
    case.expect_ready()
    expect_forbidden(case, sign_up("ada"))
  })
}

test "a ruling that races with the applicant's changes undoes none of them" {
  with_server(() => {
    case = open_shared_case()
    is_moved = each(false, true)
    leave = if is_moved {
      "\{\"rulebook\":\"{enter_rules(case.adviser)}\"}"
    } else {
      `{"shared":false}`
    }

    statuses = simulate(only: [], () => tasks.map_index(3, i => match i {
      0 => case.rule(gomez_ruling()).status()
      1 => case.patch(0, `{"reference":"Book 12"}`).status()
      else => case.amend(leave).status()
    }))

    expect statuses == [201, 200, 200] or statuses == [404, 200, 200]
    expect case.details().json_at("shared") == "false"
    expect case.papers().contains("Book 12")
    if statuses[0] == 201 and not is_moved { case.expect_ready() } else { expect_unruled(case) }
  })
}

test "whatever fails, an acknowledged ruling is kept, and a retry doesn't replace it" {
  with_server(() => {
    case = open_shared_case()
    retrying = case.with_key("key")
    reply = simulate(() => retrying.rule(gomez_ruling()))
    if reply.end is :status(201) { expect case.dossier().json_at("rulings") == "[{reply.body}]" }

    retry = retrying.rule(gomez_ruling())
    expect case.dossier().json_at("rulings") == "[{retry.body}]"
    if reply.end is :status(201) { expect retry.body == reply.body }
  })
}
