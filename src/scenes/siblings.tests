// Starting a brother's application from Ana's.
import json
import tasks
import server/scenarios { kill, start }
import ../bodies { Form, Kin, named, Paper }
import ../samples { luis }
import ./cases { Case, open_case, sign_up, with_server }
import ./rossis {
  ana_rossi, birth_naming_both, giuseppe, gomez_ruling, her_birth, his_birth, his_marriage, line_of,
  short_line,
}
import ./rulings { open_ruled_case }

with scenarios

// Paper 0 is Ana's birth record, 1 is Giuseppe's, and 2 is his marriage record, in Spanish.
fn open_untranslated_case() -> Case {
  marriage = Paper { ..his_marriage("1960-05-05", named("Rosa", "Gómez")), language: "es" }
  line = line_of([ana_rossi, Kin { ..giuseppe, married: true }])
  open_case([birth_naming_both(ana_rossi), his_birth(), marriage], line)
}

fn open_ready_case() -> Case {
  case = open_untranslated_case()
  expect case.translate(2, version: 1, date: "2026-12-01").status() == 200
  case.expect_ready()
  case
}

test "a brother's application starts with the ancestors' papers, and hers is as it was" {
  with_server(() => {
    hers = open_ready_case()
    before = hers.views()
    made = hers.send_luis()
    his = hers.started_by(made)
    details = hers.details()
    expect his.path() != hers.path() and made.body == his.details().body
    expect made.text_at("rulebook") == details.text_at("rulebook")
    expect not made.body.contains("appointment")
    expect made.int_at("line.size") == 2 and made.json_at("line.1") == details.json_at("line.1")
    expect made.text_at("line.0.given") == "Luis" and made.text_at("line.0.born") == "1968-09-12"

    listed = hers.applicant.get("/applications")
    expect listed.int_at("applications.size") == 2
    expect listed.contains(hers.id) and listed.contains(his.id)

    (originals, carried) = (hers.papers(), his.papers())
    expect his.paper_ids.size == 2 and Set.of(hers.paper_ids + his.paper_ids).size == 5
    for at, status in ["not_needed", "done"] {
      paper = "certificates.{at}"
      expect carried.int_at("{paper}.generation") == 1 and carried.int_at("{paper}.version") == 1
      expect carried.json_at("{paper}.transcript")
        == originals.json_at("certificates.{at + 1}.transcript")
      expect carried.text_at("{paper}.translation_status") == status
    }

    expect carried.json_at("certificates.1.translation")
      == `{"version":1,"language":"it","translator":"T. Ferro","date":"2026-12-01"}`
    expect hers.views() == before
  })
}

test "a brother needs only his own birth record and an appointment" {
  with_server(() => {
    his = open_ready_case().start_luis()
    expect his.dossier().text_at("generations.0.link") == "child_birth_missing"
    expect his.dossier().text_at("generations.1.link") == "birth_missing"
    expect his.actions() == ["request", "book_appointment"]
    expect his.steps().text_at("steps.0.text") == "Request the birth record of Luis Rossi."

    filed = his.send(birth_naming_both(luis))
    expect filed.int_at("generation") == 0
    his.book("2027-07-01")
    his.expect_ready()
  })
}

test "a line of one starts a sibling with no papers, and a retry starts no other" {
  with_server(() => {
    hers = open_case([her_birth], [ana_rossi])
    retrying = hers.with_key("key")
    (first, second) = (retrying.send_luis(), retrying.send_luis())
    expect second.status() == 201 and second.body == first.body
    expect hers.application_count() == 2
    expect first.int_at("line.size") == 1 and first.text_at("line.0.given") == "Luis"
    expect hers.started_by(first).paper_ids.is_empty()
  })
}

test "a sibling who is refused adds no application" {
  with_server(() => {
    (hers, bea) = (open_ready_case(), sign_up("bea"))
    path = "{hers.path()}/sibling"
    missing = hers.applicant.post("/applications/made-up/sibling", luis.json())
    expect missing.status() == 404
    for body in [luis.json(), "\{}", "\{", ""] {
      for refused in [
        bea.post(path, body),
        bea.post(path, body, :text),
        hers.applicant.post("/applications/made-up/sibling", body),
      ] {
        expect refused.status() == 404 and refused.body == missing.body
      }
    }

    for (body, why) in [
      (Kin { ..luis, relation: "father" }.json(), "must be the applicant"),
      (Kin { ..luis, emigrant: true }.json(), "can't be the emigrant"),
      (`{"relation":"applicant","given":"Luis","married":false,"dead":false}`, "surname"),
      (luis.json().trim_suffix("}") + `,"shared":true}`, "shared"),
    ] {
      refused = hers.applicant.post(path, body)
      expect refused.status() == 400 and refused.contains(why)
    }

    expect hers.application_count() == 1
      and bea.get("/applications").json_at("applications") == "[]"

    for _ in 1..20 { expect hers.send_luis().status() == 201 }
    details = Form { rulebook: hers.rulebook, line: short_line }.json()
    too_many = hers.send_luis()
    expect too_many.status() == 409
      and too_many.body == hers.applicant.post("/applications", details).body
    expect hers.applicant.post(path, "\{}").status() == 400
    expect hers.application_count() == 20
  })
}

test "a translation of a later version counts for his paper, and a missing one is still missing" {
  with_server(() => {
    hers = open_untranslated_case()
    for reference in ["Book 12", "Book 13"] {
      hers.correct(2, json.object().put("reference", reference).finish())
    }

    early = hers.start_luis()
    expect hers.translate(2, version: 3).status() == 200
    expect early.papers().text_at("certificates.1.translation_status") == "missing"
    expect early.actions().count(action => action == "translate") == 1

    late = hers.start_luis()
    expect late.papers().int_at("certificates.1.version") == 1
    expect late.papers().text_at("certificates.1.translation_status") == "done"
    expect late.actions() == ["request", "book_appointment"]
  })
}

// Her translation is of version 1, which is also that of his paper.
test "a translation that a correction reopened doesn't count for his paper either" {
  with_server(() => {
    hers = open_ready_case()
    hers.correct(2, `{"reference":"Book 12"}`)
    his = hers.start_luis()
    expect his.send(birth_naming_both(luis)).status() == 201
    his.book("2027-07-01")
    kill()
    start([])
    expect his.papers().text_at("certificates.1.translation_status") == "reopened"
    expect his.papers().json_at("certificates.1.translation")
      == `{"version":0,"language":"it","translator":"T. Ferro","date":"2026-12-01"}`
    expect his.dossier().json_at("ready") == "false" and his.actions() == ["translate"]
    expect his.start_luis().papers().text_at("certificates.1.translation_status") == "reopened"

    expect his.translate(1, version: 1).status() == 200
    his.expect_ready()
    expect hers.actions() == ["translate"]
  })
}

test "a change to one sibling's application never shows in the other's" {
  with_server(() => {
    hers = open_ready_case()
    (before, his) = (hers.views(), hers.start_luis())
    expect his.patch(0, `{"subject":{"surname":"Rosi"}}`).int_at("version") == 2
    expect his.dossier().int_at("discrepancies.size") == 1
    expect Case { ..his, paper_ids: hers.paper_ids }.patch(1, `{"reference":"Book 12"}`).status()
      == 404
    hers.expect_ready()
    expect hers.views() == before

    kept = his.views()
    expect hers.patch(2, `{"reference":"Book 12"}`).status() == 200
    hers.set_line(line_of([ana_rossi, Kin { ..giuseppe, given: "José" }]))
    expect his.views() == kept

    expect hers.applicant.delete(hers.path()).status() == 204
    kill()
    start([])
    expect his.views() == kept and his.papers().int_at("certificates.size") == 2
    expect his.papers().text_at("certificates.1.translation_status") == "done"
  })
}

test "a sibling's case isn't shared or ruled on just because hers is" {
  with_server(() => {
    (hers, _) = open_ruled_case()
    (ada, before) = (hers.adviser, hers.views())
    expect ada.post("{hers.path()}/sibling", luis.json()).status() == 404

    his = hers.start_luis()
    expect his.details().json_at("shared") == "false"
    expect ada.get("{hers.rulebook_path()}/cases").int_at("cases.size") == 1
    expect ada.get(his.advisers_path()).status() == 404
    expect his.send(birth_naming_both(luis)).status() == 201
    expect his.dossier().json_at("rulings") == "[]"
    expect his.dossier().int_at("discrepancies.size") == 1

    his.share()
    expect his.rule(gomez_ruling()).status() == 201
    expect his.dossier().int_at("discrepancies.size") == 0
    expect hers.views() == before
  })
}

test "siblings who race with a correction and for the last place get one whole application" {
  with_server(() => {
    hers = open_ready_case()
    for _ in 1..19 { _ = hers.send_luis() }
    replies = simulate(only: [], () => tasks.map_index(3, i => match i {
      0 => hers.patch(2, `{"reference":"Book 12"}`)
      else => hers.send_luis()
    }))

    statuses = replies.map(reply => reply.status())
    expect statuses == [200, 201, 409] or statuses == [200, 409, 201]
    expect hers.application_count() == 20

    carried = hers.started_by(replies[if statuses[1] == 201 { 1 } else { 2 }]).papers()
    expect carried.text_at("certificates.1.translation_status")
      == if carried.contains("Book 12") { "reopened" } else { "done" }
  })
}

test "a sibling who races with her withdrawal gets every paper, or no application" {
  with_server(() => {
    hers = open_ready_case()
    replies = simulate(only: [], () => tasks.map_index(2, i => match i {
      0 => hers.applicant.delete(hers.path())
      else => hers.send_luis()
    }))

    expect replies[0].status() == 204
    if replies[1].status() == 404 {
      expect hers.application_count() == 0
    } else {
      expect hers.started_by(replies[1]).paper_ids.size == 2 and hers.application_count() == 1
    }
  })
}

test "whatever fails, an acknowledged sibling is kept whole, and a retry starts no other" {
  with_server(() => {
    hers = open_ready_case()
    before = hers.views()
    retrying = hers.with_key("key")
    reply = simulate(() => retrying.send_luis())
    if reply.end is :status(201) { expect hers.started_by(reply).paper_ids.size == 2 }

    retry = retrying.send_luis()
    if reply.end is :status(201) { expect retry.body == reply.body }
    expect hers.started_by(retry).papers().text_at("certificates.1.translation_status") == "done"
    expect hers.application_count() == 2 and hers.views() == before
  })
}
