// Correcting a certificate reopens its translation.
import tasks
import server/scenarios { kill, start }
import ../samples { carlos_birth }
import ./cases { expect_refusal, open_sample_case, with_server }

with scenarios

test "correcting a certificate reopens its translation" {
  with_server(() => {
    case = open_sample_case([carlos_birth])
    expect_refusal(case.translate(0, version: 1, date: "2027-01-31"), 400, "older_than_paper")
    expect_refusal(case.translate(0, version: 1, date: "2027-03-02"), 400, "future_date")
    expect case.translate(0, version: 1).text_at("translation_status") == "done"

    // Sending what it already says corrects nothing, and neither does filing it elsewhere.
    expect case.patch(0, carlos_birth.json()).text_at("translation_status") == "done"
    expect case.move(0, generation: 2).text_at("translation_status") == "done"

    corrected = case.patch(0, `{"father":{"given":"Giuseppe"}}`)
    expect corrected.text_at("translation_status") == "reopened"
    expect corrected.text_at("transcript.father.surname") == "Rossi"
    expect_refusal(case.translate(0, version: 1), 409, "wrong_version")

    // Undoing the correction is a correction too.
    expect case.patch(0, carlos_birth.json()).text_at("translation_status") == "reopened"
    kill()
    start([])
    expect case.papers().text_at("certificates.0.translation_status") == "reopened"
    expect case.translate(0, version: 3).text_at("translation_status") == "done"
  })
}

test "a translation that races with a correction never counts for the new text" {
  with_server(() => {
    case = open_sample_case([carlos_birth])
    statuses = simulate(only: [], () => tasks.map_index(3, i => match i {
      0 => case.translate(0, version: 1).status()
      1 => case.patch(0, `{"father":{"given":"Giuseppe"}}`).status()
      else => case.patch(0, `{"reference":"Book 12"}`).status()
    }))

    saved = case.papers()
    expect statuses == [200, 200, 200] or statuses == [409, 200, 200]
    expect saved.int_at("certificates.0.version") == 3
    expect saved.contains("Giuseppe") and saved.contains("Book 12")
    expect saved.text_at("certificates.0.translation_status")
      == if statuses[0] == 200 { "reopened" } else { "missing" }
  })
}

test "whatever fails, an acknowledged correction is kept, and reopens the translation" {
  with_server(() => {
    case = open_sample_case([carlos_birth])
    expect case.translate(0, version: 1).status() == 200
    reply = simulate(() => case.patch(0, `{"reference":"Book 12"}`))

    saved = case.papers()
    if reply.end is :status(200) { expect saved.contains("Book 12") }
    expect saved.text_at("certificates.0.translation_status")
      == if saved.contains("Book 12") { "reopened" } else { "done" }
  })
}
