// Signing in and out, and leaving.
import server/scenarios { anonymous, day, wait }
import ./cases { log_in, open_case, sign_up, with_server }

with scenarios

test "logging out ends only that session, and the health check needs none" {
  with_server(() => {
    (first, second) = (sign_up("eva"), log_in("eva"))
    expect first.post("/logout", "").status() == 204
    expect first.get("/applications").status() == 401
    expect second.get("/applications").status() == 200
    expect anonymous().get("/healthz").status() == 200
  })
}

test "an old session needs the password to delete the account" {
  with_server(() => {
    ann = sign_up("ann")
    wait(day)
    expect ann.delete("/me").status() == 403
    expect ann.call("DELETE", "/me", `{"password":"ann password"}`).status() == 204
  })
}

test "an application goes on after its adviser leaves" {
  with_server(() => {
    case = open_case([])
    expect case.adviser.delete("/me").status() == 204
    wait(day)
    shown = case.applicant.get(case.rulebook_path())
    expect shown.text_at("rules.title") == "Plain" and not shown.body.contains(`"adviser"`)
  })
}

// Nobody can look for them afterward, but a rulebook can't be deleted while one follows it.
test "an applicant's applications are deleted with their account" {
  with_server(() => {
    case = open_case([])
    expect case.adviser.delete(case.rulebook_path()).status() == 409
    expect case.applicant.delete("/me").status() == 204
    wait(day)
    expect case.adviser.delete(case.rulebook_path()).status() == 204
  })
}
