// These tests run the real server on a simulated network, disk and clock.
import server/access_test { Customer }
import server/request_search
import server/scenarios { TestClient, anonymous, as_user, day, wait }
import ./samples { rulebook_json }

fn with_server(scenario: fn()) { scenarios.run(main, scenario) }

fn sign_up(name: Str) -> TestClient {
  as_user(name).with_login(anonymous().post("/join", "name={name}&password={name}+password", :form))
}

fn log_in(name: Str) -> TestClient {
  as_user(name)
    .with_login(anonymous().post("/login", "name={name}&password={name}+password", :form))
}

// The next two tests find each route by themselves. If one of them can't make a request work, send
// that route one here.
fn set_up_customer(name: Str) -> Customer {
  (owner, spare) = (sign_up(name), log_in(name))
  rules = rulebook_json.replace("Italian", name)
  rulebook = owner.post("/rulebooks", rules).text_at("id")
  _ = owner.patch("/rulebooks/{rulebook}", rules.replace("120", "150"))
  Customer { people: [owner], leavers: [(spare, spare.new_request("POST", "/logout", ""))] }
}

test "each route keeps customers apart" with scenarios {
  set_time_limit(5m)
  access_test.run(with_server, set_up_customer, [:shared_input("GET /rulebooks/:id", "id")])
}

// This sends thousands of generated requests, and fails if one breaks a rule in state.stet, causes
// a panic or gets a 500.
test "no sequence of requests breaks a rule" (seed: request_search.Seed) with scenarios {
  request_search.run(with_server, seed, set_up_customer)
}

test "an old session needs the password to delete the account" with scenarios {
  with_server(() => {
    ann = sign_up("ann")
    wait(day)
    expect ann.delete("/me").status() == 403
    expect ann.call("DELETE", "/me", `{"password":"ann password"}`).status() == 204
  })
}

test "a signed-in member may enter a rulebook, if it makes sense" with scenarios {
  with_server(() => {
    ada = sign_up("ada")
    expect anonymous().post("/rulebooks", rulebook_json).status() == 401
    expect ada.post("/rulebooks", rulebook_json).text_at("title") == "Italian descent"

    refused = ada.post("/rulebooks", rulebook_json.replace(`"birth"`, `"census"`))
    expect refused.status() == 400 and refused.contains("birth record")
  })
}

test "whoever has a rulebook's id can read it, and only its adviser can change it" with scenarios {
  with_server(() => {
    (ada, ana) = (sign_up("ada"), sign_up("ana"))
    path = "/rulebooks/{ada.post("/rulebooks", rulebook_json).text_at("id")}"
    expect ada.get("/rulebooks").int_at("rulebooks.size") == 1
    expect ana.get("/rulebooks").int_at("rulebooks.size") == 0

    expect ana.patch(path, `{"title":"Mine"}`).status() == 403
    expect ana.delete(path).status() == 403
    expect ada.patch(path, `{"papers":[]}`).status() == 400
    expect ada.patch(path, `{"title":"Italy, 2027"}`).status() == 200

    shown = ana.get(path)
    expect shown.text_at("adviser") == "ada" and shown.text_at("rules.title") == "Italy, 2027"
    expect shown.int_at("rules.papers.size") == 6

    expect ada.delete(path).status() == 204
    expect ana.get(path).status() == 404
  })
}
