// Entering, reading and changing a rulebook.
import server/scenarios { anonymous }
import ../samples { rulebook_json }
import ./cases { sign_up, with_server }

with scenarios

test "a signed-in member may enter a rulebook, if it makes sense" {
  with_server(() => {
    ada = sign_up("ada")
    expect anonymous().post("/rulebooks", rulebook_json).status() == 401
    expect ada.post("/rulebooks", rulebook_json).text_at("title") == "Italian descent"

    refused = ada.post("/rulebooks", rulebook_json.replace(`"birth"`, `"census"`))
    expect refused.status() == 400 and refused.contains("birth record")
  })
}

test "whoever has a rulebook's id can read it, and only its adviser can change it" {
  with_server(() => {
    (ada, ana) = (sign_up("ada"), sign_up("ana"))
    path = "/rulebooks/{ada.post("/rulebooks", rulebook_json).text_at("id")}"
    expect ada.get("/rulebooks").int_at("rulebooks.size") == 1
    expect ana.get("/rulebooks").int_at("rulebooks.size") == 0

    expect ana.patch(path, `{"title":"Mine"}`).status() == 403
    expect ana.delete(path).status() == 403
    expect ada.patch(path, `{"papers":[]}`).status() == 400
    expect ada.patch(path, `{"title":"Italy, 2027"}`).status() == 200

    shown = ana.get(path)
    expect shown.text_at("adviser") == "ada" and shown.text_at("rules.title") == "Italy, 2027"
    expect shown.int_at("rules.papers.size") == 6

    expect ada.delete(path).status() == 204
    expect ana.get(path).status() == 404
  })
}
