// Which spellings of a name are a difference.
import server/scenarios
import ../bodies { Kin, named, ruling_json }
import ./cases { Case, expect_refusal, open_case, with_server }
import ./rossis { ana_rossi, giuseppe, line_of }

with scenarios

// The family has one surname, but her birth record gives her father another.
fn open_misnamed_case(family: Str, on_hers: Str) -> Case {
  (ana, father) = (Kin { ..ana_rossi, surname: family }, Kin { ..giuseppe, surname: family })
  open_case([ana.birth(father: named("Giuseppe", on_hers)), father.birth()], line_of([ana, father]))
}

test "a curled apostrophe is no difference, and a missing one is" {
  with_server(() => {
    case = open_misnamed_case("D'Angelo", "D’Angelo")
    same = case.dossier()
    expect same.json_at("ready") == "true"
    expect same.int_at("discrepancies.size") == 0 and same.int_at("excused.size") == 0
    expect case.papers().text_at("certificates.0.transcript.father.surname") == "D’Angelo"

    case.correct(0, `{"father":{"surname":"Dangelo"}}`)
    expect case.dossier().int_at("discrepancies.size") == 1

    case.change_rules(`{"surnames":[["D’Angelo","Dangelo"]]}`)
    excused = case.dossier()
    expect excused.json_at("ready") == "true" and excused.int_at("excused.size") == 1
  })
}

test "İ is a capital of i" {
  with_server(() => {
    (family, on_hers) = each(("Çelik", "ÇELİK"), ("Inan", "İnan"))
    case = open_misnamed_case(family, on_hers)
    case.expect_ready()
    expect case.dossier().json_at("discrepancies") == "[]"
      and case.dossier().json_at("excused") == "[]"
    expect case.papers().text_at("certificates.0.transcript.father.surname") == on_hers

    case.share()
    refused = case.rule(ruling_json(1, "subject", "surname", [family, on_hers]))
    expect_refusal(refused, 400, "repeated_value")
  })
}

test "a missing cedilla is still a difference, and the dotless ı is a letter of its own" {
  with_server(() => {
    (family, on_hers) = each(("Çelik", "CELİK"), ("Yılmaz", "YILMAZ"), ("Yılmaz", "Yilmaz"))
    case = open_misnamed_case(family, on_hers)
    expect case.dossier().int_at("discrepancies.size") == 1
    expect case.outline() == ["correct paper 0: 90"]
  })
}
