import ./bodies { named, Paper }
import ./samples { carlos_birth, file, full_application, italian_rules, new_application, rewritten }

fn links(application: Application) -> List<Link> {
  all = readings.all_readings(application)
  (found, impossible) =
    (differences.find(all, italian_rules().excuses()), lives.find(application, all))
  [0, 1, 2].map(generation => link_of(application, generation, found, impossible))
}

test "a link takes the birth records at both of its ends" {
  expect links(new_application()) == [:birth_missing, :birth_missing, :birth_missing]

  var application = full_application()
  expect links(application) == [:linked, :linked, :linked]
  application.remove("carlos")
  expect links(application) == [:linked, :birth_missing, :child_birth_missing]
}

test "the child's record has to name the right parent, in full" {
  expect links(rewritten("ana", `"father"`, `"mother"`)) == [:linked, :not_named, :linked]
  expect links(rewritten("ana", `"Carlos","surname":"Rossi"`, `"Carlos"`))
    == [:linked, :not_named, :linked]
}

test "a difference about a person puts their link in doubt, but one about their spouse doesn't" {
  expect links(rewritten("carlos", "José", "Josué")) == [:linked, :linked, :disputed]
  expect links(rewritten("carlos", "María", "Rosa")) == [:linked, :linked, :linked]
}

test "a parent has to be older than their child" {
  expect links(rewritten("carlos", "1945-09-20", each("1975-06-01", "1975", "2001")))
    == [:linked, :born_too_late, :linked]
}

test "the day before is only disputed, but a month that has the child's birthday in it is too late" {
  for (born, link) in [
    ("1975-05-31", Link.disputed),
    ("1975-05", :disputed),
    ("1975-06", :born_too_late),
  ] {
    expect links(rewritten("carlos", "1945-09-20", born))[1] == link
  }
}

test "one copy that has the parent born too late breaks the link, whatever the others say" {
  var application = full_application()
  namesake = Paper { ..carlos_birth, subject: named("Carlos", "Rossi", born: "2001") }
  file(edit application, "namesake", 1, namesake)
  expect links(application)[1] == :born_too_late
}
