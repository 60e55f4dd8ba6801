import ./bodies { named, Paper }
import ./dates { WrittenDate }
import ./samples { ana_birth, file, full_application, giuseppe_marriage, rewrite, rewritten }

fn rows(application: Application) -> List<Text> {
  find(application, readings.all_readings(application)).map(row => {
    dates = row.readings.map(reading => "{reading.written} {reading.paper else "line"}")
    "{row.generation} {row.fault}: {dates.join(", ")}"
  })
}

test "a row has the dates that clash, from the earliest, and no others" {
  expect rows(full_application()).is_empty()
  expect rows(rewritten("marriage", "1940-05-11", "1910-03-03"))
    == ["2 married_outside_life: 1910-03-03 marriage, 1910-03-04 giuseppe, 1910-03-04 electoral"]
}

test "a life may begin and end on one day, or in the year or month of its birth" {
  died = each("1975-06-01", "1975-06", "1975")
  expect rows(rewritten("ana", `"born"`, "\"died\":\"{died}\",\"born\"")).is_empty()
  expect rows(rewritten("ana", `"born"`, `"died":"1975-05-31","born"`))
    == ["0 died_before_birth: 1975-05-31 ana, 1975-06-01 ana"]
}

test "a child's paper gives dates for the parent, and a grandchild's for the child" {
  expect rows(rewritten("carlos", `"José"`, `"José","died":"1943"`))
    == ["2 died_before_child: 1943 carlos, 1945-09-20 carlos"]
  expect rows(rewritten("ana", `"Carlos"`, `"Carlos","born":"1920"`))
    == ["2 too_young_for_child: 1910 marriage, 1910-03-04 giuseppe, 1910-03-04 electoral, 1920 ana"]
}

test "the line's own dates don't count, and nor do the lives of those outside it" {
  var application = full_application()
  application.details.line[1].born = WrittenDate.read("1974")
  rewrite(edit application, "carlos", `"María"`, `"María","born":"1944","died":"1900"`)
  rewrite(edit application, "giuseppe", `"Luigi"`, `"Luigi","born":"1909","died":"1800"`)
  expect rows(application).is_empty()
}

test "the oldest generation comes first, and a person has one row for each rule" {
  var application = full_application()
  census = Paper { ..ana_birth, father: named("Carlos", "Rossi", died: "1970") }
  file(edit application, "census", 0, census)
  rewrite(edit application, "marriage", `"born":"1910"`, `"died":"1945"`)
  for (id, married) in [("early", "1909"), ("late", "1946")] {
    file(edit application, id, 2, Paper { ..giuseppe_marriage, married })
  }

  expect rows(application) == [
    "2 married_outside_life: 1909 early, 1910 early, 1910 late, 1910-03-04 giuseppe, 1910-03-04 electoral, 1945 marriage, 1946 late",
    "1 died_before_child: 1970 census, 1975-06-01 ana, 1975-06-01 census",
  ]
}
