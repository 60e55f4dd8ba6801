import ./bodies { named, Paper }
import ./samples { file, full_application, giuseppe_marriage, italian_rules, rewrite, rewritten }

fn rows(application: Application, is_excused: Bool = false) -> List<Text> {
  found = find(readings.all_readings(application), italian_rules().excuses())
  found.filter(row => row.is_excused == is_excused).map(row => {
    Topic { who, field } = row.topic
    "{who.generation} {who.role} {field}: {row.readings.map(reading => reading.written).join(", ")}"
  })
}

test "what the adviser excuses is kept apart from the discrepancies" {
  expect rows(full_application()).is_empty()
  expect rows(full_application(), is_excused: true) == [
    "2 subject given: José, José, Giuseppe, Giuseppe, Giuseppe",
    "2 spouse given: María, Maria",
    "2 spouse surname: Blanco, Bianchi",
  ]
}

test "a parent on one paper is compared with the subject of another" {
  expect rows(rewritten("ana", "Carlos", "Carlo")) == ["1 subject given: Carlo, Carlos, Carlos"]
}

test "a child's other parent is compared with the ancestor's spouse" {
  expect rows(rewritten("carlos", "María", "Rosa")) == ["2 spouse given: Rosa, Maria"]
}

test "the line that was entered is compared too, so a sister's record won't do" {
  expect rows(rewritten("ana", `"Ana"`, `"Eva"`)) == ["0 subject given: Eva, Ana"]
}

test "a line may go through a mother" {
  var application = full_application()
  application.details.line[1].relation = :mother
  rewrite(edit application, "ana", `"father":{"given":"Carlos"`, `"mother":{"given":"Carla"`)
  expect rows(application) == ["1 subject given: Carla, Carlos, Carlos"]
}

test "given names and surnames have their own equivalents" {
  var application = full_application()
  rewrite(edit application, "marriage", `"Maria"`, `"Bianchi"`)
  rewrite(edit application, "carlos", `"María"`, `"Blanco"`)
  expect rows(application) == ["2 spouse given: Blanco, Bianchi"]
}

test "two dates that are each near a third can still clash" {
  var application = full_application()
  rewrite(edit application, "marriage", `"1910"`, `"1910-03-01"`)
  expect rows(application).is_empty()
  rewrite(edit application, "electoral", "1910-03-04", "1910-03-07")
  expect rows(application) == ["2 subject born: 1910-03-01, 1910-03-04, 1910-03-07, 1910"]
}

test "dates of marriage and death are compared, as are the emigrant's parents" {
  var application = full_application()
  rewrite(edit application, "giuseppe", `"Luigi"`, `"Luigi","died":"1930"`)
  rewrite(
    edit application,
    "electoral",
    `"subject"`,
    `"married":"1941","father":{"given":"Luis","died":"1931"},"subject"`,
  )
  expect rows(application) == [
    "2 spouse married: 1940-05-11, 1941",
    "2 father given: Luigi, Luis",
    "2 father died: 1930, 1931",
  ]
}

test "a second marriage isn't compared with the first" {
  var application = full_application()
  second = Paper { ..giuseppe_marriage, spouse: named("Rosa", "Bianchi"), married: "1960-05-11" }
  file(edit application, "second", 2, second)
  expect rows(application).size == 2
  rewrite(edit application, "second", `"other_marriage":false`, `"other_marriage":true`)
  expect rows(application).is_empty()
}
