// Runs the largest rulebook and application that the limits allow through the built server, on real
// sockets and files.
//
// It runs in an empty folder, with the program's path in PROGRAM, a free port in PORT, and its
// address in URL.
import exec
import json { Json }
import settings
import unix
import web

data Login is Json { name: Text, password: Text }
data Joined is Json { token: Text }
data Saved is Json { id: Text }

data PaperRule { kind: Text, of: List<Text>, wait_days: Int = 30, correction_days: Int = 90 }

data Rulebook is Json {
  title: Text = "Largest",
  languages: List<Text> = ["it"],
  papers: List<PaperRule>,
  given_names: List<List<Text>>,
  surnames: List<List<Text>>,
}

data Person is Json {
  relation: Text,
  given: Text,
  surname: Text,
  married: Bool = true,
  dead: Bool = true,
  emigrant: Bool,
}

data Details is Json {
  rulebook: Text,
  appointment: Text = "2999-12-31",
  line: List<Person>,
  shared: Bool = true,
}

// Everyone dies before their birth, so that the most dates clash.
data Mention { given: Text, surname: Text, born: Text = "1990", died: Text = "1900" }

data Transcript is Json {
  kind: Text = "birth",
  language: Text = "es",
  issued: Text = "2020-01-01",
  subject: Mention,
  father: Mention,
  mother: Mention,
  spouse: Mention,
  married: Text = "1950",
}

data Row { generation: Int, role: Text, field: Text }
data Reading { value: Text }
data Life { readings: List<Reading> }

data Dossier is Json {
  discrepancies: List<Row>,
  excused: List<Row>,
  impossible: List<Life>,
  rulings: List<Row>,
}

data Ruling is Json { generation: Int, role: Text, field: Text, values: List<Text>, reason: Text }
data Step { action: Text, generation: Int }
data Steps is Json { steps: List<Step> }

data Translation is Json {
  version: Int = 1,
  language: Text = "it",
  translator: Text = "T. Ferro",
  date: Text = "2020-01-01",
}

data Paper { id: Text, transcript: Transcript, translation_status: Text }
data Papers is Json { certificates: List<Paper> }

const max_papers = 100
const max_applications = 20

fn word(group: Int, member: Int) -> Text { "name{group.zero_pad(3)}-{member}" }

// No two of these are the same, and each excuses the others word by word, so that no comparison can
// stop early.
fn name(number: Int) -> Text {
  List
    .filled_by(10, group => word(group, if group % 2 == 0 { number % 10 } else { number / 10 }))
    .join(" ")
}

fn largest_rulebook() -> Rulebook {
  groups = List.filled_by(500, group => List.filled_by(10, member => word(group, member)))
  papers = List.filled_by(50, at => PaperRule {
    kind: if at == 0 { "birth" } else { "kind_{at}" },
    of: ["applicant", "between", "emigrant"],
  })

  Rulebook { papers, given_names: groups, surnames: groups }
}

fn longest_line() -> List<Person> {
  List.filled_by(12, generation => Person {
    relation: if generation == 0 { "applicant" } else { "father" },
    given: name(generation),
    surname: name(generation),
    emigrant: generation == 11,
  })
}

fn transcript(number: Int) -> Transcript {
  mention = Mention { given: name(number), surname: name(number) }
  Transcript { subject: mention, father: mention, mother: mention, spouse: mention }
}

// Starts the server, and waits until it says that it's ready.
fn start() -> exec.Child {
  program = settings.program("PROGRAM") else panic("PROGRAM isn't set")
  options = exec.Start { output: :pipe, error: :inherit, overrides: exec.any_environment() }
  :started(server) = exec.start(program, options) else panic("the server didn't start")
  if Exec.stream(server, :output)?.next() is none { panic("the server didn't start") }
  server
}

fn main() {
  url = settings.url("URL") else panic("URL isn't set")
  var api = web.Client { site: web.site(url) }, server = start()
  login = Login { name: "ana", password: "a long password" }
  token = api.post_json<Joined>("/join", json.encode(login)).token
  api.auth = web.bearer_from_secret(copy token, url)

  rulebook = api.post_json<Saved>("/rulebooks", json.encode(largest_rulebook())).id
  id = api.post_json<Saved>("/applications", json.encode(Details {
    rulebook,
    line: longest_line(),
  })).id

  expect_refusal(api, "/applications/{id}/certificates", "nobody fits best")

  // They're all one person's, so each is compared with every other.
  var slowest = 0s
  for number in 0..max_papers {
    began = Clock.monotonic()
    _ = api.post_json<Saved>(
      "/applications/{id}/certificates?generation=5",
      json.encode(transcript(number)),
    )
    slowest = max(slowest, Clock.monotonic() - began)
  }

  Console.print("The slowest paper took {slowest}.")
  expect_refusal(api, "/applications/{id}/certificates?generation=5", "the application is full")

  // The papers are really on the disk.
  _ = exec.stop(server, :kill, 0s)
  server = start()
  dossier = api.get_json<Dossier>("/applications/{id}/dossier")
  if not dossier.discrepancies.is_empty() or dossier.excused.size != 8 {
    panic("the table is wrong")
  }

  // Their subject breaks two rules, and his father three.
  if dossier.impossible.map(life => life.readings.size) != [200, 200, 200, 200, 300] {
    panic("the impossible lives are wrong")
  }

  // That's every paper of 12 people but one birth record, and a translation of each copy of that.
  steps = api.get_json<Steps>("/applications/{id}/steps").steps
  if steps.count(step => step.action == "request") != 12 * 50 - 1
      or steps.count(step => step.action == "translate") != max_papers
      or steps.count(step => step.action == "check_dates") != 5 {
    panic("the steps are wrong")
  }

  check_rulings(api, "/rulebooks/{rulebook}/cases/{id}", dossier.excused)
  check_copies(api, rulebook)
  check_siblings(api, id)

  // On Windows, :term is a kill.
  stopped = exec.stop(server, :term, 10s)
  if stopped is not :exited(0) and Process.system() is not :windows {
    panic("the server didn't stop cleanly")
  }
}

// Ana is her own adviser, and gives each row the largest ruling.
fn check_rulings(api: web.Client, case: Url, rows: [Row]) {
  (values, reason) = (List.filled_by(10, number => name(number)), "é".repeat(500))
  for row in rows {
    Row { generation, role, field } = row
    ruling = Ruling { generation, role, field, values: copy values, reason: copy reason }
    _ = api.post_json<Saved>("{case}/rulings", json.encode(ruling))
  }

  if api.get_json<Dossier>("{case}/dossier").rulings != rows { panic("the rulings are wrong") }
}

// Each paper is a later copy of one record, and differs from the rest in every name, so every row
// is weighed again without each of them. Then they all move down the line.
fn check_copies(api: web.Client, rulebook: Str) {
  line = longest_line()
  id = api.post_json<Saved>("/applications", json.encode(Details { rulebook, line })).id
  var slowest = 0s
  for number in 0..max_papers {
    differing = "{name(number).cut_last(' ').0} {number}"
    mention = Mention { given: differing, surname: differing }
    later = Transcript {
      issued: "{2000 + number / 10}-01-1{number % 10}",
      subject: mention,
      father: mention,
      mother: mention,
      spouse: mention,
    }

    began = Clock.monotonic()
    _ = api.post_json<Saved>("/applications/{id}/certificates?generation=5", json.encode(later))
    slowest = max(slowest, Clock.monotonic() - began)
  }

  Console.print("The slowest copy took {slowest}.")
  shorter = Details { rulebook, line: line[..1] + line[2..] }
  _ = api.request("/applications/{id}", web.Request {
    method: "PATCH",
    body: :json(json.encode(shorter)),
  })

  removals =
    api.get_json<Steps>("/applications/{id}/steps").steps.filter(step => step.action == "remove")
  if removals.map(step => step.generation) != List.filled(max_papers - 1, 4) {
    panic("the removals are wrong")
  }

  _ = api.request("/applications/{id}", web.Request { method: "DELETE" })
}

// Fills the account with siblings, each started from the one before. The last paper is translated,
// so that the store's rule has to look for the originals.
fn check_siblings(api: web.Client, first: Str) {
  papers = api.get_json<Papers>("/applications/{first}/certificates").certificates
  _ = api.request(
    "/applications/{first}/certificates/{papers[max_papers - 1].id}/translation",
    web.Request { method: "PUT", body: :json(json.encode(Translation {})) },
  )

  var id: Text = first, slowest = 0s
  for _ in 1..max_applications {
    began = Clock.monotonic()
    id = api.post_json<Saved>("/applications/{id}/sibling", json.encode(longest_line()[0])).id
    slowest = max(slowest, Clock.monotonic() - began)
  }

  Console.print("The slowest sibling took {slowest}.")
  carried = api.get_json<Papers>("/applications/{id}/certificates").certificates
  if carried.map(paper => paper.transcript) != papers.map(paper => paper.transcript)
      or carried.find_where(paper => paper.translation_status == "done") != max_papers - 1 {
    panic("the carried papers are wrong")
  }
}

fn expect_refusal(api: web.Client, path: Url, why: Str) {
  _ = api.post_json<Saved>(path, json.encode(transcript(0))) catch e {
    if e.code == "409" { return }
    fail e
  }

  panic("a paper was taken, though {why}")
}
