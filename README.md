# Papers Along the Family Line

An HTTP service that guides a citizenship application by descent. An adviser enters a rulebook. An applicant enters their family line and transcribes certificates. The service links each certificate to a person, lists the names and dates that disagree, says what to do next, and produces the ordered dossier. It doesn't judge whether anyone is legally eligible.

## Running it

    stet build
    tmp/main

It listens on `HOST` and `PORT` (127.0.0.1:8080), and keeps its data in the folder `DATA` (data/).

## An example

    api() { curl -s -H "Authorization: Bearer $token" "127.0.0.1:8080$@"; }
    field() { python3 -c "import json, sys; print(json.load(sys.stdin)['$1'])"; }
    join() { curl -s 127.0.0.1:8080/join --json "{\"name\": \"$1\", \"password\": \"a long password\"}" | field token; }

The adviser enters the rules, and gives their id to her client:

    token=$(join ada)
    rulebook=$(api /rulebooks --json '{
      "title": "Italian descent", "languages": ["it"], "given_names": [["Giuseppe", "José"]],
      "papers": [
        {"kind": "birth", "of": ["emigrant"], "wait_days": 120, "correction_days": 200},
        {"kind": "birth", "of": ["applicant", "between"], "valid_days": 365,
         "wait_days": 20, "correction_days": 90, "translation_days": 10}]}' | field id)

The applicant enters her line, and is told to request her father's birth record first:

    token=$(join ana)
    app=/applications/$(api /applications --json '{"rulebook": "'$rulebook'", "line": [
      {"relation": "applicant", "given": "Ana", "surname": "Rossi", "married": false, "dead": false},
      {"relation": "father", "given": "Giuseppe", "surname": "Rossi", "married": false, "dead": false,
       "emigrant": true}]}' | field id)
    api $app/steps

She transcribes both records. José is excused, but Rosi is listed, and she's asked to have it corrected:

    api $app/certificates --json '{"kind": "birth", "language": "it", "issued": "2026-11-02",
      "subject": {"given": "Giuseppe", "surname": "Rossi", "born": "1930-03-04"}}'
    paper=$app/certificates/$(api $app/certificates --json '{"kind": "birth", "language": "es",
      "issued": "2026-12-01", "subject": {"given": "Ana", "surname": "Rossi", "born": "1965-06-01"},
      "father": {"given": "José", "surname": "Rosi"}}' | field id)
    api $app/dossier

With the correction, its translation and an appointment, the dossier is ready:

    today=$(date -u +%F)
    api $paper -X PATCH --json '{"issued": "'$today'", "father": {"surname": "Rossi"}}'
    api $paper/translation -X PUT --json '{"version": 2, "language": "it", "translator": "T. Ferro", "date": "'$today'"}'
    api $app -X PATCH --json '{"appointment": "'$today'"}'
    api $app/dossier

## Routes

Bodies are JSON, and a PATCH has only the fields that change. A refusal has an `error` code and a `message`. A write may have an `idempotency-key` header, so that a retry isn't done twice.

| Route | What it does |
|-|-|
| `POST /join`, `POST /login` | Take a `name` and a `password`, and return the bearer `token` that the routes below need |
| `POST /logout`, `DELETE /me` | End the session, or delete the account and its applications |
| `GET`, `POST /rulebooks` | List your rulebooks, or enter one |
| `GET`, `PATCH`, `DELETE /rulebooks/:id` | Any member with the id may read it. Only its adviser may change it |
| `GET`, `POST /applications` | List your applications, or start one |
| `GET`, `PATCH`, `DELETE /applications/:id` | Its `rulebook`, `appointment` and `line` |
| `GET /applications/:id/steps` | What's left to do, in order |
| `GET /applications/:id/dossier` | `ready`, the papers from the emigrant down, `discrepancies`, and the differences that are `excused` |
| `GET`, `POST /applications/:id/certificates` | List the papers, or transcribe one. If the reply is `whose_paper`, add `?generation=N`, where the applicant is 0 |
| `PATCH`, `DELETE …/certificates/:paper_id` | Correct a paper or enter a fresh copy, or remove it |
| `PUT …/certificates/:paper_id/translation` | Record a translation of the paper's current `version` |
| `PUT …/certificates/:paper_id/person` | Move it to another `generation` |

A reply that shows a new or changed paper also has the `next` step, if there is one. Below, `?` marks a field that may be left out.

- **A rulebook** has a `title`, the `languages` that need no translation, `papers`, groups of equivalent `given_names?` and `surnames?`, `date_tolerance_days?` and `appointment_wait_days?`.
- **Each of its papers** has a `kind`, whom it's `of` (`applicant`, `between`, `emigrant`), when it's `required?` (`always`, `if_married`, `if_dead`, `optional`), `valid_days?`, `wait_days`, `correction_days` and `translation_days?`. The adviser names the kinds, but everyone needs a `birth`.
- **Each person in a line** has a `relation` to the one before (`applicant`, `father`, `mother`), `given`, `surname`, `born?`, `married`, `dead` and `emigrant?`. The line can start with the applicant alone, and grow as birth records name parents.
- **A certificate** has a `kind`, a `language`, the day this copy was `issued`, a `reference?`, a `subject`, a `father?`, a `mother?`, a `spouse?`, the date they `married?` and `other_marriage?`. Its subject is the person in the line, even on a marriage record. Each person on it has `given`, `surname?`, `born?` and `died?`. Dates of birth, marriage and death may be just a year or a month.
- **A step** has an `action` (`request`, `correct`, `renew`, `translate`, `remove`, `fix_line`, `extend_line`, `book_appointment`), a `text`, its `reasons`, whether it's `doubtful` and the `days` that it usually takes. With an appointment, a step on a paper has `start_by` and `late`, and a renewal may have `wait_until`.

## What's proved, and what's tested

Proved:
- Every name, and every date of birth, marriage or death, on a paper is compared with the others about the same person. If two differ and aren't excused, they're in one row of the dossier's discrepancies, and it isn't ready. Only the adviser's groups excuse a name, and only the tolerance excuses a date. Ignoring capitals and spacing, reading dates, handing the rulebook's groups to the comparison, and wording the rows as JSON are only tested.
- Any change to a certificate's transcript leaves it untranslated, and only a translation of its current version is taken.
- A dossier is ready only if the line ends at the emigrant, everyone in it has a birth record, and each child's names the parent.
- It's ready only if the appointment hasn't passed, every paper is accepted, valid on that day and translated if need be, and nothing is missing that the rulebook asks of the line as it was entered. Asking for the record of a marriage or a death that only a paper reveals is only tested.
- Steps that can start now come first, doubtful ones before the rest, and then the slowest. Which are doubtful, and how long each takes, is only tested.
- A stored application is only opened for its applicant. This trusts the sign-in.

Checked on every write: only its applicant changes an application, only its adviser changes a rulebook, an application's rulebook exists, and the quotas.

Only tested: that a complete dossier *is* called ready, and has a next step otherwise; the dossier's order; whose paper a certificate is; which side of a discrepancy to correct; writes that race; and that saved papers survive crashes and disk faults. test/run.stet runs the largest application through the built server, where a request takes up to about 0.13 s.
