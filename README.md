# Papers Along the Family Line

This is an HTTP service for people who apply for citizenship by descent, and for their advisers. Such an application needs certificates for every generation back to an emigrant ancestor, and they often disagree: Giuseppe on one is José on the next.

An adviser enters a rulebook, which says what papers are required, how long they take and which names are equivalent. An applicant enters their family line and transcribes each certificate. The service files it under its person, lists the names and dates that disagree, says what to do next, and produces the ordered dossier.

## Running it

    stet build
    tmp/main

It listens on `HOST` and `PORT` (127.0.0.1:8080 by default), and keeps its data in the folder `DATA` (data/ by default).

## An example

With a new server running, paste these blocks in order into another shell. They need bash, curl and python3, and each `#` line shows what's printed.

Ada, the adviser, and Ana, the applicant, each join. `field` picks a value out of a reply.

```sh
url=127.0.0.1:${PORT:-8080}
field() { python3 -c 'import json, sys
value = json.load(sys.stdin)
for key in sys.argv[1:]: value = value[int(key) if key.isdigit() else key]
print(value)' "$@"; }
join() { curl -s $url/join --json '{"name": "'$1'", "password": "a long password"}' | field token; }
ada_token=$(join ada)
ana_token=$(join ana)
ada() { curl -s -H "Authorization: Bearer $ada_token" "$url$@"; }
ana() { curl -s -H "Authorization: Bearer $ana_token" "$url$@"; }
```

Ada enters her rulebook, and gives its id to Ana.

```sh
rulebook=$(ada /rulebooks --json '{
  "title": "Italian descent", "languages": ["it"], "given_names": [["Giuseppe", "José"]],
  "papers": [
    {"kind": "birth", "of": ["emigrant"], "wait_days": 120, "correction_days": 200},
    {"kind": "birth", "of": ["applicant", "between"], "valid_days": 365,
     "wait_days": 20, "correction_days": 90, "translation_days": 10}]}' | field id)
```

Ana enters her line, and is told to start with the slowest record.

```sh
id=$(ana /applications --json '{"rulebook": "'$rulebook'", "line": [
  {"relation": "applicant", "given": "Ana", "surname": "Rossi", "married": false, "dead": false},
  {"relation": "father", "given": "Giuseppe", "surname": "Rossi", "married": false, "dead": false,
   "emigrant": true}]}' | field id)
app=/applications/$id
ana $app/steps | field steps 0 text
# Request the birth record of Giuseppe Rossi.
```

She transcribes both birth records. Hers has her as Ana María, and her father as José Rosi. The rulebook excuses José, and the other two are listed as discrepancies.

```sh
ana $app/certificates --json '{"kind": "birth", "language": "it", "issued": "2026-11-02",
  "subject": {"given": "Giuseppe", "surname": "Rossi", "born": "1930-03-04"}}' | field next text
# Request the birth record of Ana Rossi.
paper=$app/certificates/$(ana $app/certificates --json '{"kind": "birth", "language": "es",
  "issued": "2026-12-01", "subject": {"given": "Ana María", "surname": "Rossi", "born": "1965-06-01"},
  "father": {"given": "José", "surname": "Rosi"}}' | field id)
ana $app/dossier | field discrepancies 0 readings 1 value
# Rosi
ana $app/dossier | field discrepancies 1 readings 0 value
# Ana María
```

Ana shares her case, and Ada rules that Ana María will pass. That leaves Rosi to be corrected.

```sh
ana $app -X PATCH --json '{"shared": true}' | field shared
# True
ada /rulebooks/$rulebook/cases/$id/rulings --json '{"generation": 0, "role": "subject",
  "field": "given", "values": ["Ana", "Ana María"], "reason": "The consulate passes this."}' | field reason
# The consulate passes this.
ana $app/steps | field steps 0 reasons 0
# It gives the surname of Giuseppe Rossi as Rosi, but the birth record of Giuseppe Rossi has Rossi.
```

With the correction, its translation and an appointment, the dossier is ready.

```sh
today=$(date -u +%F)
ana $paper -X PATCH --json '{"issued": "'$today'", "father": {"surname": "Rossi"}}' | field next text
# Have the birth record of Ana Rossi translated.
ana $paper/translation -X PUT --json '{"version": 2, "language": "it", "translator": "T. Ferro",
  "date": "'$today'"}' | field next text
# Book an appointment, and enter its day.
ana $app -X PATCH --json '{"appointment": "'$today'"}' > /dev/null
ana $app/dossier | field ready
# True
```

Ana then starts her brother's application, which already has their father's record.

```sh
luis=$(ana $app/sibling --json '{"relation": "applicant", "given": "Luis", "surname": "Rossi",
  "married": false, "dead": false}' | field id)
ana /applications/$luis/steps | field steps 0 text
# Request the birth record of Luis Rossi.
```

## Using it

Bodies are JSON, and a PATCH has only the fields that change. A refusal has an `error` code and a `message`. A write may have an `idempotency-key` header, so that a retry isn't done twice. Below, `?` marks a field that may be left out. NOTES.md has the finer rules.

### Signing in

| Route | What it does |
|-|-|
| `POST /join`, `POST /login` | Take a `name` and a `password`, and return the bearer `token` that the other routes need |
| `POST /logout`, `DELETE /me` | End this session, or delete the account and its applications |
| `GET /healthz` | Answers 200 while the server is up, and needs no token |

### Entering a rulebook

| Route | What it does |
|-|-|
| `GET`, `POST /rulebooks` | List your rulebooks, or enter one |
| `GET`, `PATCH`, `DELETE /rulebooks/:id` | Any member with the id may read it. Only its adviser may change it |

A rulebook has a `title`, the `languages` that need no translation, `papers`, groups of equivalent `given_names?` and `surnames?`, `date_tolerance_days?` and `appointment_wait_days?`.

Each of its papers has a `kind`, whom it's `of` (`applicant`, `between`, `emigrant`), when it's `required?` (`always`, `if_married`, `if_dead`, `optional`), `valid_days?`, `wait_days`, `correction_days` and `translation_days?`. The adviser names the kinds, but everyone needs a `birth`.

### Starting an application

| Route | What it does |
|-|-|
| `GET`, `POST /applications` | List your applications, or start one |
| `GET`, `PATCH`, `DELETE /applications/:id` | Show, change or delete one |

An application has a `rulebook`, a `line`, an `appointment?` and whether it's `shared?`. Each person in the line has a `relation` to the one before (`applicant`, `father`, `mother`), `given`, `surname`, `born?`, `married`, `dead` and `emigrant?`. A place in the line is called a generation, and the applicant's is 0. The line can start with the applicant alone, and grow as birth records name parents.

### Transcribing papers

| Route | What it does |
|-|-|
| `GET`, `POST /applications/:id/certificates` | List the papers, or transcribe one. If the reply is `whose_paper`, add `?generation=N` |
| `PATCH`, `DELETE …/certificates/:paper_id` | Correct a paper or enter a fresh copy, or remove it |
| `PUT …/certificates/:paper_id/translation` | Record the `language`, `translator` and `date` of a translation of the paper's current `version` |
| `PUT …/certificates/:paper_id/person` | Move it to another `generation` |

A certificate has a `kind`, a `language`, the day this copy was `issued`, a `reference?`, a `subject`, a `father?`, a `mother?`, a `spouse?`, the date they `married?` and `other_marriage?`. Its subject is the person in the line, even on a marriage record. Each person on it has `given`, `surname?`, `born?` and `died?`. Dates of birth, marriage and death may be just a year or a month.

A `marriage` record needs its `spouse` and `married`, and a `death` record its subject's `died`, or it gets 400 with `blank_record`. A paper with anyone's birth, marriage or death wholly after the day it was issued gets 400 with `after_issue`.

### Following the steps

`GET /applications/:id/steps` lists what's left to do, in order. A reply that shows a new or changed paper also has the `next` step, if there is one.

A step has an `action` (`request`, `correct`, `renew`, `translate`, `remove`, `check_dates`, `fix_line`, `extend_line`, `book_appointment`), a `text`, its `reasons`, whether it's `doubtful` and the `days` that it usually takes. With an appointment, a step on a paper has `start_by` and `late`, and a renewal may have `wait_until`.

A fresh or corrected copy may also be transcribed as a new paper. If the old one has expired or is still at fault, a step then asks you to remove it.

A registry that corrects one name may put others right too. So a later copy of a birth record prevails if it mends a fault that the earlier would have even without it, and gives every name and date that the earlier does. The earlier is then never a reason to correct the later, and the line and other papers are held to the later one. A fresh copy that mends nothing gets no such preference, and two copies that each mend one are weighed as equals.

### Reading the dossier

`GET /applications/:id/dossier` says whether it's `ready`. It has the papers from the emigrant down, the `discrepancies`, the differences that are `excused`, the lives that are `impossible` and the adviser's `rulings`. The papers are compared with one another and with the line, and capitals and spacing aren't differences.

Each life in the line is checked by every date that the papers give for that person and for their child's birth. The line's own dates don't count. It's impossible that someone:
- died before they were born;
- married, in any marriage, before they were born or after they died;
- was born fewer than 4,380 days (twelve years) before their child in the line;
- died before that child's birth, for a mother, or over 300 days before it, for a father.

A year or a month is impossible only if every day in it is, and the adviser's tolerance excuses nothing here. `impossible` has a row for each person and rule that's broken, oldest generation first, with the `generation`, the `person`, a `text` and the `readings` that clash. Their link is `disputed`, unless it's already `not_named` or `born_too_late`.

Each row gets a `check_dates` step and asks for no correction, since either paper may be at fault. Neither a paper nor the line is to be corrected to a date that's among those readings. A discrepancy that such a date would decide is still listed, and its papers aren't translated meanwhile. An impossible date is still to be corrected to a possible one that overrules it, and so is a parent's record that's `born_too_late`.

### Editing the line

People have no ids, so when a PATCH shortens the line, the service works out who was dropped:
1. It's the oldest, unless an older person's names and date of birth have moved down into someone else's place, just as they were entered.
2. If someone has moved down, those whom they passed are dropped, and a new name is a renaming of the next older person. Anyone who is put out of order, or entered more often than before, counts as dropped.

If anyone who is dropped has papers, the PATCH gets 409 with `person_has_papers`, and nothing is saved. Otherwise, whoever moved down keeps their papers, with the same ids, versions and translations.

### Sharing a case, and ruling on it

An application is its applicant's alone until they set `shared`. While it's true, the adviser of its rulebook can read it by these routes, and can change nothing of it but her rulings. Any other member gets 403 with `not_its_adviser`, and she gets 404 for a case that's unshared or follows another rulebook.

| Route | What it does |
|-|-|
| `GET /rulebooks/:id/cases` | List the shared `cases`, each with its `id`, `applicant` and any `appointment`. The earliest appointment comes first and none last, then by `id` |
| `GET /rulebooks/:id/cases/:application`, and its `/certificates`, `/dossier` and `/steps` | Give the same replies as the applicant's own four |
| `POST …/cases/:application/rulings` | Rule on a row of the dossier, in place of any ruling that it has |
| `DELETE …/cases/:application/rulings/:ruling_id` | Withdraw a ruling |

A ruling names its row by `generation`, `role` and `field`. It has 2 to 10 `values` and a `reason` of 1 to 500 characters that isn't blank, and the service adds an `id` and today's `date`. Two names are the same value if they differ only in capitals, spacing or an apostrophe's curl, and dates have to be written the same. A value that's repeated gets 400 with `repeated_value`, and one that isn't among the row's readings in `discrepancies` or `excused` gets 409 with `no_such_difference`.

In that row, two readings are then excused if both are among the values. Every other pair is judged by the rulebook alone. Once no unexcused pair is left, the row is in `excused`, with the ruling's `reason` if the rulebook alone wouldn't excuse it. The dossier lists all its `rulings` in the order of its rows, even those whose values no paper has any more.

A ruling stands after the sharing stops or the adviser leaves. Moving to another rulebook removes them all and unshares the case. Dropping a person from the line, or changing their `relation`, removes those of that generation and all older ones.

### Starting a brother's or sister's application

`POST /applications/:id/sibling` starts another application of yours on the same ancestors, and returns it with 201. The body is the new applicant, written as the first person of a line is.

It has your rulebook, and your line with your sibling in your place. Every paper but those of generation 0 is carried over, in order, with a new `id` and at `version` 1. Translations come too, and one that a correction had reopened is still `reopened`. It has no appointment and no rulings, and isn't shared. From then on, a change to one application never shows in the other.

An application that doesn't exist or isn't yours gets 404, whatever the body. After that, a person who couldn't start a line gets 400, and then a 21st application gets 409.

## Limits

**What isn't checked**
- The service doesn't judge whether anyone is legally eligible.
- The life of the parent who isn't in the line isn't checked, so look over their dates yourself.
- A sibling's dossier knows nothing that only your own papers show. Set your parent's `married` and `dead` in the line to match them.
- Any new translation replaces the last, even one in a language that isn't accepted. If that happens, enter the good one again. A translator's name may be blank.

**Steps that can mislead**
- A spare copy that's valid and not at fault gets no `remove` step, and is sent to the translator. Remove it yourself.
- A renewal is asked for again while the fresh copies say less than the expired one. Remove the expired one.
- Until the emigrant is marked, a paper that's only accepted of the emigrant is to be removed, so mark them first.
- Removing an unaccepted paper also forgets a marriage or death that only it shows. Set `married` or `dead` in the line.
- A copy that's to be removed still counts for `born_too_late`. Remove it before you have the parent's record corrected.

**Names and marriages**
- A second marriage is taken for a slip, unless its papers say `other_marriage`.
- All of one person's other marriages are compared as one. So a second and a third spouse make a discrepancy, until one paper is removed or the adviser rules on each row.
- The dotless ı is a letter of its own, so YILMAZ against Yılmaz is listed, unless a group or a ruling excuses it.

**The line**
- A wrong date of birth in the line overrides the birth records when the service decides whose a paper is. Correct the line, and move any paper that was misfiled.
- Inserting a generation leaves papers and rulings at their old numbers, where they apply to whoever is now there. Move the papers, and have the adviser withdraw the rulings and make them again.
- Someone who moves down and is edited in the same PATCH looks like a renaming, and gets the papers and rulings of the person whose place they took. Send two PATCHes.
- Two people with the same names and date of birth, or the same names and no date, can't be told apart. If anyone moves down and a place could be either one's, the PATCH gets `person_has_papers` while either has papers. Tell them apart first, as by a date of birth, in a PATCH of its own.

**Rulebooks**
- A rulebook can't be deleted while an application follows it. So its adviser can tell that someone does, and any member with its id can keep it from being deleted.

**Sizes**
- A member may have 20 rulebooks and 20 applications. An application has up to 12 generations and 100 papers.
- A rulebook has up to 50 rules for papers, and 500 groups each of given names and surnames, with up to 10 names in a group. A name has up to 10 words and 100 characters. Dates are in the years 1500 to 2999.
- A request's body has up to 64 KiB, or 256 KiB for a rulebook. That's enough for the most groups if a name averages 22 bytes, and twice that if the surnames follow in a PATCH.
- A request on the largest application takes up to about 0.16 s, or 0.3 s with every name in the costliest Unicode that was found.

## What's proved, and what's only tested

`stet prove` checks the proofs, which hold for every input, and `stet test --scripts` runs the tests. The proofs are about the values that a reply is made from. Reading and writing JSON, the sign-in, the store's own code, and that each route hands on the right caller, rulebook and date are only tested. So is whatever isn't called proved below.

### The three rules of SPEC.md

**A difference in names or dates is always listed, unless the adviser excuses it.** It's proved that every name, and every date of birth, marriage or death, on a paper or in the line is compared with the others about that person. Two that differ are quoted in one row of the discrepancies and hold the dossier back, unless the rulebook's groups or tolerance cover them, or that row's ruling has both. Ignoring capitals, spacing and an apostrophe's curl, which days a written date stands for, and showing the excused differences are only tested.

**Correcting a certificate reopens its translation.** It's proved that a new or corrected paper is untranslated, whichever route saves it, and that only a translation of its current version is taken. The one exception is a paper that's carried over to a sibling, which is translated only if its original is.

**A dossier is ready only when every generation is linked and every paper is valid on the appointment day.** It's proved to be ready exactly when all of these hold:
- The line ends at the emigrant, everyone in it has a birth record, each child's names the parent in full, and the parent was born first by every copy.
- There's an appointment that hasn't passed, and every paper is accepted, valid on that day and translated if need be.
- No required record is missing, and there's no discrepancy or impossible life.

It's also proved to run from the oldest generation down, with each paper once and each missing record listed. The order of one person's papers, `valid_until`, and the status that says why a paper holds the dossier back are only tested. The steps rely on that status.

### The other rules

**Steps.** It's proved that there's a step exactly when the dossier isn't ready, that a record is requested exactly when it's missing, and that someone's dates are to be checked exactly when their life is impossible. Steps that can start now come first, with the doubtful ones ahead, and then the slowest. A paper is only to be corrected if it's a birth record in a broken link, or disagrees with a name or date that isn't listed as impossible. It's only to be removed if it isn't accepted, or if it's expired or at fault and has a later copy that needs no correction. Which of two equal papers gives way, which copy mends another, the steps' dates and texts, and that following them ends in a ready dossier are only tested.

**Papers.** It's proved that a paper can't be transcribed or corrected so that it's blank or has a date wholly after its issue, and that an impossible life is listed exactly when the papers break one of its rules. The service is proved to choose the one person who fits a paper, or the only one of several who has its date of birth. Where the line has no date of birth for someone, a paper is never filed under them, unasked, if their birth records rule them out. Whether two names are alike enough to fit, and that the route files the paper as chosen, are only tested.

**Editing the line.** It's proved that an edit keeps every paper, or is refused and changes nothing, and that papers move only if the line gets shorter. A paper's person is then entered just as they were, or else not as anyone older was. Which edits count as renamings, and that a shorter line is accepted when it should be, are only tested.

**Rulings.** It's proved that a ruling's values pass their check exactly when none is repeated and each is in its row. Changing the rulebook is proved to remove every ruling, and cutting a generation off the end of the line or changing its relation to remove those from there up. Any other edit that leaves the line no shorter is proved to keep them all. That the routes save, show and withdraw a ruling is only tested.

**Siblings.** It's proved that a sibling's application is saved with just the ancestors' papers and their translations, word for word, and that neither starting it nor saving it changes another. That the papers' ids are new, and the refusals, are only tested.

**Access.** It's proved that an application is opened only for its applicant, or for their adviser while it's shared. Only its applicant changes it, apart from the rulings, which only that adviser makes, and only its adviser changes a rulebook. No other application makes a difference to the four GET routes under `/applications/:id`. That the other routes give nothing away is only tested.

**Storage.** The quotas, that an application's rulebook exists and that a new id is unused are checked as each write is made, and aren't proved. Writes that race, and that what's saved survives crashes and disk faults, are only tested. test/run.stet runs the largest application through the built server.
