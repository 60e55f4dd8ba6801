# Papers Along the Family Line

An HTTP service that guides a citizenship application by descent. An adviser enters a rulebook. An applicant enters their family line and transcribes certificates. The service links each certificate to a person, lists the names and dates that disagree, says what to do next, and produces the ordered dossier. The applicant may share their case with the adviser, who can then excuse a difference in it. A brother's or sister's application can be started from one's own. It doesn't judge whether anyone is legally eligible.

## Running it

    stet build
    tmp/main

It listens on `HOST` and `PORT` (127.0.0.1:8080), and keeps its data in the folder `DATA` (data/).

## An example

    api() { curl -s -H "Authorization: Bearer $token" "127.0.0.1:8080$@"; }
    field() { python3 -c "import json, sys; print(json.load(sys.stdin)['$1'])"; }
    join() { curl -s 127.0.0.1:8080/join --json "{\"name\": \"$1\", \"password\": \"a long password\"}" | field token; }

The adviser enters the rules, and gives their id to her client:

    token=$(join ada)
    rulebook=$(api /rulebooks --json '{
      "title": "Italian descent", "languages": ["it"], "given_names": [["Giuseppe", "José"]],
      "papers": [
        {"kind": "birth", "of": ["emigrant"], "wait_days": 120, "correction_days": 200},
        {"kind": "birth", "of": ["applicant", "between"], "valid_days": 365,
         "wait_days": 20, "correction_days": 90, "translation_days": 10}]}' | field id)

The applicant enters her line, and is told to request her father's birth record first:

    token=$(join ana)
    app=/applications/$(api /applications --json '{"rulebook": "'$rulebook'", "line": [
      {"relation": "applicant", "given": "Ana", "surname": "Rossi", "married": false, "dead": false},
      {"relation": "father", "given": "Giuseppe", "surname": "Rossi", "married": false, "dead": false,
       "emigrant": true}]}' | field id)
    api $app/steps

She transcribes both records. José is excused, but Rosi is listed, and she's asked to have it corrected:

    api $app/certificates --json '{"kind": "birth", "language": "it", "issued": "2026-11-02",
      "subject": {"given": "Giuseppe", "surname": "Rossi", "born": "1930-03-04"}}'
    paper=$app/certificates/$(api $app/certificates --json '{"kind": "birth", "language": "es",
      "issued": "2026-12-01", "subject": {"given": "Ana", "surname": "Rossi", "born": "1965-06-01"},
      "father": {"given": "José", "surname": "Rosi"}}' | field id)
    api $app/dossier

With the correction, its translation and an appointment, the dossier is ready:

    today=$(date -u +%F)
    api $paper -X PATCH --json '{"issued": "'$today'", "father": {"surname": "Rossi"}}'
    api $paper/translation -X PUT --json '{"version": 2, "language": "it", "translator": "T. Ferro", "date": "'$today'"}'
    api $app -X PATCH --json '{"appointment": "'$today'"}'
    api $app/dossier

## Routes

Bodies are JSON, and a PATCH has only the fields that change. A refusal has an `error` code and a `message`. A write may have an `idempotency-key` header, so that a retry isn't done twice.

| Route | What it does |
|-|-|
| `POST /join`, `POST /login` | Take a `name` and a `password`, and return the bearer `token` that the routes below need |
| `POST /logout`, `DELETE /me` | End the session, or delete the account and its applications |
| `GET`, `POST /rulebooks` | List your rulebooks, or enter one |
| `GET`, `PATCH`, `DELETE /rulebooks/:id` | Any member with the id may read it. Only its adviser may change it |
| `GET`, `POST /applications` | List your applications, or start one |
| `GET`, `PATCH`, `DELETE /applications/:id` | Its `rulebook`, `appointment` and `line`, and whether it's `shared` with the rulebook's adviser |
| `POST /applications/:id/sibling` | Start another application of yours on the same ancestors, for the person in the body |
| `GET /applications/:id/steps` | What's left to do, in order |
| `GET /applications/:id/dossier` | `ready`, the papers from the emigrant down, `discrepancies`, the differences that are `excused`, the lives that are `impossible`, and the adviser's `rulings` |
| `GET`, `POST /applications/:id/certificates` | List the papers, or transcribe one. If the reply is `whose_paper`, add `?generation=N`, where the applicant is 0 |
| `PATCH`, `DELETE …/certificates/:paper_id` | Correct a paper or enter a fresh copy, or remove it |
| `PUT …/certificates/:paper_id/translation` | Record a translation of the paper's current `version` |
| `PUT …/certificates/:paper_id/person` | Move it to another `generation` |
| `GET /rulebooks/:id/cases` | The adviser's list of shared `cases`, each with its `id`, `applicant` and any `appointment`. The earliest appointment comes first and none last, then by `id` |
| `GET /rulebooks/:id/cases/:application`, and its `/certificates`, `/dossier` and `/steps` | The same replies as the applicant's own four |
| `POST …/cases/:application/rulings` | Rule on a row of the dossier, in place of any ruling that it has |
| `DELETE …/cases/:application/rulings/:ruling_id` | Withdraw a ruling |

A fresh or corrected copy may also be transcribed as a new paper. If the old one has expired or is still at fault, a step then asks to remove it. A reply that shows a new or changed paper also has the `next` step, if there is one. Below, `?` marks a field that may be left out.

- **A rulebook** has a `title`, the `languages` that need no translation, `papers`, groups of equivalent `given_names?` and `surnames?`, `date_tolerance_days?` and `appointment_wait_days?`.
- **Each of its papers** has a `kind`, whom it's `of` (`applicant`, `between`, `emigrant`), when it's `required?` (`always`, `if_married`, `if_dead`, `optional`), `valid_days?`, `wait_days`, `correction_days` and `translation_days?`. The adviser names the kinds, but everyone needs a `birth`.
- **Each person in a line** has a `relation` to the one before (`applicant`, `father`, `mother`), `given`, `surname`, `born?`, `married`, `dead` and `emigrant?`. The line can start with the applicant alone, and grow as birth records name parents.
- **A certificate** has a `kind`, a `language`, the day this copy was `issued`, a `reference?`, a `subject`, a `father?`, a `mother?`, a `spouse?`, the date they `married?` and `other_marriage?`. Its subject is the person in the line, even on a marriage record. Each person on it has `given`, `surname?`, `born?` and `died?`. Dates of birth, marriage and death may be just a year or a month. A `marriage` record needs its `spouse` and `married`, and a `death` record its subject's `died`, or it gets 400 with `blank_record`. A paper with anyone's birth, marriage or death wholly after the day it was `issued` gets 400 with `after_issue`.
- **A step** has an `action` (`request`, `correct`, `renew`, `translate`, `remove`, `check_dates`, `fix_line`, `extend_line`, `book_appointment`), a `text`, its `reasons`, whether it's `doubtful` and the `days` that it usually takes. With an appointment, a step on a paper has `start_by` and `late`, and a renewal may have `wait_until`.

All of one person's other marriages are compared as one. So papers that name a second and a third spouse make a discrepancy, which lasts until one of them is removed, or the adviser rules on each row that they differ in.

Capitals aren't differences, and both I and İ are capitals of i. The dotless ı is a letter of its own, so YILMAZ against Yılmaz is listed, unless a group or a ruling excuses it.

## A corrected copy of a birth record

A registry that corrects one name may put others right too. So a later copy of a birth record prevails if it mends a fault that the earlier would have even without it, and gives every name and date that the earlier does. The earlier is then never a reason to correct the later, whatever else agrees with it, and the line and other papers are held to the later one. A fresh copy that mends nothing gets no such preference, and two copies that each mend one are weighed against each other as equals.

## A brother's or sister's application

The body of `POST /applications/:id/sibling` is the new applicant, written as the first person of a line is. The reply is the new application, with 201. Ana would start her brother's like this:

    api $app/sibling --json '{"relation": "applicant", "given": "Luis", "surname": "Rossi",
      "married": false, "dead": false}'

It has her rulebook, and her line with him in her place. Every paper but those of generation 0 is copied, in order, with a new `id` and at `version` 1. Translations are copied too, and one that a correction had reopened is still `reopened`. It has no appointment and no rulings, and isn't shared. From then on, a change to one application never shows in the other.

An application that doesn't exist or isn't yours gets 404, whatever the body. A person who couldn't start a line gets 400, and a 21st application gets 409.

## Sharing and rulings

An application is its applicant's alone until they set `shared`. While it's true, the adviser of its rulebook can read it under `/rulebooks/:id/cases`, and can change nothing of it but her rulings. Any other member gets 403 with `not_its_adviser` there, and she gets 404 for a case that's unshared or follows another rulebook.

Had the consulate been known to pass Rosi in the example, Ana could have shared her case, and Ada would have sent this:

    api /rulebooks/$rulebook/cases/${app##*/}/rulings --json '{"generation": 1, "role": "subject",
      "field": "surname", "values": ["Rossi", "Rosi"], "reason": "The consulate passes this spelling."}'

A ruling names its row by `generation`, `role` and `field`. It has 2 to 10 `values` and a `reason` of 1 to 500 characters that isn't blank, and the service adds an `id` and today's `date`. Two names are the same value if they differ only in capitals, spacing or an apostrophe's curl, and dates have to be written the same. A value that's repeated gets 400 with `repeated_value`, and one that isn't among the row's readings in `discrepancies` or `excused` gets 409 with `no_such_difference`.

In that row, two readings are then excused if both are among the values. Every other pair is judged by the rulebook alone. Once no unexcused pair is left, the row is in `excused`, with the ruling's `reason` if it took the ruling. The dossier lists all its `rulings` in the order of its rows, even those whose values no paper has any more.

A ruling stands after the sharing stops or the adviser leaves. Moving to another rulebook removes them all and unshares the case. Dropping a person from the line, or changing their `relation`, removes those of that generation and all older ones.

## Dropping someone from the line

People have no ids, so when a PATCH shortens the line, it's the oldest who is taken to be dropped, unless an older person's names and date of birth have moved down into someone else's place, just as they were entered. Then it's those whom they passed, and that generation's rulings go too. Someone who moves down and is edited in the same PATCH looks like a renaming, which keeps the papers and rulings on the person whose place they took.

If anyone who is dropped has papers, the PATCH gets 409 with `person_has_papers`, and nothing is saved. Otherwise, whoever moved down keeps their papers, with the same ids, versions and translations.

Two people with the same names and date of birth, or the same names and no date, can't be told apart. So if anyone moves down, and a place in the new line could be either one's, the PATCH gets that 409 too while either has papers. Tell them apart first, as by a date of birth, in a PATCH of its own.

## Impossible lives

Each person in the line is checked by every date that the papers give for them and for their child's birth. The line's own dates don't count. It's impossible that they:
- died before they were born;
- married, in any marriage, before they were born or after they died;
- were born fewer than 4,380 days (twelve years) before their child in the line;
- died before that child's birth, for a mother, or over 300 days before it, for a father.

A year or a month is impossible only if every day in it is, and the adviser's tolerance excuses nothing here. `impossible` has a row for each person and rule that's broken, oldest generation first, with the `generation`, the `person`, a `text` and the `readings` that clash. Their link is `disputed`, unless it's already `not_named` or `born_too_late`. Each row gets a `check_dates` step and asks for no correction, since either paper may be at fault.

Nothing is to be corrected to a date that's among those `readings`, and no `fix_line` rests on one. A discrepancy that such a date would decide is still listed, and its papers aren't translated meanwhile. An impossible date is still to be corrected to a possible one that overrules it, and so is a parent's record that's `born_too_late`.

## What's proved, and what's tested

The proofs are about the values that a reply is made from. Reading and writing JSON, the sign-in, the store's own code, and that each route hands on the right caller, rulebook and today's date are only tested.

**Differences.** It's proved that:
- Every name, and every date of birth, marriage or death, on a paper or in the line is compared with the others about the same person. If two differ and aren't excused, they're in one row of the dossier's discrepancies, and it isn't ready.
- The rulebook excuses a name exactly when its groups for that kind of name cover it, and a date when the tolerance covers the most that the two could differ by. Any other pair is excused exactly when both are among the values of that case's ruling on that row.
- Each value in a row is what the paper with that id, or the line, says about that person, in its own words.

Ignoring capitals, spacing and the curl of an apostrophe, working out which days a written date stands for, how people and papers are worded, and that an excused difference is shown at all are only tested.

**Rulings.** It's proved that:
- The check on a new ruling passes exactly when no value is repeated and each is written in that row of the dossier.
- Moving an application to another rulebook unshares it and removes every ruling.
- Cutting a generation off the end of the line, or changing its relation, removes its rulings and those of all older ones.
- Any other change to the details keeps every ruling, if the line gets no shorter. A ruling stays with its generation's number, even if someone else is put in that place.
- What's proved below about links, impossible lives, translations and whose paper it is holds whatever the rulings say.

Only tested are that dropping someone from the middle of the line removes their rulings, and that a shorter line keeps the rest. So are that the routes apply these rules and save what was sent, withdrawing a ruling, that no other change removes one, and the `rulings` and each row's `reason` as they're shown.

**Editing the line.** It's proved that:
- An edit keeps every paper, in order, with its id, words, version and translation, or else is refused and changes nothing.
- Unless the line gets shorter, no edit is refused for its papers, and each paper stays at its generation.
- In a shorter line, a paper's person is entered just as they were, or else not as anyone older was, which is a renaming.

Only tested are that a shorter line is taken when nobody who is dropped has papers, which edits count as renamings, and the refusal where people were entered alike.

**Blank papers and future dates.** It's proved of every new or corrected paper that a marriage record has its spouse and date, a death record has its date of death, and no date is wholly after the day of issue. It's also proved that this check refuses nothing else. A sibling's copies aren't checked again, so a paper that was saved before this rule is copied as it is. Refusing a paper or a translation that's dated after today is only tested, as are each refusal's status and message.

**Translations.** It's proved that any change to a certificate's transcript leaves it untranslated, and that only a translation of its current version is taken. Whichever route saves it, a new or corrected paper is proved to be untranslated, and a corrected one to have a later version. The one exception is a paper that's copied to a sibling's application, which is translated only if its original is. That no two papers of an application share an id is checked whenever one is added.

**A sibling's application.** It's proved that:
- It's saved with all of your papers but those of generation 0 and no others, in order, word for word, under the same generations and at version 1.
- Each has its original's translation, with the same language, translator and date, and it's up to date exactly when the original's is.
- It's made with your rulebook and your line with him in your place, and with no appointment, sharing or rulings.
- Starting it leaves every stored application as it was. That its id is unused is checked on every call.
- Saving an application changes no other, and no change to one makes a difference to the four GET routes of another.

Only tested are that the papers' ids are new, that the details are saved and shown as they were made, the refusals and their order, retries, and that each later write goes to the application in its path.

**The dossier.** It's proved to be ready exactly when all of these hold:
- The line ends at the emigrant, everyone in it has a birth record, each child's names the parent in full, and the parent was born first by every copy.
- There's an appointment that hasn't passed, and every paper is accepted, valid on that day and translated if need be.
- No required record is missing. That includes one for a marriage or a death that only a paper shows, and another marriage's record doesn't count.
- There's no discrepancy, and the papers give nobody in the line an impossible life.

It's also proved to run from the oldest generation down, with each of a person's papers once, and with the records that they lack. Only tested are the order of one person's papers, `valid_until`, and why a paper holds the dossier back: whether it's `not_accepted`, `out_of_date` or `untranslated`. The steps rely on that status.

**Impossible lives.** It's proved that there's a row for a person and a rule exactly when the transcripts break that rule, and that each value in it is what the paper with that id says. That a row has just the dates that clash, that it isn't repeated, the order, the wording and the `disputed` link that's shown are only tested.

**Steps.** It's proved that:
- There's a step exactly when the dossier isn't ready, and a record is requested exactly when it's missing, with the adviser's days for getting and translating it.
- Steps that can start now come first, doubtful ones before the rest, and then the slowest. While there's a discrepancy, an impossible life, a broken link (`not_named` or `born_too_late`) or an unfinished line, the first step is a doubtful one.
- A person's dates are to be checked exactly when they have an impossible life, in a doubtful step of 0 days.
- A paper is only to be corrected if it's a birth record in a broken link, or it disagrees with a name or a date that isn't listed in `impossible`. That has to be on a paper that's trusted at least as much, unless the first is a birth record with a later copy that gives all it does. The deciding record is trusted most: a person's own birth or death record, or for a spouse the marriage record. The line as it was entered is trusted least.
- A paper is only to be removed if it's `not_accepted`, or if it's `out_of_date` or needs correcting and that person has a later one of its kind that needs no correction.

Only tested are which other steps are doubtful, that each impossible row has a step of its own, which of two equal papers gives way, which copy mends another and that it prevails, that every copy is corrected while none names the parent, that a replaced copy is removed and nothing on it is lost, waiting for the deciding record or for impossible dates to be checked, that no step's reasons give an impossible date as the right one, the other steps' days, all their dates and texts, the `next` step in a reply, and that following the steps ends in a ready dossier.

**Whose paper it is.** It's proved that:
- The choice is the one person who fits on two of given name, surname and date of birth. If several fit, it's the only one of them who has the paper's date of birth, and otherwise nobody.
- Nobody fits whose date of birth in the line is over five years from the paper's.
- Where the line has no date of birth for someone, a paper is never filed under them, unasked, if it's over five years from every birth record that they have on file. Where the line has one, their records aren't consulted.
- A paper with someone's names and date of birth, just as they were entered, is never chosen for anyone else.

That the route files the paper as chosen, and whether two names are alike enough to fit, are only tested.

**Access.** It's proved that:
- A stored application is only opened for its applicant, or for the adviser of its rulebook while it's shared.
- No route changes an application for anyone but its applicant, except that this adviser may change its rulings while it's shared. No route changes a rulebook for anyone but its adviser.
- No route adds or alters a ruling for anyone but that adviser, or keeps one when the case moves to another rulebook.
- Any other application, such as another member's, makes no difference to the reply or the refusal from the four GET routes under `/applications/:id`.

That the list of applications, the routes under `/cases` and the writes give nothing else away is only tested, as are the list of cases and that the adviser's replies equal the applicant's. An adviser can tell that someone follows their rulebook, since it then can't be deleted.

**Checked on every write,** and not proved: an application's rulebook exists, and the quotas.

**Also only tested:** writes that race, and that saved papers, corrections, rulings and siblings' applications survive crashes and disk faults. test/run.stet runs the largest application through the built server, where a request takes up to about 0.16 s, and starting a sibling's about 0.03 s. By hand, with every name in the costliest Unicode that was found, one took 0.3 s.
