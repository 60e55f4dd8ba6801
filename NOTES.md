# Notes

## Open questions
None.

## Rules that must always hold
1. A difference in names or dates is always listed, unless my adviser's rulebook or her ruling excuses it. A ruling excuses only the values that she ruled on, in that one row of my case.
2. Once I correct a certificate, its old translation no longer counts, not even in a sibling's application that I start afterward.
3. My dossier is never called ready unless every generation from me to the emigrant is linked, the papers give none of them an impossible life, every required paper is there, and every paper is valid on the appointment day and translated if it needs to be.
4. Until it's ready I'm always told what to do next, with doubtful and slow links first.
5. I'm never told to correct a paper to a date that my dossier calls impossible.
6. Nobody else sees or changes my application, except that while I share it, the adviser of the rulebook that I follow can read it and change her rulings. Only she can make a ruling, or change that rulebook.
7. What the service said it saved is never lost.
8. Where my line has no date of birth for someone, a paper is never filed under them, unasked, if their birth records rule them out.
9. Dropping someone from my line, as README.md tells who that is, never loses a paper or hands it to another person.
10. My sibling's application starts with every one of my ancestors' papers, word for word, and none of my own. Neither starting it nor a later change to one application shows in the other.

## Other rules
Advisers
- Any member may write a rulebook, and is its adviser. Nobody vets them. Someone who follows their own rulebook may share with themselves, and rule on their own case.
- A rulebook that's followed when its adviser leaves is kept for good.

Sharing and rulings
- A PATCH that moves an application to another rulebook unshares it, even if it also sets `shared`.
- Under `/rulebooks/:id/cases`, the refusals come in this order: 404 for no such rulebook, 403 for anyone but its adviser, 404 for a case that isn't shared under it, 400 for a bad ruling, and 409 for values that the row doesn't have.
- The list of cases goes by the appointment as it was entered, even one that has passed.
- A ruling doesn't chain with a group or the tolerance, and a year among its values doesn't stand for the days in it.
- A ruling never excuses an impossible life, `not_named` or `born_too_late`.
- A ruling's values are shown as the adviser typed them. One that replaces another has a new `id`.
- A ruling on the oldest person's `father` or `mother` is kept when the line grows, but doesn't follow that parent to their new row.
- A retry under the same `idempotency-key` gets its first reply even after the case is unshared, and saves nothing.

A sibling's application
- A translation that a correction had reopened comes with `version` 0.
- A paper is mine or an ancestor's by the generation that it's filed under, whomever it names.
- Nothing compares him with me, or with my other siblings, so he may have the same name.

Names and dates
- Both I and İ are capitals of i. An accent, a missing second name and another order are differences. So is ß for ss, even in capitals, since WEISS may be Weiß or Weiss.
- ’, ‘ and ʼ are the same as ' wherever names are compared or matched, the adviser's groups included, and a name is still shown as it was typed. A missing apostrophe is a difference, as is any other look-alike, such as a soft hyphen or a ligature.
- Equivalents apply to a whole name or word for word. Two groups that share a name aren't merged.
- A year or a month agrees with any day inside it. The tolerance has to cover the most that two dates could differ by.
- A name or a date that a paper leaves out isn't a difference.
- An ancestor's spouse is taken to be the other parent of their child in the line, unless the paper says `other_marriage`.

Papers
- A certificate goes to the one person who fits on two of given name, surname and date of birth, and whose birth isn't over five years (1,825 days) off. That goes by the line as it was entered. Where that has no date of birth, someone with birth records on file doesn't fit a paper whose subject's birth is over 1,825 days from that on every one of them, but those records are no clue. Names fit if they share a word, an equivalent or a word's first three letters. Only a date of birth decides between several.
- A corrected paper stays with its person, whomever it now names.
- A birth record needs its date of birth, and every paper its subject's surname.
- A paper that was saved blank, or with a date after its issue, still counts, but a PATCH of it is refused unless it puts that right.
- A paper or a translation can't be dated in the future, nor a translation before its paper. Today is the day in UTC.
- A PATCH that changes nothing doesn't reopen a translation. Any other does, including a fresh copy's date.
- A translation counts only while the rulebook accepts its language. Translations don't expire by themselves.

The dossier
- A validity period counts the day of issue: a paper issued on 1 March and valid for 30 days is last valid on 30 March.
- A link is `linked` only with both birth records on file, and a discrepancy about the parent makes it `disputed`. It's `not_named` if no copy of the child's has the parent's given name and surname, and `born_too_late` if the parent isn't born first.
- An impossible life takes two dates that clash, on any papers on file, even one that the rulebook doesn't accept. A person's rows are in README.md's order, and a row's dates run from the earliest.
- A marriage or a death that any paper shows makes its record required, whatever the line says. That's a death on the person's own paper or their child's, and a marriage on their own paper that isn't an `other_marriage`.
- "Married" means to the other parent of the child in the line, so the record of another marriage isn't required. A paper that says `other_marriage` doesn't meet a rule for a `marriage` record, or one that's required `if_married`.
- An appointment that has passed counts as none. With none, papers are judged as of today.
- A change to a rulebook applies at once to every application that follows it.

Steps
- A person's own `birth` or `death` record, or for a spouse the `marriage` record, is the one that others are corrected to. After it come the older generations' papers, and last the line. While that record is required and missing, the papers that disagree are neither corrected nor translated. No record is waited for about the spouse of an `other_marriage`.
- While the date that would prevail is impossible, the papers that differ from it aren't corrected to one another either. Both sides of an impossible life count, so a child's true date of birth decides nothing until the parent's is corrected.
- Between equals, a copy of a birth record that mends an earlier one prevails. Next, a paper that nothing else agrees with gives way. After that, an earlier copy gives way to a later one.
- The faults that a copy can mend are a name or a date that's to be corrected, a parent who isn't named in full, a birth that's too late, and a date in an impossible life. A difference that still waits for its deciding record isn't one.
- The copy that was mended gives way to everything, even the line, and its agreeing with a paper counts for nothing. The one that mends it still gives way to another person's deciding record, and to an older generation's papers.
- A step is doubtful if it settles a discrepancy or a broken link, checks an impossible life, asks for the birth record of someone who is disputed, or leads further back along an unfinished line.
- While no copy of a birth record names the parent in full, every copy is to be corrected, even if the link is shown as `born_too_late`.
- A paper has one step at a time: remove, correct, renew or translate, in that order. Checking dates is a step on the person, and holds up none of those unless the dates would decide a discrepancy.
- A paper is to be removed, and not corrected or renewed, if the same person has a later one of that kind which needs no correction, and gives every name and date that it does. The service can't tell two records of one kind from two copies of one record, so the step leaves that to the applicant.
- A missing record is asked for at once, even if it will need renewing, so that its differences show early. A renewal goes last until a new copy would last to the appointment, or it has to start.
