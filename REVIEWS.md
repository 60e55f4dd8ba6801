# Reviews

## 2027-01-07, at 75b78ad

Tried on the built server:
- Siblings: malformed bodies from the applicant and a stranger, repeated and reused idempotency keys, and 400 random applications, whose copies matched and stayed apart. In those, following the steps never looped.
- Edits of the line, fresh and corrected copies, odd dates, names, queries and PATCHes.
- Twelve callers racing for the last paper and the last application, a kill and restart, a second server on the same data, a journal cut short (it refuses to start), and a newcomer with a departed adviser's name.
- The largest application in costly Unicode, 76 rulings padded to 64 KiB each, and 80 large shared cases. No request that was timed took over 0.25 s.

Two bugs were found. Neither loses data, or calls a dossier ready. In both, the rulebook accepts Italian, has no groups, and takes 90 days for a correction.

### Bug 1: a corrected copy is to be corrected back, and the old copy corrected again

Input:
1. The line is Ana **Rosi**, born 1965-06-01, and her father Giuseppe Rossi, born 1930-03-04, the emigrant. His birth record says the same.
2. Her birth record, issued 2026-12-08, has Ana Rosi and the father Giuseppe Rosi. The one step is to have it corrected to Rossi, which is right.
3. The registry corrects it, and so her own surname too. She posts the copy as a new paper, issued 2027-01-07, with Ana Rossi and the father Giuseppe Rossi.

Right answer: a step to remove the old copy, and one to check her name in the line. README.md says that a corrected copy "may also be transcribed as a new paper, and a step then asks to remove the old one", and NOTES.md trusts the line least. If she enters the same correction by PATCH, she does get just `fix_line`.

What it did: two `correct` steps of 90 days each, and no other. One is for the old copy, whose correction she has just obtained. The other is to undo that correction on the new copy: "It gives the surname of Ana Rosi as Rossi, but the birth record of Ana Rosi has Rosi." Only if she changes the line, unasked, is she told to remove the old copy. NOTES.md's "a paper that nothing else agrees with gives way" allows the second step, if the line counts as agreeing, but here the result contradicts README.md.

### Bug 2: a person who has papers can be dropped from the middle of the line

Input: the line is Ana, her father Giuseppe Rossi (1930-03-04), and his father Pietro Rossi (1900-01-02), the emigrant. Ana's and Giuseppe's birth records are on file, and Pietro has no papers. She PATCHes the `line` to Ana and Pietro, each just as entered.

Right answer: 409 with `person_has_papers`. NOTES.md says "A person who has papers can't be dropped from the line". By README.md's rule on who was dropped it's Giuseppe, since Pietro moved down unchanged, so this isn't the limit that the owner accepted.

What it did: 200. Giuseppe's birth record is now listed with `"person": "Pietro Rossi"`. Pietro's birth record is no longer missing or requested, and a step tells her to check Pietro's name and date against Giuseppe's.

The reverse is wrong too. If Pietro has a paper and Giuseppe has none, the same PATCH gets 409, "Move or remove a person's papers before you remove them", though the person dropped has none.

### Gaps for the owner to decide

Each was seen, and each follows the rules as they're written.
1. **A ruling can pass to another person.** Ada excuses Rossi and Rosi for Pietro, at generation 1. Ana then inserts his son Giuseppe at generation 1. The ruling now excuses Giuseppe's surname, with the reason that Ada gave for Pietro, and Pietro's is a discrepancy again. The accepted limit in README.md is only about a line that gets shorter.
2. **A sibling's dossier can be ready on less than is known.** Only Ana's birth record says that Giuseppe died in 1965, and her line has him alive, so she's asked for his death record. Luis's application doesn't get her paper. With his own birth record, of 1968, and an appointment, it's ready, with no death record and no impossible life.
3. **A spare copy is sent to the translator.** With an old and a fresh copy of one record in Spanish, both valid and in agreement, there are two `translate` steps and none to remove the old one. README.md's sentence in bug 1 promises that step without conditions.
4. **A wrong date in the line overrides the birth record.** The line has Giuseppe born in 1900, and his birth record on file has 1930. A namesake's birth record of 1900 is filed under him unasked, though rule 9 reads as if it couldn't be. The dates do show as a discrepancy.
5. **The other parent's life isn't checked.** The line goes through the father. Ana's birth record of 1965 has her mother born in 1960 and dead in 1961, and the dossier is ready.
6. **A translation in a language that isn't accepted replaces a good one.** The PUT gets 200, the status goes from `done` to `missing`, and the earlier translator and date are gone.
