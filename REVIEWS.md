# Reviews

## 2027-01-07, at 75b78ad

Tried on the built server:
- Siblings: malformed bodies from the applicant and a stranger, repeated and reused idempotency keys, and 400 random applications, whose copies matched and stayed apart. In those, following the steps never looped.
- Edits of the line, fresh and corrected copies, odd dates, names, queries and PATCHes.
- Twelve callers racing for the last paper and the last application, a kill and restart, a second server on the same data, a journal cut short (it refuses to start), and a newcomer with a departed adviser's name.
- The largest application in costly Unicode, 76 rulings padded to 64 KiB each, and 80 large shared cases. No request that was timed took over 0.25 s.

### Gaps for the owner to decide

Each was seen, and each follows the rules as they're written.
1. **A ruling can pass to another person.** Ada excuses Rossi and Rosi for Pietro, at generation 1. Ana then inserts his son Giuseppe at generation 1. The ruling now excuses Giuseppe's surname, with the reason that Ada gave for Pietro, and Pietro's is a discrepancy again. The accepted limit in README.md is only about a line that gets shorter.
2. **A sibling's dossier can be ready on less than is known.** Only Ana's birth record says that Giuseppe died in 1965, and her line has him alive, so she's asked for his death record. Luis's application doesn't get her paper. With his own birth record, of 1968, and an appointment, it's ready, with no death record and no impossible life.
3. **A spare copy is sent to the translator.** With an old and a fresh copy of one record in Spanish, both valid and in agreement, there are two `translate` steps and none to remove the old one.
4. **A wrong date in the line overrides the birth record.** The line has Giuseppe born in 1900, and his birth record on file has 1930. A namesake's birth record of 1900 is filed under him unasked, though rule 9 reads as if it couldn't be. The dates do show as a discrepancy.
5. **The other parent's life isn't checked.** The line goes through the father. Ana's birth record of 1965 has her mother born in 1960 and dead in 1961, and the dossier is ready.
6. **A translation in a language that isn't accepted replaces a good one.** The PUT gets 200, the status goes from `done` to `missing`, and the earlier translator and date are gone.

## 2027-01-07, second review, at 55a3091

The code is as it was, so the gaps above are still open. Tried on the built server, where that review didn't look:
- 1,500 random applications against a model of what's only tested: each paper's status, `valid_until` and order, the steps' days and dates, and the rows and `reason` under rulings. All agreed, and the adviser's dossier and steps equalled the applicant's.
- Data written by the release at 96b582d, with a blank record and a death in 2965, then opened, shared, ruled on and copied to a sibling. Nothing was lost, and the old release refuses the upgraded data.
- A write that has no room (507, and every acknowledged paper is there after a restart), data behind a link, and a retry of a 337 KB reply across a restart.
- Leaving while starting applications, and deleting a rulebook while someone starts to follow it.
- Nulls and repeated keys in a PATCH, the longest periods with the furthest appointments, and the rulebook sizes that NOTES.md promises.
- Two copies of one record in a broken link, a wrong deciding record, and capitals in other alphabets.

Unless it says otherwise, each case below has Ana Rossi, born 1965-06-01, and her father Giuseppe Rossi, born 1930-03-04, the emigrant, whose Italian birth record is on file. The rulebook accepts Italian, has no groups, and takes 90 days for a correction and 10 for a translation.

### Gaps for the owner to decide

Each was seen, and each follows the rules as they're written.
1. **A copy that's to be removed still gets the parent's record blamed.** Ana's old copy has her born in 1865, and her corrected one in 1965. She's rightly told to remove the old copy, but that's the last step. The first is to have Giuseppe's true birth record corrected, as a possible namesake's.
2. **A renewal can be asked for without end.** Ana's expired copy gives her mother's year of birth, and the registry's fresh copies don't. Each time she posts one as a new paper, the only step is again "Request a fresh copy", with a date of issue that she has already met. Nothing says why the new one won't do, or that removing the old one is a way out.
3. **A paper is to be removed though it's needed, or is the only evidence.** Until Giuseppe is marked as the emigrant, she's told to remove his `no_naturalization` record, which the rulebook requires of the emigrant and which takes 300 days to get. A `burial` record that isn't accepted makes his death record required, and once she removes it as told, the dossier is ready without one.
4. **A second marriage that isn't marked is taken for a slip.** With records of Giuseppe's marriages to Rosa in 1960 and to Elena in 1975, and no `other_marriage`, the first is to be corrected to 1975 and the second to Rosa. No step mentions `other_marriage`.
5. **A translator's name may be blank.** With `"translator": " "`, the translation is `done`.

The earlier review's gap 3 also holds for a corrected copy. When it adds the father's missing surname, no step removes the old copy, which is sent to the translator, or stays in a ready dossier.
