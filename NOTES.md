# Notes

## Open questions
- **Does a listed difference hold a dossier back?** The spec only says when a dossier is *not* ready. Here any difference that the rules don't excuse holds it back, even one about a spouse, since a wasted appointment costs more than a question to the adviser.
- **Who is an adviser?** Here any member may write a rulebook, and is its adviser. They give its id to their clients. Nobody vets them, and they can't see their clients' applications.
- **Which comes first, slow or doubtful?** Here doubtful does, since its answer can make other papers useless. Then the slowest goes first.
- **Does a validity period count the day of issue?** Here it does, which is the safer reading: a paper issued on 1 March and valid for 30 days is last valid on 30 March.

## Rules that must always hold
1. A difference in names or dates is always listed, unless my adviser's rules excuse it.
2. Once I correct a certificate, its old translation no longer counts.
3. My dossier is never called ready unless every generation, from me to the emigrant, is linked.
4. My dossier is never called ready unless every required paper is there, and every paper is translated and valid on the appointment day.
5. Until it's ready I'm always told what to do next, with doubtful and slow links first.
6. Nobody else sees or changes my family's papers, and only its adviser changes a rulebook.
7. What the service said it saved is never lost.
