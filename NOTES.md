# Notes

## Open questions
SPEC.md is a short brief, so these were decided here. The owner may want another answer.

- **Does an innocent poet keep a later round's result after losing the place that let them in?** The academy's policy says, and there's no default.
- **How far does compensation reach?** It covers only the round that the poet had earned a place in. Paying for the rounds after it would assume a score that they never got.
- **Is protected money set against a top-up from another round?** No. That would take the money back by another route, so each round is settled by itself.
- **Is fault a matter of one entry or of the poet?** Of the poet. Once a ruling blames them, the policy protects them in no round, though they keep the prizes that their valid entries still earn.

## Rules that must always hold
1. A poet who did nothing wrong keeps the money that the policy protects.
2. Nobody gets a score, a place or a prize in a round that they never entered.
3. Tied poets share the prizes for the places that they occupy, and every dirham is accounted for.
4. Nobody is placed below a poet with a worse result, and nobody ends up with less than they're due.
5. A poet who should have advanced is named and compensated, once.
6. Nothing moves unless a ruling makes it move.
7. The total cost is exactly what leaves the academy, less what comes back.
