# Notes

## Open questions
None.

## Rules that must always hold
1. A poet who did nothing wrong keeps the money that the policy protects.
2. Nobody gets a score, a place or a prize in a round that they never entered.
3. Tied poets share the prizes for the places that they occupy, and every dirham is accounted for.
4. Nobody is placed below a poet with a worse result, and nobody ends up with less than they're due.
5. A poet who should have advanced is named and compensated, once.
6. Nothing moves unless a ruling makes it move.
7. The total cost is exactly what leaves the academy, less what comes back.
8. Records in which two poets' names read alike, by the rule in README.md, are never accepted.
9. In any accepted round, a better place never has a smaller prize.

## Other rules
The owner has decided these:
- The academy's policy says whether an innocent poet keeps a later round's result after losing the place that let them in. There's no default.
- Compensation covers only the round that the poet had earned a place in. A result that stands can earn it for the next round.
- Each round is settled by itself, so protected money isn't set against a top-up from another.
- Fault belongs to the poet. Once a ruling blames them, the policy protects them in no round, though they keep the prizes that their valid entries still earn.
- What was paid is exactly what the original scores, tie rules and prize table give.
- A seat isn't passed down when a poet makes the cut in two feeding rounds.
- `keep_up_to` looks only at what the poet holds now. With a limit of 100, a poet whose due goes from 1,000 to 0 and then to 500 ends with 500, but would keep 600 if one appeal had done it.
- A ruling with `"at_fault": false`, or a new score for a struck entry, is accepted and clears nobody.
- The file has one policy, for all of its appeals.
- The library stays inside this project.

These were chosen here:
- A tie's odd fils go one each to the poets whose prize in that round was largest before, and then in the order that the entries are listed. Protected money isn't counted, so the academy may pay a fils that another choice would have saved.
- Standings list tied poets with an odd fils first, and otherwise in the order of the entries.
- A poet whose tie only grows or shrinks is listed under Placings, though the row shows no change.
- A prize for a place that nobody fills stays with the academy, and is listed as unawarded.
- A poet who qualified at the time and stayed away gets no compensation, and their seat isn't passed on.
- A poet who entered a later round without qualifying or a wild card is taken for a mistake in the records, and the file is refused.
- A wild card's result doesn't depend on earlier rounds, even if the poet is at fault there. A disqualification does strike it out.
- An innocent poet's result that stands counts in full: it can win a top-up, and a place in the next round.
- Compensation goes to anyone whose valid result earns the place, even if they're at fault. If a later appeal takes the place away, it's protected or repaid like a prize.
- A certificate states a place and whether it's joint. It's replaced or withdrawn when that becomes untrue, even if the poet keeps the money. Only issuing one costs anything.
- The total cost assumes that every repayment is collected, and is negative if more comes back than goes out.
- A name with nothing to see is blank.
- One appeal can't correct the same entry twice. A later appeal can correct it again.
- In a printed table, a round's name that isn't in plain Latin letters has an invisible left-to-right mark on each side, if the row could otherwise be shown backward. JSON has the names as they were written.
