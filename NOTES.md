# Notes

## Rules that must always hold
1. A poet who did nothing wrong keeps the money that the policy protects, which is only ever money that they really hold. Nobody is asked for money that they never received or that's forgiven.
2. Nobody gets a score, a place or a prize in a round that they never entered.
3. Tied poets share the prizes for the places that they occupy, and every dirham is accounted for.
4. Nobody is placed below a poet with a worse result, and once everything is settled, nobody has less than they're due. Nobody is paid twice.
5. A poet who should have advanced is named and compensated, once for each round whose cut they make.
6. Nothing moves unless a ruling or a payment makes it move.
7. An appeal's total cost is exactly what it adds to the money that leaves the academy, less what it adds to the money that comes back. What was brought forward isn't counted again.
8. Records in which two poets' names read alike, by the rule in README.md, are never accepted.
9. In any accepted round, a better place never has a smaller prize.
10. For every poet and round, first won + paid − collected = holds = due + protected + written off + to collect − to pay.
11. A payment is above zero and at most what's outstanding in its direction, for its poet and round, and a refused one changes nothing. A return is at most what `paid` or `settled` recorded there, less earlier returns. It comes off what that poet has been paid and holds, and isn't counted as collected, so returning a sum straight after paying it leaves the statement as it was. It changes no placing, due or certificate, and no money of another poet or round, then or after any later appeal.
12. Until payments are recorded, each appeal is taken as settled before the next, and a printed statement names every appeal whose payments are only assumed.

## Other rules
README.md gives the rest. The owner has decided these:
- Compensation covers only the round that the poet had earned a place in. A result that stands can earn it for the next round.
- Each round is settled by itself, so protected money isn't set against a top-up from another.
- Fault belongs to the poet. Once a ruling blames them, the policy protects them in no round, though they keep the prizes that their valid entries still earn.
- A seat isn't passed down when a poet makes the cut in two feeding rounds.
- `keep_up_to` looks only at what the poet holds now. With a limit of 100, a poet whose due goes from 1,000 to 0 and then to 500 ends with 500, but would keep 600 if one appeal had done it.
- A poet who earns a missed place, loses it and earns it back is named again under "Should have advanced". Compensation that's unpaid or returned doesn't bring the name back.
- A write-off is remembered even if the money that it forgave is returned, so it can forgive a later debt in that round.
- A tie's odd fils go one each to the poets whose prize in that round was largest before, and then in the order that the entries are listed. Protected money isn't counted, so the academy may pay a fils that another choice would have saved. Nor does it matter whether that prize was paid, so a poet may be asked for a fils that goes to their equal.
- An innocent poet's result that stands counts in full, even if they were ineligible earlier: it can win a top-up, and a place in the next round.
- A wild card can be listed under "No longer qualified", though their result stands.

These were chosen here:
- Standings list tied poets with an odd fils first, and otherwise in the order of the entries.
- A poet whose tie only grows or shrinks is listed under Placings, though the row shows no change.
- A prize for a place that nobody fills stays with the academy, and is listed as unawarded.
- A poet who qualified at the time and stayed away gets no compensation, and their seat isn't passed on.
- A poet who entered a later round without qualifying or a wild card is taken for a mistake in the records, and the file is refused.
- A wild card's result doesn't depend on earlier rounds, even if the poet is at fault there. A disqualification does strike it out.
- Compensation goes to anyone whose valid result earns the place, even if they're at fault. If a later appeal takes the place away, it's protected or repaid like a prize.
- A certificate states a place and whether it's joint. It's replaced or withdrawn when that becomes untrue, even if the poet keeps the money. Only issuing one costs anything.
- An appeal's total cost assumes that every repayment that isn't yet written off is collected, and is negative if more comes back than goes out. A write-off is in no appeal's total, but it raises the statement's cost once settled. Nor is a return, which lowers that cost by any protected or forgiven money that came back.
- `revise` lists protected money only when the appeal changes what that poet is due, and doesn't list forgiven money. So a repayment can be less than Paid less Due. The statement shows both.
- An appeal counts as taken as settled, in a statement's first line and in the refusal of a return, even if it moved no money, or none of that poet's.
- A payment for a round in which a known poet has nothing outstanding, even one that they never entered, is refused as too large. So is a return for one in which nothing is recorded as paid to them.
- If a return leaves a poet holding less than nothing, a later `revise` shows that under Paid. It lists what they're owed as compensation if they've missed that round, and otherwise as a top-up, even if they never entered it.
- A `null` for `payments`, or for the `poet` of `settled`, is the same as leaving it out.
- A payment that can't be read at all, such as one with three decimals or with more than about 9 × 10¹⁶ dirhams, is refused like any other malformed field. That message counts from 0, as in `appeals[0].payments[4].amount`.
- A control character in a name that's accepted is printed as �.
- One appeal can't correct the same entry twice. A later appeal can correct it again.
- In a printed table, a round's name that isn't in plain Latin letters has an invisible left-to-right mark on each side, if the row could otherwise be shown backward.
- A message that offers a spelling writes both names as JSON would, and also escapes any white space but a plain space. Other messages show a control character or a direction mark as its bytes, such as `\x7f`.
