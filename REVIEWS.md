# Reviews

## 2027-01-07, at 73d367a
One minor bug, in the check on names. I found no sum that breaks the rules in README.md or NOTES.md.

### Bug: an invisible control character makes a second poet
```json
{"competition": {"rounds": [
   {"name": "A", "prizes": [1000], "entries": [{"poet": "Rashid", "score": 9}]},
   {"name": "B", "prizes": [1000], "entries": [{"poet": "Rashid\u007f", "score": 9}]}]},
 "policy": {"overpayments": "keep", "later_results": "stand"},
 "appeals": [{"rulings": [{"type": "disqualify", "poet": "Rashid", "at_fault": true}]}]}
```

- **The right answer** is to refuse the file. README.md says that names which differ only in invisible characters read alike, and rule 8 says that they're never accepted. A soft hyphen in a name is refused.
- **What it did:** `revise` exits with 0, and asks back only round A's 1,000. Rashid keeps first place and 1,000 in round B, and the report doesn't mention that round. `standings` does show the second name as `Rashid�`.
- The same goes for every control character that isn't white space: U+0000 to U+0008, U+000E to U+001F, and U+007F to U+009F except U+0085. U+007F and U+009D were also tried unescaped, as they'd be if pasted into the file. A name that's only U+001F is accepted too, though NOTES.md says that a name with nothing to see is blank.

### For the owner to decide
Each of these follows README.md or NOTES.md, but could cost someone money. Unless it says otherwise, each starts from samples/nabati.json, whose appeal has no list of payments.

1. **Should listing a return undo an appeal that was taken as settled?** Add appeal 2, correcting Noura's Heat score to 85, and appeal 3, correcting Shamma's to 83. Nothing is to pay, since appeal 2 is taken as paid. Now give appeal 2 one payment, returning 2,000 of Khalid's Heat. `revise` lists his 2,000, but also 19,000 for Noura, who would be paid twice. That's because the list now says that nothing else was paid under appeal 2. The same happens in the library, when the first payment recorded is a return. It sits badly with "a return changes no money of another poet". Putting `{"type": "settled"}` before the return gives the right 2,000.
2. **Should a return make the academy owe a repayment that it never received?** (Open question 2.) Set `overpayments` to `"repay"`. Appeal 2 corrects Noura's Heat score to 85, and appeal 3, with no rulings, returns 15,000 of Shamma's Final. Her statement says that the academy owes her 15,000, though she's due nothing. That's right only if she really repaid money that never reached her, and here her repayment was merely taken as settled. Nothing warns of it.
3. **Should a write-off of money that came back forgive a cheat's original prize?** (Open question 3.) Set `overpayments` to `"repay"`. Appeal 2 corrects Khalid's Final score back to 90, writes off 25,000 of his Final, and then has his 50,000 top-up returned. Appeal 3 disqualifies him, at fault. He keeps his original 25,000 as "Written off", though the academy only meant to forgive part of a transfer that he never got.
4. **Should an innocent poet lose protected money because a transfer failed?** (Open question 1.) Appeal 2 corrects Khalid's Final score back to 90, and has his 50,000 top-up returned. Only 25,000 is to pay again. Had the transfer arrived, he'd have kept all 50,000.
5. **Should more spellings read alike?** These pairs are accepted as two poets, so a disqualification reaches only one of each: `Sa'id` and `Sa’id`, `Al Ali` and `Al–Ali` (an en dash), `فاطمة` and `فاطمۃ` (U+06C3), `هدى` and `ھدى` (U+06BE), and `İpek` and `ipek`. A word processor can make the first two by itself.
6. **Should an odd fils follow what was really paid?** In a round with one prize of 100 and the policy `"repay"`, A, B and C tie, and A gets 33.34. Appeal 1 puts B first, with `"payments": []`, and appeal 2 restores the tie. No money has moved, but A is asked for 0.01 so that it can be paid to B.

### What I tried
- About 2,500 random files against a separate model, with up to four rounds, six appeals, many ties, every policy and every type of payment, including about 2,150 returns. The statements (printed, JSON and `--poet`), and the sums and total of `revise`, all agreed.
- Repeated, misspelled and null fields, odd and extreme numbers, a byte order mark, bad UTF-8, a file cut short, doubled or reached through a link, the program's own output as input, and a full disk. Each was read rightly, or refused with the right exit code.
- 2,500 random names for a poet and a round, with line breaks, escapes, direction marks and wide characters. None broke a table or caused a panic.
- 100,000 poets in one tie, in pairs, in 1,000 heats, with a payment and a return each, and with 20 appeals, at prizes near a billion. The slowest took about 2 seconds.
- README.md's library example, which prints what it says.

## 2027-01-07, second review, at ed040d3
One minor bug, in how a name is printed. I found no placing, certificate or sum that breaks the rules in README.md or NOTES.md. The code hasn't changed since the review above, so its bug and questions are still open.

### Bug: a name with invisible direction marks isn't printed as written
Pasted Arabic can come wrapped in such marks, and the secretary can't see them.

```json
{"competition": {"rounds": [{"name": "Final", "prizes": [1000, 500], "entries": [
   {"poet": "\u202bحمد\u202c", "score": 9}, {"poet": "مريم\u200f", "score": 8}]}]},
 "policy": {"overpayments": "keep", "later_results": "stand"}}
```

- **The right answer** is to show the first name as `حمد`, or else to refuse the file. README.md says that names are "printed as written", and that a poet's statement is "fit to send them".
- **What it did:** `standings` exits with 0 and prints `�حمد�`, with two visible replacement characters. That's also the heading of his own statement.
- The second name looks right, but is printed without its mark. So when it's copied from `standings` into `--poet`, the answer is `'مريم' didn't enter any round`, with nothing to say why. No money is affected.

### For the owner to decide
Each of these follows README.md or NOTES.md, but could cost someone money or mislead them. "The sample" is samples/nabati.json.

1. **Does the academy ever give a bye?** A round can only take the top places of another, so "second and third go to a playoff" has to be written as the top three. Let a Heat rank A, B, C, D, with that Playoff (compensation 5,000), which B wins from C. The Final (compensation 15,000) takes the winners of both. An appeal puts D first in the Heat.
   - D gets 20,000, including 5,000 for a Playoff that the bye would have skipped.
   - A, now second, should have been in the Playoff, but isn't named or compensated, since she counts as having stayed away. Under `"struck"` and `"repay"` she also repays her Final prize.
2. **Are one heat's qualifiers ever split between two semifinals?** Both then have to take the Heat's top four, with two poets entering each. If an appeal lifts the fifth poet to fourth, he's named for both and gets both compensations, 10,000 in place of 5,000. He could only have been in one, and rule 5 says "once".
3. **Should a poet who was ruled ineligible be able to win more?** Give the sample just these rulings: Rashid is ineligible in the Heat, not at fault, and Mariam is disqualified, at fault. Rashid is listed under "No longer qualified", but also gets a top-up of 50,000 and the certificate for winning the Final, ahead of Khalid. NOTES.md has this as chosen here, and not as decided by the owner.
4. **Should a statement say when its payments were only assumed?** Add to the sample a second appeal that corrects Noura's Heat score to 80. `statement --poet Rashid` now tells him that all 60,000 was collected and that he owes nothing, though no repayment was recorded. Only the printed `revise` has the reminder. The statements and `revise --json` have none.
5. **Can two poets have exactly the same name?** If an "Ali" wins each of two separate heats, the file is accepted and they're one poet. Disqualifying one, at fault, asks for both prizes back, even under `"keep"`. Two poets whose names only read alike would be refused.
6. **Should a wild card be listed under "No longer qualified"?** In the sample, enter Shamma in the Final as a wild card, with a score of 99, and add an appeal that corrects Noura's Heat score to 85. Shamma is listed as no longer qualified for the Final, with no word that her win stands.

### What I tried
- 3,000 random files against a new model, with up to six rounds, seven appeals and three tie-breaks, and no payments. The first review compared sums, so this compared every list in `revise`, printed and in JSON, including placings, qualifiers and certificates, and the JSON standings and their order. All agreed. Reversing an appeal's rulings, or hearing it again, changed nothing.
- About 27,000 printed rows, with Arabic, mixed and numeric names, laid out by FriBidi, both left to right and with the direction taken from the text. No column was out of order.
- About 20,000 pairs of names, covering each character's other case and decomposed form, and every space and format character. All were refused but 28: `ı` for `I`, and rare signs, of which U+2800 and U+FFF9 to U+FFFC can look blank. Whoever mends the first review's bug may want those too.
- Odd shapes for the policy, marks, cuts, rulings and payments, amounts in quotes, the largest and smallest scores and payments, no rounds, an empty round, UTF-16, and odd command lines. None gave a wrong sum or a panic. If `--poet` is given twice, the last one wins.
- Other shapes of large file: 2,000 appeals on 2,000 poets, a chain of 500 rounds, 50,000 missed places, and 30 tie-breaks. Each took under 3 seconds. A statement for 100,000 poets in 5,000 heats took 10.
- The library, from tests that I didn't commit: trying an appeal on a copy, an appeal refused halfway, and payments before any appeal. Each did what README.md says.
