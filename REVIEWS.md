# Reviews

## 2027-01-07, at 73d367a
One minor bug, in the check on names. I found no sum that breaks the rules in README.md or NOTES.md.

### Bug: an invisible control character makes a second poet
```json
{"competition": {"rounds": [
   {"name": "A", "prizes": [1000], "entries": [{"poet": "Rashid", "score": 9}]},
   {"name": "B", "prizes": [1000], "entries": [{"poet": "Rashid\u007f", "score": 9}]}]},
 "policy": {"overpayments": "keep", "later_results": "stand"},
 "appeals": [{"rulings": [{"type": "disqualify", "poet": "Rashid", "at_fault": true}]}]}
```

- **The right answer** is to refuse the file. README.md says that names which differ only in invisible characters read alike, and rule 8 says that they're never accepted. A soft hyphen in a name is refused.
- **What it did:** `revise` exits with 0, and asks back only round A's 1,000. Rashid keeps first place and 1,000 in round B, and the report doesn't mention that round. `standings` does show the second name as `Rashid�`.
- The same goes for every control character that isn't white space: U+0000 to U+0008, U+000E to U+001F, and U+007F to U+009F except U+0085. U+007F and U+009D were also tried unescaped, as they'd be if pasted into the file. A name that's only U+001F is accepted too, though NOTES.md says that a name with nothing to see is blank.

### For the owner to decide
Each of these follows README.md or NOTES.md, but could cost someone money. Unless it says otherwise, each starts from samples/nabati.json, whose appeal has no list of payments.

1. **Should listing a return undo an appeal that was taken as settled?** Add appeal 2, correcting Noura's Heat score to 85, and appeal 3, correcting Shamma's to 83. Nothing is to pay, since appeal 2 is taken as paid. Now give appeal 2 one payment, returning 2,000 of Khalid's Heat. `revise` lists his 2,000, but also 19,000 for Noura, who would be paid twice. That's because the list now says that nothing else was paid under appeal 2. The same happens in the library, when the first payment recorded is a return. It sits badly with "a return changes no money of another poet". Putting `{"type": "settled"}` before the return gives the right 2,000.
2. **Should a return make the academy owe a repayment that it never received?** (Open question 2.) Set `overpayments` to `"repay"`. Appeal 2 corrects Noura's Heat score to 85, and appeal 3, with no rulings, returns 15,000 of Shamma's Final. Her statement says that the academy owes her 15,000, though she's due nothing. That's right only if she really repaid money that never reached her, and here her repayment was merely taken as settled. Nothing warns of it.
3. **Should a write-off of money that came back forgive a cheat's original prize?** (Open question 3.) Set `overpayments` to `"repay"`. Appeal 2 corrects Khalid's Final score back to 90, writes off 25,000 of his Final, and then has his 50,000 top-up returned. Appeal 3 disqualifies him, at fault. He keeps his original 25,000 as "Written off", though the academy only meant to forgive part of a transfer that he never got.
4. **Should an innocent poet lose protected money because a transfer failed?** (Open question 1.) Appeal 2 corrects Khalid's Final score back to 90, and has his 50,000 top-up returned. Only 25,000 is to pay again. Had the transfer arrived, he'd have kept all 50,000.
5. **Should more spellings read alike?** These pairs are accepted as two poets, so a disqualification reaches only one of each: `Sa'id` and `Sa’id`, `Al Ali` and `Al–Ali` (an en dash), `فاطمة` and `فاطمۃ` (U+06C3), `هدى` and `ھدى` (U+06BE), and `İpek` and `ipek`. A word processor can make the first two by itself.
6. **Should an odd fils follow what was really paid?** In a round with one prize of 100 and the policy `"repay"`, A, B and C tie, and A gets 33.34. Appeal 1 puts B first, with `"payments": []`, and appeal 2 restores the tie. No money has moved, but A is asked for 0.01 so that it can be paid to B.

### What I tried
- About 2,500 random files against a separate model, with up to four rounds, six appeals, many ties, every policy and every type of payment, including about 2,150 returns. The statements (printed, JSON and `--poet`), and the sums and total of `revise`, all agreed.
- Repeated, misspelled and null fields, odd and extreme numbers, a byte order mark, bad UTF-8, a file cut short, doubled or reached through a link, the program's own output as input, and a full disk. Each was read rightly, or refused with the right exit code.
- 2,500 random names for a poet and a round, with line breaks, escapes, direction marks and wide characters. None broke a table or caused a panic.
- 100,000 poets in one tie, in pairs, in 1,000 heats, with a payment and a return each, and with 20 appeals, at prizes near a billion. The slowest took about 2 seconds.
- README.md's library example, which prints what it says.
