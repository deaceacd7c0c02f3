# Poetry Prizes Reawarded

This program is for the secretary of a poetry academy that has already paid its prizes when an appeal corrects a score or disqualifies a poet. It ranks the rounds again, shares the prizes among any new ties, and finds the poets who should have advanced. Then it says whom to pay, whom to ask for money back, which certificates to replace, and what it all costs. It also keeps track of what was really paid, and gives each poet a statement. It's a library, with a small command that drives it.

## Revising a competition

Mariam won a final and was paid 1,000 dirhams, and Rashid came second and was paid 500. An appeal then finds that Rashid's score should have equaled hers. Write that down in a *case file*, as in [samples/final.json](samples/final.json):

```json
{
  "competition": {
    "rounds": [
      {
        "name": "Final",
        "prizes": [1000, 500],
        "entries": [{"poet": "Mariam", "score": 9}, {"poet": "Rashid", "score": 8}]
      }
    ]
  },
  "policy": {"overpayments": "keep", "later_results": "stand"},
  "appeals": [
    {"rulings": [{"type": "correct_score", "round": "Final", "poet": "Rashid", "score": 9}]}
  ]
}
```

Build the command, and give it the file:

```sh
stet build
tmp/main revise samples/final.json
```

It prints this report:

```text
Placings
  Round  Place             Score   Poet
  Final  1st -> joint 1st  9       Mariam
  Final  2nd -> joint 1st  8 -> 9  Rashid

Top-ups
  Round    Paid     Due     Pay  Poet
  Final  500.00  750.00  250.00  Rashid

Protected by the policy
  Round      Paid     Due   Keeps  Poet
  Final  1,000.00  750.00  250.00  Mariam

Certificates
  Round  Withdraw  Issue      Poet
  Final  1st       joint 1st  Mariam
  Final  2nd       joint 1st  Rashid

Cost to the academy
  Item             AED
  Top-ups       250.00
  Compensation    0.00
  Certificates    0.00
  Repayments      0.00
  Total         250.00
```

The two now share both prizes, so each is *due* 750. Rashid is to be paid 250 more. Mariam *holds* 250 more than her due, but she did nothing wrong, and this academy's policy *protects* it.

## What's proved

These rules are proved of the library, for any competition that it accepts and after any series of appeals and payments. They have the same numbers in [NOTES.md](NOTES.md). Their exact terms are the claims in src/awards.stet, src/awards_rules.stet and src/account.stet. A *fils* is a hundredth of a dirham, and to *settle* is to pay or collect all that's outstanding.

1. **Protected money.** A poet is never asked for money that the policy protects, that has been written off or that they don't hold. Exactly the policy's part of an overpayment is protected, and a poet is at fault only if a ruling has said so. An appeal lists every sum to pay or collect once, and no other.
2. **Nothing is invented.** Each of a round's entrants has one standing in it, and nobody else has any. Their scores and marks are the original ones or the latest corrections, and an entry is struck out exactly when a ruling or the policy says so.
3. **Ties.** Tied poets get exactly the prizes for the places that they occupy, in equal shares to within a fils. A round's prizes and unawarded money add up to its prize table.
4. **Places.** A poet's place is one more than the number of ranked entries that beat them, by score and then by the tie-breaks. Whatever a poet lacks of their due is to pay, and no payment takes anyone above it.
5. **Missed rounds.** A poet who makes a round's cut, but didn't qualify at the time and didn't enter, is due its compensation. The appeal that earns them the place names them once.
6. **Changes.** An appeal lists exactly the standings, certificates and unawarded sums that it changes, and the poets who no longer qualify. It changes what a poet will hold once everything is settled only if their due changes or it blames them. A refused appeal changes nothing.
7. **Cost.** An appeal's total is the change in what all of the poets will then hold, plus the price of the new certificates. It also agrees with the sums that are listed.
8. **Names.** Every poet's name is compared with every other, and two spellings that the comparison finds alike are refused. Any others count as different poets in all of these rules.
9. **Prize order.** A poet with a better place never wins a smaller prize in that round. Protected money isn't counted as a prize.
10. **Statements.** Every row of a statement adds up and has the true sums, and so do the totals. It lists exactly the poets who have been paid or have repaid, or who hold more or less than their due.
11. **Payments and returns.** A payment is accepted exactly when its poet and round exist and its amount is above zero and within [its limit](#payments). It changes only that poet's money for that round, by just that amount, and a refused one changes nothing. Settling a poet leaves nothing outstanding for them. Only money that was recorded as paid can be returned by the bank, and returning a sum straight after paying it leaves the statement as it was.
12. **Assumed payments.** Until a payment, or an empty list of them, has been recorded, each appeal takes the one before it as settled, and the library counts exactly those appeals. From then on, money moves only when it's recorded.

The proofs have these limits:

- They cover the library's answers, and not reading the file or printing the reports. Nor do they show that valid records and rulings are accepted, or that a call [can't panic](#whats-checked-at-run-time).
- What a poet holds is what the records say. That includes the payments and repayments of any appeal that was taken as settled, whether or not they were made.
- The first payment recorded [can change what other poets are shown as owed later](#payments).
- Missed rounds are counted one by one, so some competitions need [extra care](#the-case-file).

## What's only tested

- **Accepting valid records and rulings is only tested,** and so is the order of the standings and of the poets in a statement. The library is compared with a plain model on random competitions, appeals and payments, which also covers the rules above.
- **Which of a tie's poets get its odd fils is only tested,** on random competitions. So it's only tested that a round which no ruling reaches stays exactly as it was, and that hearing an appeal again changes nothing.
- **Three more rules about money are tried on random competitions.** A return changes no other poet's statement after later appeals. The cost once settled is the sum of the appeals' totals and the write-offs, less any protected or forgiven money that was returned. A first appeal that only disqualifies one poet costs no other poet anything, though a later one can, if it brings back a result that was struck.
- **Which names read alike is only tested,** on random spellings and on characters one by one. Printing a name, finding a poet by it and offering its exact spelling are tried on random names.
- **Reading the file is tested mostly by example.** That includes refusing bad records and rulings, hearing the appeals and payments in turn, and which appeals are taken as settled.
- **The printed reports are read back for random competitions,** and the line about assumed payments is tried on random files. The rest of a statement, the line that says which appeal is covered, the row "Brought forward", the order of columns beside Arabic names, the JSON and the exit codes are tested by example.

## The commands

[samples/nabati.json](samples/nabati.json) is a larger case, with a heat and a final.

    tmp/main revise samples/nabati.json       # what the last appeal changes, and its cost
    tmp/main standings samples/nabati.json    # every placing as it now stands
    tmp/main statement samples/nabati.json    # what's been paid, and what's outstanding
    tmp/main statement samples/nabati.json --poet Mariam    # one poet's, fit to send them

[samples/nabati.txt](samples/nabati.txt) is what the first one prints, and [samples/nabati-statement.txt](samples/nabati-statement.txt) is the third. Add `--json` for JSON, or give `-` to read standard input. The exit code is 1 for a mistake in the file or an unknown `--poet`, 2 for a bad command line or an unreadable file, and 3 if output was lost.

## The case file

Start from one of the samples. Amounts are dirhams, from 0 to a billion, with up to two decimals. Scores have up to four, and higher is better. Fields marked ? are optional.

**`competition.rounds`** lists the rounds in the order that they were held.

| Field | Meaning |
|-|-|
| `name` | The round's own name. |
| `entries` | Each has a `poet`, a `score`, `marks`? and `wild_card`?, which is true for a poet who was let in without qualifying. |
| `prizes`? | The prize for first place, then second, and so on. A prize may be zero or equal to the one above it, but a larger one is refused. |
| `tie_breaks`? | The marks that separate equal scores, most important first. Every entry needs all of them. Poets who are still level share a place, as in 1, 2, 2, 4. |
| `certificates`? | How many places get a certificate. By default, it's as many as there are prizes. |
| `qualifying`? | For a later round. `from` lists earlier rounds, each as a `round` and how many `places` go through, and a poet qualifies by making the cut in any of them. `tie_at_cut` is `"all_advance"` or `"none_advance"`. `compensation` is paid to each poet who was wrongly left out. |

**Each round is taken as open to everyone who makes its cut,** since the records can't say otherwise.

- If one heat's qualifiers are split between two semifinals, a poet who was wrongly left out is named and compensated for both. So put the compensation on just one of them, and give the other 0. The poet is still named for both, but is paid once.
- Byes need checking by hand. A poet can be compensated for a playoff that a bye would have skipped. One who loses a bye is taken to have stayed away from the playoff, and isn't named or compensated.

**`policy`** says how poets who did nothing wrong are treated, in all of the appeals. A poet at fault gets neither protection.

| Field | Meaning |
|-|-|
| `overpayments` | `"keep"`, `"repay"`, or `{"keep_up_to": 5000}`, which protects that much beyond what's due in each round. |
| `later_results` | `"stand"` or `"struck"`: what becomes of a result in a round that the poet no longer qualifies for. |
| `certificate_cost`? | What it costs to issue one certificate. |

**`appeals`** lists the appeals, oldest first, each with its `rulings` and [`payments`](#payments)?. Leave the original scores as they were, add each new appeal at the end, and run `revise` after adding each one. They're all worked out again from the file, so don't change the policy once an appeal has been paid. If there are earlier appeals and none of them has `payments`, they're taken as settled, and the printed `revise` report begins with a reminder:

    Appeal 2 only. Earlier appeals are taken as paid, under the same policy.

| A ruling's `type` | Its fields |
|-|-|
| `correct_score` | `round`, `poet`, `score`, `marks`? and `at_fault`? |
| `rule_ineligible` | `round`, `poet` and `at_fault`. It strikes out one entry. |
| `disqualify` | `poet` and `at_fault`. It strikes out all of the poet's entries. |

No ruling clears a poet. One with `"at_fault": false`, or a new score for a struck entry, is accepted, but a poet who was at fault stays at fault, and an entry that a ruling struck out stays struck.

### Payments

An appeal's `payments` lists what happened between its rulings and the next appeal's, in order.

```json
"payments": [
  {"type": "settled", "poet": "Mariam"},
  {"type": "paid", "round": "Final", "poet": "Khalid", "amount": 20000}
]
```

| A payment's `type` | Its fields | Meaning |
|-|-|-|
| `paid` | `round`, `poet` and `amount` | The academy paid a top-up or compensation. |
| `collected` | the same | The poet repaid. |
| `written_off` | the same | The academy gave up collecting this much. |
| `returned` | the same | The bank sent back this much of a top-up or compensation. |
| `settled` | `poet`? | Everything outstanding for that poet, or else for everyone, was paid or collected. |

An amount must be above zero, and at most what's then outstanding in that direction, for that poet and round. A return can be at most what has been recorded as paid there, by `paid` or `settled`, less earlier returns. So neither an original prize nor money that was only taken as settled can be returned. For any other amount, or an unknown poet or round, every command refuses the file and says which payment is wrong. The prizes that the original scores give are always taken as paid, and certificates as issued.

An appeal without the list has had no payments if it's the last, or if an earlier one has the list. Otherwise it's taken as settled. **So if nothing has been paid when a second appeal comes, give the first `"payments": []`.**

**The first payment recorded can change what other poets are shown as owed later,** since the appeal that it's listed under is no longer taken as settled when the next one comes. If that appeal was really paid, list `settled` too, or its sums will be listed as still outstanding.

Each appeal starts from what poets really hold, so an unpaid top-up or compensation shrinks or lapses when it's no longer due. Of what a poet holds beyond their due in a round, the policy protects its part first. Then up to the total ever written off for that poet and round is forgiven, even if they're later found at fault. The rest is to collect. Forgiven money still counts as held.

List a return when the money comes back, even if the transfer was made under an earlier appeal. **If that appeal was only taken as settled, first give it and each later appeal a list of what was really paid,** such as `[{"type": "settled"}]`. A return comes off what the poet has been paid and holds, isn't counted as collected, and is to pay again. **If an appeal has since lowered their due, only what they now lack of it is to pay.** It first reduces what's to collect, then what's forgiven, and then what's protected. If the poet had already repaid the transfer, they're owed that money, and "Holds" can be below zero until it's paid.

`revise` lists everything to pay or collect just after the last appeal's rulings, and before that appeal's own payments. That includes what's left from earlier appeals, which the cost subtracts, so that Total is this appeal's own cost. In JSON, the cost's `brought_forward` is what was to pay, less what was to collect, just before the rulings. If an earlier appeal has the list, the printed cost has a row "Brought forward", with that sign reversed, and the report begins:

    Appeal 2, with anything still outstanding from earlier appeals.

### Names

Poets are told apart by name, and so are rounds. Names are never merged, and a ruling or a payment needs the exact spelling. So a file is refused if two names read alike.

Reports print a name without its direction marks (U+061C, U+200E, U+200F, U+202A to U+202E and U+2066 to U+2069), and `--poet` ignores those marks. JSON has names as they were written. If an unknown poet's or round's name reads like one in the records, the message gives that one as you'd type it in the file, with `\u` escapes for invisible characters:

    reaward: appeal 1: 'مريم' didn't enter any round. Did you mean 'مريم\u200f'?

Two rounds' names read alike if they differ only in case, the kind or number of spaces, invisible characters, tatweel or Unicode form. Two poets' names read alike if they differ only in any mix of those and these:

- Arabic vowel signs, shadda, or a hamza or madda on or under a letter (U+064B to U+0655 and U+0670, also as part of أ, إ, آ, ؤ or ئ). A ء that stands alone is a letter, and counts.
- ٱ for ا, ى or ی for ي, ک for ك, or ة for ه.
- Spaces or hyphens (U+002D, U+2010, U+2011), present or absent.

These characters are *invisible*, and no others. A name with only these and white space is refused as blank.

- Every control character that isn't white space: U+0000 to U+0008, U+000E to U+001F, and U+007F to U+009F except U+0085.
- Unicode's default ignorable characters, which include the soft hyphen, the zero-width characters and the direction marks: U+00AD, U+034F, U+061C, U+115F, U+1160, U+17B4, U+17B5, U+180B to U+180F, U+200B to U+200F, U+202A to U+202E, U+2060 to U+206F, U+3164, U+FE00 to U+FE0F, U+FEFF, U+FFA0, U+FFF0 to U+FFF8, U+1BCA0 to U+1BCA3, U+1D173 to U+1D17A, and U+E0000 to U+E0FFF.

U+2800 (a blank Braille cell) and U+FFF9 to U+FFFC can look blank, but count as visible, so one of them in a name makes a second poet.

When two poets' names read alike, the message gives both. If they're one poet, spell them alike, and if they're two, add a family name. **Any other spellings are two poets,** such as Mohammed and Muhammad, or a name with another apostrophe or dash, and a ruling on one doesn't reach the other. **Exactly the same name is always one poet,** in whichever rounds it appears, so give namesakes a family name too.

## The statement

`statement` shows how things stand after the whole file, even one with no appeals. It lists each poet who has been paid or has repaid since the competition, or who holds more or less than their due in a round, in order of first appearance in the records. They have a row for each round that isn't all zeros, in which

    first won + paid − collected = holds = due + protected + written off + to collect − to pay

"Written off", here and in the totals, is what's now forgiven, which can be less than was ever written off. A poet's sums to pay and to collect are never set against each other.

It ends with the academy's totals, which leave out the original prizes. "Spent so far" is what was paid, less what was collected, plus the certificates from all appeals. "Cost once settled" adds what's to pay, and subtracts what's to collect.

An appeal that's taken as settled counts in the sums paid and collected. If there are any, every printed statement begins with one of these lines and a blank line. The JSON has no such warning.

    Payments for appeal 1 are assumed, not recorded.
    Payments for appeals 1 to 3 are assumed, not recorded.

`--poet NAME` gives one entrant's statement, changed or not, with no other poet and no totals. In JSON, a statement has `poets` and `totals`, and with `--poet` it's just one such poet: `poet`, `rounds`, `to_pay` and `to_collect`.

## Using the library

Start at `Awards` in src/awards.stet. The library reads no files and prints nothing. It isn't a package that another project can add, so this program goes in src/.

```stet
import ./awards { Awards }
import ./competition { Competition, Entry, Round }
import ./policy { Policy }
import ./rulings { Correction }
import ./transactions { Sum }

fn main() {
  final = Round {
    name: "Final",
    prizes: [1000, 500],
    entries: [Entry { poet: "Mariam", score: 9 }, Entry { poet: "Rashid", score: 8 }],
  }
  policy = Policy { overpayments: :keep, later_results: :stand }
  var awards = Awards.new(Competition { rounds: [final] }, policy)

  changes = awards.revise([:correct_score(Correction { round: "Final", poet: "Rashid", score: 9 })])
  for line in changes.top_ups { Console.print("Pay {line.poet} {line.amount}") }  // Rashid 250.00
  Console.print("Cost {changes.cost.total}")  // It's 250.00, since Mariam keeps her 1,000.

  awards.record(:paid(Sum { round: "Final", poet: "Rashid", amount: 100 }))
  Console.print("Rashid is owed {awards.statement_for("Rashid").to_pay}")  // It's 150.00.
  Console.print("Spent {awards.statement().totals.spent_so_far}")          // It's 100.00.
}
```

Each `revise` takes the appeal before it as settled, until `record` has accepted a payment or `track_payments` has been called. The latter is the library's empty list of payments. `appeals_assumed` says how many appeals, from the first, were taken as settled, so show it with any statement that you print.

## Speed

One appeal on 100,000 poets takes about a second, even if it rules on all of them. Each earlier appeal in the file adds about a quarter of a second at that size. A statement with a payment for each of them takes under a second, or about two if they're spread over 1,000 rounds.

## What's checked at run time

The range of each amount, and that no name is blank, are checked as the value is made. That nobody is due less than nothing, which rule 1 relies on, is checked each time that a poet's money is worked out. The program would panic on an overflow, if a mark, a feeding round or an entrant were missing after the records had been checked, or if a printed row didn't start with its first cell.
