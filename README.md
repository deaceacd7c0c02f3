# Poetry Prizes Reawarded

A library that revises a finished poetry competition after an appeal or a disqualification, and a small command that drives it. It reranks the rounds, pools prizes across new ties and finds the poets who should have advanced. Then it lists the top-ups, repayments, compensation and replacement certificates, with the total cost to the academy.

## Running it

    stet build
    tmp/main revise samples/nabati.json       # what the last appeal changes, and its cost
    tmp/main standings samples/nabati.json    # every placing as it now stands

[samples/nabati.txt](samples/nabati.txt) is what the first one prints. Add `--json` for JSON, or give `-` to read standard input. The exit code is 1 for a mistake in the file, 2 for a bad command line or an unreadable file, and 3 if output was lost.

## The case file

Start from [samples/nabati.json](samples/nabati.json). Amounts are dirhams, from 0 to a billion, with up to two decimals. Scores have up to four, and higher is better. Fields marked ? are optional.

**`competition.rounds`** lists the rounds in the order that they were held.

| Field | Meaning |
|-|-|
| `name` | The round's own name. |
| `entries` | Each has a `poet`, a `score`, `marks`? and `wild_card`?, which is true for a poet who was let in without qualifying. |
| `prizes`? | The prize for first place, then second, and so on. |
| `tie_breaks`? | The marks that separate equal scores, most important first. Every entry needs all of them. Poets who are still level share a place, as in 1, 2, 2, 4. |
| `certificates`? | How many places get a certificate. By default, it's as many as there are prizes. |
| `qualifying`? | For a later round. `from` lists earlier rounds, each as a `round` and how many `places` go through. `tie_at_cut` is `"all_advance"` or `"none_advance"`. `compensation` is paid to each poet who was wrongly left out. |

**`policy`** says how poets who did nothing wrong are treated. A poet at fault gets neither protection.

| Field | Meaning |
|-|-|
| `overpayments` | `"keep"`, `"repay"`, or `{"keep_up_to": 5000}`, which protects that much beyond what's due in each round. |
| `later_results` | `"stand"` or `"struck"`: what becomes of a result in a round that the poet no longer qualifies for. |
| `certificate_cost`? | What it costs to issue one certificate. |

**`appeals`** lists the appeals, oldest first, each with its `rulings`. Leave the original scores as they were, and add each new appeal at the end. The earlier ones are taken as settled.

| A ruling's `type` | Its fields |
|-|-|
| `correct_score` | `round`, `poet`, `score`, `marks`? and `at_fault`? |
| `rule_ineligible` | `round`, `poet` and `at_fault`. It strikes out one entry. |
| `disqualify` | `poet` and `at_fault`. It strikes out all of the poet's entries. |

## Using the library

Start at `Awards` in src/awards.stet. The library reads no files and prints nothing. This program goes in src/.

```stet
import ./awards { Awards }
import ./competition { Competition, Entry, Round }
import ./policy { Policy }
import ./rulings { Correction }

fn main() {
  final = Round {
    name: "Final",
    prizes: [1000, 500],
    entries: [Entry { poet: "Mariam", score: 9 }, Entry { poet: "Rashid", score: 8 }],
  }
  policy = Policy { overpayments: :keep, later_results: :stand }
  var awards = Awards.new(Competition { rounds: [final] }, policy)

  changes = awards.revise([:correct_score(Correction { round: "Final", poet: "Rashid", score: 9 })])
  for line in changes.top_ups { Console.print("Pay {line.poet} {line.amount}") }  // Rashid 250.00
  Console.print("Cost {changes.cost.total}")  // It's 250.00, since Mariam keeps her 1,000.
}
```

## What's proved

- A repayment takes exactly what the policy leaves unprotected, given the sums paid and due on its line. Nobody is treated as at fault unless a ruling blames them.
- After any series of appeals, everyone with a standing in a round entered that round, and each round's prizes and unawarded money add up to its prize table.
- Among the entries that are ranked, a poet's place is one more than the number who beat them. Tied poets get equal shares of the prizes for the places that they occupy, rounded up or down to the fils.
- Settling one poet's account for one round leaves them with at least their due, and tops them up by no more than the shortfall.
- Of the poets who now qualify for a round, those counted as having missed it are exactly those who weren't invited to it and didn't enter it.
- The total cost is the listed top-ups, compensation and certificates, less the listed repayments.
- A refused appeal changes nothing.

## What's only tested

These are compared with a plain model on 1,000 random competitions, each with four appeals: applying corrections, deciding which entries are struck out and who qualifies, passing entries to the ranking and its places to the standings, tracking what each poet has been paid, listing every payment, and certificates.

Other tests show that hearing an appeal again changes nothing, and that one poet's disqualification costs no other poet anything, as long as no prize is larger than the one above it. Refusing bad records, reading the file and printing the reports are tested by example. A competition of 100,000 poets with 2,000 rulings takes about a second.
