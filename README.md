# Poetry Prizes Reawarded

A library that revises a finished poetry competition after an appeal or a disqualification, and a small command that drives it. It reranks the rounds, pools prizes across new ties and finds the poets who should have advanced. Then it lists the top-ups, repayments, compensation and replacement certificates, with the total cost to the academy.

## Running it

    stet build
    tmp/main revise samples/nabati.json       # what the last appeal changes, and its cost
    tmp/main standings samples/nabati.json    # every placing as it now stands

[samples/nabati.txt](samples/nabati.txt) is what the first one prints. Add `--json` for JSON, or give `-` to read standard input. The exit code is 1 for a mistake in the file, 2 for a bad command line or an unreadable file, and 3 if output was lost.

## The case file

Start from [samples/nabati.json](samples/nabati.json). Amounts are dirhams, from 0 to a billion, with up to two decimals. Scores have up to four, and higher is better. Fields marked ? are optional.

**`competition.rounds`** lists the rounds in the order that they were held.

| Field | Meaning |
|-|-|
| `name` | The round's own name. |
| `entries` | Each has a `poet`, a `score`, `marks`? and `wild_card`?, which is true for a poet who was let in without qualifying. |
| `prizes`? | The prize for first place, then second, and so on. A prize may be zero or equal to the one above it, but a larger one is refused. |
| `tie_breaks`? | The marks that separate equal scores, most important first. Every entry needs all of them. Poets who are still level share a place, as in 1, 2, 2, 4. |
| `certificates`? | How many places get a certificate. By default, it's as many as there are prizes. |
| `qualifying`? | For a later round. `from` lists earlier rounds, each as a `round` and how many `places` go through. `tie_at_cut` is `"all_advance"` or `"none_advance"`. `compensation` is paid to each poet who was wrongly left out. |

**`policy`** says how poets who did nothing wrong are treated. A poet at fault gets neither protection.

| Field | Meaning |
|-|-|
| `overpayments` | `"keep"`, `"repay"`, or `{"keep_up_to": 5000}`, which protects that much beyond what's due in each round. |
| `later_results` | `"stand"` or `"struck"`: what becomes of a result in a round that the poet no longer qualifies for. |
| `certificate_cost`? | What it costs to issue one certificate. |

**`appeals`** lists the appeals, oldest first, each with its `rulings`. Leave the original scores as they were, and add each new appeal at the end. The earlier ones are taken as settled, so run `revise` after adding each one. They're worked out again from the file, so don't change the policy once an appeal has been paid. When there are two or more, the printed `revise` report begins with a reminder:

    Appeal 2 only. Earlier appeals are taken as paid, under the same policy.

| A ruling's `type` | Its fields |
|-|-|
| `correct_score` | `round`, `poet`, `score`, `marks`? and `at_fault`? |
| `rule_ineligible` | `round`, `poet` and `at_fault`. It strikes out one entry. |
| `disqualify` | `poet` and `at_fault`. It strikes out all of the poet's entries. |

No ruling clears a poet. One with `"at_fault": false`, or a new score for a struck entry, is accepted, but a poet who was at fault stays at fault, and an entry that a ruling struck out stays struck.

### Names

Poets are told apart by name, and so are rounds. Names are never merged: they're printed as written, and a ruling needs the exact spelling. So a file is refused if two names read alike.

Two rounds' names read alike if they differ only in case, the kind or number of spaces, invisible characters, tatweel or Unicode form. Two poets' names read alike if they differ only in any mix of those and these:

- Arabic vowel signs, shadda, or a hamza or madda on or under a letter (U+064B to U+0655 and U+0670, also as part of أ, إ, آ, ؤ or ئ). A ء that stands alone is a letter, and counts.
- ٱ for ا, ى or ی for ي, ک for ك, or ة for ه.
- Spaces or hyphens (U+002D, U+2010, U+2011), present or absent.

The message gives both poets' names. If they're one poet, spell them alike, and if they're two, add a family name. **Any other spellings, such as Mohammed and Muhammad, are two poets,** and a ruling on one doesn't reach the other.

## Using the library

Start at `Awards` in src/awards.stet. The library reads no files and prints nothing. It isn't a package that another project can add, so this program goes in src/.

```stet
import ./awards { Awards }
import ./competition { Competition, Entry, Round }
import ./policy { Policy }
import ./rulings { Correction }

fn main() {
  final = Round {
    name: "Final",
    prizes: [1000, 500],
    entries: [Entry { poet: "Mariam", score: 9 }, Entry { poet: "Rashid", score: 8 }],
  }
  policy = Policy { overpayments: :keep, later_results: :stand }
  var awards = Awards.new(Competition { rounds: [final] }, policy)

  changes = awards.revise([:correct_score(Correction { round: "Final", poet: "Rashid", score: 9 })])
  for line in changes.top_ups { Console.print("Pay {line.poet} {line.amount}") }  // Rashid 250.00
  Console.print("Cost {changes.cost.total}")  // It's 250.00, since Mariam keeps her 1,000.
}
```

## What's proved

These hold of `Awards`, for any competition that it accepts and after any series of appeals. The numbers are those of the rules in [NOTES.md](NOTES.md), and the claims are in src/awards.stet and src/awards_rules.stet.

1. **Protected money.** What a poet holds for a round starts as the prize that they won. Each appeal leaves them with their due, plus exactly what the policy protects of what they held. Every change in what they hold is listed once, with the true sums paid and due, and no other payment is listed. A poet is at fault only if a ruling has said so.
2. **Nothing is invented.** Each entrant has exactly one standing in a round, and nobody else has one. Its score, and each mark that it's ranked by, is the one that the latest correction gave, or else the original. An entry is struck out exactly when a ruling or the policy says so, and for that reason.
3. **Ties.** Each tie gets exactly the prizes for the places that it occupies, in equal shares to within a fils. A round's prizes and unawarded money add up to its prize table.
4. **Places.** A poet's place is one more than the number of ranked entries that beat them, by score and then by marks in the order of the round's `tie_breaks`. So a higher score always has a better place. Nobody holds less than they're due, and no payment takes anyone above it.
5. **Missed rounds.** Those who qualify are exactly those who make the cut in any round in `from`. If one of them didn't qualify at the time and didn't enter, the appeal that earns them the place names them once, and pays what they don't already hold of the compensation. Later appeals neither name nor pay them again while they keep the place.
6. **Changes.** An appeal lists exactly the standings, certificates and unawarded sums that it changes, and the poets who no longer qualify. A poet's money moves only if what they're due changes or a ruling in that appeal blames them. A refused appeal changes nothing.
7. **Cost.** The total is the change in what all of the poets hold, plus the price of the certificates issued. It also equals the listed top-ups, compensation and certificates, less the listed repayments, and each of those four subtotals is the sum of its own lines.
8. **Names.** Every poet's name is compared with every other, in the same round and in all the rest, and no two different names that the comparison finds alike are accepted. That the comparison follows the rule under [Names](#names) is only tested.
9. **Prize order.** No prize in a table is larger than one above it, and a poet with a better place never wins a smaller prize in that round, even with ties and odd fils. Money that the policy protects isn't counted as a prize.

The proofs stop at the values that `Awards.new` and `Awards.revise` return. They don't show that a call is accepted or that it can't panic, and they take every listed payment as made. They also take each accepted spelling as a different poet.

## What's only tested

- **Which of a tie's poets get its odd fils,** and so that a round which no ruling reaches stays exactly as it was, and that hearing an appeal again changes nothing. These are tried on random competitions.
- **That valid records and rulings are accepted,** and the order of the standings. These are compared with a plain model on 1,000 random competitions of up to six rounds, each with four appeals. That test also covers the rules above.
- **That a first appeal which only disqualifies one poet costs no other poet anything.** A later one can, if it brings back a result that was struck.
- **Refusing bad records and rulings, reading the file and hearing its appeals in turn,** mostly by example. Which names read alike is tried on random spellings, and on Arabic letters and marks one by one. The places that are named for a rising prize table are tried on random tables.
- **The printed reports,** which are read back for random competitions. The line that says which appeal is covered, the order of columns beside Arabic names, the JSON output and the exit codes are tested by example.

One appeal on 100,000 poets takes about a second, even if it rules on all of them. Each earlier appeal in the file adds about a quarter of a second at that size.

## What's checked at run time

The range of each amount, and that no name is blank, are checked as the value is made. The program would panic on an overflow, if a mark, a feeding round or an entrant were missing after the records had been checked, or if a printed row didn't start with its first cell.
