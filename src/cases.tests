// How tests write a case file. These types are kept apart from the ones that read it.
import json { Json }
import ./competition { Competition, Round }
import ./policy { Overpayments, Policy }
import ./rulings { Ruling }
import ./samples { collected, corrected, disqualified, open_round, paid, settled, written_off }
import ./transactions { Transaction }

pub data Case is Json { competition: Competition, policy: Policy, appeals: List<Appeal> = [] }

pub data Appeal is Json { rulings: List<Ruling>, payments: List<Transaction>? = none }

pub Case is Shown {
  fn text(self) -> Text { json.encode(self) }
}

pub fn case_of(rounds: List<Round>, overpayments: Overpayments = :keep) -> Case {
  Case {
    competition: Competition { rounds },
    policy: Policy { overpayments, later_results: :stand },
  }
}

// Adds an appeal at the end. By default, it has no list of payments.
pub fn Case.with_appeal(self, rulings: List<Ruling>, payments: List<Transaction>? = none) -> Case {
  Case { ..self, appeals: @appeals + [Appeal { rulings, payments }] }
}

pub const sample_text: Str = embed "../samples/nabati.json"
pub const sample_report: Str = embed "../samples/nabati.txt"
pub const sample_statement: Str = embed "../samples/nabati-statement.txt"

// The sample, with any list of payments given to its appeal.
pub fn sample(payments: List<Transaction>? = none) -> Case {
  var file = json.decode_strict<Case>(sample_text)
  file.appeals[0].payments = payments
  file
}

// These follow the sample's appeal, and leave some of it outstanding.
pub const four_payments: List<Transaction> = [
  settled("Mariam"),
  paid("Final", "Khalid", 20_000),
  collected("Heat", "Rashid", 10_000),
  written_off("Final", "Rashid", 15_000),
]

pub const khalid_back = corrected("Final", "Khalid", 90)
pub const noura_up = corrected("Heat", "Noura", 85)

// Mariam has won 1,000 and Rashid 500.
pub fn small_final(overpayments: Overpayments) -> Case {
  case_of([open_round("Final", [1000, 500], "Mariam 9, Rashid 8")], overpayments)
}

// Rashid is put first, and then back in second place.
pub fn there_and_back(
  first_payments: List<Transaction>?,
  last_payments: List<Transaction>? = none,
) -> Case {
  small_final(:keep)
    .with_appeal([corrected("Final", "Rashid", 10)], first_payments)
    .with_appeal([corrected("Final", "Rashid", 8)], last_payments)
}

// Some of Mariam's repayment is written off. She then ties for first, and is then disqualified.
pub fn forgiving_final(appeals: Size) -> Case {
  var file = small_final(:keep_up_to(100))
    .with_appeal(
      [corrected("Final", "Rashid", 10)],
      [written_off("Final", "Mariam", 300), settled()],
    )
    .with_appeal([corrected("Final", "Mariam", 10)])
    .with_appeal([disqualified("Mariam", at_fault: true)])
  file.appeals.truncate(appeals)
  file
}
