// The file that the secretary keeps: a competition, the academy's policy, and the appeals so far.
import json { Json }
import ./awards { Awards }
import ./competition { Competition }
import ./policy { Policy }
import ./problems { Problem }
import ./revision { Revision }
import ./rulings { Ruling }
import ./transactions { Transaction }

// The appeals are oldest first.
data CaseFile is Json { competition: Competition, policy: Policy, appeals: List<Appeal> = [] }

// An empty list of payments says that there were none, which a missing one may not.
data Appeal { rulings: List<Ruling>, payments: List<Transaction>? = none }

pub type Refusal =
  | malformed(Text)
  | bad_records(Problem)
  | bad_appeal(number: Int, Problem)
  | bad_payment(appeal: Int, number: Int, Problem)
  | no_appeal

pub Refusal is Shown {
  fn text(self) -> Text {
    match self {
      :malformed(message) => message
      :bad_records(problem) => problem.text()
      :bad_appeal(number, problem) => "appeal {number}: {problem.text()}"
      :bad_payment(appeal, number, problem) => "appeal {appeal}, payment {number}: {problem.text()}"
      :no_appeal => "the file has no appeals, so there's nothing to revise"
    }
  }
}

// Returns the awards after every appeal and payment, and the last appeal's revision, if any.
pub fn hear(source: [u8]) -> (Awards, Revision?) fails Refusal {
  // A misspelled field is refused, since skipping one such as "at_fault" would move money.
  file = json.decode_strict<CaseFile>(source) catch e { fail :malformed("{e}") }
  var awards = Awards.new(file.competition, file.policy) catch problem {
    fail :bad_records(problem)
  }

  var latest: Revision? = none
  for at, appeal in file.appeals {
    latest = awards.revise(appeal.rulings) catch problem { fail :bad_appeal(at + 1, problem) }

    payments = appeal.payments else continue
    awards.track_payments()
    for number, payment in payments {
      awards.record(payment) catch problem { fail :bad_payment(at + 1, number + 1, problem) }
    }
  }

  (awards, latest)
}
