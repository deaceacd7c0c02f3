// The file that the secretary keeps: a competition, the academy's policy, and the appeals so far.
import json { Json }
import ./awards { Awards }
import ./competition { Competition }
import ./policy { Policy }
import ./problems { Problem }
import ./revision { Revision }
import ./rulings { Ruling }

// The appeals are oldest first.
data CaseFile is Json { competition: Competition, policy: Policy, appeals: List<Appeal> = [] }

data Appeal { rulings: List<Ruling> }

pub type Refusal =
  | malformed(Text)
  | bad_records(Problem)
  | bad_appeal(number: Int, Problem)
  | no_appeal

pub Refusal is Shown {
  fn text(self) -> Text {
    match self {
      :malformed(message) => message
      :bad_records(problem) => problem.text()
      :bad_appeal(number, problem) => "appeal {number}: {problem.text()}"
      :no_appeal => "the file has no appeals, so there's nothing to revise"
    }
  }
}

// Returns the awards after every appeal, what the last one changed, if there was one, and how many
// there were.
pub fn hear(source: [u8]) -> (Awards, Revision?, Size) fails Refusal {
  // A misspelled field is refused, since skipping one such as "at_fault" would move money.
  file = json.decode_strict<CaseFile>(source) catch e { fail :malformed("{e}") }
  var awards = Awards.new(file.competition, file.policy) catch problem {
    fail :bad_records(problem)
  }

  var latest: Revision? = none
  for at, appeal in file.appeals {
    latest = awards.revise(appeal.rulings) catch problem { fail :bad_appeal(at + 1, problem) }
  }

  (awards, latest, file.appeals.size)
}
