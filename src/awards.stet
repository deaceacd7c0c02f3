// The library's entry point: what a finished competition has awarded.
import ./competition { Competition }
import ./problems { Problem }
import ./results { RoundResult, is_admitted, judge }

pub type Awards { pub readonly results: List<RoundResult> }

// Works out what was awarded when the competition ended.
pub fn Awards.new(competition: Competition) -> Awards fails Problem {
  competition.check()

  var judged = List<RoundResult>()
  for round in competition.rounds {
    first_result = judge(round, judged)

    // An entrant who didn't qualify may be a mistyped score, which would make every sum wrong.
    for entry in round.entries {
      if not is_admitted(round, entry, first_result.qualified) {
        fail :never_qualified(round.name, entry.poet)
      }
    }

    judged.push(first_result)
  }

  Awards { results: judged }
}
