// The library's entry point: what a finished competition has awarded, and how an appeal revises it.
import ./competition { Competition }
import ./policy { Policy }
import ./problems { Problem }
import ./results { RoundResult, is_admitted, judge }
import ./revision { Revision, moves_between }
import ./rulings { Findings, Ruling }

pub type Awards {
  pub readonly competition: Competition,
  pub readonly policy: Policy,
  pub readonly findings: Findings,
  pub readonly results: List<RoundResult>,  // There's one for each round, as it stands now.
}

// Works out what was awarded when the competition ended.
pub fn Awards.new(competition: Competition, policy: Policy) -> Awards fails Problem {
  competition.check()

  findings = Findings.new()
  var judged = List<RoundResult>()
  for round in competition.rounds {
    first_result = judge(round, judged, findings, policy)

    // An entrant who didn't qualify may be a mistyped score, which would make every sum wrong.
    for entry in round.entries {
      if not is_admitted(round, entry, first_result.qualified) {
        fail :never_qualified(round.name, entry.poet)
      }
    }

    judged.push(first_result)
  }

  Awards { competition, policy, findings, results: judged }
}

// Applies one appeal's rulings, and returns what they change. A later appeal starts from there.
pub fn Awards.revise(edit self, rulings: [Ruling]) -> Revision fails Problem {
  claim if fails { identical(self, old self) }

  @findings = @findings.after(rulings, @competition)

  var changes = Revision {}, judged = List<RoundResult>()
  for at, round in @competition.rounds {
    before = @results[at]
    after = judge(round, judged, @findings, @policy, before.by_poet())
    changes.moves.append(moves_between(before, after))
    judged.push(after)
  }

  @results = judged
  changes
}
