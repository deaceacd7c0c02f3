// The steps that carry what `rank` proves of its placings over to a round's standings.
part of results

proof fn nobody_is_lost(
  placings: [Placing],
  contenders: [Contender],
  struck: [Standing],
  entries: [Entry],
) {
  spec entrants = entries.map(one => Text(one.poet))
  spec judged = contenders.map(one => one.poet) + struck.map(one => one.poet)
  spec standings = placings.map(placed_standing) + struck

  require is_permutation(placings.map(one => one.contender), contenders)
  require is_permutation(judged, entrants) and entries.all_distinct(entry => entry.poet)

  claim standings.all_distinct(standing => standing.poet)
  claim every entry in entries {
    any standing in standings { standing.poet == entry.poet }
  }

  spec listed = standings.map(one => one.poet)
  permutation_map(placings.map(one => one.contender), contenders, one => one.poet)
  prove listed
    == placings.map(one => one.contender).map(one => one.poet) + struck.map(one => one.poet)
}

spec fn merit_of(contender: Contender) -> Merit {
  Merit { score: contender.score, marks: contender.tie_breaks }
}

proof fn placed_rightly(
  placings: [Placing],
  contenders: [Contender],
  round: Round,
  qualified: Set<Text>,
  findings: Findings,
  policy: Policy,
) {
  spec field = round.entries.filter(entry => counts(entry, round, qualified, findings, policy))
  spec merits = field.map(entry => merit(entry, round, findings))

  require is_permutation(placings.map(one => one.contender), contenders)
  require every placing in placings {
    has_right_place(placing, contenders) and has_equal_share(placing, round.prizes)
  }

  require contenders.map(one => one.poet) == field.map(one => Text(one.poet))
  require contenders.map(one => merit_of(one)) == merits

  claim every placing in placings {
    stands_rightly(placed_standing(placing), round, qualified, findings, policy)
  }

  prove every placing in placings {
    stands_rightly(placed_standing(placing), round, qualified, findings, policy)
  } by {
    prove contenders.has(placing.contender)
    if contenders.find(placing.contender) is some(at) {
      place_by_merit(placing, contenders)
      prove contenders.map(one => one.poet)[at] == field.map(one => Text(one.poet))[at]
    }
  }
}

proof fn place_by_merit(placing: Placing, contenders: [Contender]) {
  require has_right_place(placing, contenders)
  claim is_right_place(
    Place { place: placing.place, tied: placing.tied, prize: placing.prize },
    merit_of(placing.contender),
    contenders.map(one => merit_of(one)),
  )
}

proof fn pools_are_paid(placings: [Placing], struck: [Standing], round: Round) {
  spec standings = placings.map(placed_standing) + struck

  require every placing in placings { has_whole_pool(placing, placings, round.prizes) }
  require every one in struck { one.outcome is not :placed(_) }

  claim pays_whole_pools(standings, round)

  prove every place: Int { fils_for_place(struck, place) == 0 }
}
