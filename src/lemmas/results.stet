// The steps that carry what `rank` proves of its placings over to a round's standings.
part of results

proof fn nobody_is_lost(
  placings: [Placing],
  contenders: [Contender],
  struck: [Standing],
  entries: [Entry],
) {
  spec entrants = entries.map(one => Text(one.poet))
  spec judged = contenders.map(one => one.poet) + struck.map(one => one.poet)
  spec standings = placings.map(placed_standing) + struck

  require is_permutation(placings.map(one => one.contender), contenders)
  require is_permutation(judged, entrants) and entries.all_distinct(entry => entry.poet)

  claim standings.all_distinct(standing => standing.poet)
  claim every entry in entries {
    any standing in standings { standing.poet == entry.poet }
  }

  spec listed = standings.map(one => one.poet)
  permutation_map(placings.map(one => one.contender), contenders, one => one.poet)
  prove listed
    == placings.map(one => one.contender).map(one => one.poet) + struck.map(one => one.poet)
  prove is_permutation(listed, judged)
  permutation_transitive(listed, judged, entrants)
  permutation_distinct(listed, entrants, poet => poet)
  prove every i in 0..entries.size { listed.has(entrants[i]) }
}
