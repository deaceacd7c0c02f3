// Puts a round's poets in order, and gives each a place and a prize.
import ./money { Aed, Amount }
import ./pooling { fils_for_top, is_equal_share, share_prizes }

pub type Score = Decimal(4)

pub data Contender {
  poet: Text,
  score: Score,
  tie_breaks: List<Score> = [],  // These are compared in order, if the scores are equal.
  last_prize: Aed = 0,  // What the round awarded this poet the last time that it was ranked.
  entry_number: Int = 0,  // Where the poet comes in the round's list of entries.
}

// Poets who tie have the same place, and the places below them are skipped, as in 1, 2, 2, 4.
pub data Placing {
  contender: Contender,
  place: Int,
  tied: Int,  // How many poets have this place, including this one.
  prize: Aed,
}

fn beats(a: Contender, b: Contender) -> Bool {
  a.score > b.score or (a.score == b.score and a.tie_breaks > b.tie_breaks)
}

fn ties_with(a: Contender, b: Contender) -> Bool {
  a.score == b.score and a.tie_breaks == b.tie_breaks
}

// A tie's odd fils go to the poets who are listed first. Those are the ones whose last prize was
// largest, so ranking the same tie again moves no fils. That prize may never have been paid, so a
// poet can still be asked for a fils that goes to their equal.
fn is_listed_before(a: Contender, b: Contender) -> Bool {
  beats(a, b) or (ties_with(a, b) and a.last_prize > b.last_prize)
}

// Returns the placings, best first. Within a tie, those with an odd fils come first, and otherwise
// the order is that of the entries.
pub fn rank(contenders: [Contender], prizes: [Amount]) -> List<Placing> {
  // Every contender is placed once, and nobody else is.
  claim is_permutation(result.map(placing => placing.contender), contenders)
  claim every placing in result { has_right_place(placing, contenders) }

  // The prizes for the places that are filled are paid out exactly.
  claim result.sum(placing => placing.prize.units) == fils_for_top(prizes, contenders.size)
  claim every placing in result { has_equal_share(placing, prizes) }
  claim every placing in result { has_whole_pool(placing, result, prizes) }

  var order = copy contenders
  order.sort_with(is_listed_before)
  prove is_best_first(order)

  var placings = List<Placing>()
  while placings.size < order.size {
    // Each pass places one whole tie, so the next poet always starts a new one.
    invariant placings.size <= order.size and starts_tie(order, placings.size)
    invariant placings.map(placing => placing.contender) == order[..placings.size]
    invariant every placing in placings { has_right_place(placing, order) }
    invariant every placing in placings {
      placing.place <= placings.size and has_whole_pool(placing, placings, prizes)
    }

    above = placings.size
    tied = tie_size(order, above)
    tie = place_tie(order[above..above + tied], above, prizes)
    proof pools_stay_apart(placings, tie, prizes)
    placings.append(tie)
  }

  // If a tie stayed in the order of its last prizes, ranking it again would reshuffle it.
  placings.sort_by(placing => (placing.place, -placing.prize.units, placing.contender.entry_number))
  placings
}

// Counts the poets who tie with the one at `above`, including that one.
fn tie_size(order: [Contender], above: Size) -> Size {
  proved require above < order.size and is_best_first(order) and starts_tie(order, above)
  claim 0 < result <= order.size - above and starts_tie(order, above + result)
  claim every poet in order[above..above + result] {
    order.count(other => beats(other, poet)) == above
      and order.count(other => ties_with(other, poet)) == result
  }

  var end = above + 1
  while end < order.size and ties_with(order[end], order[above]) {
    invariant end <= order.size and every i in above..end { ties_with(order[i], order[above]) }

    end += 1
  }

  end - above
}

fn place_tie(tie: [Contender], above: Size, prizes: [Amount]) -> List<Placing> {
  require tie.size > 0
  claim result.map(placing => placing.contender) == tie
  claim result.sum(placing => placing.prize.units)
    == fils_for_top(prizes, above + tie.size) - fils_for_top(prizes, above)
  claim every placing in result {
    placing.place == above + 1 and placing.tied == tie.size and has_equal_share(placing, prizes)
  }

  shares = share_prizes(prizes, above, tie.size)
  List.filled_by(tie.size, i => Placing {
    contender: tie[i],
    place: above + 1,
    tied: tie.size,
    prize: shares[i],
  })
}

spec fn is_best_first(order: [Contender]) -> Bool {
  every j in 0..order.size {
    every i in 0..j { not beats(order[j], order[i]) }
  }
}

spec fn starts_tie(order: [Contender], at: Int) -> Bool {
  at <= 0 or at >= order.size or beats(order[at - 1], order[at])
}

// Whether a poet's place is one more than the number who beat them.
pub spec fn has_right_place(placing: Placing, contenders: [Contender]) -> Bool {
  placing.place == 1 + contenders.count(other => beats(other, placing.contender))
    and placing.tied == contenders.count(other => ties_with(other, placing.contender))
}

// Whether a poet's prize is an equal share of the prizes for the places that their tie occupies.
pub spec fn has_equal_share(placing: Placing, prizes: [Amount]) -> Bool {
  above = placing.place - 1
  pool = fils_for_top(prizes, above + placing.tied) - fils_for_top(prizes, above)
  is_equal_share(placing.prize, pool, placing.tied)
}

// Whether a poet's tie gets all of those prizes between them, with no fils from another tie's.
pub spec fn has_whole_pool(placing: Placing, placings: [Placing], prizes: [Amount]) -> Bool {
  above = placing.place - 1
  fils_at(placings, placing.place)
    == fils_for_top(prizes, above + placing.tied) - fils_for_top(prizes, above)
}

pub spec fn fils_at(placings: [Placing], place: Int) -> Int {
  placings.sum(placing => if placing.place == place { placing.prize.units } else { 0 })
}

proof fn pools_stay_apart(placings: [Placing], tie: [Placing], prizes: [Amount]) {
  spec above = placings.size

  require every placing in placings {
    placing.place <= above and has_whole_pool(placing, placings, prizes)
  }

  require every placing in tie { placing.place == above + 1 and placing.tied == tie.size }
  require tie.sum(placing => placing.prize.units)
    == fils_for_top(prizes, above + tie.size) - fils_for_top(prizes, above)

  claim every placing in placings + tie { has_whole_pool(placing, placings + tie, prizes) }
}
