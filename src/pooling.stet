// Shares the prizes for a run of places among the poets who tie for them.
import ./money { Aed, Amount }

// The total, in fils, of the prizes for the first `places` places. A place that's past the end of
// the table has no prize.
pub spec fn fils_for_top(prizes: [Amount], places: Int) -> Int {
  prizes[..max(0, min(places, prizes.size))].sum(prize => prize.units)
}

// Whether `share` is an equal part of the pool, rounded up or down to a whole fils.
pub spec fn is_equal_share(share: Aed, pool_in_fils: Int, tied: Int) -> Bool {
  share >= 0 and (share.units - 1) * tied < pool_in_fils < (share.units + 1) * tied
}

// Returns a share for each of `tied` poets, who have `above` poets placed above them. Any odd fils
// go to the first shares, one each.
pub fn share_prizes(prizes: [Amount], above: Size, tied: Size) -> List<Aed> {
  require tied > 0
  spec pool_in_fils = fils_for_top(prizes, above + tied) - fils_for_top(prizes, above)

  claim result.size == tied
  claim result.sum(share => share.units) == pool_in_fils
  claim every share in result { is_equal_share(share, pool_in_fils, tied) }

  occupied = prizes[min(above, prizes.size)..min(above + tied, prizes.size)]
  pool = Aed.units(occupied.sum(prize => prize.units))
  pool.split_by_weights(List.filled(tied, 1)) else panic("every weight is positive")
}
