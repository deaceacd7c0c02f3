const prizes: List<Amount> = [50_000, 30_000, 20_000]

test "a poet who stands alone takes the place's whole prize" {
  expect share_prizes(prizes, above: 1, tied: 1) == [30_000]
}

test "tied poets pool the places that they occupy" {
  expect share_prizes(prizes, above: 0, tied: 2) == [40_000, 40_000]
}

test "a tie that runs past the table shares what there is" {
  expect share_prizes(prizes, above: 2, tied: 2) == [10_000, 10_000]
  expect share_prizes(prizes, above: 3, tied: 2) == [0, 0]
  expect share_prizes([], above: 0, tied: 1) == [0]
}

test "odd fils go to the first shares" {
  expect share_prizes(prizes, above: 0, tied: 3) == [33_333.34, 33_333.33, 33_333.33]
  expect share_prizes([0.02], above: 0, tied: 3) == [0.01, 0.01, 0]
}
