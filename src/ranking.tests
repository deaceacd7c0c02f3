fn ranked(contenders: [Contender], prizes: [Amount]) -> List<Text> {
  rank(contenders, prizes)
    .map(placing => "{placing.place} {placing.contender.poet} {placing.prize}")
}

test "tied poets share a place, and the next place is skipped" {
  contenders = [
    Contender { poet: "Dana", score: 70 },
    Contender { poet: "Badr", score: 80 },
    Contender { poet: "Amna", score: 90 },
    Contender { poet: "Hind", score: 80 },
  ]
  expect ranked(contenders, [500, 300, 100, 50])
    == ["1 Amna 500.00", "2 Badr 200.00", "2 Hind 200.00", "4 Dana 50.00"]
}

test "tie-breaks count in order, and only between equal scores" {
  contenders = [
    Contender { poet: "Amna", score: 80, tie_breaks: [8, 9] },
    Contender { poet: "Badr", score: 80, tie_breaks: [9, 1] },
    Contender { poet: "Dana", score: 80, tie_breaks: [9, 2] },
    Contender { poet: "Hind", score: 80.0001, tie_breaks: [0, 0] },
  ]
  expect ranked(contenders, []) == ["1 Hind 0.00", "2 Dana 0.00", "3 Badr 0.00", "4 Amna 0.00"]
}

test "an odd fils stays with the poet who already has it" {
  contenders = [
    Contender { poet: "Amna", score: 80, last_prize: 0.5 },
    Contender { poet: "Badr", score: 80, last_prize: 0.51 },
  ]
  expect ranked(contenders, [1.01]) == ["1 Badr 0.51", "1 Amna 0.50"]
}

test "a round with nobody in it has no placings" { expect ranked([], [100]).is_empty() }
