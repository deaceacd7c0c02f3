import ./results { Place }
import ./samples { open_round }

fn standing(place: Int, tied: Int) -> Standing {
  Standing { poet: "Amna", score: 9, outcome: :placed(Place { place, tied, prize: 0 }) }
}

fn change(before: Standing, after: Standing, places: Size? = none) -> (Certificate?, Certificate?) {
  round = Round { ..open_round("Final", [300, 200], "Amna 9"), certificates: places }
  changed = certificate_change(round, before, after) else return (none, none)
  (changed.withdrawn, changed.issued)
}

const second = Certificate { place: 2, joint: false }

test "a new place or a new tie replaces a certificate" {
  expect change(standing(2, 1), standing(1, 1)) == (second, Certificate { place: 1, joint: false })
  expect change(standing(2, 1), standing(2, 2)) == (second, Certificate { place: 2, joint: true })
}

test "a certificate that's still true is left alone" {
  expect change(standing(2, 2), standing(2, 3)) == (none, none)
  expect change(standing(2, 1), Standing { ..standing(2, 1), score: 8 }) == (none, none)
}

test "the prize places have certificates, unless the round says otherwise" {
  expect change(standing(3, 1), standing(2, 1)) == (none, second)
  expect change(standing(4, 1), standing(3, 1)) == (none, none)
  expect change(standing(4, 1), standing(3, 1), places: 3)
    == (none, Certificate { place: 3, joint: false })
}

test "an entry that's struck out loses its certificate" {
  expect change(standing(2, 1), Standing { ..standing(2, 1), outcome: :ineligible })
    == (second, none)
}
