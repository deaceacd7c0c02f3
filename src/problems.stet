// The reasons why a competition's records, an appeal's rulings or a payment are refused.
import ./account { Movement }
import ./money { Aed, dirhams }
import ./names { as_typed }
import ./transactions { Sum }

pub type Problem =
  | repeated_round(round: Text)
  | not_an_earlier_round(round: Text, source: Text)
  | rising_prizes(round: Text, place: Int)  // The next place has a larger prize than this one.
  | repeated_entry(round: Text, poet: Text)
  | two_spellings(first: Text, second: Text)
  | missing_mark(round: Text, poet: Text, mark: Text)
  | unknown_mark(round: Text, poet: Text, mark: Text)
  | never_qualified(round: Text, poet: Text)
  | unknown_round(round: Text, alike: Text?)  // A name in the records may read like the one given.
  | unknown_poet(poet: Text, alike: Text?)
  | never_entered(round: Text, poet: Text, alike: Text?)
  | corrected_twice(round: Text, poet: Text)
  | not_above_zero(amount: Aed)
  | more_than_outstanding(Movement, Sum, outstanding: Aed)
  | more_than_recorded(Sum, limit: Aed, any_assumed: Bool)  // Was any appeal taken as settled?

pub Problem is Shown {
  fn text(self) -> Text {
    match self {
      :repeated_round(round) => "there are two rounds named '{round}'"
      :not_an_earlier_round(round, source) =>
        "'{round}' takes poets from '{source}', which isn't an earlier round"
      :rising_prizes(round, place) =>
        "the prizes in '{round}' rise between places {place} and {place + 1}, so check the table"
      :repeated_entry(round, poet) => "'{poet}' has two entries in '{round}'"
      :two_spellings(first, second) =>
        "'{first}' and '{second}' look like one poet, so spell them alike or tell them apart"
      :missing_mark(round, poet, mark) => "'{poet}' has no mark for '{mark}' in '{round}'"
      :unknown_mark(round, poet, mark) =>
        "'{poet}' has a mark for '{mark}', which isn't a tie-break in '{round}'"
      :never_qualified(round, poet) =>
        "'{poet}' entered '{round}' without qualifying, so check the scores or mark a wild card"
      :unknown_round(round, alike) =>
        not_found(round, alike, name => "there's no round named '{name}'")
      :unknown_poet(poet, alike) =>
        not_found(poet, alike, name => "'{name}' didn't enter any round")
      :never_entered(round, poet, alike) => not_found(
        poet,
        alike,
        name => "'{name}' never entered '{round}', so there's no entry to rule on",
      )
      :corrected_twice(round, poet) => "the score of '{poet}' in '{round}' is corrected twice"
      :not_above_zero(amount) => "the amount is {dirhams(amount)}, but must be above zero"
      :more_than_outstanding(movement, sum, outstanding) => {
        direction = if movement is :pay { "pay to" } else { "collect from" }
        "{dirhams(sum.amount)} is too much, as {dirhams(outstanding)} is outstanding"
          + " to {direction} '{sum.poet}' for '{sum.round}'"
      }
      :more_than_recorded(sum, limit, any_assumed) => {
        reason = "{dirhams(sum.amount)} is too much, as {dirhams(limit)} is recorded as paid"
          + " to '{sum.poet}' for '{sum.round}' and not yet returned"
        if not any_assumed { return reason }
        "{reason}. Money that was only taken as settled can't be returned,"
          + " so give the appeals their lists of payments"
      }
    }
  }
}

// Both spellings are escaped, since either may have the characters that can't be seen.
fn not_found(name: Str, alike: Text?, reason: fn(Str) -> Text) -> Text {
  exact = alike else return reason(name)
  "{reason(as_typed(name))}. Did you mean '{as_typed(exact)}'?"
}
