// Dirhams, exact to the fils.

pub type Aed = Decimal(2)

// A sum that the secretary supplies. The upper limit keeps totals far from overflowing.
pub type Amount = Aed where 0 <= it <= 1_000_000_000

pub fn dirhams(amount: Aed) -> Text { amount.text().with_commas() }
