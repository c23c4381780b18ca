// Lengths and weights. Both are whole numbers, so that a balance can be exact.

// These are far beyond any mobile, and keep every moment well inside an Int.
pub const max_millimeters = 10_000
pub const max_milligrams = 100_000_000

pub type Millimeters = Int where 0 <= it <= max_millimeters
pub type Length = Int where 1 <= it <= max_millimeters
pub type Milligrams = Int where 0 <= it <= max_milligrams
pub type Weight = Int where 1 <= it <= max_milligrams

type Thousandths = Decimal(3)

// Writes a number of thousandths in whole units, such as milligrams in grams.
pub fn in_thousands(amount: Int) -> Text {
  Thousandths.units(amount).text().without_trailing_zeros()
}

pub fn grams(milligrams: Int) -> Text { "{in_thousands(milligrams)} g" }

expect grams(12_500) == "12.5 g" and grams(100_000) == "100 g" and grams(5) == "0.005 g"
