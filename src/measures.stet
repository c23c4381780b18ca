// Lengths and weights. Both are whole numbers, so that a balance can be exact.

// These are far beyond any mobile, and keep every moment well inside an Int.
pub const max_millimeters = 10_000
pub const max_milligrams = 100_000_000

pub type Millimeters = Int where 0 <= it <= max_millimeters
pub type Length = Int where 1 <= it <= max_millimeters
pub type Milligrams = Int where 0 <= it <= max_milligrams
pub type Weight = Int where 1 <= it <= max_milligrams
