// The maker's settings. Each default is what a plan gets if it leaves that line out.
import ./measures { Length, Milligrams, Millimeters }

// What the maker allows.
pub data Limits {
  end_margin: Millimeters = 10,
  hole_spacing: Length = 10,
  clearance: Length = 10,
  max_counterweight: Milligrams = 5_000,
}

// How the maker ties strings. The allowance is for each of a string's two knots.
pub data StringSettings {
  shortest: Length = 30,
  knot_allowance: Millimeters = 40,
  max_drop: Length? = none,
  step: Length = 1,  // The lengths that are worked out are multiples of this.
}
