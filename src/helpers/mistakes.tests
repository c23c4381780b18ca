import ../plan

// The mistake that a plan is told about, after its line number, or after 0 if it has no line.
pub fn mistake_in(text: Str) -> Text {
  _ = plan.read(text) catch e { return "{e.line else 0}: {e.message}" }
  "no mistake"
}
