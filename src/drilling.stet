// Chooses among the drillings that balance a rod, by searching ever wider windows around the marks
// that would be best.
import ./effort { Effort, OutOfEffort }
import ./lever { Drilling, Lever, Span, Window }
import ./mobile { Rod }
import ./row { Row }

// A narrow window only improves an answer, so one that takes longer than this is passed over.
const steps_for_a_window = 500_000

// Returns none only if the rod can't be balanced.
pub fn drill(row: Row, rod: Rod, edit effort: Effort) -> Drilling? {
  if rod.length < row.least_length() { return none }
  lever = Lever(row, rod)
  whole_rod = lever.whole_rod()

  // Where nothing balances, one search usually shows that, and saves trying every window.
  if attempt(lever, whole_rod, edit effort) is :nothing { return none }

  var play = 0
  while play < rod.length {
    window = spread_window(whole_rod, play)
    if attempt(lever, window, edit effort) is :found(drilling) { return drilling }
    play += 1 + play / 4
  }

  lever.solve(whole_rod, edit effort)
}

type Attempt = found(Drilling) | nothing | unfinished

fn attempt(lever: Lever, window: Window, edit effort: Effort) -> Attempt {
  var allowance = Effort { steps_left: steps_for_a_window }
  outcome: Attempt = {
    if lever.solve(window, edit allowance) is some(drilling) { :found(drilling) } else { :nothing }
  } catch OutOfEffort {} {
    :unfinished
  }

  effort.spend(steps_for_a_window - allowance.steps_left)
  outcome
}

// The outer holes are within `play` of the end margins, and the spare length is shared out evenly
// among the gaps.
fn spread_window(whole_rod: Window, play: Int) -> Window {
  gaps = max(whole_rod.holes.size - 1, 1)
  var window = whole_rod
  for at, edit span in window.holes {
    span = around(span.low + (span.high - span.low) * at / gaps, play, span)
  }

  window
}

fn around(mark: Int, play: Int, bounds: Span) -> Span {
  bounds.within(Span { low: mark - play, high: mark + play })
}
