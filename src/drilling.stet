// Chooses among the drillings that balance a rod, by searching ever wider windows around the marks
// that would be best.
import ./budget { steps_for_a_window }
import ./effort { Effort, OutOfEffort }
import ./lever { Drilling, Lever, Span, Window, has_exact }
import ./measures { Weight }
import ./mobile { Rod }
import ./row { Row }

// What a drilling aims for. It decides which drilling is chosen, but never whether there is one.
pub type Style =
  | tight     // the holes close together, so that the lower levels take little room
  | centered  // the pivot in the middle, so that the rod itself takes little room
  | spread    // the holes out at the ends, which looks best

// A counterweight is a multiple of the first of these, in milligrams, that can be made to balance.
// Coarse ones are easier to weigh out. But half of an odd length, times a weight that ends in an
// odd digit, has one more decimal than the maker gave, and only a finer one can cancel that.
const counterweight_steps = [500, 50, 5]

// Uses a counterweight only if the rod can't balance without one, and returns none only if it can't
// balance with one either.
pub fn drill(row: Row, rod: Rod, style: Style, edit effort: Effort) -> Drilling? {
  claim if succeeds and has_exact(row, rod) {
    result is some(found) and found.counterweight is none
  }

  if rod.length < row.least_length() { return none }
  best(lever_for(row, rod, none, edit effort), style, edit effort)
    else with_counterweight(row, rod, style, edit effort)
}

fn with_counterweight(row: Row, rod: Rod, style: Style, edit effort: Effort) -> Drilling? {
  least = try least_counterweight(row, rod, edit effort)
  for step in counterweight_steps {
    if is_too_coarse(step, row, rod) { continue }
    var weight = least.round_up(step)
    while weight <= row.limits.max_counterweight {
      found = best(lever_for(row, rod, weight, edit effort), style, edit effort)
      if found is not none { return found }
      weight += step
    }
  }

  none
}

// Every moment but the rod's own is a multiple of the weights' common divisor, so that one has to
// be.
fn is_too_coarse(step: Int, row: Row, rod: Rod) -> Bool {
  var divisor = step.gcd(rod.weight)
  for weight in row.weights { divisor = divisor.gcd(weight) }
  rod.weight * rod.length % (2 * divisor) != 0
}

// Nothing lighter can tip the rod far enough. Bisection works because a heavier counterweight does
// all that a lighter one does, from nearer the pivot.
fn least_counterweight(row: Row, rod: Rod, edit effort: Effort) -> Int? {
  var too_light = 0, enough: Int = row.limits.max_counterweight
  if enough == 0 or not lever_for(row, rod, enough, edit effort).could_balance(edit effort) {
    return none
  }

  while enough - too_light > 1 {
    middle = (too_light + enough) / 2
    if lever_for(row, rod, middle, edit effort).could_balance(edit effort) {
      enough = middle
    } else {
      too_light = middle
    }
  }

  enough
}

fn lever_for(row: Row, rod: Rod, counterweight: Weight?, edit effort: Effort) -> Lever {
  from row

  effort.spend(20 * (row.size() + 1).pow(2))
  Lever(row, rod, counterweight)
}

fn best(lever: Lever, style: Style, edit effort: Effort) -> Drilling? {
  claim if succeeds and result is some(found) { found.counterweight?.weight == lever.counterweight }
  claim every pivot: Int, marks: List<Int> {
    if succeeds and lever.is_solved_by(pivot, marks) { result is not none }
  }

  whole_rod = lever.whole_rod()

  // Where nothing balances, one search usually shows that, and saves trying every window.
  if attempt(lever, whole_rod, steps_for_a_window, edit effort) is :nothing { return none }

  var play = 0
  while play < lever.length {
    window = window_for(lever, style, play)
    if attempt(lever, window, steps_for_a_window, edit effort) is :found(drilling) {
      return drilling
    }

    play += 1 + play / 4
  }

  search_each_pivot(lever, edit effort)
}

// The last resort. A pivot that has no solution can take far longer than one that has, so the
// pivots take turns, with more steps in each round. The first few get most, since on a long row
// any pivot will do, but each one takes many steps.
fn search_each_pivot(lever: Lever, edit effort: Effort) -> Drilling? {
  claim if succeeds and result is some(found) { found.counterweight?.weight == lever.counterweight }
  claim every pivot: Int, marks: List<Int> {
    if succeeds and lever.is_solved_by(pivot, marks) { result is not none }
  }

  var window = lever.whole_rod(), steps = steps_for_a_window
  var pivots = List.filled_by(window.pivot.size(), n => window.pivot.nth_from_middle(n))
  prove every wanted: Int, marks: List<Int> {
    if lever.is_solved_by(wanted, marks) { pivots.get(window.pivot.rank_of(wanted)) == wanted }
  }

  while not pivots.is_empty() {
    var unfinished = List<Int>()
    for rank, pivot in pivots {
      invariant every wanted: Int, marks: List<Int> {
        if lever.is_solved_by(wanted, marks) {
          unfinished.has(wanted) or pivots[rank..].has(wanted)
        }
      }

      window.pivot = Span { low: pivot, high: pivot }
      match attempt(lever, window, steps / (rank + 1), edit effort) {
        :found(drilling) => return drilling
        :nothing => {}
        :unfinished => unfinished.push(pivot)
      }
    }

    pivots = unfinished
    steps *= 4
  }

  none
}

type Attempt = found(Drilling) | nothing | unfinished

fn attempt(lever: Lever, window: Window, steps: Int, edit effort: Effort) -> Attempt {
  claim if succeeds and result is :found(it) { it.counterweight?.weight == lever.counterweight }
  claim every pivot: Int, marks: List<Int> {
    if succeeds and lever.is_solved_in(window, pivot, marks) { result is not :nothing }
  }

  effort.lend(steps, (edit allowance) => {
    found = lever.solve(window, edit allowance) catch OutOfEffort {} { return :unfinished }
    if found is some(drilling) { :found(drilling) } else { :nothing }
  })
}

// Each hole may be up to `play` from where the style wants it.
fn window_for(lever: Lever, style: Style, play: Int) -> Window {
  var window = lever.whole_rod()
  spare = window.holes[0].high - window.holes[0].low
  gaps = max(window.holes.size - 1, 1)
  centering = centering_shift(lever, window).clamp(0, spare)
  for at, edit span in window.holes {
    shift = match style {
      :tight => centering
      :centered | :spread => spare * at / gaps
    }

    span = around(span.low + shift, play, span)
  }

  // A hole has to move several times as far as the pivot does to make up for it.
  if style is :centered {
    window.pivot = around(lever.length / 2, play / 8, window.pivot)
  }

  window
}

// How far the loads have to move, from being packed at the left end, to balance at the middle.
fn centering_shift(lever: Lever, whole_rod: Window) -> Int {
  var moment = 0
  for at, weight in lever.row.weights { moment += weight * whole_rod.holes[at].low }
  lever.length / 2 - moment / lever.row.weights.sum()
}

fn around(mark: Int, play: Int, bounds: Span) -> Span {
  bounds.within(Span { low: mark - play, high: mark + play })
}
