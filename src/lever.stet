// Solves the lever equation for one rod, in whole millimeters.
//
// With the pivot at p, a rod of weight W and length L balances loads w at marks x when
//   sum(w * x) = (sum(w) + W) * p - W * L / 2.
// The search fixes p, and then one mark after another. It skips a mark only if the loads that are
// left can't make up the rest of the sum, so it finds a solution whenever there is one. A
// counterweight is one more load, after the row's, that needs no hole and no room.
//
// Each helper's claim says that it rules out no marks that would have worked.
part proofs/lever

import ./effort { Effort }
import ./measures { Weight }
import ./mobile { Counterweight, Rod }
import ./row { Row }

pub data Drilling { pivot: Int, holes: List<Int>, counterweight: Counterweight? = none }

// These holes balance the rod with no counterweight, and keep the maker's limits.
pub spec fn is_exact(row: Row, rod: Rod, pivot: Int, holes: [Int]) -> Bool {
  margin = row.limits.end_margin
  holes.size == row.weights.size
    and row.allows(holes)
    and margin <= pivot <= rod.length - margin
    and (every hole in holes {
      margin <= hole <= rod.length - margin
        and max(hole - pivot, pivot - hole) >= row.limits.hole_spacing
    })
    and rod.weight * (rod.length - 2 * pivot)
        + range_list(0, holes.size).sum(load => 2 * row.weights[load] * (holes[load] - pivot))
      == 0
}

pub spec fn has_exact(row: Row, rod: Rod) -> Bool {
  any pivot: Int, holes: List<Int> { is_exact(row, rod, pivot, holes) }
}

// The marks from `low` to `high`, including both.
pub data Span { low: Int, high: Int }

pub fn Span.size(self) -> Int { max(@high - @low + 1, 0) }

pub fn Span.within(self, other: Span) -> Span {
  Span { low: max(@low, other.low), high: min(@high, other.high) }
}

// Counts outward from the middle, where the later marks have most freedom.
pub fn Span.nth_from_middle(self, n: Int) -> Int {
  // Every mark in the span gets its turn.
  claim every mark: Int {
    if @low <= mark <= @high {
      0 <= @rank_of(mark) <= @high - @low and (@rank_of(mark) != n or result == mark)
    }
  }

  middle = (@low + @high).floor_div(2)
  if n % 2 == 1 { middle + (n + 1) / 2 } else { middle - n / 2 }
}

// Where a search may put the pivot and each hole.
pub data Window { pivot: Span, holes: List<Span> }

// One load's turn in the search. The weights of the later turns add up to multiples of `divisor`.
type Turn { load: Int, weight: Int, divisor: Int }

// The weights and moments here are doubled, since the middle of a rod may be on half a millimeter.
pub type Lever {
  pub readonly row: read Row,
  pub readonly length: Int,
  pub readonly counterweight: Weight?,
  turns: List<Turn>,
  divisor: Int,
  total_weight: Int,
  rod_moment: Int,
}
  claim @total_weight > 0 and @divisor > 0 and @turns.size > 0
  claim @turns.size == @row.weights.size + if @counterweight is none { 0 } else { 1 }
  claim every turn in @turns { 0 <= turn.load < @turns.size and turn.weight > 0 }
  // A divisor divides each weight that it stands for. The last turn's is 0.
  claim every turn in @turns { turn.weight % @divisor == 0 }
  claim every at, turn in @turns {
    turn.divisor == 0
      or (turn.divisor > 0 and every later in @turns[at + 1..] { later.weight % turn.divisor == 0 })
  }

// The marks, one for each load, balance the rod and keep the maker's limits.
pub spec fn Lever.is_solved_by(self, pivot: Int, marks: [Int]) -> Bool {
  marks.size == @turns.size
    and @row.allows(marks)
    and moment_of(@turns, marks) == @total_weight * pivot - @rod_moment
    and @row.limits.end_margin <= pivot <= @length - @row.limits.end_margin
    and (every mark in marks {
      @row.limits.end_margin <= mark <= @length - @row.limits.end_margin
    })
    and every load in 0..@row.weights.size {
      marks[load] <= pivot - @row.limits.hole_spacing
        or marks[load] >= pivot + @row.limits.hole_spacing
    }
}

pub spec fn Lever.is_solved_in(self, window: Window, pivot: Int, marks: [Int]) -> Bool {
  @is_solved_by(pivot, marks)
    and window.pivot.low <= pivot <= window.pivot.high
    and window.holes.size == @row.weights.size
    and are_within(marks, window.holes)
}

spec fn moment_of(turns: [Turn], marks: [Int]) -> Int {
  turns.sum(turn => turn.weight * (marks.get(turn.load) else 0))
}

// The first marks are each in their span.
pub spec fn are_within(marks: [Int], spans: [Span]) -> Bool {
  marks.size >= spans.size and every at, span in spans { span.low <= marks[at] <= span.high }
}

// The search's spans still hold these marks.
spec fn Lever.can_reach(self, marks: [Int], spans: [Span]) -> Bool {
  marks.size == @turns.size
    and spans.size == @turns.size
    and are_within(marks, spans)
    and @row.allows(marks)
}

pub fn Lever.new(row: Row, rod: Rod, counterweight: Weight? = none) -> Lever {
  from row
  claim result.counterweight == counterweight
  claim every pivot: Int, holes: List<Int> {
    if counterweight is none and is_exact(row, rod, pivot, holes) {
      result.is_solved_by(pivot, holes)
    }
  }

  var weights = row.weights.map(weight => 2 * weight)
  if counterweight is some(extra) { weights.push(2 * extra) }

  // Loads whose weights have least in common with the others go first. The rest then share a large
  // divisor, which rules out most marks at once.
  order = List
    .filled_by(weights.size, load => load)
    .sorted_by(load => weights.sum(other => other.gcd(weights[load])))
  var turns = List<Turn>(), divisor = 0
  prove every load in order { 0 <= load < weights.size }
  for at, load in reverse order {
    invariant turns.size == order.size - at
    invariant every i, turn in turns {
      turn.load == order[order.size - 1 - i] and turn.weight == weights[turn.load]
    }

    invariant divisor >= 0 and (divisor == 0) == turns.is_empty()
    invariant every i, turn in turns {
      turn.divisor == 0
        or (turn.divisor > 0 and every j in 0..i { turns[j].weight % turn.divisor == 0 })
    }

    prove every turn in turns { turn.weight % divisor.gcd(weights[load]) == 0 } by {
      divides_a_multiple(divisor.gcd(weights[load]), divisor, turn.weight)
    }

    turns.push(Turn { load, weight: weights[load], divisor })
    divisor = divisor.gcd(weights[load])
  }

  // The lever equation above is the rule's, with its terms rearranged.
  prove every pivot: Int, holes: List<Int> {
    if counterweight is none and is_exact(row, rod, pivot, holes) {
      moment_of(turns.reversed(), holes)
        == (weights.sum() + 2 * rod.weight) * pivot - rod.weight * rod.length
    }
  } by {
    prove turns.reversed().map(turn => turn.load) == order
    order_is_ignored(turns.reversed(), weights, holes)
    moment_about_pivot(row.weights, weights, holes, pivot, holes.size)
  }

  Lever {
    row,
    length: rod.length,
    counterweight,
    turns: turns.reversed(),
    divisor,
    total_weight: weights.sum() + 2 * rod.weight,
    rod_moment: rod.weight * rod.length,
  }
}

fn Lever.inside_margins(self) -> Span {
  Span { low: @row.limits.end_margin, high: @length - @row.limits.end_margin }
}

// Every mark that leaves room for the end margins and for the other loads.
pub fn Lever.whole_rod(self) -> Window {
  claim every pivot: Int, marks: List<Int> {
    if @is_solved_by(pivot, marks) { @is_solved_in(result, pivot, marks) }
  }

  margin = @row.limits.end_margin
  last = @row.size() - 1
  Window {
    pivot: @inside_margins(),
    holes: List.filled_by(@row.size(), load => Span {
      low: margin + @row.distance(0, load),
      high: @length - margin - @row.distance(load, last),
    }),
  }
}

// Returns none only if nothing in the window balances. The window has to be inside `whole_rod`.
pub fn Lever.solve(self, window: Window, edit effort: Effort) -> Drilling? {
  claim if succeeds and result is some(found) { found.counterweight?.weight == @counterweight }
  claim every pivot: Int, marks: List<Int> {
    if succeeds and @is_solved_in(window, pivot, marks) { result is not none }
  }

  start = @spans_in(window)
  pivots = window.pivot.within(@possible_pivots(start))
  prove every wanted: Int, solution: List<Int> {
    if @is_solved_in(window, wanted, solution) {
      @can_reach(solution, start)
        and pivots.low <= wanted <= pivots.high
        and (@total_weight * wanted - @rod_moment) % @divisor == 0
        and @is_split_at(@loads_left_of(wanted, solution), wanted, solution)
    }
  } by {
    divides_moment(@divisor, @turns, solution)
  }

  for n in 0..pivots.size() {
    invariant every wanted: Int, solution: List<Int> {
      if @is_solved_in(window, wanted, solution) { pivots.rank_of(wanted) >= n }
    }

    effort.spend(@turns.size)
    pivot = pivots.nth_from_middle(n)
    moment = @moment_for(pivot)
    if moment % @divisor != 0 { continue }
    for on_left in 0..@row.size() + 1 {
      invariant every solution: List<Int> {
        if @is_solved_in(window, pivot, solution) { @loads_left_of(pivot, solution) >= on_left }
      }

      spans = @split(start, pivot, on_left) else continue
      if @place(0, spans, moment, edit effort) is some(marks) { return @drilling(pivot, marks) }
    }
  }

  none
}

// Whether the rod could balance if only its pivot had to be on a whole millimeter.
pub fn Lever.could_balance(self, edit effort: Effort) -> Bool {
  window = @whole_rod()
  start = @spans_in(window)
  pivots = window.pivot.within(@possible_pivots(start))
  for pivot in pivots.low..=pivots.high {
    for on_left in 0..=@row.size() {
      effort.spend(4 * @turns.size)
      moments = @moments(0, @split(start, pivot, on_left) else continue)
      if moments.low <= @moment_for(pivot) <= moments.high { return true }
    }
  }

  false
}

fn Lever.spans_in(self, window: Window) -> List<Span> {
  var spans = copy window.holes
  if @counterweight is not none { spans.push(@inside_margins()) }
  spans
}

fn Lever.drilling(self, pivot: Int, marks: [Int]) -> Drilling {
  Drilling {
    pivot,
    holes: marks[..@row.size()],
    counterweight: @counterweight.map(weight => Counterweight { mark: marks[@row.size()], weight }),
  }
}

// The right side of the lever equation.
fn Lever.moment_for(self, pivot: Int) -> Int { @total_weight * pivot - @rod_moment }

fn Lever.possible_pivots(self, spans: [Span]) -> Span {
  claim every pivot: Int, marks: List<Int> {
    if @is_solved_by(pivot, marks) and @can_reach(marks, spans) {
      result.low <= pivot <= result.high
    }
  }

  moments = @moments(0, spans)
  Span {
    low: (moments.low + @rod_moment).ceil_div(@total_weight),
    high: (moments.high + @rod_moment).floor_div(@total_weight),
  }
}

// The least and the most that the loads from turn `first` on can add to the sum.
fn Lever.moments(self, first: Int, spans: [Span]) -> Span {
  claim every marks: List<Int> {
    if @can_reach(marks, spans) {
      result.low <= moment_of(@turns[first..], marks) <= result.high
    }
  }

  Span {
    low: @turns[first..].sum(turn => turn.weight * spans[turn.load].low),
    high: @turns[first..].sum(turn => turn.weight * spans[turn.load].high),
  }
}

// Narrows the spans so that the first `on_left` loads hang left of the pivot, and the rest right.
fn Lever.split(self, spans: [Span], pivot: Int, on_left: Int) -> List<Span>? {
  claim every marks: List<Int> {
    if @can_reach(marks, spans) and @is_split_at(on_left, pivot, marks) {
      result is some(narrowed) and @can_reach(marks, narrowed)
    }
  }

  (before, after) = (pivot - @row.limits.hole_spacing, pivot + @row.limits.hole_spacing)
  if on_left > 0 and spans[on_left - 1].low > before { return none }
  if on_left < @row.size() and spans[on_left].high < after { return none }

  var narrowed = copy spans
  if on_left > 0 { @keep_left_of(edit narrowed, on_left - 1, before) }
  if on_left < @row.size() { @keep_right_of(edit narrowed, on_left, after) }
  narrowed
}

// Narrows the spans so that a load is at `mark`, and the others leave it room.
fn Lever.fixed(self, spans: [Span], load: Int, mark: Int) -> List<Span> {
  claim every marks: List<Int> {
    if @can_reach(marks, spans) and marks.get(load) == mark { @can_reach(marks, result) }
  }

  var narrowed = copy spans
  narrowed[load] = Span { low: mark, high: mark }
  if load < @row.size() {
    @keep_left_of(edit narrowed, load, mark)
    @keep_right_of(edit narrowed, load, mark)
  }

  narrowed
}

// Keeps a load at or left of `mark`, and pushes those before it along.
fn Lever.keep_left_of(self, edit spans: [Span], load: Int, mark: Int) {
  claim every marks: List<Int> {
    if @can_reach(marks, old spans) and 0 <= load < @row.weights.size and marks[load] <= mark {
      @can_reach(marks, spans)
    }
  }

  for other in 0..=load {
    spans[other].high = min(spans[other].high, mark - @row.distance(other, load))
  }
}

fn Lever.keep_right_of(self, edit spans: [Span], load: Int, mark: Int) {
  claim every marks: List<Int> {
    if @can_reach(marks, old spans) and 0 <= load < @row.weights.size and marks[load] >= mark {
      @can_reach(marks, spans)
    }
  }

  for other in load..@row.size() {
    spans[other].low = max(spans[other].low, mark + @row.distance(load, other))
  }
}

// Finds marks for the loads from turn `next` on that add exactly `moment`, and returns all marks.
fn Lever.place(self, next: Int, spans: [Span], moment: Int, edit effort: Effort) -> List<Int>? {
  claim every marks: List<Int> {
    if succeeds
        and 0 <= next <= @turns.size
        and @can_reach(marks, spans)
        and moment_of(@turns[next..], marks) == moment {
      result is not none
    }
  }

  turn = @turns.get(next) else return spans.map(span => span.low)
  effort.spend(6 * spans.size)
  if not @can_match_remainder(next, spans, moment) { return none }

  later = @moments(next + 1, spans)
  choices = spans[turn.load].within(Span {
    low: (moment - later.high).ceil_div(turn.weight),
    high: (moment - later.low).floor_div(turn.weight),
  })

  effort.spend(choices.size())
  prove every marks: List<Int> {
    if @can_reach(marks, spans) and moment_of(@turns[next..], marks) == moment {
      moment_of(@turns[next + 1..], marks) == moment - turn.weight * marks[turn.load]
        and choices.low <= marks[turn.load] <= choices.high
        and (turn.divisor == 0 or (moment - turn.weight * marks[turn.load]) % turn.divisor == 0)
    }
  } by {
    prove moment_of(@turns[next + 1..], marks) == moment - turn.weight * marks[turn.load]
    if turn.divisor > 0 { divides_moment(turn.divisor, @turns[next + 1..], marks) }
  }

  for n in 0..choices.size() {
    invariant every marks: List<Int> {
      if @can_reach(marks, spans) and moment_of(@turns[next..], marks) == moment {
        choices.rank_of(marks[turn.load]) >= n
      }
    }

    mark = choices.nth_from_middle(n)
    rest = moment - turn.weight * mark
    if turn.divisor > 0 and rest % turn.divisor != 0 { continue }
    narrowed = @fixed(spans, turn.load, mark)
    if @place(next + 1, narrowed, rest, edit effort) is some(holes) { return holes }
  }

  none
}

// Loads of nearly equal weight can only add up to near a multiple of that weight. Without this
// test, a row of matching birds would be tried in every arrangement.
fn Lever.can_match_remainder(self, first: Int, spans: [Span], moment: Int) -> Bool {
  claim every marks: List<Int> {
    if @can_reach(marks, spans) and moment_of(@turns[first..], marks) == moment { result }
  }

  common = @turns[@turns.size - 1].weight
  var least = 0, most = 0
  for at, turn in @turns[first..] {
    invariant every marks: List<Int> {
      if @can_reach(marks, spans) {
        least <= excess_of(@turns[first..][..at], marks, common) <= most
      }
    }

    excess = (turn.weight + common / 2) % common - common / 2
    span = spans[turn.load]
    least += min(excess * span.low, excess * span.high)
    most += max(excess * span.low, excess * span.high)
  }

  prove every marks: List<Int> {
    if @can_reach(marks, spans) and moment_of(@turns[first..], marks) == moment {
      (moment - least).floor_mod(common) <= most - least
    }
  } by {
    remainders_match(@turns[first..], marks, common)
    remainder_is_least(moment - least, excess_of(@turns[first..], marks, common) - least, common)
  }

  (moment - least).floor_mod(common) <= most - least
}
