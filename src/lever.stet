// Solves the lever equation for one rod, in whole millimeters.
//
// With the pivot at p, a rod of weight W and length L balances loads w at marks x when
//   sum(w * x) = (sum(w) + W) * p - W * L / 2.
// The search fixes p, and then one mark after another. It skips a mark only if the loads that are
// left can't make up the rest of the sum, so it finds a solution whenever there is one. A
// counterweight is one more load, after the row's, that needs no hole and no room.
import ./effort { Effort }
import ./measures { Weight }
import ./mobile { Counterweight, Rod }
import ./row { Row }

pub data Drilling { pivot: Int, holes: List<Int>, counterweight: Counterweight? = none }

// The marks from `low` to `high`, including both.
pub data Span { low: Int, high: Int }

pub fn Span.size(self) -> Int { max(@high - @low + 1, 0) }

pub fn Span.within(self, other: Span) -> Span {
  Span { low: max(@low, other.low), high: min(@high, other.high) }
}

// Counts outward from the middle, where the later marks have most freedom.
pub fn Span.nth_from_middle(self, n: Int) -> Int {
  middle = (@low + @high).floor_div(2)
  if n % 2 == 1 { middle + (n + 1) / 2 } else { middle - n / 2 }
}

// Where a search may put the pivot and each hole.
pub data Window { pivot: Span, holes: List<Span> }

// One load's turn in the search. The weights of the later turns add up to multiples of `divisor`.
type Turn { load: Int, weight: Int, divisor: Int }

// The weights and moments here are doubled, since the middle of a rod may be on half a millimeter.
pub type Lever {
  pub readonly row: read Row,
  pub readonly length: Int,
  counterweight: Weight?,
  turns: List<Turn>,
  divisor: Int,
  total_weight: Int,
  rod_moment: Int,
}

pub fn Lever.new(row: Row, rod: Rod, counterweight: Weight? = none) -> Lever {
  from row

  var weights = row.weights.map(weight => 2 * weight)
  if counterweight is some(extra) { weights.push(2 * extra) }

  // Loads whose weights have least in common with the others go first. The rest then share a large
  // divisor, which rules out most marks at once.
  order = List
    .filled_by(weights.size, load => load)
    .sorted_by(load => weights.sum(other => other.gcd(weights[load])))
  var turns = List<Turn>(), divisor = 0
  for load in reverse order {
    turns.push(Turn { load, weight: weights[load], divisor })
    divisor = divisor.gcd(weights[load])
  }

  Lever {
    row,
    length: rod.length,
    counterweight,
    turns: turns.reversed(),
    divisor,
    total_weight: weights.sum() + 2 * rod.weight,
    rod_moment: rod.weight * rod.length,
  }
}

fn Lever.inside_margins(self) -> Span {
  Span { low: @row.limits.end_margin, high: @length - @row.limits.end_margin }
}

// Every mark that leaves room for the end margins and for the other loads.
pub fn Lever.whole_rod(self) -> Window {
  margin = @row.limits.end_margin
  last = @row.size() - 1
  Window {
    pivot: @inside_margins(),
    holes: List.filled_by(@row.size(), load => Span {
      low: margin + @row.distance(0, load),
      high: @length - margin - @row.distance(load, last),
    }),
  }
}

// Returns none only if nothing in the window balances. The window has to be inside `whole_rod`.
pub fn Lever.solve(self, window: Window, edit effort: Effort) -> Drilling? {
  start = @spans_in(window)
  pivots = window.pivot.within(@possible_pivots(start))
  for n in 0..pivots.size() {
    effort.spend(@turns.size)
    pivot = pivots.nth_from_middle(n)
    moment = @moment_for(pivot)
    if moment % @divisor != 0 { continue }
    for on_left in 0..=@row.size() {
      spans = @split(start, pivot, on_left) else continue
      if @place(0, spans, moment, edit effort) is some(marks) { return @drilling(pivot, marks) }
    }
  }

  none
}

// Whether the rod could balance if only its pivot had to be on a whole millimeter.
pub fn Lever.could_balance(self, edit effort: Effort) -> Bool {
  window = @whole_rod()
  start = @spans_in(window)
  pivots = window.pivot.within(@possible_pivots(start))
  for pivot in pivots.low..=pivots.high {
    for on_left in 0..=@row.size() {
      effort.spend(4 * @turns.size)
      moments = @moments(0, @split(start, pivot, on_left) else continue)
      if moments.low <= @moment_for(pivot) <= moments.high { return true }
    }
  }

  false
}

fn Lever.spans_in(self, window: Window) -> List<Span> {
  var spans = copy window.holes
  if @counterweight is not none { spans.push(@inside_margins()) }
  spans
}

fn Lever.drilling(self, pivot: Int, marks: [Int]) -> Drilling {
  Drilling {
    pivot,
    holes: marks[..@row.size()],
    counterweight: @counterweight.map(weight => Counterweight { mark: marks[@row.size()], weight }),
  }
}

// The right side of the lever equation.
fn Lever.moment_for(self, pivot: Int) -> Int { @total_weight * pivot - @rod_moment }

fn Lever.possible_pivots(self, spans: [Span]) -> Span {
  moments = @moments(0, spans)
  Span {
    low: (moments.low + @rod_moment).ceil_div(@total_weight),
    high: (moments.high + @rod_moment).floor_div(@total_weight),
  }
}

// The least and the most that the loads from turn `first` on can add to the sum.
fn Lever.moments(self, first: Int, spans: [Span]) -> Span {
  Span {
    low: @turns[first..].sum(turn => turn.weight * spans[turn.load].low),
    high: @turns[first..].sum(turn => turn.weight * spans[turn.load].high),
  }
}

// Narrows the spans so that the first `on_left` loads hang left of the pivot, and the rest right.
fn Lever.split(self, spans: [Span], pivot: Int, on_left: Int) -> List<Span>? {
  (before, after) = (pivot - @row.limits.hole_spacing, pivot + @row.limits.hole_spacing)
  if on_left > 0 and spans[on_left - 1].low > before { return none }
  if on_left < @row.size() and spans[on_left].high < after { return none }

  var narrowed = copy spans
  if on_left > 0 { @keep_left_of(edit narrowed, on_left - 1, before) }
  if on_left < @row.size() { @keep_right_of(edit narrowed, on_left, after) }
  narrowed
}

// Narrows the spans so that a load is at `mark`, and the others leave it room.
fn Lever.fixed(self, spans: [Span], load: Int, mark: Int) -> List<Span> {
  var narrowed = copy spans
  narrowed[load] = Span { low: mark, high: mark }
  if load < @row.size() {
    @keep_left_of(edit narrowed, load, mark)
    @keep_right_of(edit narrowed, load, mark)
  }

  narrowed
}

// Keeps a load at or left of `mark`, and pushes those before it along.
fn Lever.keep_left_of(self, edit spans: [Span], load: Int, mark: Int) {
  for other in 0..=load {
    spans[other].high = min(spans[other].high, mark - @row.distance(other, load))
  }
}

fn Lever.keep_right_of(self, edit spans: [Span], load: Int, mark: Int) {
  for other in load..@row.size() {
    spans[other].low = max(spans[other].low, mark + @row.distance(load, other))
  }
}

// Finds marks for the loads from turn `next` on that add exactly `moment`, and returns all marks.
fn Lever.place(self, next: Int, spans: [Span], moment: Int, edit effort: Effort) -> List<Int>? {
  turn = @turns.get(next) else return spans.map(span => span.low)
  effort.spend(6 * spans.size)
  if not @can_match_remainder(next, spans, moment) { return none }

  later = @moments(next + 1, spans)
  marks = spans[turn.load].within(Span {
    low: (moment - later.high).ceil_div(turn.weight),
    high: (moment - later.low).floor_div(turn.weight),
  })

  effort.spend(marks.size())
  for n in 0..marks.size() {
    mark = marks.nth_from_middle(n)
    rest = moment - turn.weight * mark
    if turn.divisor > 0 and rest % turn.divisor != 0 { continue }
    narrowed = @fixed(spans, turn.load, mark)
    if @place(next + 1, narrowed, rest, edit effort) is some(holes) { return holes }
  }

  none
}

// Loads of nearly equal weight can only add up to near a multiple of that weight. Without this
// test, a row of matching birds would be tried in every arrangement.
fn Lever.can_match_remainder(self, first: Int, spans: [Span], moment: Int) -> Bool {
  common = @turns[@turns.size - 1].weight
  var least = 0, most = 0
  for turn in @turns[first..] {
    excess = (turn.weight + common / 2) % common - common / 2
    span = spans[turn.load]
    least += min(excess * span.low, excess * span.high)
    most += max(excess * span.low, excess * span.high)
  }

  (moment - least).floor_mod(common) <= most - least
}
