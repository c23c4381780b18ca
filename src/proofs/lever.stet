// Why the search of a lever skips no solution.
part of lever

// The first `on_left` loads hang left of the pivot, and the rest right.
spec fn Lever.is_split_at(self, on_left: Int, pivot: Int, marks: [Int]) -> Bool {
  0 <= on_left <= @row.weights.size <= marks.size
    and (on_left == 0 or marks[on_left - 1] <= pivot - @row.limits.hole_spacing)
    and (on_left == @row.weights.size or marks[on_left] >= pivot + @row.limits.hole_spacing)
}

spec fn Lever.loads_left_of(self, pivot: Int, marks: [Int]) -> Int {
  marks.find_where(mark => mark >= pivot).map(at => min(at, @row.weights.size))
    else @row.weights.size
}

// The `n` for which `nth_from_middle` gives this mark.
pub spec fn Span.rank_of(self, mark: Int) -> Int {
  claim if @low <= mark <= @high { 0 <= result <= @high - @low }

  middle = @low + (@high - @low) / 2
  if mark > middle { 2 * (mark - middle) - 1 } else { 2 * (middle - mark) }
}

proof fn divides_a_multiple(divisor: Int, factor: Int, multiple: Int) {
  require divisor > 0, factor > 0, factor % divisor == 0, multiple % factor == 0
  claim multiple % divisor == 0
}

proof fn divides_moment(divisor: Int, turns: [Turn], marks: [Int]) {
  require divisor > 0, every turn in turns { turn.weight % divisor == 0 }
  claim moment_of(turns, marks) % divisor == 0
}

// The moment, if each weight were just its distance from the nearest multiple of `common`.
spec fn excess_of(turns: [Turn], marks: [Int], common: Int) -> Int {
  if common <= 0 { return 0 }
  turns.sum(
    turn => ((turn.weight + common / 2) % common - common / 2) * (marks.get(turn.load) else 0)
  )
}

proof fn remainders_match(turns: [Turn], marks: [Int], common: Int) {
  require common > 0, every turn in turns { turn.weight > 0 }
  claim (moment_of(turns, marks) - excess_of(turns, marks, common)) % common == 0
}

proof fn remainder_is_least(a: Int, b: Int, divisor: Int) {
  require divisor > 0, b >= 0, (a - b) % divisor == 0
  claim (a % divisor + divisor) % divisor <= b
}

proof fn order_is_ignored(turns: [Turn], weights: [Int], marks: [Int]) {
  require marks.size == weights.size
  require is_permutation(turns.map(turn => turn.load), range_list(0, weights.size))
  require every turn in turns { weights.get(turn.load) == turn.weight }
  claim moment_of(turns, marks)
    == range_list(0, marks.size).sum(load => weights[load] * marks[load])

  permutation_sum(
    turns.map(turn => turn.load),
    range_list(0, weights.size),
    load => (weights.get(load) else 0) * (marks.get(load) else 0),
  )
}

proof fn moment_about_pivot(weights: [Int], doubled: [Int], marks: [Int], pivot: Int, count: Int) {
  require 0 <= count <= marks.size,
    weights.size == marks.size,
    doubled == weights.map(weight => 2 * weight)
  claim range_list(0, count).sum(load => 2 * weights[load] * (marks[load] - pivot))
    == range_list(0, count).sum(load => doubled[load] * marks[load])
      - doubled[..count].sum() * pivot
}
