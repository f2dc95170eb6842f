// Linear equations about the tilts.

// Says that the sum of each scenery's tilt times its weight is `total`.
pub data Equation { weights: List<Int>, total: Int }

pub spec fn Equation.holds(self, tilts: [Int]) -> Bool {
  @weights.size == tilts.size and weighted_sum(@weights, tilts, tilts.size) == @total
}

// The sum of the first `count` tilts, each times its weight.
pub spec fn weighted_sum(weights: [Int], tilts: [Int], count: Int) -> Int {
  if count <= 0 or count > weights.size or count > tilts.size { return 0 }
  weighted_sum(weights, tilts, count - 1) + weights[count - 1] * tilts[count - 1]
}

// How far the tilts are from satisfying the equation.
pub spec fn Equation.excess(self, tilts: [Int]) -> Int {
  weighted_sum(@weights, tilts, @weights.size) - @total
}

pub fn Equation.is_met_by(self, tilts: [Int]) -> Bool {
  claim if tilts.size == @weights.size { result == @holds(tilts) }

  var sum = 0
  for scenery, weight in @weights { sum += weight * tilts[scenery] }

  sum == @total
}

// The sceneries whose tilts don't cancel out.
pub fn Equation.sceneries(self) -> List<Size> {
  List.filled_by(@weights.size, scenery => Size(scenery)).filter(at => @weights[at] != 0)
}

// The equation 0 = 0.
pub fn Equation.empty(scenery_count: Size) -> Equation {
  claim result.weights.size == scenery_count
  claim every tilts: List<Int> { result.excess(tilts) == 0 }

  Equation { weights: List.filled(scenery_count, 0), total: 0 }
}

// Adds `weight` times a scenery's tilt to the left side, and `amount` to the right.
pub fn Equation.add(edit self, scenery: Size, weight: Int, amount: Int) {
  claim @weights.size == (old @weights).size
  claim every tilts: List<Int> {
    if tilts.size == @weights.size {
      @excess(tilts) == (old self).excess(tilts) + weight * tilts[scenery] - amount
    }
  }

  @weights[scenery] += weight
  @total += amount
}

// A fact about the tilts that's simple enough to write down and use.
pub type Finding =
  | between(scenery: Size, low: Int, high: Int)
  | gap(upper: Size, lower: Size, metres: Int)  // The first tilt is the second plus these metres.

pub spec fn Finding.holds(self, tilts: [Int]) -> Bool {
  match self {
    :between(scenery, low, high) => scenery < tilts.size and low <= tilts[scenery] <= high
    :gap(upper, lower, gap) =>
      upper < tilts.size and lower < tilts.size and tilts[upper] == tilts[lower] + gap
  }
}

pub fn Finding.is_met_by(self, tilts: [Int]) -> Bool {
  claim result == @holds(tilts)

  match self {
    :between(scenery, low, high) => low <= tilts[scenery] <= high
    :gap(upper, lower, gap) => tilts[upper] == tilts[lower] + gap
  }
}

// Solves an equation that's about one tilt, or about the gap between two.
pub fn Equation.solved(self) -> Finding? {
  claim if result is some(finding) {
    every tilts: List<Int> {
      if @holds(tilts) { finding.holds(tilts) }
    }
  }

  first = try @weights.find_where(weight => weight != 0)
  last = try @weights.find_last_where(weight => weight != 0)
  if first < last and @weights[first + 1..last].any(weight => weight != 0) { return none }
  prove every tilts: List<Int> {
    if @holds(tilts) {
      @total
        == @weights[first] * tilts[first]
          + if first < last { @weights[last] * tilts[last] } else { 0 }
    }
  } by {
    only_two_weights(@weights, tilts, first, last, tilts.size)
  }

  // This division is exact if any tilts at all satisfy the equation.
  share = @total / @weights[first]
  if first == last { return :between(first, share, share) }
  if @weights[last] == -@weights[first] { :gap(first, last, share) } else { none }
}

proof fn only_two_weights(weights: [Int], tilts: [Int], first: Int, last: Int, count: Int) {
  require weights.size == tilts.size, 0 <= first <= last < tilts.size, count <= tilts.size
  require every i, weight in weights { i == first or i == last or weight == 0 }
  claim weighted_sum(weights, tilts, count)
    == (if first < count { weights[first] * tilts[first] } else { 0 })
      + if first < last < count { weights[last] * tilts[last] } else { 0 }
}
