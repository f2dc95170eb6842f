// What's known of the tilts, in the form that a person would keep it: a range for each scenery, and
// which sceneries have a known gap between them.
import ./equations { Equation, Finding, weighted_sum }
import ./land { Land, RoadMap, Roll, max_tilt }

// Sceneries have the same `group` if the gaps between them are known. Each is then equally far
// above its `low`.
pub data Range { low: Int, high: Int, group: Size }

pub data Knowledge { ranges: List<Range> }

pub spec fn Knowledge.allows(self, tilts: [Int]) -> Bool {
  tilts.size == @ranges.size
    and every s, range in @ranges { range.low <= tilts[s] <= range.high }
    and every s, a in @ranges {
      every t, b in @ranges {
        if a.group == b.group {
          tilts[s] - a.low == tilts[t] - b.low and a.high - a.low == b.high - b.low
        }
      }
    }
}

// Whether no range is empty, and those of a group are equally wide.
pub spec fn Knowledge.is_tidy(self) -> Bool {
  every a in @ranges {
    a.low <= a.high and every b in @ranges {
      if a.group == b.group { a.high - a.low == b.high - b.low }
    }
  }
}

pub fn Knowledge.blank(map: RoadMap) -> Knowledge {
  claim every land: Land {
    if land.fits(map) { result.allows(land.tilts) }
  }

  Knowledge {
    ranges: List.filled_by(map.scenery_count, group => Range {
      low: -max_tilt,
      high: max_tilt,
      group,
    }),
  }
}

pub fn Range.is_settled(self) -> Bool { @low == @high }

pub fn Knowledge.is_settled(self) -> Bool { @ranges.all(range => range.is_settled()) }

// This only happens after supposing a roll that can't happen.
pub fn Knowledge.is_impossible(self) -> Bool { @ranges.any(range => range.low > range.high) }

// Every choice of tilts that keeps to the ranges and the gaps.
pub fn Knowledge.choices(self) -> List<List<Int>> {
  claim every tilts: List<Int> {
    if @allows(tilts) { result.has(tilts) }
  }

  @choices_for_first(@ranges.size)
}

fn Knowledge.choices_for_first(self, count: Size) -> List<List<Int>> {
  require count <= @ranges.size
  claim every tilts: List<Int> {
    if @allows(tilts) { result.has(tilts[..count]) }
  }

  if count == 0 { return [[]] }
  @choices_for_first(count - 1).flat_map(chosen => @extensions(chosen))
}

// Each way to add the next scenery's tilt to those that have been chosen.
fn Knowledge.extensions(self, chosen: [Int]) -> List<List<Int>> {
  claim every tilts: List<Int> {
    if @allows(tilts) and tilts[..chosen.size] == chosen { result.has(tilts[..chosen.size + 1]) }
  }

  range = @ranges[chosen.size]
  first = @first_in_group(chosen.size)
  if first < chosen.size {
    return [chosen + [range.low + chosen[first] - @ranges[first].low]]
  }

  longer = List.filled_by(range.high - range.low + 1, step => chosen + [range.low + step])
  prove every tilts: List<Int> {
    if @allows(tilts) and tilts[..chosen.size] == chosen {
      longer[tilts[chosen.size] - range.low] == tilts[..chosen.size + 1]
    }
  }

  longer
}

pub fn Knowledge.with_finding(self, finding: Finding) -> Knowledge {
  // A true finding never rules out the truth.
  claim every tilts: List<Int> {
    if @allows(tilts) and finding.holds(tilts) { result.allows(tilts) }
  }

  // A finding that could be true rules out all that it should, and leaves something.
  claim if @is_tidy() and not @rules_out(finding) {
    result.is_tidy() and every tilts: List<Int> {
      if result.allows(tilts) { @allows(tilts) and finding.holds(tilts) }
    }
  }

  match finding {
    :between(scenery, low, high) => @narrowed(scenery, low, high)
    :gap(upper, lower, gap) => @with_gap(upper, lower, gap)
  }
}

// Whether the finding is false for all the tilts that are still allowed.
pub fn Knowledge.rules_out(self, finding: Finding) -> Bool {
  claim every tilts: List<Int> {
    if result and @allows(tilts) { not finding.holds(tilts) }
  }

  match finding {
    :between(scenery, low, high) =>
      max(low, @ranges[scenery].low) > min(high, @ranges[scenery].high)
    :gap(upper, lower, gap) => {
      (above, below) = (@ranges[upper], @ranges[lower])
      if above.group == below.group { return gap != above.low - below.low }
      not (above.low - below.high <= gap <= above.high - below.low)
    }
  }
}

// Narrows each range to the least and the most that its tilt is in these choices.
pub fn Knowledge.narrowed_to(self, choices: [List<Int>]) -> Knowledge {
  claim every tilts in choices {
    if @allows(tilts) { result.allows(tilts) }
  }

  var known = self
  for scenery in 0..@ranges.size {
    values = choices.map(tilts => tilts[scenery])
    (some(low), some(high)) =
      (values.min(), values.max()) else panic("the truth is always a choice")
    known = known.with_finding(:between(scenery, low, high))
  }

  known
}

// Narrows a scenery's range, and moves the ends of the others in its group by as much.
fn Knowledge.narrowed(self, scenery: Size, low: Int, high: Int) -> Knowledge {
  known = @ranges[scenery]
  (raise, lower) = (max(low - known.low, 0), max(known.high - high, 0))
  Knowledge {
    ranges: @ranges.map(range => if range.group != known.group {
      range
    } else {
      Range { ..range, low: range.low + raise, high: range.high - lower }
    }),
  }
}

fn Knowledge.with_gap(self, upper: Size, lower: Size, gap: Int) -> Knowledge {
  claim every tilts: List<Int> {
    if @allows(tilts) and tilts[upper] == tilts[lower] + gap { result.allows(tilts) }
  }

  (above, below) = (@ranges[upper], @ranges[lower])
  if above.group == below.group { return self }

  (low, high) = (max(above.low, below.low + gap), min(above.high, below.high + gap))
  aligned = @narrowed(upper, low, high).narrowed(lower, low - gap, high - gap)
  Knowledge {
    ranges: aligned.ranges.map(range => {
      if range.group == below.group { Range { ..range, group: above.group } } else { range }
    }),
  }
}

// What a ball says about its road's scenery. If the road falls, the tilt is more than it looks.
pub fn read_roll(roll: Roll) -> Finding {
  claim every land: Land {
    if land.shows(roll) and every tilt in land.tilts { -max_tilt <= tilt <= max_tilt } {
      result.holds(land.tilts)
    }
  }

  road = roll.road
  match roll.slope {
    :falls => :between(road.scenery, road.looks + 1, max_tilt)
    :level => :between(road.scenery, road.looks, road.looks)
    :climbs => :between(road.scenery, -max_tilt, road.looks - 1)
  }
}

// Returns what's new in an equation, if with the help of what's known it comes down to one tilt,
// or to the gap between two.
pub fn Knowledge.read_equation(self, equation: Equation) -> Finding? {
  claim if result is some(finding) {
    every tilts: List<Int> {
      if @allows(tilts) and equation.holds(tilts) { finding.holds(tilts) }
    }
  }

  @substituted(equation).solved()
}

pub fn Knowledge.implies(self, equation: Equation) -> Bool {
  simpler = @substituted(equation)
  simpler.weights.all(weight => weight == 0) and simpler.total == 0
}

pub fn Knowledge.refutes(self, equation: Equation) -> Bool {
  claim every tilts: List<Int> {
    if result and @allows(tilts) { not equation.holds(tilts) }
  }

  simpler = @substituted(equation)
  simpler.weights.all(weight => weight == 0) and simpler.total != 0
}

// Puts in the settled tilts, and writes each of the others in terms of the first in its group.
pub fn Knowledge.substituted(self, equation: Equation) -> Equation {
  claim every tilts: List<Int> {
    if @allows(tilts) and equation.holds(tilts) { result.holds(tilts) }
  }

  var simpler = Equation.empty(@ranges.size)
  simpler.total += equation.total
  for scenery, weight in equation.weights {
    invariant every tilts: List<Int> {
      if @allows(tilts) and equation.holds(tilts) {
        simpler.excess(tilts) == weighted_sum(equation.weights, tilts, scenery) - equation.total
      }
    }

    range = @ranges[scenery]
    if range.is_settled() {
      simpler.total -= weight * range.low
    } else {
      first = @first_in_group(scenery)
      simpler.add(first, weight, weight * (@ranges[first].low - range.low))
    }
  }

  simpler
}

pub fn Knowledge.first_in_group(self, scenery: Size) -> Size {
  claim result < @ranges.size and @ranges[result].group == @ranges[scenery].group

  group = @ranges[scenery].group
  @ranges.find_where(range => range.group == group) else panic("a scenery is in its own group")
}
