// Walks along the roads, and what a walk gives away about the tilts.
import ./equations { Equation }
import ./land { Land, RoadMap }

// One road of a walk. It truly rises by `looks - direction * tilt`, where `direction` is 1 along
// the road's arrow and -1 against it.
pub data Leg { from: Size, to: Size, scenery: Size, looks: Int, direction: Int }

// A walk whose true rise is known: a loop, or a walk from one posted height to another.
pub data Clue { stops: List<Size>, true_rise: Int, equation: Equation }

pub fn Clue.is_loop(self) -> Bool { @stops.first() == @stops.last() }

pub spec fn Leg.true_rise(self, land: Land) -> Int {
  if @scenery < land.tilts.size { @looks - @direction * land.tilts[@scenery] } else { 0 }
}

pub spec fn Leg.is_on(self, land: Land) -> Bool {
  @from < land.heights.size
    and @to < land.heights.size
    and @scenery < land.tilts.size
    and @true_rise(land) == land.heights[@to] - land.heights[@from]
}

pub fn leg_between(map: RoadMap, from: Size, to: Size) -> Leg? {
  claim if result is some(leg) {
    leg.from == from and leg.to == to and every land: Land {
      if land.fits(map) { leg.is_on(land) }
    }
  }

  road = try map.road_between(from, to)
  if road.from == from {
    Leg { from, to, scenery: road.scenery, looks: road.looks, direction: 1 }
  } else {
    Leg { from, to, scenery: road.scenery, looks: -road.looks, direction: -1 }
  }
}

// Returns none if two stops in a row have no road between them.
pub fn legs_of(map: RoadMap, stops: [Size]) -> List<Leg>? {
  require stops.size > 0

  // The true rises of a walk add up to the difference in height of its ends. So around any loop,
  // they add up to zero.
  claim if result is some(legs) {
    every land: Land {
      if land.fits(map) and stops[0] < land.heights.size {
        every leg in legs { leg.is_on(land) }
          and stops[stops.size - 1] < land.heights.size
          and legs.sum(leg => leg.true_rise(land))
            == land.heights[stops[stops.size - 1]] - land.heights[stops[0]]
      }
    }
  }

  var legs = List<Leg>()
  for at in 1..stops.size { legs.push(try leg_between(map, stops[at - 1], stops[at])) }

  legs
}

// The equation that the tilts satisfy if these legs truly rise by `true_rise` in all.
pub fn equation_of(legs: [Leg], true_rise: Int, scenery_count: Size) -> Equation {
  claim result.weights.size == scenery_count
  claim every land: Land {
    if land.tilts.size == scenery_count {
      result.excess(land.tilts) == true_rise - legs.sum(leg => leg.true_rise(land))
    }
  }

  var equation = Equation.empty(scenery_count)
  equation.total -= true_rise
  for leg in legs { equation.add(leg.scenery, leg.direction, leg.looks) }

  equation
}

// Returns none unless the stops are a walk whose true rise the map gives away.
pub fn clue_from(map: RoadMap, stops: [Size]) -> Clue? {
  require stops.size > 0, stops[0] < map.junction_count
  claim if result is some(clue) { clue.is_true_of(map) }

  (start, end) = (stops[0], stops[stops.size - 1])
  true_rise = if start == end {
    0
  } else {
    (try map.posted_height(end)) - (try map.posted_height(start))
  }

  legs = try legs_of(map, stops)
  Clue { stops, true_rise, equation: equation_of(legs, true_rise, map.scenery_count) }
}

pub spec fn Clue.is_true_of(self, map: RoadMap) -> Bool {
  every land: Land {
    if land.fits(map) { @equation.holds(land.tilts) }
  }
}

// Every loop, and every walk from post to post, that doesn't cross itself. The shortest come first.
pub fn all_clues(map: RoadMap) -> List<Clue> {
  claim every clue in result { clue.is_true_of(map) }

  var walks = List<List<Size>>()
  for start in 0..map.junction_count { extend_walk(map, [start], edit walks) }
  walks.sort_by(stops => stops.size)
  walks.filter_map(stops => clue_from(map, stops))
}

// Collects the loops and post-to-post walks that begin with these stops. Each is found only once:
// from its lowest end or junction, and a loop in the direction of the lower neighbor.
fn extend_walk(map: RoadMap, stops: [Size], edit walks: List<List<Size>>) {
  (start, here) = (stops[0], stops[stops.size - 1])
  is_from_post = map.posted_height(start) is not none
  if is_from_post and start < here and map.posted_height(here) is not none { walks.push(stops) }

  for next in map.neighbors(here) {
    if not stops.has(next) {
      if next > start or is_from_post { extend_walk(map, stops + [next], edit walks) }
    } else if next == start and stops[1] < here and stops.min() == start {
      walks.push(stops + [start])
    }
  }
}
