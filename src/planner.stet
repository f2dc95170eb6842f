// Chooses where to roll, so that the tilts get settled whatever the balls turn out to show.
import ./land { Road, RoadMap, Roll, Slope }
import ./notebook { Notebook, read_roll }
import ./solver { follow_clues }
import ./walks { Clue, all_clues }

pub type Advice = settled | roll(road: Road, balls_needed: Int) | not_enough_balls

pub type Planner { pub readonly roads: List<Road>, clues: List<Clue> }

pub fn Planner.new(map: RoadMap) -> Planner { Planner { roads: map.roads, clues: all_clues(map) } }

// Finds the roll that leaves the fewest still to make, in the worst case.
pub fn Planner.advise(self, start: Notebook, most_balls: Int) -> Advice {
  claim if result is :roll(road, _) { @roads.has(road) }

  known = follow_clues(start, @clues)
  if known.is_settled() { return :settled }

  // Most clues have been used up by now, and the search needn't read those again.
  rest = Planner { ..self, clues: @clues.filter(clue => not known.implies(clue.equation)) }
  for balls in 1..=most_balls {
    if rest.sure_road(known, balls) is some(road) { return :roll(road, balls) }
  }

  :not_enough_balls
}

// A road for the first of these balls, after which the rest are sure to be enough.
fn Planner.sure_road(self, known: Notebook, balls: Int) -> Road? {
  claim if result is some(road) { @roads.has(road) }

  @roads.first_where(
    road => is_in_doubt(known, road) and Slope.all.all(slope => {
      @are_enough(known.with_finding(read_roll(Roll { road, slope })), balls - 1)
    })
  )
}

// No balls are needed after an outcome that can't happen.
fn Planner.are_enough(self, supposed: Notebook, balls: Int) -> Bool {
  known = follow_clues(supposed, @clues)
  known.is_impossible()
    or known.is_settled()
    or @clues.any(clue => known.refutes(clue.equation))
    or (balls > 0 and @sure_road(known, balls) is not none)
}

// Whether the notebook leaves open which way a ball would roll.
fn is_in_doubt(known: Notebook, road: Road) -> Bool {
  range = known.ranges[road.scenery]
  not range.is_settled() and range.low <= road.looks <= range.high
}
