// Decides whether a case can be offered, by planning rolls after which simple steps settle the
// tilts, whatever the balls show. The player never sees these plans.
//
// Cases are picked by them, so a cleverer planner would change what the case numbers mean. That's
// why the hints have a search of their own, in hint_adviser.stet.
import ./fairness { Seen, and_then, is_sure, is_sure_from, more_balls_are_sure }
import ./knowledge { Knowledge, read_roll }
import ./land { Road, RoadMap, Roll, Slope }
import ./solver { follow_clues, is_sound, tilts_settle_heights }
import ./walks { Clue, all_clues }

// How a plan begins, and how many balls it takes at worst.
pub type Plan = settled | roll(road: Road, balls_needed: Int) | not_enough_balls

pub type CasePlanner { pub readonly map: ProofOnly<RoadMap>, roads: List<Road>, clues: List<Clue> }
  claim @roads == @map.roads
  claim every clue in @clues { clue.is_true_of(@map) }

pub fn CasePlanner.new(map: RoadMap) -> CasePlanner {
  claim result.map == map

  CasePlanner { map: proof_only(map), roads: map.roads, clues: all_clues(map) }
}

// Finds the roll that leaves the fewest still to make, in the worst case.
pub fn CasePlanner.plan(self, start: Knowledge, seen: Seen, most_balls: Int) -> Plan {
  claim if result is :roll(road, needed) { @map.roads.has(road) and 1 <= needed <= most_balls }
  claim if is_sound(start, @map, seen) and tilts_settle_heights(@map) {
    match result {
      :settled => is_sure(@map, seen, 0)
      :roll(road, needed) =>
        is_sure_from(road, @map, seen, needed) and is_sure(@map, seen, most_balls)
      :not_enough_balls => true
    }
  }

  known = follow_clues(start, @clues)
  if known.is_settled() { return :settled }

  // Most clues have been used up by now, and the search needn't read those again.
  rest = CasePlanner { ..self, clues: @clues.filter(clue => not known.implies(clue.equation)) }
  for balls in 1..=most_balls {
    if rest.sure_road(known, seen, balls) is some(road) {
      prove if is_sure(@map, seen, balls) { is_sure(@map, seen, most_balls) } by {
        more_balls_are_sure(@map, seen, balls, most_balls)
      }

      return :roll(road, balls)
    }
  }

  :not_enough_balls
}

// A road for the first of these balls, after which the rest are sure to be enough.
fn CasePlanner.sure_road(self, known: Knowledge, seen: Seen, balls: Int) -> Road? {
  require balls > 0
  claim if result is some(road) { @roads.has(road) }
  claim if result is some(road) and is_sound(known, @map, seen) and tilts_settle_heights(@map) {
    is_sure_from(road, @map, seen, balls)
  }

  @roads.first_where(
    road => is_in_doubt(known, road) and Slope.all.all(slope => {
      roll = Roll { road, slope }
      @are_enough(known.with_finding(read_roll(roll)), and_then(seen, roll), balls - 1)
    })
  )
}

// No balls are needed after an outcome that can't happen.
fn CasePlanner.are_enough(self, supposed: Knowledge, seen: Seen, balls: Int) -> Bool {
  claim if result and is_sound(supposed, @map, seen) and tilts_settle_heights(@map) {
    is_sure(@map, seen, balls)
  }

  known = follow_clues(supposed, @clues)
  known.is_impossible()
    or known.is_settled()
    or @clues.any(clue => known.refutes(clue.equation))
    or (balls > 0 and @sure_road(known, seen, balls) is not none)
}

// Whether what's known leaves open which way a ball would roll.
fn is_in_doubt(known: Knowledge, road: Road) -> Bool {
  range = known.ranges[road.scenery]
  not range.is_settled() and range.low <= road.looks <= range.high
}
