// Chooses the roll that a hint advises. It works from the lands that are still possible, so no
// player can be sure with fewer balls. Case numbers don't depend on it, as they do on
// case_planner.stet.
import ./fairness { Seen, and_then, foregone_roll_is_spare, is_foregone, is_sure, is_sure_from }
import ./land { Land, Road, RoadMap, Roll, Slope }
import ./solver { are_possible }

// The first roll of a shortest sure plan, and how many balls that takes. Returns none if it takes
// none, or more than `most_balls`.
pub fn best_roll(lands: [Land], map: RoadMap, seen: Seen, most_balls: Int) -> (Road, Int)? {
  proved require are_possible(lands, map, seen)
  claim if result is some((road, needed)) {
    map.roads.has(road) and needed <= most_balls and is_sure_from(road, map, seen, needed)
  }

  claim if result is some((road, needed)) {
    not is_foregone(road, map, seen) and every fewer in 0..needed { not is_sure(map, seen, fewer) }
  }

  if are_enough(lands, map, seen, 0) { return none }
  for balls in 1..=most_balls {
    invariant every fewer in 0..balls { not is_sure(map, seen, fewer) }

    if map.roads.first_where(road => are_enough_from(road, lands, map, seen, balls)) is some(road) {
      proof foregone_roll_is_spare(road, map, seen, balls)
      return (road, balls)
    }
  }

  none
}

fn are_enough(lands: [Land], map: RoadMap, seen: Seen, balls: Int) -> Bool {
  proved require are_possible(lands, map, seen)
  claim result == is_sure(map, seen, balls)

  lands.all(land => land == lands[0])
    or map.roads.any(road => are_enough_from(road, lands, map, seen, balls))
}

fn are_enough_from(road: Road, lands: [Land], map: RoadMap, seen: Seen, balls: Int) -> Bool {
  proved require are_possible(lands, map, seen), map.roads.has(road)
  claim result == is_sure_from(road, map, seen, balls)

  balls > 0 and Slope.all.all(slope => {
    roll = Roll { road, slope }
    are_enough(lands.filter(land => land.roll(road) == roll), map, and_then(seen, roll), balls - 1)
  })
}
