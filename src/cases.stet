// The cases that are offered to the player. Each is known by its level and its number.
import random
import ./case_planner { CasePlanner }
import ./fairness { is_sure }
import ./land { Land, RoadMap, Roll, max_height }
import ./solver { deduce, solve, tilts_settle_heights }
import ./terrain { Shape }

pub table Level | columns: Size | rows: Size | roads: Size | sceneries: Size | posts: Size
    | balls: Size | fewest_deceptive: Size {
  stroll | 3 | 2 | 7  | 2 | 1 | 2 | 1
  ramble | 3 | 3 | 11 | 3 | 1 | 2 | 2
  hike   | 4 | 3 | 14 | 4 | 2 | 2 | 3
  trek   | 4 | 4 | 18 | 5 | 2 | 3 | 4
}

pub type Number = Int where it >= 1

pub type Case {
  pub readonly level: Level,
  pub readonly number: Number,
  pub readonly land: Land,
  pub readonly map: RoadMap,
}
  claim @land.fits(@map)
  // Every true height is one that the player can enter.
  claim every height in @land.heights { 0 <= height <= 99 }
  // The player never has to guess: the balls can be rolled so as to leave only one possible land,
  // whatever they show.
  claim is_sure(@map, [], @level.balls)
  // The planner only reasons about tilts, so its proof of `is_sure` rests on this.
  claim tilts_settle_heights(@map)

// Makes up countrysides until one is worth playing and fair.
pub fn Case.new(level: Level, number: Number) -> Case {
  claim result.level == level and result.number == number

  // From stroll to trek, there are at least 1 to 4 deceptive roads.
  claim result.map.roads.count(road => road.is_deceptive(result.land.heights)) >= Int(level) + 1

  shape = Shape {
    columns: level.columns,
    rows: level.rows,
    roads: level.roads,
    sceneries: level.sceneries,
    posts: level.posts,
  }

  var rng = random.stream(number, Int(level))
  loop {
    (land, map) = terrain.make_up(shape, edit rng)
    if is_worth_playing(level, land, map) and offer(level, number, land, map) is some(case) {
      return case
    }
  }
}

// There are roads to catch out, the loops do most of the work, and a plan of simple steps needs
// every ball. `harder_step` counts on there being at most two open groups.
fn is_worth_playing(level: Level, land: Land, map: RoadMap) -> Bool {
  if map.roads.count(road => road.is_deceptive(land.heights)) < level.fewest_deceptive {
    return false
  }

  known = deduce(map, [])
  open_groups =
    Set.of(known.ranges.filter(range => not range.is_settled()).map(range => range.group))
  open_groups.size <= level.balls - 1
    and CasePlanner(map).plan(known, proof_only([]), level.balls) is :roll(_, needed)
    and needed == level.balls
}

// Returns none unless the heights can be entered, there's a sure plan for the level's balls, and
// playing it settles the case.
pub fn offer(level: Level, number: Number, land: Land, map: RoadMap) -> Case? {
  proved require land.fits(map)

  if not land.heights.all(height => 0 <= height <= max_height) { return none }

  // A plan only settles the tilts, and a junction that's cut off from the posts would stay in
  // doubt. So the plan is played out on the true land, and `solve` then has to reach every height.
  planner = CasePlanner(map)
  var rolls = List<Roll>()
  while rolls.size < level.balls {
    invariant if not rolls.is_empty() and tilts_settle_heights(map) {
      is_sure(map, [], level.balls)
    }

    match planner.plan(deduce(map, rolls), proof_only(rolls), level.balls - rolls.size) {
      :settled => break
      :not_enough_balls => return none
      :roll(road, _) => rolls.push(land.roll(road))
    }
  }

  if solve(map, rolls) is none { return none }
  Case { level, number, land, map }
}
