// What it means that the player never has to guess. It speaks only of lands, maps and balls, so it
// can't share a mistake with the solver or with either search for a roll.
import ./land { Land, Road, RoadMap, Roll, Slope }

// The rolls that a search has come through, real or supposed. Only the claims read them.
pub type Seen = ProofOnly<List<Roll>>

pub fn and_then(seen: Seen, roll: Roll) -> Seen { proof_only(seen + [roll]) }

// Whether this land could be the truth, for all that the player has seen.
pub spec fn could_be(land: Land, map: RoadMap, rolls: [Roll]) -> Bool {
  land.fits(map) and every roll in rolls { land.shows(roll) }
}

// Whether no two different lands agree with all that the player has seen.
pub spec fn leaves_no_doubt(map: RoadMap, rolls: [Roll]) -> Bool {
  every a: Land {
    every b: Land {
      if could_be(a, map, rolls) and could_be(b, map, rolls) { a == b }
    }
  }
}

// Whether a ball on this road would do the same on every land that could be the truth.
pub spec fn is_foregone(road: Road, map: RoadMap, rolls: [Roll]) -> Bool {
  any slope: Slope { must_show(Roll { road, slope }, map, rolls) }
}

spec fn must_show(roll: Roll, map: RoadMap, rolls: [Roll]) -> Bool {
  every land: Land {
    if could_be(land, map, rolls) { land.shows(roll) }
  }
}

// Whether there's a way to roll this many more balls that leaves no doubt, whatever they show.
pub spec fn is_sure(map: RoadMap, rolls: [Roll], balls: Int) -> Bool {
  decreases (balls, 1)

  leaves_no_doubt(map, rolls) or any road in map.roads { is_sure_from(road, map, rolls, balls) }
}

// The same, if the first of the balls is rolled on this road.
pub spec fn is_sure_from(road: Road, map: RoadMap, rolls: [Roll], balls: Int) -> Bool {
  decreases (balls, 0)

  balls > 0 and every slope: Slope { is_sure(map, rolls + [Roll { road, slope }], balls - 1) }
}

// A spare ball does no harm.
pub proof fn more_balls_are_sure(map: RoadMap, rolls: [Roll], balls: Int, more: Int) {
  require is_sure(map, rolls, balls), balls <= more
  claim is_sure(map, rolls, more)
  decreases balls

  prove every road in map.roads {
    if is_sure_from(road, map, rolls, balls) { is_sure_from(road, map, rolls, more) }
  } by {
    prove every slope: Slope { is_sure(map, rolls + [Roll { road, slope }], more - 1) } by {
      more_balls_are_sure(map, rolls + [Roll { road, slope }], balls - 1, more - 1)
    }
  }
}

// Nor does it do harm to have seen rolls that rule out as much, or more.
proof fn knowing_more_is_sure(map: RoadMap, rolls: [Roll], better: [Roll], balls: Int) {
  require is_sure(map, rolls, balls)
  require every land: Land {
    if could_be(land, map, better) { could_be(land, map, rolls) }
  }

  claim is_sure(map, better, balls)
  decreases balls

  prove every road in map.roads {
    if is_sure_from(road, map, rolls, balls) { is_sure_from(road, map, better, balls) }
  } by {
    prove every slope: Slope { is_sure(map, better + [Roll { road, slope }], balls - 1) } by {
      roll = Roll { road, slope }
      knowing_more_is_sure(map, rolls + [roll], better + [roll], balls - 1)
    }
  }
}

// A plan that begins with a foregone roll could do without it.
pub proof fn foregone_roll_is_spare(road: Road, map: RoadMap, rolls: [Roll], balls: Int) {
  require is_sure_from(road, map, rolls, balls)
  claim if is_foregone(road, map, rolls) { is_sure(map, rolls, balls - 1) }

  prove every slope: Slope {
    if must_show(Roll { road, slope }, map, rolls) { is_sure(map, rolls, balls - 1) }
  } by {
    knowing_more_is_sure(map, rolls + [Roll { road, slope }], rolls, balls - 1)
  }
}

// This checks the definition itself. If two lands fit all that's been seen, and a ball would roll
// alike on both wherever it was put, then no number of balls counts as sure.
pub proof fn twins_are_never_sure(a: Land, b: Land, map: RoadMap, rolls: [Roll], balls: Int) {
  require a != b, could_be(a, map, rolls), could_be(b, map, rolls)
  require every road in map.roads {
    every slope: Slope {
      a.shows(Roll { road, slope }) == b.shows(Roll { road, slope })
    }
  }

  claim not is_sure(map, rolls, balls)
  decreases balls

  prove every road in map.roads {
    if balls > 0 { not is_sure_from(road, map, rolls, balls) }
  } by {
    rise = a.heights[road.to] - a.heights[road.from]
    slope: Slope = if rise < 0 { :falls } else if rise == 0 { :level } else { :climbs }
    twins_are_never_sure(a, b, map, rolls + [Roll { road, slope }], balls - 1)
  }
}
