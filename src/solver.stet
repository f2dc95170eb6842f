// Works a case out as a player could, from the map and the rolls alone.
import ./fairness { could_be }
import ./knowledge { Knowledge, read_roll }
import ./land { Land, Road, RoadMap, Roll, max_tilt }
import ./walks { Clue, all_clues }

// Reads the clues until none has anything new. Each finding settles a group of sceneries or joins
// two, so there are no more findings than sceneries.
pub fn follow_clues(start: Knowledge, clues: [Clue]) -> Knowledge {
  claim every tilts: List<Int> {
    if start.allows(tilts) and every clue in clues { clue.equation.holds(tilts) } {
      result.allows(tilts)
    }
  }

  var known = start
  while not known.is_impossible() {
    clue = revealing_clue(known, clues) else break
    finding = known.read_equation(clue.equation) else panic("a revealing clue has a finding")
    known = known.with_finding(finding)
  }

  known
}

// The first clue that adds to what's known.
pub fn revealing_clue(known: Knowledge, clues: [Clue]) -> Clue? {
  claim if result is some(clue) { clues.has(clue) }

  clues.first_where(clue => known.read_equation(clue.equation) is not none)
}

// Whether what's known rules out no land that could be the truth.
pub spec fn is_sound(known: Knowledge, map: RoadMap, rolls: [Roll]) -> Bool {
  every land: Land {
    if could_be(land, map, rolls) { known.allows(land.tilts) }
  }
}

// Whether the tilts would settle every height, whichever they turned out to be.
pub spec fn tilts_settle_heights(map: RoadMap) -> Bool {
  every a: Land {
    every b: Land {
      if a.fits(map) and b.fits(map) and a.tilts == b.tilts { a.heights == b.heights }
    }
  }
}

// What the rolls and the simple walks say about the tilts. A harder walk may say more.
pub fn deduce(map: RoadMap, rolls: [Roll]) -> Knowledge {
  claim is_sound(result, map, rolls)

  var known = Knowledge.blank(map)
  for roll in rolls { known = known.with_finding(read_roll(roll)) }

  follow_clues(known, all_clues(map))
}

// Returns the only land that agrees with the map and the rolls, or none if `deduce` can't tell.
pub fn solve(map: RoadMap, rolls: [Roll]) -> Land? {
  claim if result is some(answer) {
    every land: Land {
      if could_be(land, map, rolls) { land == answer }
    }
  }

  claim if result is not none { tilts_settle_heights(map) }

  known = deduce(map, rolls)
  if not known.is_settled() { return none }
  tilts = known.ranges.map(range => range.low)
  Land { heights: try heights_from(map, tilts), tilts }
}

// Whether these are all the lands that could be the truth, and no others.
pub spec fn are_possible(lands: [Land], map: RoadMap, rolls: [Roll]) -> Bool {
  every land in lands { could_be(land, map, rolls) } and every land: Land {
    if could_be(land, map, rolls) { lands.has(land) }
  }
}

// The lands that no reasoning can rule out, however hard it is.
pub fn possible_lands(map: RoadMap, rolls: [Roll]) -> List<Land> {
  claim are_possible(result, map, rolls)

  deduce(map, rolls)
    .choices()
    .map(tilts => Land {
      heights: heights_from(map, tilts) else panic("every junction is joined to a post"),
      tilts,
    })
    .filter(land => is_possible(land, map, rolls))
}

// Works out `could_be`, which only claims can use.
fn is_possible(land: Land, map: RoadMap, rolls: [Roll]) -> Bool {
  claim result == could_be(land, map, rolls)

  land.heights.size == map.junction_count
    and land.tilts.size == map.scenery_count
    and land.tilts.all(tilt => -max_tilt <= tilt <= max_tilt)
    and map.roads.all(road => looks_right(road, land))
    and map.posts.all(post => land.heights[post.junction] == post.height)
    and rolls.all(roll => looks_right(roll.road, land) and land.roll(roll.road) == roll)
}

fn looks_right(road: Road, land: Land) -> Bool {
  road.looks == road.true_rise(land.heights) + land.tilts[road.scenery]
}

// Carries the posted heights along the roads. Returns none if a junction is cut off from the posts.
fn heights_from(map: RoadMap, tilts: [Int]) -> List<Int>? {
  claim if result is some(heights) {
    every land: Land {
      if land.fits(map) and land.tilts == tilts { land.heights == heights }
    }
  }

  claim if result is not none { tilts_settle_heights(map) }

  found = carry_heights(map, tilts.map(tilt => some(tilt)))
  if found.has(none) { return none }
  found.map(height => height else panic("every junction was reached"))
}

// The heights that are reached from the posts, along the roads whose tilt is given. They mean
// nothing if those roads don't add up.
pub fn carry_heights(map: RoadMap, tilts: [Int?]) -> List<Int?> {
  claim are_right(result, map, tilts) and follow_from_tilts(result, map)

  var found = List.filled_by(map.junction_count, junction => map.posted_height(junction))
  for _ in 0..map.junction_count {
    for road in map.roads {
      tilt = tilts[road.scenery] else continue
      rise = road.looks - tilt
      if found[road.from] is some(height) {
        found[road.to] = height + rise
      } else if found[road.to] is some(height) {
        found[road.from] = height - rise
      }
    }
  }

  found
}

// Whether each number that's given is the true one.
pub spec fn is_true_where_given(given: [Int?], truth: [Int]) -> Bool {
  given.size == truth.size and every at, entry in given {
    if entry is some(number) { number == truth[at] }
  }
}

spec fn are_right(found: [Int?], map: RoadMap, tilts: [Int?]) -> Bool {
  found.size == map.junction_count and every land: Land {
    if land.fits(map) and is_true_where_given(tilts, land.tilts) {
      is_true_where_given(found, land.heights)
    }
  }
}

// Whether any tilts, and not just the true ones, would settle the junctions that have been reached.
spec fn follow_from_tilts(found: [Int?], map: RoadMap) -> Bool {
  found.size == map.junction_count and every a: Land {
    every b: Land {
      if a.fits(map) and b.fits(map) and a.tilts == b.tilts {
        every junction, entry in found {
          entry is none or a.heights[junction] == b.heights[junction]
        }
      }
    }
  }
}
