// Works out the heights that follow from the player's notes. It's given only the map and the notes,
// so it can't tell a wrong note from a right one unless the roads do.
import ./equations { Finding }
import ./land { Land, RoadMap, max_height }
import ./notes { are_true, working_ranges }
import ./solver { is_true_where_given, carry_heights }
import ./walks { Clue, all_clues, legs_of }

// Why nothing can be filled in.
pub type Snag = out_by(Clue, metres: Int) | out_of_range(junction: Size, height: Int) | only_posts

// The height of each junction that's reached from a post, along roads whose working range is one
// value. The notes can't contradict one another.
pub fn reached_heights(map: RoadMap, notes: [Finding]) -> List<Int?> {
  // If the notes are true, so is every height.
  claim every land: Land {
    if land.fits(map) and are_true(notes, land.tilts) {
      if succeeds { is_true_where_given(result, land.heights) }
    }
  }

  claim if succeeds {
    result.size == map.junction_count
      and every reached in result { reached is not some(height) or 0 <= height <= 99 }
  }

  ranges = working_ranges(notes, map) else panic("the notes never contradict one another")
  tilts = ranges.map(range => if range.is_settled() { some(range.low) } else { none })
  heights = carry_heights(map, tilts)

  for clue in all_clues(map) {
    if heights[clue.stops[0]] is not none
        and rise_along(map, clue.stops, tilts) is some(rise)
        and rise != clue.true_rise {
      fail Snag.out_by(clue, (rise - clue.true_rise).abs())
    }
  }

  for junction, reached in heights {
    if reached is some(height) and not (0 <= height <= max_height) {
      fail Snag.out_of_range(junction, height)
    }
  }

  if heights.count(height => height is not none) == map.posts.size { fail Snag.only_posts }
  heights
}

// Returns none unless the tilt of every road on the walk is known.
fn rise_along(map: RoadMap, stops: [Size], tilts: [Int?]) -> Int? {
  legs = legs_of(map, stops) else panic("a clue keeps to the roads")
  var rise = 0
  for leg in legs { rise += leg.looks - leg.direction * try tilts[leg.scenery] }

  rise
}
