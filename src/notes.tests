import ./model
import ./samples { valley_map }

fn ends(notes: [Finding], scenery_count: Size) -> List<(Int, Int)>? {
  ranges = try working_ranges(notes, RoadMap { ..valley_map(), scenery_count })
  ranges.map(range => (range.low, range.high))
}

test "gaps chain, and a range narrows every tilt in the chain" {
  expect ends([], 2) == [(-4, 4), (-4, 4)]
  expect ends([:gap(0, 1, 3), :gap(2, 1, -2)], 3) == [(1, 4), (-2, 1), (-4, -1)]
  expect ends([:between(2, -2, 3), :gap(0, 1, 3), :gap(2, 1, -2)], 3) == [(3, 4), (0, 1), (-2, -1)]
}

test "a ring of gaps has to add up" {
  expect ends([:gap(0, 1, 1), :gap(1, 2, 1), :gap(2, 0, -2)], 3) is not none
  expect ends([:gap(0, 1, 1), :gap(1, 2, 1), :gap(2, 0, -1)], 3) is none
}

test "no gap is wider than 8" {
  expect ends([:gap(0, 1, 8)], 2) == [(4, 4), (-4, -4)]
  expect ends([:gap(0, 1, each(9, -9, Int.max_value(), Int.min_value()))], 2) is none
}

type Scenery = Size where it < 4
type Tilt = Int where -4 <= it <= 4
type Jotting = range(Scenery, Tilt, Tilt) | gap(Scenery, Scenery, Tilt)

test "the working ranges are just the tilts that trying every choice finds" (
  jottings: [Jotting; 6],
) {
  var notes = List<Finding>()
  for jotting in jottings {
    notes.push(match jotting {
      :range(scenery, a, b) => :between(scenery, min(a, b), max(a, b))
      :gap(upper, lower, gap) => :gap(upper, lower, gap)
    })

    expected = model.working_tilts(notes, 4)
    if ends(notes, 4) is some(ranges) {
      expect ranges.map(((low, high)) => List.filled_by(high - low + 1, step => low + step))
        == expected
      expect not expected[0].is_empty()
    } else {
      expect expected[0].is_empty()
      _ = notes.pop()
    }
  }
}
