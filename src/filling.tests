import ./cases { Case, Level }
import ./model
import ./notes { exact_notes }
import ./samples { valley, valley_map }

test "the true tilts give every height, against the arrows too" {
  expect reached_heights(valley_map(posted: [each(0..6)]), exact_notes(valley().tilts))
    == [20, 19, 20, 22, 21, 19]
}

test "a road is followed only if its working range is one value" {
  expect reached_heights(valley_map(), [:between(0, 3, 3), :between(1, -1, 0)])
    == [20, 19, 20, none, 21, none]
  expect reached_heights(valley_map(), [:between(0, 2, 3), :gap(0, 1, 4)]) fails :only_posts
}

test "a height may be 0 or 99, and no lower or higher" {
  (posted, outside) = each((0, some(-1)), (1, none), (97, none), (98, some(100)))
  var map = valley_map()
  map.posts[0].height = posted
  notes = exact_notes(valley().tilts)
  if outside is some(expected) {
    expect reached_heights(map, notes) fails :out_of_range(_, height) and height == expected
  } else {
    expect reached_heights(map, notes)[1] == posted - 1
  }
}

test "a loop that's out is named before a height that's out of range" {
  var map = valley_map()
  map.posts[0].height = 99
  expect reached_heights(map, exact_notes([0, 0])) fails :out_by(_, 8)
}

// Each scenery is left open, or noted truly, or noted one off.
fn notes_numbered(code: Int, truth: [Int]) -> List<Int?> {
  List.filled_by(truth.size, at => match code / 3.pow(at) % 3 {
    0 => none
    1 => some(truth[at])
    else => some(if truth[at] > 0 { truth[at] - 1 } else { truth[at] + 1 })
  })
}

test "the heights, or the reason for none, are the model's" {
  case = Case(each(Level.all), each(1..=8))

  // The land is raised until its top is 99, so that a wrong note can put a height out of range.
  var map = case.map
  top = case.land.heights.max() else panic("a land has heights")
  for edit post in map.posts { post.height += 99 - top }

  for code in 0..3.pow(map.scenery_count) {
    tilts = notes_numbered(code, case.land.tilts)
    var notes = List<Finding>()
    for at, noted in tilts {
      if noted is some(tilt) { notes.push(:between(at, tilt, tilt)) }
    }

    expected = model.filled_heights(map, tilts)
    heights = reached_heights(map, notes) catch snag {
      match snag {
        :out_by(clue, metres) =>
          expect expected is none and metres > 0 and model.out_by(map, clue.stops, tilts) == metres
        :out_of_range(at, height) =>
          expect expected is some(all) and all[at] == height and not (0 <= height <= 99)
        :only_posts =>
          expect expected == List.filled_by(map.junction_count, at => map.posted_height(at))
      }

      continue
    }

    expect heights == expected and heights.count(height => height is not none) > map.posts.size
    expect heights.all(reached => reached is not some(height) or 0 <= height <= 99)
  }
}
