// The model here is written from the spec's words, and calls nothing of the solver's. It tries
// every choice of tilts, and every way to use the balls.
import ./equations { Finding }
import ./land { Land, Road, RoadMap, Roll }

// The heights that these tilts would give, or none if a loop or a post then disagrees.
fn model_heights(map: RoadMap, tilts: [Int]) -> List<Int>? {
  var heights: List<Int?> = List.filled(map.junction_count, none)
  for post in map.posts { heights[post.junction] = post.height }
  loop {
    is_last_pass = not heights.has(none)
    for road in map.roads {
      rise = road.looks - tilts[road.scenery]
      match (heights[road.from], heights[road.to]) {
        (some(from), some(to)) => if to - from != rise { return none }
        (some(from), none) => heights[road.to] = from + rise
        (none, some(to)) => heights[road.from] = to - rise
        (none, none) => {}
      }
    }

    if is_last_pass { return heights.filter_map(height => height) }
  }
}

fn all_tilts(count: Size) -> List<List<Int>> {
  List.filled_by(9.pow(count), code => List.filled_by(count, place => code / 9.pow(place) % 9 - 4))
}

// Every tilt that each of `count` sceneries can have with all the notes true, from the lowest up.
pub fn working_tilts(notes: [Finding], count: Size) -> List<List<Int>> {
  possible = all_tilts(count).filter(tilts => notes.all(note => match note {
    :between(scenery, low, high) => low <= tilts[scenery] <= high
    :gap(upper, lower, gap) => tilts[upper] - tilts[lower] == gap
  }))

  List.filled_by(count, scenery => Set.of(possible.map(tilts => tilts[scenery])).keys().sorted())
}

pub fn possible_lands(map: RoadMap) -> List<Land> {
  var possible = List<Land>()
  for tilts in all_tilts(map.scenery_count) {
    if model_heights(map, tilts) is some(heights) { possible.push(Land { heights, tilts }) }
  }

  possible
}

// The heights that are reached from the posts along the roads whose tilt is given, or none if those
// roads don't add up.
pub fn filled_heights(map: RoadMap, tilts: [Int?]) -> List<Int?>? {
  var heights: List<Int?> = List.filled(map.junction_count, none)
  var waiting = map.posts.map(post => (post.junction, post.height))
  while waiting.pop() is some((here, height)) {
    if heights[here] is some(earlier) {
      if earlier != height { return none }
      continue
    }

    heights[here] = height
    for road in map.roads {
      tilt = tilts[road.scenery] else continue
      if road.from == here { waiting.push((road.to, height + road.looks - tilt)) }
      if road.to == here { waiting.push((road.from, height - road.looks + tilt)) }
    }
  }

  heights
}

// How far a loop or a walk between posts is from adding up. Returns none if it's neither, or if it
// takes a road whose tilt isn't given.
pub fn out_by(map: RoadMap, stops: [Size], tilts: [Int?]) -> Int? {
  (start, end) = (stops[0], stops[stops.size - 1])
  var error = 0
  if start != end {
    error = (try map.posted_height(start)) - (try map.posted_height(end))
  }

  for at in 1..stops.size {
    road = try map.road_between(stops[at - 1], stops[at])
    rise = road.looks - try tilts[road.scenery]
    error += if road.to == stops[at] { rise } else { -rise }
  }

  error.abs()
}

pub fn agrees_with(land: Land, roll: Roll) -> Bool {
  rise = land.heights[roll.road.to] - land.heights[roll.road.from]
  match roll.slope {
    :falls => rise < 0
    :level => rise == 0
    :climbs => rise > 0
  }
}

pub fn can_tell_apart(possible: [List<Int>], roads: [Road], balls: Int) -> Bool {
  possible.size <= 1 or roads.any(road => can_tell_apart_from(road, possible, roads, balls))
}

// The same, if the first ball is rolled on this road. It has to tell something, whatever it shows.
pub fn can_tell_apart_from(road: Road, possible: [List<Int>], roads: [Road], balls: Int) -> Bool {
  balls > 0 and [-1, 0, 1].all(sign => {
    left = possible.filter(heights => (heights[road.to] - heights[road.from]).sign() == sign)
    left.size < possible.size and can_tell_apart(left, roads, balls - 1)
  })
}
