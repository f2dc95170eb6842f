import ./model { can_tell_apart, possible_lands }
import ./samples { valley, valley_map }

fn expect_fair(case: Case) {
  possible = possible_lands(case.map).map(land => land.heights)
  expect possible.has(case.land.heights)
  expect can_tell_apart(possible, case.map.roads, case.level.balls)
}

test "the balls settle every junction, whichever possible land is the true one" {
  expect_fair(Case(each(Level.all), each(1..=10)))
}

test "every land that the map allows is settled by the plan, and not just the true one" {
  case = Case(each(Level.all), each(11..=13))
  lands = possible_lands(case.map)
  expect lands.size > 1
  for land in lands {
    expect offer(case.level, case.number, land, case.map)?.land == land
  }
}

test "each level has the size, the posts, the balls and the deceptive roads that it promises" {
  (level, junctions, sceneries, posts, balls, fewest_deceptive) = each(
    (Level.stroll, 6, 2, 1, 2, 1),
    (Level.ramble, 9, 3, 1, 2, 2),
    (Level.hike, 12, 4, 2, 2, 3),
    (Level.trek, 16, 5, 2, 3, 4),
  )

  case = Case(level, each(14..=19))
  (heights, map) = (case.land.heights, case.map)
  expect heights.size == junctions and level.balls == balls
  expect Set.of(map.roads.map(road => road.scenery)).size == sceneries
  expect Set.of(map.posts.map(post => post.junction)).size == posts
  expect map.roads.count(road => road.looks * (heights[road.to] - heights[road.from]) < 0)
    >= fewest_deceptive
  expect CasePlanner(map).plan(deduce(map, []), proof_only([]), balls - 1) == :not_enough_balls
}

test "a case is the same each time, and differs from the next" {
  level = each(Level.all)
  expect Case(level, 7).map == Case(level, 7).map
  expect Case(level, 7).map != Case(level, 8).map
}

test "the valley is offered, but not without a post" {
  expect offer(:stroll, 1, valley(), valley_map()) is not none
  expect offer(:stroll, 1, valley(), valley_map(posted: [])) is none
}

test "a case that one lucky ball would settle isn't offered" {
  flat = Land { heights: [5, 5], tilts: [1] }
  map = flat.survey(2, [land.Route { from: 0, to: 1, scenery: 0 }], [0])
  expect solve(map, [flat.roll(map.roads[0])]) == flat
  expect offer(:trek, 1, flat, map) is none
}

test "the valley is offered only while all its heights are from 0 to 99" {
  // Its heights are from 19 to 22.
  (lift, is_offered) = each((-20, false), (-19, true), (77, true), (78, false))
  lifted = Land { ..valley(), heights: valley().heights.map(height => height + lift) }
  map = RoadMap { ..valley_map(), posts: [land.Post { junction: 0, height: 20 + lift }] }
  expect (offer(:stroll, 1, lifted, map) is not none) == is_offered
}

// Players pass case numbers on, so a change that fails one of these two tests breaks a promise.
test "case 12 of each level is the one that it has always been" {
  expect Case(:stroll, 12).land == Land { heights: [49, 49, 48, 51, 50, 49], tilts: [-2, 1] }
  expect Case(:ramble, 12).land
    == Land { heights: [51, 49, 49, 49, 49, 46, 52, 51, 49], tilts: [-4, 1, 0] }
  expect Case(:hike, 12).land
    == Land { heights: [52, 49, 46, 46, 50, 49, 46, 43, 53, 52, 49, 46], tilts: [0, -1, 4, 3] }
  expect Case(:trek, 12).land == Land {
    heights: [38, 41, 43, 43, 36, 38, 40, 43, 38, 35, 38, 40, 40, 37, 37, 39],
    tilts: [3, 2, -3, 0, -4],
  }
}

test "the first cases of each level and some far ones are unchanged, to the last road and post" {
  (level, checksum) = each(
    (Level.stroll, 271_184_036),
    (Level.ramble, 697_033_408),
    (Level.hike, 229_417_854),
    (Level.trek, 949_608_935),
  )
  expect checksum_of(level) == checksum
}

fn checksum_of(level: Level) -> Int {
  var sum = 0
  for number in List.filled_by(12, at => at + 1) + [99_999, Int.max_value()] {
    case = Case(level, number)
    roads = case.map.roads.flat_map(road => [road.from, road.to, road.scenery, road.looks])
    posts = case.map.posts.flat_map(post => [post.junction, post.height])
    for value in case.land.heights + case.land.tilts + roads + posts {
      sum = (sum * 131 + value).floor_mod(1_000_000_007)
    }
  }

  sum
}
