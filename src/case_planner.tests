import ./samples { valley, valley_map, valley_road }
import ./solver { deduce }

fn plan(map: RoadMap, rolls: [Roll], most_balls: Int) -> Plan {
  CasePlanner(map).plan(deduce(map, rolls), proof_only(rolls), most_balls)
}

test "the valley's five possible tilts take two balls" {
  expect plan(valley_map(), [], 1) == :not_enough_balls
  expect plan(valley_map(), [], 9) == :roll(valley_road(0, 1), 2)
  expect plan(valley_map(), [valley().roll(valley_road(0, 1))], 9) == :roll(valley_road(1, 2), 1)
}

test "no ball is needed when the posts are enough" {
  expect plan(valley_map(posted: [0, 5]), [], 0) == :settled
}

test "a roll that would settle the case only by luck isn't enough" {
  // The one road is level, and a ball would show that. But had it rolled, the case would be open.
  map = land.Land { heights: [5, 5], tilts: [1] }.survey(
    2,
    [land.Route { from: 0, to: 1, scenery: 0 }],
    [0],
  )
  expect deduce(map, [Roll { road: map.roads[0], slope: :level }]).is_settled()
  expect plan(map, [], 9) == :not_enough_balls
}
