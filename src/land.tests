import ./samples { valley, valley_map, valley_road }

test "a road looks like its true rise plus its scenery's tilt" {
  expect valley_map().roads.map(road => road.looks) == [2, 1, 4, 5, -2, -2, -3]
}

test "a ball shows the true direction, whatever the road looks like" {
  expect valley().roll(valley_road(0, 1)).slope == :falls
  expect valley().roll(valley_road(1, 2)).slope == :climbs
  flat = Land { heights: [5, 5], tilts: [2] }
  expect flat.roll(Road { from: 0, to: 1, scenery: 0, looks: 2 }).slope == :level
}

test "a road is deceptive only if a ball seems to roll uphill" {
  expect valley_map().roads.filter(road => road.is_deceptive(valley().heights))
    == [valley_road(0, 1)]
  expect Road { from: 0, to: 1, scenery: 0, looks: -1 }.is_deceptive([5, 6])
  expect not Road { from: 0, to: 1, scenery: 0, looks: 2 }.is_deceptive([5, 5])
  expect not Road { from: 0, to: 1, scenery: 0, looks: 0 }.is_deceptive([5, 6])
}

test "roads are found from either end, and posts by their junction" {
  expect valley_map().road_between(4, 1) == valley_road(1, 4)
  expect valley_map().road_between(0, 4) is none
  expect valley_map().posted_height(0) == 20
  expect valley_map().posted_height(1) is none
}
