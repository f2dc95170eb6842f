const shape = Shape { columns: 4, rows: 3, roads: 14, sceneries: 4, posts: 2 }

fn made_up(seed: u32) -> (Land, RoadMap) {
  var rng = random.new(seed)
  make_up(shape, edit rng)
}

test "a countryside has the shape that was asked for" (seed: u32) {
  (land, map) = made_up(seed)
  expect Set.of(map.roads.map(road => (road.from, road.to))).size == 14
  expect Set.of(map.roads.map(road => road.scenery)).size == 4
  expect Set.of(land.tilts).size == 4
  expect Set.of(map.posts.map(post => post.junction)).size == 2
  expect land.heights.size == 12 and land.heights.all(height => 10 <= height <= 99)
  for road in map.roads {
    expect road.to == road.from + 4 or (road.to == road.from + 1 and road.to % 4 > 0)
    expect road.true_rise(land.heights).abs() <= 3
  }
}

test "every junction can be reached" (seed: u32) {
  (_, map) = made_up(seed)
  expect graph.reachable([Size(0)], junction => map.neighbors(junction)).size == 12
}

test "each scenery is one connected stretch" (seed: u32) {
  (_, map) = made_up(seed)
  for scenery in 0..4 {
    stretch = RoadMap { ..map, roads: map.roads.filter(road => road.scenery == scenery) }
    reached = graph.reachable([stretch.roads[0].from], junction => stretch.neighbors(junction))
    expect stretch.roads.all(road => reached.has(road.from))
  }
}
