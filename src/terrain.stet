// Makes up a countryside. Nothing here makes sure that it's a fair puzzle.
import graph
import random { Rng }
import ./land { Land, RoadMap, Route, max_tilt }

// No road truly rises or falls by more than this, so that a tilt can often outweigh it.
const steepest = 3

pub data Shape { columns: Size, rows: Size, roads: Size, sceneries: Size, posts: Size }

pub fn make_up(shape: Shape, edit rng: Rng) -> (Land, RoadMap) {
  claim result.0.fits(result.1)

  all_tilts = List.filled_by(2 * max_tilt + 1, step => step - max_tilt)
  land = Land {
    heights: make_heights(shape, edit rng),
    tilts: rng.sample(all_tilts, shape.sceneries),
  }

  routes = plant_scenery(lay_roads(shape, edit rng), shape.sceneries, edit rng)
  junctions = List.filled_by(land.heights.size, junction => Size(junction))
  (land, land.survey(shape.columns, routes, rng.sample(junctions, shape.posts)))
}

// The first corner is high enough that every height has two digits.
fn make_heights(shape: Shape, edit rng: Rng) -> List<Int> {
  var heights: List<Int> = [rng.between(30, 70)]
  for junction in 1..shape.columns * shape.rows {
    var beside = List<Int>()
    if junction % shape.columns > 0 { beside.push(heights[junction - 1]) }
    if junction >= shape.columns { beside.push(heights[junction - shape.columns]) }
    (a, b) = (beside[0], beside[beside.size - 1])
    heights.push(rng.between(max(a, b) - steepest, min(a, b) + steepest))
  }

  heights
}

// Picks roads between neighbors on the grid: first enough to join every junction, and then spares,
// each of which makes a loop. Every road points east or south.
fn lay_roads(shape: Shape, edit rng: Rng) -> List<(Size, Size)> {
  count = shape.columns * shape.rows
  var possible = List<(Size, Size)>()
  for from in 0..count {
    if (from + 1) % shape.columns > 0 { possible.push((from, from + 1)) }
    if from + shape.columns < count { possible.push((from, from + shape.columns)) }
  }

  rng.shuffle(edit possible)
  var joined = graph.UnionFind.new(), needed = List<(Size, Size)>(), spare = List<(Size, Size)>()
  for (from, to) in possible {
    if joined.union(from, to) { needed.push((from, to)) } else { spare.push((from, to)) }
  }

  (needed + spare)[..shape.roads].sorted()
}

// Each scenery starts on one road, and they take turns to spread, so each is a connected stretch.
fn plant_scenery(roads: [(Size, Size)], sceneries: Size, edit rng: Rng) -> List<Route> {
  var bare = copy roads, planted = List<Route>()
  rng.shuffle(edit bare)
  while not bare.is_empty() {
    for scenery in 0..sceneries {
      stretch = planted.filter(route => route.scenery == scenery)
      next = bare.find_where(((from, to)) => {
        stretch.is_empty()
          or stretch.any(route => [from, to].has(route.from) or [from, to].has(route.to))
      }) else continue

      (from, to) = bare.remove(next)
      planted.push(Route { from, to, scenery })
    }
  }

  planted.sorted_by(route => (route.from, route.to))
}
