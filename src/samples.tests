// A small countryside for the tests, worked out by hand. Each road shows its scenery and its looks.
//
//   A 20 --0: +2--> B 19 --0: +4--> C 20       Scenery 0 tilts by +3, and scenery 1 by -1.
//    |               |               |
//   1: +1           0: +5           1: -2      A's height is posted.
//    v               v               v
//   D 22 --1: -2--> E 21 --1: -3--> F 19
import ./land { Land, Road, RoadMap, Route }

pub fn valley() -> Land { Land { heights: [20, 19, 20, 22, 21, 19], tilts: [3, -1] } }

pub fn valley_map(posted: [Size] = [0]) -> RoadMap {
  ends: List<(Size, Size, Size)> = [
    (0, 1, 0),
    (0, 3, 1),
    (1, 2, 0),
    (1, 4, 0),
    (2, 5, 1),
    (3, 4, 1),
    (4, 5, 1),
  ]
  valley().survey(3, ends.map(((from, to, scenery)) => Route { from, to, scenery }), posted)
}

pub fn valley_road(a: Size, b: Size) -> Road {
  valley_map().road_between(a, b) else panic("the valley has no such road")
}
