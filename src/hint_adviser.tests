import ./samples { valley, valley_map, valley_road }
import ./solver { possible_lands }

fn advise(map: RoadMap, rolls: [Roll], most_balls: Int) -> (Road, Int)? {
  best_roll(possible_lands(map, rolls), map, proof_only(rolls), most_balls)
}

test "the valley takes two balls, then one, and none with a second post" {
  expect advise(valley_map(), [], 1) is none
  expect advise(valley_map(), [], 3) == (valley_road(0, 1), 2)
  expect advise(valley_map(), [valley().roll(valley_road(0, 1))], 3) == (valley_road(1, 2), 1)
  expect advise(valley_map(posted: [0, 5]), [], 3) is none
}
