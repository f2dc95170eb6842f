// What the player has seen and written down. It holds nothing hidden, so the drawing and the hints,
// which are given only this, can't let a secret slip.
import ./land { Road, RoadMap, Roll }

pub data Sheet {
  map: RoadMap,
  rolls: List<Roll> = [],
  heights: List<Int?>,
  tilts: List<Int?>,  // These are only working notes, and aren't part of the answer.
  accused: List<Road> = [],
}

pub fn Sheet.new(map: RoadMap) -> Sheet {
  Sheet {
    map,
    heights: List.filled_by(map.junction_count, junction => map.posted_height(junction)),
    tilts: List.filled(map.scenery_count, none),
  }
}

pub fn Sheet.roll_on(self, road: Road) -> Roll? { @rolls.first_where(roll => roll.road == road) }
