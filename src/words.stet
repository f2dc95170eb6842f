// How junctions, roads, sceneries and numbers are written for the player.
import unicode/wrapping
import ./land { Road, Roll }

// Each has five letters, so that it fits on a road of the map.
pub const scenery_names: List<Text> = ["pines", "walls", "crags", "heath", "dunes"]

const line_width = 78.0

pub fn scenery(index: Size) -> Text { scenery_names[index] }

pub fn junction(index: Size) -> Text { "{Char(u8('A' + index))}" }

pub fn road(of: Road) -> Text { junction(of.from) + junction(of.to) }

pub fn walk(stops: [Size]) -> Text { stops.map(stop => junction(stop)).join("-") }

pub fn roll(of: Roll) -> Text {
  (from, to) = (junction(of.road.from), junction(of.road.to))
  match of.slope {
    :falls => "rolls from {from} down to {to}"
    :level => "stays put between {from} and {to}"
    :climbs => "rolls from {to} down to {from}"
  }
}

pub fn signed(number: Int) -> Text {
  if number > 0 { "+{number}" } else { "{number}" }
}

// Joins items as in "A, B and C".
pub fn listed(items: [Text]) -> Text {
  if items.size < 2 { return items.join("") }
  "{items[..items.size - 1].join(", ")} and {items[items.size - 1]}"
}

pub fn paragraph(text: Str) -> Text {
  wrapping.at_spaces(text, line_width, word => F64(word.size)).join("\n")
}

expect [-3, 0, 2].map(number => signed(number)) == ["-3", "0", "+2"]
expect walk([0, 1, 15]) == "A-B-P"
expect listed(["A"]) == "A"
expect listed(["A", "B", "C"]) == "A, B and C"
