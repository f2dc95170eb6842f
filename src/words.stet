// How junctions, roads, sceneries and numbers are written for the player.
import unicode/wrapping
import ./equations { Finding }
import ./land { Road, Roll }

// Each has five letters, so that it fits on a road of the map.
pub const scenery_names: List<Text> = ["pines", "walls", "crags", "heath", "dunes"]

// No line may be wider than this. Sums and lists of notes use all of it.
const screen_width = 80

// Prose keeps a margin of two columns. That's only for its looks, but the answers would break at
// other words if the two widths were made the same.
const paragraph_width = screen_width - 2

pub fn scenery(index: Size) -> Text { scenery_names[index] }

pub fn junction(index: Size) -> Text { "{Char(u8('A' + index))}" }

pub fn road(of: Road) -> Text { junction(of.from) + junction(of.to) }

pub fn walk(stops: [Size]) -> Text { stops.map(stop => junction(stop)).join("-") }

pub fn roll(of: Roll) -> Text {
  (from, to) = (junction(of.road.from), junction(of.road.to))
  match of.slope {
    :falls => "rolls from {from} down to {to}"
    :level => "stays put between {from} and {to}"
    :climbs => "rolls from {to} down to {from}"
  }
}

pub fn signed(number: Int) -> Text {
  if number > 0 { "+{number}" } else { "{number}" }
}

// As in "-2 to +1", or just "-2" if the ends are the same.
pub fn span(low: Int, high: Int) -> Text {
  if low == high { signed(low) } else { "{signed(low)} to {signed(high)}" }
}

// A note as it's typed.
pub fn note(of: Finding) -> Text {
  match of {
    :between(index, low, high) => "{scenery(index)} {span(low, high)}"
    :gap(upper, lower, metres) => gap(upper, lower, metres)
  }
}

// As in "pines = walls + 3", or just "pines = walls" if the gap is 0.
pub fn gap(upper: Size, lower: Size, metres: Int) -> Text {
  names = "{scenery(upper)} = {scenery(lower)}"
  if metres == 0 {
    names
  } else {
    "{names} {if metres > 0 { "+" } else { "-" }} {metres.abs()}"
  }
}

// Joins items as in "A, B and C".
pub fn listed(items: [Text]) -> Text {
  if items.size < 2 { return items.join("") }
  "{items[..items.size - 1].join(", ")} and {items[items.size - 1]}"
}

pub fn paragraph(text: Str) -> Text {
  wrapping.at_spaces(text, F64(paragraph_width), word => F64(word.size)).join("\n")
}

// Writes the pieces after `start`. One that's too wide for the screen goes on below the first.
pub fn rows(start: Str, pieces: [Text]) -> List<Text> {
  var full = List<Text>(), row = copy start
  for next in pieces {
    if row.size + next.size <= screen_width {
      row.add(next)
    } else {
      full.push(row)
      row = " ".repeat(start.size) + next.trim_start()
    }
  }

  full + [row]
}

// Lists the notes after `start`, and never splits one between two lines.
pub fn note_list(start: Str, notes: [Finding]) -> Text {
  pieces = List.filled_by(notes.size, at => {
    (space, comma) = (if at > 0 { " " } else { "" }, if at < notes.size - 1 { "," } else { "" })
    "{space}{note(notes[at])}{comma}"
  })

  rows(start, pieces).join("\n")
}

expect [-3, 0, 2].map(number => signed(number)) == ["-3", "0", "+2"]
expect walk([0, 1, 15]) == "A-B-P"
expect listed(["A"]) == "A"
expect listed(["A", "B", "C"]) == "A, B and C"

test "prose wraps after 78 columns, and a row of pieces after 80" {
  expect paragraph("{"x".repeat(76)} y").lines().size == 1
  expect paragraph("{"x".repeat(77)} y").lines().size == 2
  expect rows("", ["x".repeat(78), " y"]).size == 1
  expect rows("", ["x".repeat(79), " y"]).size == 2
}
