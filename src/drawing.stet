// Draws the road map, with the player's notes on it.
import ./equations { Finding }
import ./land { Road, max_tilt }
import ./sheet { Sheet }
import ./words

const margin = 3
const junction_width = 6
const road_width = 15

// Lines from a junction to the one south of it. That leaves room for a label and two captions.
const row_height = 6

// The roads between the `traced` stops are drawn heavily.
pub fn draw(sheet: Sheet, traced: [Size] = []) -> Text {
  var page = Page {}
  for junction in 0..sheet.map.junction_count {
    (x, y) = place_of(sheet, junction)
    page.write(x, y, junction_box(sheet, junction))
  }

  for road in sheet.map.roads {
    is_heavy = is_on_walk(sheet, road, traced)
    if road.to == road.from + 1 {
      page.draw_eastward(sheet, road, if is_heavy { "=" } else { "-" })
    } else {
      page.draw_southward(sheet, road, if is_heavy { "#" } else { "|" })
    }
  }

  map = page.lines.filter(line => not line.is_empty()).join("\n")
  has_only_exact_tilts = sheet.notes.all(note => note is :between(_, low, high) and low == high)
  if has_only_exact_tilts { map } else { "{map}\n\n{list_notes(sheet)}" }
}

fn list_notes(sheet: Sheet) -> Text {
  ranges = sheet.working_ranges()
  working = List.filled_by(ranges.size, at => Finding.between(at, ranges[at].low, ranges[at].high))
  words.note_list("Your notes:     ", sheet.notes)
    + "\n"
    + words.note_list("Working ranges: ", working)
}

fn is_on_walk(sheet: Sheet, road: Road, stops: [Size]) -> Bool {
  for at in 1..stops.size {
    if sheet.map.road_between(stops[at - 1], stops[at]) == road { return true }
  }

  false
}

type Page { lines: List<Text> = [] }

fn Page.write(edit self, x: Size, y: Size, text: Str) {
  @lines.grow_to(y + 1, "")
  line = @lines[y].pad_end(x + text.size)
  @lines[y] = "{line[..x]}{text}{line[x + text.size..]}"
}

fn Page.write_centered(edit self, middle: Size, y: Size, text: Str) {
  @write(middle - text.size / 2, y, text)
}

fn Page.draw_eastward(edit self, sheet: Sheet, road: Road, stroke: Str) {
  (x, y) = place_of(sheet, road.from)
  @write(x + junction_width, y, stroke.repeat(road_width - 1) + ">")

  middle = x + junction_width + road_width / 2
  @write_centered(middle, y, " {label(sheet, road)} ")
  if ball_caption(sheet, road) is some(caption) { @write_centered(middle, y - 1, caption) }
  if rise_caption(sheet, road) is some(caption) { @write_centered(middle, y + 1, caption) }
}

fn Page.draw_southward(edit self, sheet: Sheet, road: Road, stroke: Str) {
  (x, y) = place_of(sheet, road.from)
  middle = x + junction_width / 2
  for step in 1..row_height - 1 { @write(middle, y + step, stroke) }
  @write(middle, y + row_height - 1, "v")
  @write_centered(middle, y + 2, label(sheet, road))
  if rise_caption(sheet, road) is some(caption) { @write_centered(middle, y + 3, caption) }
  if ball_caption(sheet, road) is some(caption) { @write_centered(middle, y + 4, caption) }
}

// The first line is kept for captions above the top roads.
fn place_of(sheet: Sheet, junction: Size) -> (Size, Size) {
  (column, row) = (junction % sheet.map.columns, junction / sheet.map.columns)
  (margin + column * (junction_width + road_width), 1 + row * row_height)
}

fn junction_box(sheet: Sheet, junction: Size) -> Text {
  height = if sheet.heights[junction] is some(metres) { "{metres}" } else { "?" }
  inside = "{words.junction(junction)} {height.pad_start(2)}"
  if sheet.map.posted_height(junction) is none { "({inside})" } else { "[{inside}]" }
}

fn label(sheet: Sheet, road: Road) -> Text {
  mark = if sheet.accused.has(road) { "!" } else { "" }
  "{words.scenery(road.scenery)} {words.signed(road.looks)}{mark}"
}

// The road's true rise, if the player's notes are right.
fn rise_caption(sheet: Sheet, road: Road) -> Text? {
  range = sheet.working_ranges()[road.scenery]
  if range.low == -max_tilt and range.high == max_tilt { return none }
  "so {words.span(road.looks - range.high, road.looks - range.low)}"
}

fn ball_caption(sheet: Sheet, road: Road) -> Text? {
  match (try sheet.roll_on(road)).slope {
    :falls => "ball to {words.junction(road.to)}"
    :level => "ball still"
    :climbs => "ball to {words.junction(road.from)}"
  }
}
