// Reads what the player types. A command that comes out of here names only things on the map.
import ./cases { Case, Level, Number }
import ./land { Road, RoadMap, max_height, max_tilt }
import ./notes { gap_topic, range_topic }
import ./sheet { Entry, Sheet }
import ./walks { all_clues }
import ./words

pub type Command =
  | map
  | help
  | rules
  | quit
  | roll(Road)
  | fetch
  | fill
  | hint
  | walk(stops: List<Size>)
  | check
  | reveal_answer
  | write(List<Entry>)
  | new_case(Case)

// What was wrong with a line, in words for the player.
pub data Mistake { message: Text }

// A command as it's read, before any case number has been picked for its line.
type Request = ready(Command) | unpicked_case(Level)

// The case that a command is read against, which is that of the latest `new` before it on its line.
type Target =
  | on_screen(read Case)  // There has been no `new`.
  | numbered(Case)
  | unpicked(Level)  // The `new` has no number.

fn Target.level(self) -> Level {
  match self {
    :on_screen(case) => case.level
    :numbered(case) => case.level
    :unpicked(level) => level
  }
}

// A command that needs the map is a mistake after a `new` with no number.
fn Target.map_or_fail(self) -> read RoadMap {
  match self {
    :on_screen(case) => case.map
    :numbered(case) => case.map
    :unpicked(_) => fail Mistake {
      message: "The new map hasn't been picked yet. Give new a case number, or look at the new map first.",
    }
  }
}

// Reads all of a line's commands before any is obeyed, so that a mistake in one costs nothing.
// `fresh_number` picks the case to start if the player asks for a new one and doesn't say which.
pub fn parse_line(line: [u8], case: Case, fresh_number: fn() -> Number) -> List<Command> {
  var listed = List<Command>()
  for request in take parse_before_picking(line, case) {
    listed.push(match take request {
      :ready(command) => command
      :unpicked_case(level) => :new_case(Case(level, fresh_number()))
    })
  }

  listed
}

// Whether a line is a mistake, and what's said of it, never depends on the numbers that are picked.
pub proof fn mistakes_ignore_picks(
  line: [u8],
  case: Case,
  some_picks: fn() -> Number,
  other_picks: fn() -> Number,
) {
  claim if parse_line(line, case, some_picks) fails Mistake(mistake) {
    parse_line(line, case, other_picks) fails Mistake(other) and other == mistake
  }
}

// Finds every mistake that a line can have. It can't depend on a pick, since it's given none.
fn parse_before_picking(line: [u8], case: Case) -> List<Request> {
  parts = line.split(';').filter(part => part.skip(0, separators) < part.size)
  if parts.is_empty() { return [:ready(:map)] }

  var requests = List<Request>(), target = Target.on_screen(case)
  for at, part in parts {
    request = parse_one_command(part, target) catch mistake {
      if parts.size == 1 { fail mistake }
      fail Mistake { message: "{mistake.message} {whereabouts(at + 1, target)}" }
    }

    match request {
      :ready(:new_case(next)) => target = :numbered(next)
      :unpicked_case(level) => target = :unpicked(level)
      :ready(_) => {}
    }

    requests.push(request)
  }

  requests
}

// Says which command a mistake is in. If the line gave the number of that command's case, it names
// the case too, since that isn't the map on the screen.
fn whereabouts(position: Int, target: Target) -> Text {
  place = "That's in command {position}, and nothing on the line was done."
  match target {
    :numbered(case) => "{place} That command was for {case.level.name} {case.number}."
    :on_screen(_) | :unpicked(_) => place
  }
}

fn parse_one_command(part: [u8], target: Target) -> Request {
  text = part.utf8() else fail Mistake { message: "That line isn't text that I can read." }
  lowered = text.lower_ascii()
  typed = lowered.split_in(separators).filter(word => not word.is_empty()).map(word => copy word)
  verb = typed.first() else panic("an empty command is left out")
  rest = typed[1..]

  // This comes first, since M is a junction as well as short for map.
  if words.scenery_names.has(verb)
      or (verb.size == 1 and rest.first() is some(value) and is_value(value)) {
    return :ready(:write(parse_entries(lowered, typed, target.map_or_fail())))
  }

  if verb == "new" {
    parse_new(rest, target.level())
  } else {
    :ready(parse_verb(verb, rest, target))
  }
}

// A command that costs anything can't have a junction's letter for short.
fn parse_verb(verb: Str, rest: [Text], target: Target) -> Command {
  match verb {
    "map" | "m" => alone(:map, verb, rest)
    "help" | "?" => alone(:help, verb, rest)
    "rules" => alone(:rules, verb, rest)
    "quit" | "q" | "exit" => alone(:quit, verb, rest)
    "roll" | "r" => :roll(parse_one_road(rest, target.map_or_fail()))
    "fetch" => alone(:fetch, verb, rest)
    "fill" => alone(:fill, verb, rest)
    "accuse" =>
      :write(parse_roads(verb, rest, target.map_or_fail()).map(road => Entry.accuse(road)))
    "pardon" =>
      :write(parse_roads(verb, rest, target.map_or_fail()).map(road => Entry.pardon(road)))
    "walk" | "w" => :walk(parse_walk(rest, target.map_or_fail()))
    "hint" => alone(:hint, verb, rest)
    "check" => alone(:check, verb, rest)
    "reveal" => alone(:reveal_answer, verb, rest)
    else => fail Mistake { message: "I don't know that command. Type help for the list." }
  }
}

const separators = ascii_set(" \t,=")

fn alone(command: Command, verb: Str, rest: [Text]) -> Command {
  if not rest.is_empty() { fail Mistake { message: "Type {verb} by itself." } }
  command
}

fn parse_new(rest: [Text], current: Level) -> Request {
  var level: Level? = none, number: Number? = none
  for word in rest {
    if level is none and Level.from_name(word) is some(named) {
      level = named
    } else if number is none and word.to_int() is some(value) and value >= 1 {
      number = value
    } else {
      levels = words.listed(Level.all.map(each => copy each.name))
      fail Mistake {
        message: "Type new, or add a level and a case number, as in new ramble 12. The levels are {levels}.",
      }
    }
  }

  given = number else return :unpicked_case(level else current)
  :ready(:new_case(Case(level else current, given)))
}

fn is_value(word: Str) -> Bool { word == "?" or word.bytes.any(byte => byte.is_digit()) }

fn parse_entries(text: Str, typed: [Text], map: RoadMap) -> List<Entry> {
  if typed.chunks(2).any(pair => begins_gap(pair)) { return [parse_gap(text, map)] }
  if typed.has("to") { return [parse_range(typed, map)] }
  typed.chunks(2).map(pair => parse_entry(pair, map))
}

fn parse_entry(pair: [Text], map: RoadMap) -> Entry {
  [name, value] = pair else {
    unposted = Sheet(map).blank_junctions()[0]
    example = "{words.junction(unposted)} 41 or pines -2"
    fail Mistake { message: "Give each junction or scenery a number, as in {example}." }
  }

  if name.size > 1 {
    scenery = parse_scenery(name, map)
    tilt =
      parse_metres(value, "A tilt", -max_tilt, max_tilt) else return :rub_out(range_topic(scenery))
    return :note(:between(scenery, tilt, tilt))
  }

  junction = parse_junction(name[0], map)
  if map.posted_height(junction) is some(height) {
    fail Mistake { message: "{words.junction(junction)} is posted as {height}, so leave it out." }
  }

  :height(junction, parse_metres(value, "A height", 0, max_height))
}

fn parse_range(typed: [Text], map: RoadMap) -> Entry {
  [name, first, "to", last] = typed
    else fail Mistake { message: "A range is a separate command, as in pines -2 to +1." }

  scenery = parse_scenery(name, map)
  if (first.to_int(), last.to_int()) is (some(low), some(high))
      and -max_tilt <= low <= high <= max_tilt {
    return :note(:between(scenery, low, high))
  }

  fail Mistake {
    message: "A range has two whole numbers from {-max_tilt} to {max_tilt}, with the lower first.",
  }
}

// The second word may run on, as it does in "pines=walls+3".
fn begins_gap(pair: [Text]) -> Bool {
  pair is [first, second]
    and words.scenery_names.has(first)
    and words.scenery_names.any(name => second.starts_with(name))
}

// This reads the command's own text, since elsewhere = only separates words.
fn parse_gap(text: Str, map: RoadMap) -> Entry {
  misshapen = Mistake { message: "A gap is a separate command, as in pines = walls + 3." }
  (left, some(right)) = text.cut('=') else fail misshapen
  first = left.trim()
  if not words.scenery_names.has(first) { fail misshapen }
  second =
    words.scenery_names.first_where(name => right.trim().starts_with(name)) else fail misshapen

  (upper, lower) = (parse_scenery(first, map), parse_scenery(second, map))
  if upper == lower {
    fail Mistake { message: "A gap is between two different sceneries." }
  }

  ending = right.trim().trim_prefix(second).trim()
  if ending == "?" { return :rub_out(gap_topic(upper, lower)) }
  :note(:gap(upper, lower, parse_gap_metres(ending) else fail misshapen))
}

// As in "+ 3" or "-3". Nothing at all means 0.
fn parse_gap_metres(ending: Str) -> Int? {
  sign = ending.get(0) else return 0
  if sign is not '+' | '-' { return none }
  "{ending[..1]}{ending[1..].trim()}".to_int()
}

fn parse_scenery(name: Str, map: RoadMap) -> Size {
  sceneries = words.scenery_names[..map.scenery_count]
  sceneries.find(name)
    else fail Mistake { message: "The sceneries here are {words.listed(sceneries)}." }
}

fn parse_metres(word: Str, what: Str, low: Int, high: Int) -> Int? {
  if word == "?" { return none }
  if word.to_int() is some(metres) and low <= metres <= high { return metres }
  fail Mistake { message: "{what} is a whole number from {low} to {high}, or ? to rub it out." }
}

fn parse_roads(verb: Str, rest: [Text], map: RoadMap) -> List<Road> {
  ends = parse_junctions(rest, map)
  if ends.is_empty() or ends.size % 2 == 1 {
    example = "{verb} {words.road(map.roads[0])}"
    fail Mistake { message: "Name each road by its two ends, as in {example}." }
  }

  ends.chunks(2).map(pair => find_road(pair[0], pair[1], map))
}

fn parse_one_road(rest: [Text], map: RoadMap) -> Road {
  [from, to] = parse_junctions(rest, map) else fail Mistake {
    message: "Name one road by its two ends, as in roll {words.road(map.roads[0])}.",
  }

  find_road(from, to, map)
}

fn parse_walk(rest: [Text], map: RoadMap) -> List<Size> {
  stops = parse_junctions(rest, map)
  if stops.size < 2 {
    example = all_clues(map).first_where(clue => clue.is_loop()) else panic("a map has a loop")
    fail Mistake { message: "List the junctions in order, as in walk {words.walk(example.stops)}." }
  }

  for at in 1..stops.size { _ = find_road(stops[at - 1], stops[at], map) }
  stops
}

fn find_road(from: Size, to: Size, map: RoadMap) -> Road {
  map.road_between(from, to)
    else fail Mistake { message: "No road joins {words.junction(from)} and {words.junction(to)}." }
}

// Reads letters however they're grouped, so AB, A B and A-B are all the same.
fn parse_junctions(rest: [Text], map: RoadMap) -> List<Size> {
  letters = rest.join("").replace("-", "")
  letters.bytes.map(letter => parse_junction(letter, map))
}

fn parse_junction(letter: u8, map: RoadMap) -> Size {
  index = Int(letter) - 'a'
  if not (0 <= index < map.junction_count) {
    fail Mistake { message: "The junctions are A to {words.junction(map.junction_count - 1)}." }
  }

  index
}
