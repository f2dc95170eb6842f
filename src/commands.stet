// Reads what the player types. A command that comes out of here names only things on the map.
import ./cases { Level, Number }
import ./land { Road, RoadMap }
import ./words

pub type Command =
  | map
  | help
  | rules
  | quit
  | roll(Road)
  | fetch
  | new_case(level: Level?, number: Number?)

// What was wrong with a line, in words for the player.
pub data Mistake { message: Text }

pub fn parse(line: [u8], map: RoadMap) -> Command {
  text = line.utf8() else fail Mistake { message: "That line isn't text that I can read." }
  typed = text.lower_ascii()
    .split_in(separators)
    .filter(word => not word.is_empty())
    .map(word => copy word)
  verb = typed.first() else return :map
  rest = typed[1..]
  match verb {
    "map" | "m" => alone(:map, verb, rest)
    "help" | "?" => alone(:help, verb, rest)
    "rules" => alone(:rules, verb, rest)
    "quit" | "q" | "exit" => alone(:quit, verb, rest)
    "roll" | "r" => :roll(parse_one_road(rest, map))
    "fetch" => alone(:fetch, verb, rest)
    "new" => parse_new(rest)
    else => fail Mistake { message: "I don't know that command. Type help for the list." }
  }
}

const separators = ascii_set(" \t,=")

fn alone(command: Command, verb: Str, rest: [Text]) -> Command {
  if not rest.is_empty() { fail Mistake { message: "Type {verb} by itself." } }
  command
}

fn parse_new(rest: [Text]) -> Command {
  var level: Level? = none, number: Number? = none
  for word in rest {
    if level is none and Level.from_name(word) is some(named) {
      level = named
    } else if number is none and word.to_int() is some(value) and value >= 1 {
      number = value
    } else {
      levels = words.listed(Level.all.map(each => copy each.name))
      fail Mistake {
        message: "Type new, or add a level and a case number, as in new ramble 12. The levels are {levels}.",
      }
    }
  }

  :new_case(level, number)
}

fn parse_one_road(rest: [Text], map: RoadMap) -> Road {
  [from, to] = parse_junctions(rest, map) else fail Mistake {
    message: "Name one road by its two ends, as in roll {words.road(map.roads[0])}.",
  }

  find_road(from, to, map)
}

fn find_road(from: Size, to: Size, map: RoadMap) -> Road {
  map.road_between(from, to)
    else fail Mistake { message: "No road joins {words.junction(from)} and {words.junction(to)}." }
}

// Reads letters however they're grouped, so AB, A B and A-B are all the same.
fn parse_junctions(rest: [Text], map: RoadMap) -> List<Size> {
  letters = rest.join("").replace("-", "")
  letters.bytes.map(letter => parse_junction(letter, map))
}

fn parse_junction(letter: u8, map: RoadMap) -> Size {
  index = Int(letter) - 'a'
  if not (0 <= index < map.junction_count) {
    fail Mistake { message: "The junctions are A to {words.junction(map.junction_count - 1)}." }
  }

  index
}
