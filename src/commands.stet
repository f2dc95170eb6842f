// Reads what the player types. A command that comes out of here names only things on the map.
import ./cases { Level, Number }
import ./land { RoadMap }
import ./words

pub type Command = map | help | rules | quit | new_case(level: Level?, number: Number?)

// What was wrong with a line, in words for the player.
pub data Mistake { message: Text }

pub fn parse(line: [u8], _map: RoadMap) -> Command {
  text = line.utf8() else fail Mistake { message: "That line isn't text that I can read." }
  typed = text.lower_ascii()
    .split_in(separators)
    .filter(word => not word.is_empty())
    .map(word => copy word)
  verb = typed.first() else return :map
  rest = typed[1..]
  match verb {
    "map" | "m" => alone(:map, verb, rest)
    "help" | "?" => alone(:help, verb, rest)
    "rules" => alone(:rules, verb, rest)
    "quit" | "q" | "exit" => alone(:quit, verb, rest)
    "new" => parse_new(rest)
    else => fail Mistake { message: "I don't know that command. Type help for the list." }
  }
}

const separators = ascii_set(" \t,=")

fn alone(command: Command, verb: Str, rest: [Text]) -> Command {
  if not rest.is_empty() { fail Mistake { message: "Type {verb} by itself." } }
  command
}

fn parse_new(rest: [Text]) -> Command {
  var level: Level? = none, number: Number? = none
  for word in rest {
    if level is none and Level.from_name(word) is some(named) {
      level = named
    } else if number is none and word.to_int() is some(value) and value >= 1 {
      number = value
    } else {
      levels = words.listed(Level.all.map(each => copy each.name))
      fail Mistake {
        message: "Type new, or add a level and a case number, as in new ramble 12. The levels are {levels}.",
      }
    }
  }

  :new_case(level, number)
}
