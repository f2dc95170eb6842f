// Starting a case with `new`, and how the rest of its line is read.
import ../cases { Case, Level, Number }
import ../commands
import ../words
import ./helpers { Player, in_command, picked_number, valley_heights, valley_player, vocabulary }

test "new keeps the level and picks a number, unless it's told them" {
  var player = valley_player()
  expect player.type_line("NEW ramble 5").starts_with("Case: ramble 5 ")
  expect player.type_line("new").starts_with("Case: ramble {picked_number} ")
  expect player.type_line("new 3").starts_with("Case: ramble 3 ")
}

test "new takes its level and its number in either order, but not two numbers" {
  var player = Player(:stroll, 1)
  expect player.type_line("new 3 4").starts_with("Type new, or add a level and a case number")
  expect player == Player(:stroll, 1)
  expect player.type_line("new 12 hike").starts_with("Case: hike 12 ")
  expect player == Player(:hike, 12)
}

test "a new case starts with a clean record" {
  var player = valley_player()
  _ = player.one_by_one(["hint", "roll ab", "roll bc", "fetch", valley_heights, "check", "new 3"])

  expect player == Player(:stroll, 3)
}

test "commands after new are read against the new case, and keep to its level" {
  var joined = Player(:stroll, 1), apart = Player(:stroll, 1)
  expect joined.printed("new trek 95; dunes -4; roll NO; new 27; P 30")
    == apart.one_by_one(["new trek 95", "dunes -4", "roll NO", "new 27", "P 30"])
  expect joined == apart and joined.game().case == Case(:trek, 27)
}

const unpicked_map =
  "The new map hasn't been picked yet. Give new a case number, or look at the new map first."

test "a command that needs the map is a mistake after a new with no number, whichever is picked" {
  (line, position) = each(
    ("new trek; roll AB", 2),
    ("new; A 50", 2),
    ("new; pines 0", 2),
    ("new; pines = walls ?", 2),
    ("new; accuse BC", 2),
    ("new; pardon BC", 2),
    ("new; walk BCFEB", 2),
    ("new; roll", 2),
    ("new trek 95; new; dunes -4", 3),
  )

  // Trek 8 has no road AB, and trek 95 has.
  var player = Player(:stroll, 1)
  expect player.type_line(line, picked: each(8, 95)) == "{unpicked_map} {in_command(position)}"
  expect player == Player(:stroll, 1)
  expect player.type_line("map").starts_with("Case: stroll 1    Balls left: 2 ")
}

test "after a new with no number, a letter alone is unknown, and a scenery alone needs the map" {
  var player = Player(:stroll, 1)
  expect player.type_line("new; A")
    == "I don't know that command. Type help for the list. {in_command(2)}"
  expect player.type_line("new; pines") == "{unpicked_map} {in_command(2)}"
}

test "a line that's refused for a map that isn't picked costs nothing" {
  var player = Player(:stroll, 1)
  expect player.type_line("roll AB; hint; new; hint; roll AB") == "{unpicked_map} {in_command(5)}"
  solved = player.type_line("pines 0 walls -3; fill; accuse BC; check")
  expect solved.contains("Balls left: 2 ") and solved.contains("A flawless survey.")
}

test "other commands may follow a new with no number, and the next line is read against its map" {
  var joined = Player(:stroll, 1), apart = Player(:stroll, 1)
  expect joined.printed("new ramble; hint; rules")
    == apart.one_by_one(["new ramble {picked_number}", "hint", "rules"])
  expect joined.type_line("roll AZ") == "The junctions are A to I."
  expect joined.type_line("roll {words.road(joined.game().case.map.roads[0])}")
    .starts_with("The ball")
}

test "it's the latest new that decides whether the map is known" {
  var joined = Player(:stroll, 1), apart = Player(:stroll, 1)
  shown = joined.printed("new trek; new 95; dunes -4; fill")
  expect shown
    == apart.one_by_one(["new trek {picked_number}", "new 95"])
      + "\n\n"
      + apart.printed("dunes -4; fill")
  expect shown.count("Case: trek 95 ") == 2 and shown.contains("(K 36)")

  var player = Player(:stroll, 1)
  expect player.printed("new trek 95; dunes -4; new")
    == apart.one_by_one(["new trek 95", "dunes -4", "new trek {picked_number}"])
}

// Each kind of command that needs the map: well formed or not, and fitting some maps or none.
const map_commands: List<Text> = [
  "roll AB", "r FI", "roll", "walk BCFEB", "W a", "accuse BC", "accuse", "pardon BC", "pardon AZ",
  "A 50", "b=?", "G 50", "M 19", "C 100", "C 1 D", "pines 0", "crags -1", "walls ?", "pines",
  "pines 1 to 2", "pines 2 to 1", "pines = walls + 3", "pines=walls?", "pines = pines",
]

fn mistake_in(line: Str, case: Case, picked: Number = picked_number) -> Text? {
  _ = commands.parse_line(line, case, () => picked) catch mistake { return mistake.message }
  none
}

test "after a new with no number, every command that needs the map is the same mistake" {
  expect mistake_in("new; {each(map_commands)}", Case(:stroll, 1))
    == "{unpicked_map} {in_command(2)}"
}

test "a command that needs no map is read as usual after a new with no number" {
  command = each("map", "m", "help", "?", "rules", "q", "fetch", "fill", "hint", "check", "reveal")
  case = Case(:stroll, 1)
  expect mistake_in("new; {command}", case) is none
  expect mistake_in("new; {command} AB", case) == "Type {command} by itself. {in_command(2)}"
}

// A slow model of what's said of the first mistake among several commands that are typed on
// stroll 1. It reads each command by itself, and picks no number.
fn modelled_mistake(parts: [Text]) -> Text? {
  var level = Level.stroll, number: Number? = 1
  for at, part in parts {
    mistake = match number {
      some(known) => mistake_in(part, Case(level, known))
      none if map_commands.has(part) => some(copy unpicked_map)
      none => mistake_in(part, Case(:stroll, 1))
    }

    if mistake is some(said) {
      told = "{said} {in_command(at + 1)}"
      is_after_new = parts[..at].any(earlier => earlier.starts_with("new"))
      if is_after_new and number is some(known) {
        return "{told} That command was for {level.name} {known}."
      }

      return told
    }

    if part.starts_with("new") {
      if part.contains("ramble") { level = :ramble }
      number = if part.ends_with("2") { 2 } else { none }
    }
  }

  none
}

test "the first mistake in any three commands is the model's, whichever number would be picked" {
  choices: List<Text> = [
    "new", "new ramble", "new 2", "new ramble 2", "new 0", "A 50", "G 50", "hint", "dance",
  ]
  parts = [each(choices), each(choices), each(choices)]

  // A is posted on stroll 2, and not on stroll 1.
  for picked in [1, 2] {
    expect mistake_in(parts.join("; "), Case(:stroll, 1), picked) == modelled_mistake(parts)
  }
}

test "a mistake names the case of the latest new before it, if that has a number" {
  (line, mistake, position, case) = each(
    ("new trek 8; roll AB", "No road joins A and B.", 2, "trek 8"),
    ("new 2; A 50", "A is posted as 34, so leave it out.", 2, "stroll 2"),
    ("new trek 8; new stroll 2; G 50", "The junctions are A to F.", 3, "stroll 2"),
    (
      "new trek 95; dunes -4; new stroll 1; dunes -4",
      "The sceneries here are pines and walls.",
      4,
      "stroll 1",
    ),
    ("new trek; new 95; hint; Z 1", "The junctions are A to P.", 4, "trek 95"),
    ("new stroll 1; dance", "I don't know that command. Type help for the list.", 2, "stroll 1"),
    (
      "new trek 9223372036854775807; Z 1",
      "The junctions are A to P.",
      2,
      "trek 9223372036854775807",
    ),
  )

  var player = Player(:stroll, 1)
  shown = player.printed(line)
  expect shown.replace("\n", " ") == "{mistake} {in_command(position)} That command was for {case}."
  expect shown.lines().all(row => row.size <= 80)
  expect player == Player(:stroll, 1)
}

test "any other mistake names no case, and only a line's first is told" {
  unknown = "I don't know that command. Type help for the list."
  (line, mistake, position) = each(
    ("new trek; dance", unknown, 2),
    ("new trek 8; new; dance", unknown, 3),
    ("G 50; new trek 8", "The junctions are A to F.", 1),
    ("dance; new; roll AB", unknown, 1),
    ("quit; dance", unknown, 2),
  )

  var player = Player(:stroll, 1)
  expect player.type_line(line) == "{mistake} {in_command(position)}"
  expect player == Player(:stroll, 1)
}

test "after a new with any number, a mistake is told as it is on that case, and names it" (
  level: Level,
  number: Number,
  first: u8,
  second: u8,
) {
  set_time_limit(120s)
  command = [first, second].map(pick => vocabulary[pick % vocabulary.size]).join(" ")
  name = "{level.name} {number}"
  expect mistake_in("new {name}; {command}", Case(:stroll, 1))
    == mistake_in(command, Case(level, number))
      .map(said => "{said} {in_command(2)} That command was for {name}.")
}
