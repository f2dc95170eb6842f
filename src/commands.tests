// Reading a line, and explaining its mistakes. Those that follow a `new` are in
// play/new_case.tests.
import ./play/helpers {
  Player, in_command, picked_number, valley_heights, valley_player, vocabulary,
}

test "a mistyped line is explained, and changes nothing" {
  (line, explanation) = each(
    ("dance", "I don't know that command."),
    ("quit now", "Type quit by itself."),
    ("roll", "Name one road by its two ends, as in roll AB."),
    ("roll abc", "Name one road"),
    ("roll ae", "No road joins A and E."),
    ("roll aa", "No road joins A and A."),
    ("roll ag", "The junctions are A to F."),
    ("roll é", "The junctions are A to F."),
    ("b 19 c", "Give each junction or scenery a number"),
    ("pines", "Give each junction or scenery a number"),
    ("b 19 c 100", "A height is a whole number from 0 to 99"),
    ("b -1", "A height is a whole number from 0 to 99"),
    ("b 1.5", "A height is a whole number"),
    ("b 99999999999999999999", "A height is a whole number"),
    ("b 19 a 21", "A is posted as 20"),
    ("m 19", "The junctions are A to F."),
    ("pines 5", "A tilt is a whole number from -4 to 4"),
    ("pines 1 to", "A range is a separate command, as in pines -2 to +1."),
    ("b 19 pines 1 to 2", "A range is a separate command"),
    ("pines 1 to 2 walls 0", "A range is a separate command"),
    ("pines 1 to 0", "A range has two whole numbers from -4 to 4, with the lower first."),
    ("pines -5 to 0", "A range has two whole numbers"),
    ("pines 0 to 5", "A range has two whole numbers"),
    ("pines ? to 1", "A range has two whole numbers"),
    ("crags 0 to 1", "The sceneries here are pines and walls."),
    ("pines walls + 3", "A gap is a separate command, as in pines = walls + 3."),
    ("pines = walls 3", "A gap is a separate command"),
    ("pines = walls +", "A gap is a separate command"),
    ("pines = walls + -3", "A gap is a separate command"),
    ("pines = walls + 0 3", "A gap is a separate command"),
    ("pines = walls + 3 ?", "A gap is a separate command"),
    ("pines = wallsé", "A gap is a separate command"),
    ("pines = walls + 99999999999999999999", "A gap is a separate command"),
    ("pines = walls + 3 b 19", "A gap is a separate command"),
    ("b 19 pines = walls", "A gap is a separate command"),
    ("pines = 1 walls = pines", "A gap is a separate command"),
    ("pines = pines", "A gap is between two different sceneries."),
    ("pines = crags", "The sceneries here are pines and walls."),
    ("crags = pines ?", "The sceneries here are pines and walls."),
    ("crags 1", "The sceneries here are pines and walls."),
    ("accuse", "Name each road by its two ends, as in accuse AB."),
    ("accuse ab c", "Name each road"),
    ("accuse ab ae", "No road joins A and E."),
    ("walk a", "List the junctions in order"),
    ("walk abf", "No road joins B and F."),
    ("new 0", "Type new, or add a level"),
    ("new hike trek", "Type new, or add a level"),
  )

  var player = valley_player()
  expect player.type_line(line).starts_with(explanation)
  expect player == valley_player()
}

test "a command that takes no words is a mistake with one, even when obeying it would cost" {
  verb =
    each("hint", "check", "reveal", "fetch", "fill", "map", "m", "help", "?", "rules", "q", "exit")
  var player = valley_player()
  _ = player.one_by_one(["roll ab", "roll bc", valley_heights])
  before = copy player
  expect player.type_line("{verb} ab") == "Type {verb} by itself."
  expect player == before
}

test "the walk that's given as an example keeps to the roads of a hike" {
  var player = Player(:hike, 12)
  example = player.type_line("walk").cut_text("as in ").1 else panic("it gives an example")
  expect player.type_line(example.trim_suffix(".")).contains("In all")
}

test "every example in the answer to a mistake can be typed on the map in hand" {
  case = Case(each(Level.all), each(1..=6))
  var examples = Set<Text>(), refused = List<Text>()
  for verb in vocabulary + ["new"] {
    for word in vocabulary {
      _ = parse_line("{verb} {word}", case, () => picked_number) catch mistake {
        if mistake.message.cut_text("as in ").1 is some(rest) {
          for example in rest.cut('.').0.split_text(" or ") { examples.add(example) }
        }
      }
    }
  }

  for example in examples {
    _ = parse_line(example, case, () => picked_number) catch _ { refused.push(example) }
  }

  // There's one each for roll, accuse, pardon, walk, new, a height, a tilt, a range and a gap.
  expect examples.size == 9 and refused == []
}

test "junction H with its height left off is a mistake, and doesn't cost a hint" {
  var player = Player(:ramble, 12)
  expect player.type_line(each("H", "H=")).starts_with("I don't know that command.")
  expect player.game().hints_taken == 0
}

// The claim on `answer` takes the parser's word for what a mistake is. This doesn't.
test "a line that begins with a name on the map costs nothing, however it goes on" {
  fresh = Player(each(Level.all), 12)
  map = fresh.game().case.map
  names = List.filled_by(map.junction_count, junction => words.junction(junction))
    + words.scenery_names[..map.scenery_count]
  for name in names {
    for rest in ["", " ", "=", ",", " ?", " -", " 4", " 4o", " o", " {words.road(map.roads[0])}"] {
      var player = copy fresh
      reply = player.type_line(name + rest)
      game = player.game()
      costs = (game.hints_taken, game.wrong_answers, game.sheet.rolls.size)
      expect (name + rest, costs) == (name + rest, (0, 0, 0))
      expect reply != "(quit)" and game.status == :open and game.case == fresh.game().case
    }
  }
}

test "a command's other name does just what the command does" {
  (other, line) =
    each(("m", "map"), ("?", "help"), ("q", "quit"), ("exit", "quit"), ("w ab", "walk ab"))

  var first = valley_player(), second = valley_player()
  expect first.type_line(other) == second.type_line(line) and first == second
}

test "bytes that aren't text are a mistake like any other" {
  (before, whereabouts) = each(
    ("", copy ""),
    ("roll AB; ", " {in_command(2)}"),
    ("new 2; ", " {in_command(2)} That command was for stroll 2."),
  )

  var player = Player(:stroll, 1)
  expect player.type_line(before.bytes + [0xFF])
    == "That line isn't text that I can read.{whereabouts}"
  expect player.type_line("map").starts_with("Case: stroll 1    Balls left: 2 ")
  expect player == Player(:stroll, 1)
}

test "any bytes at all get an answer" (line: List<u8>) {
  var player = valley_player()
  _ = player.printed(line)
}

test "any jumble of the game's words is obeyed, or else changes nothing" (
  lines: List<(u8, u8, u8)>,
) {
  var player = valley_player()
  for (first, second, third) in lines {
    line = [first, second, third].map(pick => vocabulary[pick % vocabulary.size]).join(" ")
    before = copy player
    _ = player.type_line(line)
    _ = parse_line(line, before.game().case, () => picked_number) catch _ {
      expect player == before
    }
  }
}

// If the commands before the mistake were tried, their answers could give something away for free.
test "a mistake anywhere in a line costs nothing, and is all that's answered" {
  (line, mistake, position) = each(
    ("rol AB; hint", "rol AB", 1),
    ("roll AB;; hint; roll AE", "roll AE", 3),
    ("A 1 C 1 D 1 E 1 F 1; check; chekc", "chekc", 3),
    ("reveal; B 50", "B 50", 2),
    ("hint; quit; dance; dance", "dance", 3),
    ("fetch; pines = walls 3", "pines = walls 3", 2),
    ("dunes -4; new trek 95", "dunes -4", 1),
  )

  var player = Player(:stroll, 1)
  usual = player.type_line(mistake)
  expect player.type_line(line) == "{usual} {in_command(position)}"
  expect player == Player(:stroll, 1)
}
