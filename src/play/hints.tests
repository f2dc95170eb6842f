// Taking hints. Those that use a harder walk are in harder_hints.tests.
import ../cases { Level, Number }
import ../words
import ./helpers {
  Player, fetch_warning, stroll_1_heights, trek_95_notes, valley_heights, valley_player,
}

test "hints talk a player through the valley" {
  var player = valley_player()
  traced = player.type_line("hint")
  expect traced.contains("[A 20]== pines +2 ==>(B  ?)-- pines +4 -->(C  ?)")
  expect traced.contains("Follow the loop A-B-E-D-A")
  expect player.type_line("hint").ends_with(
    "That means pines = walls + 4. With all that's known so far, pines is from 0 to +4 and walls is from -4 to 0."
  )
  expect player.type_line("hint")
    .ends_with("Type roll AB to learn whether it's above, at or below +2.")
  _ = player.type_line("roll ab")
  expect player.type_line("hint").contains("So the tilt of the pines is more than +2.")
  _ = player.type_line("roll bc")
  expect player.type_line("hint")
    .ends_with("is less than +4. With all that's known so far, pines = +3 and walls = -1.")
  expect player.type_line("hint")
    == "A is 20. The road from there to B truly rises +2 - pines, and pines = +3, which makes -1. So B is 19."
      + " Shortcut: type pines +3 walls -1, then type fill."
  _ = player.type_line(valley_heights)
  expect player.type_line("hint")
    == "AB looks +2, and truly rises -1. It's deceptive, so type accuse AB."
}

test "a hint warns of a fetch just when the balls in hand may not be enough" {
  // The valley takes two balls, and one on BE or EF tells nothing.
  (lines, is_warned): (List<Text>, Bool) = each(
    ([], false),
    (["roll ab"], false),
    (["roll be"], true),
    (["roll be", "roll ef"], true),
    (["roll be", "roll ab"], true),
    (["roll be", "roll ab", "fetch"], false),
  )

  var player = valley_player()
  _ = player.one_by_one(lines)
  hints = player.hints(4)
  expect hints[3].contains("Type roll ") and hints[3].ends_with(fetch_warning) == is_warned
}

test "a hint that isn't followed is given again, and counted each time" {
  var player = Player(:stroll, 1)
  _ = player.type_line("pines = walls + 3")
  hints = player.printed("hint; hint; hint").split_text("\n\n").list()
  expect hints == [hints[0], hints[0], hints[0]]
  expect hints[0].replace("\n", " ").contains("Type roll BC ")
  solved = player.type_line("pines 0 walls -3; fill; accuse BC; check")
  expect solved.contains("Solved!") and solved.contains("It took 3 hints.")
}

test "following the hints solves a case with the balls that were given" {
  var player = Player(each(Level.all), each(1..=15))
  verdict = player.follow_hints()
  expect verdict.starts_with("Solved!") and not verdict.contains("fetched")
}

// The checksum covers each word and line break, apart from the shortcuts.
test "the hints of trek 1 and hike 38, which have no harder walk, are pinned to the letter" {
  (level, number, checksum) = each((Level.trek, 1, 680_568_289), (Level.hike, 38, 839_502_749))
  var player = Player(level, number), sum = 0
  for byte in player.obey_hints().join("\n").bytes { sum = (sum * 131 + byte) % 1_000_000_007 }
  expect sum == checksum
}

type Blunder =
  | roll(road: u8)
  | height(junction: u8, metres: u8)
  | tilt(scenery: u8, metres: u8)
  | range(scenery: u8, low: u8, high: u8)
  | gap(upper: u8, lower: u8, metres: u8)
  | accuse(road: u8)
  | fill
  | hint

test "following the hints solves a case, whatever was done before" (
  level: Level,
  case: Number,
  blunders: List<Blunder>,
) {
  set_time_limit(120s)
  var player = Player(level, case)
  map = player.game().case.map
  for blunder in blunders {
    _ = player.type_line(match blunder {
      :roll(road) => "roll {words.road(map.roads[road % map.roads.size])}"
      :height(junction, metres) => "{words.junction(junction % map.junction_count)} {metres}"
      :tilt(scenery, metres) => "{words.scenery(scenery % map.scenery_count)} {Int(metres) % 9 - 4}"
      :range(scenery, low, high) => {
        ends = [low, high].map(end => Int(end) % 9 - 4).sorted()
        "{words.scenery(scenery % map.scenery_count)} {ends[0]} to {ends[1]}"
      }
      :gap(upper, lower, metres) =>
        words.gap(upper % map.scenery_count, lower % map.scenery_count, Int(metres) % 9 - 4)
      :accuse(road) => "accuse {words.road(map.roads[road % map.roads.size])}"
      :fill => "fill"
      :hint => "hint"
    })
  }

  expect player.follow_hints().starts_with("Solved!")
}

test "the hints ignore a range that's true but can't be known yet" {
  var player = Player(:stroll, 1), unaided = Player(:stroll, 1)
  _ = player.type_line("walls -4 to -3")
  (hints, usual) = (player.hints(3), unaided.hints(3))
  expect hints[0].contains("Follow the loop")
  expect hints[0].cut_text("Follow ").1 == usual[0].cut_text("Follow ").1
  expect hints[1..] == usual[1..] and hints[2].contains("Type roll BC ")
}

test "the hints don't read a ball whose range is already noted" {
  (note, next) = each(("", "BC looks -2, and the ball"), ("walls -4 to -3", "Type roll AB "))
  var player = Player(:stroll, 1)
  _ = player.one_by_one(["hint", "hint", "roll BC", note])
  expect player.type_line("hint").contains(next)
}

test "the hints skip the gaps that have been deduced" {
  var trek = Player(:trek, 95), stroll = Player(:stroll, 1)
  _ = trek.one_by_one(trek_95_notes)
  expect trek.type_line("hint").contains("Follow the loop A-B-C-G-K-O-N-J-I-E-A,")
  _ = stroll.type_line("pines = walls + 3")
  expect stroll.type_line("hint").contains("Type roll BC ")
}

test "the hints ignore a gap that's wrong, or true but not yet known" {
  var player = Player(:trek, 27)
  tilts = player.game().case.land.tilts
  _ = player.type_line(words.gap(0, 1, tilts[0] - tilts[1] + each(0, 1)))
  expect player.game().sheet.notes.size == 1
  var noted = copy player.game(), bare = copy Player(:trek, 27).game()
  for _ in 0..9 { expect noted.hint() == bare.hint() }
}

test "the shortcut notes just the tilts that aren't down to one value" {
  (notes, shortcut): (List<Text>, Str) = each(
    ([], "pines 0 walls -3, then type fill."),
    (["pines = walls + 3", "walls -4 to -3"], "pines 0 walls -3, then type fill."),
    (["pines 0"], "walls -3, then type fill."),
    (["pines = walls + 3", "walls -3"], "fill."),
  )

  var player = Player(:stroll, 1)
  _ = player.one_by_one(["roll BC", "roll AB", "hint", "hint", "hint", "hint"])
  _ = player.one_by_one(notes)
  expect player.type_line("hint").ends_with("So A is 69. Shortcut: type {shortcut}")
}

test "the hints mend notes that prop each other up, before they give a height" {
  var player = Player(:stroll, 1)
  _ = player.one_by_one(["pines = walls + 1", "walls 2", "pines 2 to 4"])
  var follower = copy player
  corrections = follower.obey_hints().filter(hint => hint.starts_with("Your note is wrong"))
  expect corrections.map(hint => copy hint.cut_text("\nType ").1 else panic("it gives a line"))
    == ["pines ? to rub this one out.", "pines = walls ? to rub this one out.", "walls -3."]

  _ = player.one_by_one(["hint", "hint", "hint", "roll BC", "hint", "hint", "roll AB", "hint"])
  _ = player.one_by_one(["hint", "pines ?", "hint", "pines = walls ?", "hint", "walls -3"])
  expect player.type_line("hint").ends_with("Shortcut: type pines 0, then type fill.")
  _ = player.one_by_one(["pines 0", "fill"])
  expect player.game().sheet.heights == stroll_1_heights
}
