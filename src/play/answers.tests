// Writing an answer, handing it in or giving up, and the record at the end.
import ../words
import ./helpers { Player, valley_heights, valley_player }

test "heights and tilts are written several at a time, and rubbed out" {
  var player = valley_player()
  expect player.type_line("B=19, c 20 pines +3 walls -1").contains("(B 19)")
  _ = player.type_line("c ? walls ?")
  expect player.game().sheet.heights == [20, 19, none, none, none, none]
  expect player.game().sheet.notes == [:between(0, 3, 3)]
}

test "every height from 0 to 99 can be entered at every junction that isn't posted" {
  // This map has the junction M, whose letter is also a command.
  var player = Player(:trek, 12)
  for junction in player.game().sheet.blank_junctions() {
    name = words.junction(junction)
    for height in 0..=99 {
      expect player.type_line("{name} {height}").contains("({name} {"{height}".pad_start(2)})")
      expect player.game().sheet.heights[junction] == height
    }
  }
}

test "a road is accused once, from either end, until it's pardoned" {
  var player = valley_player()
  _ = player.type_line("accuse AB BA EB")
  expect player.game().sheet.accused.map(road => words.road(road)) == ["AB", "BE"]
  _ = player.type_line("pardon ba")
  expect player.game().sheet.accused.map(road => words.road(road)) == ["BE"]
}

test "the right heights and roads solve the case, and close it" {
  var player = valley_player()
  expect player.type_line("check") == "Fill in B, C, D, E and F first."
  _ = player.type_line(valley_heights)
  _ = player.type_line("accuse ab")
  expect player.type_line("check")
    == "Solved! The tilts are pines +3 and walls -1, and balls seem to roll uphill on AB. "
      + "A flawless survey. Type new for another case, or new ramble for a harder one."
  for line in [
    "b 1", "pines 0 to 1", "pines = walls + 9", "fill", "roll ab", "fetch", "hint", "pardon ab",
    "check", "reveal",
  ] {
    expect player.type_line(line).starts_with("This case is closed.")
  }

  for line in ["map", "walk abeda", "help", "rules"] {
    expect not player.type_line(line).starts_with("This case is closed.")
  }
}

test "a wrong height, a missed road and an honest road accused are each refused, and counted" {
  var player = valley_player()
  _ = player.type_line("{valley_heights} f 18")
  expect player.type_line("check") == "Not yet: at least one height is wrong."
  _ = player.type_line("f 19")
  expect player.type_line("check").starts_with("Every height is right! But")
  _ = player.type_line("accuse ab ad")
  expect player.type_line("check").starts_with("Every height is right! But")
  _ = player.type_line("pardon ad")
  expect player.type_line("check").contains("It took 3 wrong answers.")
}

test "hints, fetched balls and wrong answers are each reported, and nothing else is" {
  (lines, record): (List<Text>, Str) = each(
    (
      ["roll ab", "roll bc", "roll de", "walk abeda", "check", "pines 1", "dance", "rules"],
      "A flawless survey.",
    ),
    (["hint"], "It took 1 hint."),
    (["hint", "hint", "hint"], "It took 3 hints."),
    (["fetch", "roll ab", "roll bc", "fetch", "fetch"], "It took 1 fetched ball."),
    (
      ["roll ab", "roll bc", "fetch", "roll de", "fetch", "hint", valley_heights, "check"],
      "It took 1 hint, 2 fetched balls and 1 wrong answer.",
    ),
  )

  var player = valley_player()
  _ = player.one_by_one(lines)
  _ = player.one_by_one([valley_heights, "accuse ab"])
  expect player.type_line("check").contains("uphill on AB. {record} Type new")
}

test "giving up shows the answer, which can't then be handed in" {
  var player = valley_player()
  shown = player.type_line("reveal")
  expect shown.contains("[A 20]-- pines +2! ->(B 19)") and shown.contains("(F 19)")
  expect shown.ends_with(
    "The tilts are pines +3 and walls -1, and balls seem to roll uphill on AB. Type new for another case."
  )
  expect player.type_line("check").starts_with("This case is closed.")
  _ = player.type_line("new")
  expect player.type_line("check").starts_with("Fill in")
}
