// Filling in the heights from the notes.
import ./helpers { Player, stroll_1_heights, trek_95_notes }

// Expects fill to change nothing, and returns the reason that it gives.
fn Player.refused_fill(edit self) -> Text {
  before = copy self
  reply = @type_line("fill")
  expect self == before
  reply.strip_prefix("Nothing is filled in. ") else panic("fill wasn't refused")
}

test "stroll 1 is solved with no paper" {
  var player = Player(:stroll, 1)
  shown = player.type_line("pines = walls + 3")
  expect shown.ends_with("Working ranges: pines -1 to +4, walls -4 to +1")
  expect shown.contains("|    so -5 to 0      |    so -3 to +2     |")
  _ = player.type_line("roll BC")
  after_ball = player.type_line("map")
  expect after_ball.contains("|    so -5 to 0      |    so -3 to +2     |")
  expect after_ball.ends_with("Working ranges: pines -1 to +4, walls -4 to +1")

  narrowed = player.type_line("walls -4 to -3")
  expect narrowed.contains("ranges: pines -1 to 0,") and narrowed.contains("|    so -1 to 0      |")
  _ = player.type_line("roll AB")
  expect player.type_line("walls -3").contains("so 0                 so +2                so +3")
  expect player.type_line("fill") == player.type_line("map")
  expect player.game().sheet.heights == stroll_1_heights
  _ = player.type_line("accuse BC")
  expect player.type_line("check").contains("A flawless survey.")
}

test "a wrong note fills in wrong heights, which stay until the next fill" {
  var player = Player(:stroll, 1)
  _ = player.one_by_one(["roll AB", "pines=walls+3", "walls -4"])
  expect player.type_line("fill") == player.type_line("map")
  _ = player.type_line("walls -3")
  expect player.game().sheet.heights == [68, 68, 70, 69, 71, 74]
  _ = player.type_line("fill")
  expect player.game().sheet.heights == stroll_1_heights
  expect player.type_line("walls ?")
    .ends_with("Your notes:     pines = walls + 3 Working ranges: pines -1 to +4, walls -4 to +1")
  bare = player.type_line("walls = pines ?")
  expect not bare.contains("so ") and bare.ends_with("(F 72)")
}

test "fill writes what it reaches, names the rest, and leaves all else alone" {
  var player = Player(:stroll, 1)
  expect player.refused_fill().starts_with("Your notes reach no junction but the posts.")
  _ = player.one_by_one(["F 50", "A 1", "walls -3", "accuse DE"])
  var expected = copy player.game().sheet
  expect player.type_line("fill").ends_with("(F 50)  Your notes don't reach E and F.")
  expected.heights = [69, 68, 69, 69, none, 50]
  expect player.game().sheet == expected

  _ = player.type_line("pines 0 walls 0")
  expect player.refused_fill() == "By your notes, the loop B-C-F-E-B is out by 3 metres."
}

test "gaps chain on trek 95, until one tilt fills in every height" {
  var player = Player(:trek, 95)
  expect player.one_by_one(trek_95_notes)
    .words()
    .list()
    .join(" ")
    .ends_with(
      "Working ranges: pines -2 to +4, walls -4 to -3, crags -4 to +2, heath +3 to +4, dunes -4"
    )
  var expected = copy player.game().sheet.heights
  expected[10] = 36
  _ = player.type_line("fill")
  expect player.game().sheet.heights == expected

  expect player.type_line("crags = walls + 2").contains("Working ranges: pines 0 to +1,")
  expect player.type_line("pines = walls + 3").starts_with("That would leave no possible tilts")
  expect player.type_line("pines = walls + 4").starts_with("Case: ")
  _ = player.one_by_one(["heath 4", "fill"])
  heights = player.game().sheet.heights
  expect not heights.has(none) and heights[0] == 36 and heights[12] == 32 and heights[15] == 35
}

test "fill names a walk between posts that's out, or a height that's too great" {
  (number, line, reason) = each(
    (95, "dunes -3", "By your notes, the walk between posts F-G is out by 1 metre."),
    (9, "heath 4 walls 4", "By your notes, A would be 100, and heights are from 0 to 99."),
  )

  var player = Player(:trek, number)
  _ = player.type_line(line)
  expect player.refused_fill() == reason
}

test "a loop that's out doesn't stop fill, if it can't be reached" {
  var player = Player(:trek, 95)
  _ = player.type_line("pines 1 walls 0 heath 0")
  expect player.type_line("fill").contains("(D 37)")
  _ = player.type_line("dunes -4")
  expect player.refused_fill() == "By your notes, the loop I-J-N-M-I is out by 7 metres."
}
