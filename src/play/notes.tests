// Noting tilts, ranges and gaps, and rubbing them out.
import ../words
import ./helpers { Player, valley_player }

test "a range replaces its scenery's earlier one, and is rubbed out like a tilt" {
  var player = valley_player()
  expect player.type_line("Pines -2 TO +1").contains("so +1 to +4")
  expect player.game().sheet.notes == [:between(0, -2, 1)]
  _ = player.type_line("pines 3 to 4")
  expect player.game().sheet.notes == [:between(0, 3, 4)]
  expect not player.type_line(each("pines 2", "pines 2 to 2")).contains("Your notes")
  expect player.game().sheet.notes == [:between(0, 2, 2)]
  _ = player.type_line("pines 3 to 4")
  _ = player.type_line("pines ?")
  expect player == valley_player()
}

test "a gap is read with or without spaces, and replaces one that was named the other way round" {
  (line, gap) = each(
    ("pines = walls + 3", 3),
    ("pines=walls+3", 3),
    (" Pines =WALLS -3 ", -3),
    ("pines= walls- 8", -8),
    ("pines = walls", 0),
    ("pines = walls - 0", 0),
  )

  var player = valley_player()
  _ = player.type_line("walls = pines + 1")
  _ = player.type_line(line)
  expect player.game().sheet.notes == [:gap(0, 1, gap)]
  _ = player.type_line(each("pines = walls ?", "walls=pines?"))
  expect player == valley_player()
}

test "an = before a number is still only a separator" {
  var player = valley_player()
  _ = player.type_line("pines = -2, walls=1")
  expect player.game().sheet.notes == [:between(0, -2, -2), :between(1, 1, 1)]
}

test "a gap that's too wide for any tilts is refused" {
  var player = valley_player()
  gap = each("+ 9", "- 9", "+ 9223372036854775807", "- 9223372036854775808")
  expect player.type_line("pines = walls {gap}")
    == "That would leave no possible tilts from -4 to +4, so nothing is written. You have no notes."
  expect player == valley_player()
}

test "a line that contradicts the notes is refused whole, and shows them" {
  var player = Player(:stroll, 1)
  _ = player.one_by_one(["pines = walls + 3", "walls -3"])
  before = copy player
  for line in ["pines 2", "walls 2", "A 50 pines 4", "pines 1 to 4"] {
    expect player.type_line(line).ends_with("written. Your notes: pines = walls + 3, walls -3")
    expect player == before
  }

  for line in ["pines 1 to 0", "pines -5 to 0", "pines = pines", "pines = crags", "pines walls 3"] {
    _ = player.type_line(line)
    expect player == before
  }

  expect player.type_line("pines 0").starts_with("Case: ")
  expect player.type_line("pines 1").starts_with("That would leave no possible tilts")
  expect player.type_line("pines 1 walls -2").ends_with("Working ranges: pines +1, walls -2")
}

test "a note for every scenery and every pair fits on the screen, and reveal replaces them all" {
  var player = Player(:trek, 95)
  names = words.scenery_names
  for at, name in names {
    _ = player.type_line("{name} -4 to +3")
    for below, other in names[..at] { _ = player.type_line("{name} = {other} + {at - below}") }
  }

  expect player.game().sheet.notes.size == 15
  for line in ["map", "hint", "pines 4"] {
    reply = player.printed(line)
    expect reply.lines().all(row => row.size <= 80)
    expect player.game().sheet.notes.all(note => reply.contains(words.note(note)))
  }

  var unaided = Player(:trek, 95)
  expect player.type_line("reveal") == unaided.type_line("reveal")
  _ = player.one_by_one(["new", "pines = walls", "new trek 95"])
  expect player == Player(:trek, 95)
}

test "rubbing out what isn't there draws the map once, and changes nothing" {
  var player = Player(:stroll, 1)
  fresh_map = player.printed("map")
  expect player.printed("pardon AB; pines ?; pines = walls ?; A ?") == fresh_map
  expect player == Player(:stroll, 1)
}
