import ./land { max_tilt }
import ./play/helpers { Player, valley_player }

// No case could be settled without the range of the tilts, so it has to be the solver's own.
test "the player is told the true range of the tilts, the balls in hand and the commands" {
  var player = valley_player()
  range = "from -{max_tilt} to +{max_tilt}"
  expect max_tilt == 4 and player.type_line("rules").contains("whole number, {range}.")
  expect player.session.greeting()
    .contains("Case: stroll 1    Balls left: 2    Each tilt is {range}\n")
  _ = player.type_line("roll ab")
  expect player.type_line("map").starts_with("Case: stroll 1    Balls left: 1 ")
  expect player.type_line("help").contains("roll a ball on the road from A to B")
}

test "help and rules teach ranges, gaps and fill, within 80 columns" {
  text = each(help, rules)
  expect [" to ", "pines = walls + 3", "fill "].all(lesson => text.contains(lesson))
  expect text.contains("range") and text.lines().all(line => line.size <= 80)
}

test "help shows a line of several commands that can be typed" {
  expect help.contains("Join commands with ;")
  example = help.lines().first_where(line => line.has(';') and line.ends_with("; check"))
    else panic("it gives an example")
  var player = Player(:stroll, 1)
  expect player.type_line("pines 0; {example}").contains("Solved!")
}
