import ./samples { valley, valley_map }

fn valley_session() -> Session {
  Session { game: Game(cases.offer(:stroll, 1, valley(), valley_map()) else panic("it's fair")) }
}

// The answer to a line, with its wrapped lines joined again.
fn Session.type_line(edit self, line: Str) -> Text {
  :say(text) = @answer(line, 77) else return "(quit)"
  text.replace("\n", " ")
}

test "new keeps the level and picks a number, unless it's told them" {
  var session = valley_session()
  expect session.type_line("NEW ramble 5").starts_with("Case: ramble 5 ")
  expect session.type_line("new").starts_with("Case: ramble 77 ")
  expect session.type_line("new 3").starts_with("Case: ramble 3 ")
}

test "an empty line draws the map" {
  var session = valley_session()
  expect session.type_line("  ").contains("[A 20]-- pines +2 -->(B  ?)")
}

test "a mistyped line is explained, and changes nothing" {
  (line, explanation) = each(
    ("dance", "I don't know that command."),
    ("quit now", "Type quit by itself."),
    ("roll", "Name one road by its two ends, as in roll AB."),
    ("roll abc", "Name one road"),
    ("roll ae", "No road joins A and E."),
    ("roll aa", "No road joins A and A."),
    ("roll ag", "The junctions are A to F."),
    ("roll é", "The junctions are A to F."),
    ("fetch", "You still have a ball in hand."),
    ("new 0", "Type new, or add a level"),
    ("new hike trek", "Type new, or add a level"),
  )

  var session = valley_session()
  expect session.type_line(line).starts_with(explanation)
  expect session == valley_session()
}

test "any bytes at all get an answer" (line: List<u8>) {
  var session = valley_session()
  _ = session.answer(line, 1)
}

test "balls run out, a road is paid for once, and a ball can be fetched" {
  var session = valley_session()
  first = "The ball rolls from A down to B. You would swear that it rolled uphill! Balls left: 1."
  expect session.type_line("roll AB") == first
  expect session.type_line("r b-a") == first
  expect session.type_line("roll b c") == "The ball rolls from C down to B. Balls left: 0."
  expect session.type_line("roll DE").starts_with("You have no balls left.")
  expect session.type_line("fetch").starts_with("You trudge")
  expect session.type_line("roll DE") == "The ball rolls from D down to E. Balls left: 0."
}
