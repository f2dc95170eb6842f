// Rolling and fetching balls.
import ../cases { Level }
import ../words
import ./helpers { Player, valley_player }

test "balls run out, a road is paid for once, and a ball can be fetched" {
  var player = valley_player()
  first = "The ball rolls from A down to B. You would swear that it rolled uphill! Balls left: 1."
  expect player.type_line("roll AB") == first
  expect player.type_line("r b-a") == first
  expect player.type_line("roll b c") == "The ball rolls from C down to B. Balls left: 0."
  expect player.type_line("roll DE").starts_with("You have no balls left.")
  expect player.type_line("fetch").starts_with("You trudge")
  expect player.type_line("roll DE") == "The ball rolls from D down to E. Balls left: 0."
}

// The expected words are worked out from the true heights alone.
test "a ball is truthfully told of and drawn, however its road looks and whichever way it slopes" {
  var kinds_of_road = Set<(Int, Int)>()
  for fresh in Level.all.flat_map(level => [Player(level, 2), Player(level, 12)]) {
    level = fresh.game().case.level
    heights = fresh.game().case.land.heights
    for road in fresh.game().case.map.roads {
      (from, to) = (words.junction(road.from), words.junction(road.to))
      rise = heights[road.to] - heights[road.from]
      (upper, lower) = if rise > 0 { (to, from) } else { (from, to) }
      (motion, caption) = if rise == 0 {
        ("stays put between {from} and {to}", copy "ball still")
      } else {
        ("rolls from {upper} down to {lower}", "ball to {lower}")
      }

      wonder = if road.looks * rise < 0 { " You would swear that it rolled uphill!" } else { "" }
      var player = copy fresh
      expect player.type_line("roll {to}{from}")
        == "The ball {motion}.{wonder} Balls left: {level.balls - 1}."
      map = player.type_line("map")
      expect map.contains(caption) and map.count("ball ") == 1
      kinds_of_road.add((road.looks.sign(), rise.sign()))
    }
  }

  // The roads looked to fall, to be level and to climb, and each of those truly did all three.
  expect kinds_of_road.size == 9
}

test "a fetch is refused while there's a ball in hand, and changes nothing" {
  var player = valley_player()
  expect player.type_line("fetch") == "You still have a ball in hand."
  expect player == valley_player()
}

test "a road is rolled again for free with no ball left, and reveal still shows the balls" {
  var player = Player(:stroll, 1)
  rolled = player.printed("roll AB; roll BC; roll AB")
  expect rolled.count("The ball rolls") == 3
  expect rolled.ends_with("\n\nThe ball rolls from A down to B. Balls left: 0.")
  expect player.printed("reveal").lines()[..4] == [
    "Case: stroll 1    Balls left: 0    Each tilt is from -4 to +4",
    "",
    "            ball to B            ball to B",
    "   (A 69)-- walls -4 -->[B 68]-- walls -2! ->(C 69)",
  ]
}
