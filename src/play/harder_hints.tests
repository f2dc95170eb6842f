// Hints that use a harder walk, whose sum doesn't come down to one tilt or to the gap between two.
import ../cases { Case, Number }
import ../land
import ../model
import ../session { session_on }
import ../words
import ./helpers { Player, fetch_warning }

// Once the posts give the crags, the two loops say that 2 x pines - walls and 2 x pines + walls are
// both 0. Each alone leaves the same ranges, so only the two together settle the case.
fn crossing_player() -> Player {
  truth = land.Land { heights: [20, 23, 20, 20, 20, 20, 20, 21, 20, 20, 20, 20], tilts: [0, 0, 1] }
  var routes = List<land.Route>()
  for scenery, roads in ["AB BC GH HL EI IJ", "CG GK", "AE EF FG KL CD"] {
    for ends in roads.words() {
      routes.push(land.Route { from: ends[0] - 'A', to: ends[1] - 'A', scenery })
    }
  }

  case = cases.offer(:trek, 1, truth, truth.survey(4, routes, [2, 3])) else panic("it's fair")
  Player { session: session_on(case) }
}

// Each true gap, and for each scenery the true tilt and the narrowest range that the map allows.
fn true_notes(case: Case) -> List<Text> {
  (truth, lands) = (case.land.tilts, model.possible_lands(case.map))
  var lines = List<Text>()
  for at, tilt in truth {
    possible = lands.map(land => land.tilts[at]).sorted()
    lines.push("{words.scenery(at)} {tilt}")
    lines.push("{words.scenery(at)} {possible[0]} to {possible[possible.size - 1]}")
    for other in 0..at { lines.push(words.gap(at, other, tilt - truth[other])) }
  }

  lines
}

test "the hints finish trek 95 without a ball, whether or not any are left" {
  (lines, balls_left): (List<Text>, Int) = each(([], 3), (["roll fg", "roll gk", "roll ij"], 0))
  var player = Player(:trek, 95)
  _ = player.one_by_one(lines)
  expect player.follow_hints().starts_with("Solved!")
  expect (player.game().balls_left(), player.game().balls_fetched) == (balls_left, 0)
}

test "the hints finish trek 27 with one ball on NO, even if it's the last" {
  (lines, rolled): (List<Text>, Str) = each(([], "NO"), (["roll ei", "roll gk"], "EI GK NO"))
  var player = Player(:trek, 27)
  _ = player.one_by_one(lines)
  expect player.follow_hints().starts_with("Solved!")
  expect player.game().sheet.rolls.map(roll => words.road(roll.road)).join(" ") == rolled
}

test "a harder walk is traced, and then settles trek 95" {
  var player = Player(:trek, 95)
  hints = player.hints(8)
  expect hints[6].contains("Follow the loop A-B-C-G-K-O-N-J-I-E-A,")
  expect hints[7].contains("In all")
    and hints[7].ends_with(
      "You already know that crags = pines - 2, heath = walls + 7, dunes = -4, "
        + "pines is from -2 to +4 and walls is from -4 to -3. That leaves 3 x pines - 4 x walls = +15. "
        + "In whole numbers, that fits only pines +1 with walls -3. "
        + "With all that's known so far, pines = +1, walls = -3, crags = -1 and heath = +4."
    )
}

test "the hints come back to the harder walk of trek 27 after a ball, and trace it again" {
  var player = Player(:trek, 27)
  hints = player.hints(9)
  expect hints[7].contains("That leaves pines + walls = +3.")
  expect hints[7].contains("fits only pines -1 with walls +4, or pines 0 with walls +3.")
  expect hints[8].contains("Type roll NO ")
  expect player.type_line("roll no").contains("stays put")
  later = player.hints(3)
  expect later[1].cut_text("Follow ").1 == hints[6].cut_text("Follow ").1
  expect later[2].contains("In all")
}

test "only the tilts within the known ranges are listed as fitting on trek 32" {
  var player = Player(:trek, 32)

  // Dunes are crags - 1.
  expect player.hints(6)[5].contains("fits only crags +1 with heath -3, or crags +3 with heath 0.")
  expect player.follow_hints().starts_with("Solved!")
  expect player.game().sheet.rolls is [roll]
    and words.road(roll.road) is "AB" | "BC" | "AE" | "GK" | "JK" | "NO"
}

test "two walks are used together, whether or not the first narrows a range by itself" {
  (lines, count, first_ending): (List<Text>, Size, Str) = each(
    ([], 6, "pines is from -2 to +2."),
    (["roll ab", "roll bc"], 8, "That narrows no range yet, but it will with a second walk."),
  )

  var player = crossing_player()
  _ = player.one_by_one(lines)
  var follower = copy player
  expect follower.follow_hints().starts_with("Solved!")
  expect follower.game().sheet.rolls == player.game().sheet.rolls

  hints = player.hints(count)
  expect hints[count - 4].contains("Follow the loop G-H-L-K-G,")
  expect hints[count - 3].ends_with(first_ending)
  expect hints[count - 2].contains("Follow the loop A-B-C-G-F-E-A,")
  expect hints[count - 1].ends_with(
    "You also have 2 x pines - walls = 0, from G-H-L-K-G. Together, they fit only pines 0 with "
      + "walls 0. With all that's known so far, pines = 0 and walls = 0."
  )
}

test "the advice and its warning count on what a harder walk will say after the ball" {
  (number, lines, roads, is_warned): (Number, List<Text>, Str, Bool) = each(
    (27, ["roll ei", "roll gk"], "NO", false),
    (11, ["roll lp"], "BC GH", false),
    (11, ["roll lp", "roll op"], "BC GH", true),
  )

  var player = Player(:trek, number)
  _ = player.one_by_one(lines)
  advice = player.hints(12)[11]
  expect roads.words().any(road => advice.contains("Type roll {road} "))
  expect advice.ends_with(fetch_warning) == is_warned
}

test "a loop leaves four pairs of tilts on trek 11" {
  var player = Player(:trek, 11)
  _ = player.type_line("roll lp")
  hints = player.hints(6)
  expect hints[4].contains("Follow the loop G-H-L-K-G,")
  expect hints[5].contains(
    "fits only crags -4 with dunes -2, or crags -3 with dunes 0, or crags -2 with dunes +2, or "
      + "crags -1 with dunes +4."
  )
}

test "the hints finish a case with harder walks, whichever true note is made, and whenever" {
  fresh = each(Player(:trek, 11), Player(:trek, 27), Player(:trek, 95), crossing_player())
  for line in true_notes(fresh.game().case) {
    for hints_first in [0, 3, 5] {
      var player = copy fresh
      _ = player.hints(hints_first)
      expect player.type_line(line).starts_with("Case: ")
      expect player.follow_hints().starts_with("Solved!") and player.game().balls_fetched == 0
    }
  }
}
