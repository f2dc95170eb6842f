import ./samples { valley_map }

test "a road walked against its arrow looks the opposite" {
  expect leg_between(valley_map(), 1, 0)
    == Leg { from: 1, to: 0, scenery: 0, looks: -2, direction: -1 }
  expect legs_of(valley_map(), [0, 1, 5]) is none
}

test "a loop's apparent rise is all tilt" {
  // A-B-E-D-A looks +2 +5 +2 -1, with two roads of each scenery: 2 * 3 - 2 * -1 = 8.
  expect clue_from(valley_map(), [0, 1, 4, 3, 0])?.equation
    == Equation { weights: [2, -2], total: 8 }
}

test "an open walk is a clue only from post to post" {
  expect clue_from(valley_map(), [0, 3]) is none
  expect clue_from(valley_map(posted: [0, 3]), [0, 3])
    == Clue { stops: [0, 3], true_rise: 2, equation: Equation { weights: [0, 1], total: -1 } }
}

test "each loop and each walk between posts is found once, shortest first" {
  expect all_clues(valley_map(posted: [3, 4])).map(clue => clue.stops) == [
    [3, 4],
    [3, 0, 1, 4],
    [0, 1, 4, 3, 0],
    [1, 2, 5, 4, 1],
    [3, 0, 1, 2, 5, 4],
    [0, 1, 2, 5, 4, 3, 0],
  ]
}
