import random
import ./cases { Case, Level }
import ./fact_check
import ./samples { valley_map }

test "a loop is added up to an equation" {
  expect describe(valley_map(), [0, 3, 4, 1, 0]) == """
      A to D   looks  +1   truly +1 - walls
      D to E   looks  -2   truly -2 - walls
      E to B   looks  -5   truly -5 + pines
      B to A   looks  -2   truly -2 + pines
      In all   looks  -8   truly -8 + 2 x pines - 2 x walls
    A round trip truly rises 0, so 2 x pines - 2 x walls = +8.
    """
}

test "a walk between posts is compared with their heights" {
  expect describe(valley_map(posted: [0, 3]), [3, 0])
    .ends_with("By the posts, it truly rises -2, so walls = -1.")
}

test "other walks lead to no equation" {
  expect describe(valley_map(), [0, 1]).ends_with("In all   looks  +2   truly +2 - pines")
  expect describe(valley_map(), [0, 1, 0]).contains("The tilts cancel out")
}

test "a walk of any length is added up truly, on lines that fit on the screen" {
  case = Case(each(Level.all), each(119..=121))
  var rng = random.new(1), stops: List<Size> = [0]
  for _ in 0..300 {
    next = case.map.neighbors(stops[stops.size - 1])
    stops.push(next[rng.below(next.size)])
    fact_check.expect_true(describe(case.map, stops), case)
  }
}
