import ./land { Slope }
import ./samples { valley_map, valley_road }

fn said(hint: Hint) -> Text { describe(hint, Sheet(valley_map()), 2).replace("\n", " ") }

test "a ball puts the tilt above, exactly at or below what its road looks" {
  (slope, expected) = each(
    (Slope.falls, "rolls from A down to B. So the tilt of the pines is more than +2."),
    (Slope.level, "stays put between A and B. So the tilt of the pines is exactly +2."),
    (Slope.climbs, "rolls from B down to A. So the tilt of the pines is less than +2."),
  )

  expect read_ball(Roll { road: valley_road(0, 1), slope })
    == "AB looks +2, and the ball {expected}"
}

test "a wrong note is put right, and an honest road is pardoned" {
  expect said(:fix_note(:between(1, -1, -1), true))
    == "Your note is wrong: the tilt of the walls is -1. Type walls -1."
  expect said(:fix_note(:gap(1, 0, -4), true))
    == "Your note is wrong: the true gap is walls = pines - 4. Type walls = pines - 4."
  expect said(:fix_road(valley_road(3, 4), samples.valley()))
    == "DE looks -2, and truly rises -1. No ball seems to roll uphill there, so type pardon DE."
}

test "a wrong note is rubbed out if the truth can't be noted yet" {
  (truth, line) =
    each((Finding.between(1, -1, -1), "walls ?"), (Finding.gap(1, 0, -4), "walls = pines ?"))
  expect said(:fix_note(truth, false))
    .ends_with(". Another wrong note is in the way. Type {line} to rub this one out.")
}

test "two tilts that are equal are told without a gap, and narrow nothing" {
  before = Knowledge.blank(valley_map())
  expect words.gap(0, 1, 0) == "pines = walls"
  expect news(before, before.with_finding(:gap(0, 1, 0))) == "Settle either, and you have both."
}
