import ./cases { Case }
import ./notes { exact_notes }
import ./samples { valley, valley_map, valley_road }

fn settled_sheet() -> Sheet {
  rolls = [valley().roll(valley_road(0, 1)), valley().roll(valley_road(1, 2))]
  Sheet { ..Sheet(valley_map()), rolls }
}

fn first_hint(sheet: Sheet) -> Hint {
  var tutor = Tutor(sheet)
  tutor.hint(sheet, 2)
}

test "a loop is traced, then worked out, and then a roll is advised and read" {
  var sheet = Sheet(valley_map()), tutor = Tutor(sheet)
  expect tutor.hint(sheet, 2) is :trace(clue) and clue.stops == [0, 1, 4, 3, 0]
  expect tutor.hint(sheet, 2) is :work_out(_, :gap(0, 1, 4), _, _)
  expect tutor.hint(sheet, 2) is :roll(road, 2, _) and road == valley_road(0, 1)
  sheet.rolls.push(valley().roll(valley_road(0, 1)))
  expect tutor.hint(sheet, 2) is :read_ball(_, _, after) and after.ranges[0].low == 3
}

test "tilts that the player has deduced are skipped, and lucky guesses aren't" {
  expect first_hint(Sheet { ..settled_sheet(), notes: exact_notes([3, -1]) }) is :climb(leg, _)
    and leg.to == 1
  expect first_hint(Sheet { ..Sheet(valley_map()), notes: exact_notes([3, -1]) }) is :trace(_)
}

test "a wrong note is mended before the heights" {
  var sheet = Sheet { ..settled_sheet(), notes: exact_notes([3, -1]) }, tutor = Tutor(sheet)
  _ = tutor.hint(sheet, 2)
  sheet.notes = exact_notes([3, 2])
  expect tutor.hint(sheet, 2) == :fix_note(:between(1, -1, -1), true)
  sheet.notes = [:between(0, 2, 4), :between(1, 0, 2)]
  expect tutor.hint(sheet, 2) == :fix_note(:between(1, -1, -1), true)
  sheet.notes = [:gap(1, 0, 1)]
  expect tutor.hint(sheet, 2) == :fix_note(:gap(1, 0, -4), true)

  // The gap is right, so it carries the wrong note of the walls over to the pines.
  sheet.notes = [:between(0, 2, 2), :gap(0, 1, 4), :between(1, -2, -2)]
  expect tutor.hint(sheet, 2) == :fix_note(:between(0, 3, 3), false)
}

test "with every height right, only the roads are left" {
  var sheet = Sheet { ..settled_sheet(), heights: [20, 19, 20, 22, 21, 19] }
  expect first_hint(sheet) == :fix_road(valley_road(0, 1), valley())
  sheet.accused = [valley_road(0, 1), valley_road(3, 4)]
  expect first_hint(sheet) == :fix_road(valley_road(3, 4), valley())
  sheet.accused = [valley_road(0, 1)]
  expect first_hint(sheet) == :hand_in
}

test "tilts that take a harder walk to deduce are skipped too, if they're right" {
  sheet = Sheet(Case(:trek, 95).map)
  expect first_hint(Sheet { ..sheet, notes: exact_notes([1, -3, -1, 4, -4]) }) is :climb(_, _)
  expect first_hint(Sheet { ..sheet, notes: exact_notes([2, -4, 0, 3, -4]) }) is :trace(_)
}
