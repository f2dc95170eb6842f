// Puts each kind of hint into words.
import ./drawing
import ./equations { Finding }
import ./knowledge { Knowledge }
import ./land { Land, Road, Roll }
import ./ledger
import ./sheet { Sheet }
import ./trials { Step }
import ./tutor { Hint }
import ./walks { Clue, Leg }
import ./words { junction, listed, paragraph, scenery, signed }

pub fn describe(hint: Hint, sheet: Sheet, balls_left: Size) -> Text {
  match hint {
    :trace(clue) => "{drawing.draw(sheet, traced: clue.stops)}\n\n{paragraph(trace(clue))}"
    :work_out(clue, finding, before, after) => {
      reasoning = work_out(clue, finding, before, after)
      "{ledger.describe(sheet.map, clue.stops)}\n{paragraph(reasoning)}"
    }
    :try_tilts(step, before, after) => {
      reasoning = try_tilts(step, before, after)
      "{ledger.describe(sheet.map, step.trial.clue.stops)}\n{paragraph(reasoning)}"
    }
    :read_ball(roll, before, after) => paragraph("{read_ball(roll)} {news(before, after)}")
    :roll(road, needed, known) => paragraph(advise_roll(road, known, needed > balls_left))
    :fix_note(truth, can_be_noted) => fix_note(truth, can_be_noted)
    :climb(leg, answer) => "{paragraph(climb(leg, answer))}\n{shortcut(sheet, answer)}"
    :fix_road(road, answer) => paragraph(fix_road(road, answer))
    :hand_in => "Everything adds up. Type check."
  }
}

fn trace(clue: Clue) -> Text {
  walk = words.walk(clue.stops)
  idea = if clue.is_loop() {
    "Follow the loop {walk}, which has to end at the height where it began."
  } else {
    "Follow {walk}, which has to rise by the difference between its two posts."
  }

  "{idea} Type walk {walk} to add it up, or hint to be told what it reveals."
}

fn work_out(clue: Clue, finding: Finding, before: Knowledge, after: Knowledge) -> Text {
  var sentences = List<Text>()
  facts = facts_used(clue, before)
  if not facts.is_empty() { sentences.push("You already know that {listed(facts)}.") }
  if finding is :gap(upper, lower, gap) {
    sentences.push("That means {words.gap(upper, lower, gap)}.")
  }

  sentences.push(news(before, after))
  sentences.join(" ")
}

// Each sentence begins a line, which keeps the equations in one piece.
fn try_tilts(step: Step, before: Knowledge, after: Knowledge) -> Text {
  clue = step.trial.clue
  shorter = before.substituted(clue.equation)
  unknowns = shorter.sceneries()
  facts = facts_used(clue, before) + unknowns.map(index => range_of(index, before))
  var sentences: List<Text> = [
    "You already know that {listed(facts)}.",
    "That leaves {ledger.equation(shorter)}.",
    "In whole numbers, that fits only {alternatives(step.trial.fits, unknowns)}.",
  ]
  if step.cross_check is some(check) {
    earlier = ledger.equation(before.substituted(check.clue.equation))
    sentences.push("You also have {earlier}, from {words.walk(check.clue.stops)}.")
    sentences.push("Together, they fit only {alternatives(check.fits, unknowns)}.")
  }

  sentences.push(
    if after == before {
      copy "That narrows no range yet, but it will with a second walk."
    } else {
      news(before, after)
    }
  )
  sentences.join("\n")
}

// As in "pines -1 with walls +4, or pines 0 with walls +3".
fn alternatives(choices: [List<Int>], unknowns: [Size]) -> Text {
  choices
    .map(tilts => unknowns.map(index => "{scenery(index)} {signed(tilts[index])}").join(" with "))
    .join(", or ")
}

// What has to be put into the clue's equation to bring it down to one or two tilts.
fn facts_used(clue: Clue, known: Knowledge) -> List<Text> {
  var facts = List<Text>()
  for index, weight in clue.equation.weights {
    if weight == 0 { continue }
    first = known.first_in_group(index)
    if known.ranges[index].is_settled() {
      facts.push(range_of(index, known))
    } else if first != index {
      facts.push(words.gap(index, first, known.ranges[index].low - known.ranges[first].low))
    }
  }

  facts
}

fn range_of(index: Size, known: Knowledge) -> Text {
  range = known.ranges[index]
  if range.is_settled() { return "{scenery(index)} = {signed(range.low)}" }
  "{scenery(index)} is from {signed(range.low)} to {signed(range.high)}"
}

// The ranges that a step has narrowed.
fn news(before: Knowledge, after: Knowledge) -> Text {
  var narrowed = List<Text>()
  for index, now in after.ranges {
    was = before.ranges[index]
    if (now.low, now.high) != (was.low, was.high) { narrowed.push(range_of(index, after)) }
  }

  if narrowed.is_empty() { return "Settle either, and you have both." }
  "With all that's known so far, {listed(narrowed)}."
}

fn read_ball(roll: Roll) -> Text {
  road = roll.road
  comparison = match roll.slope {
    :falls => "more than"
    :level => "exactly"
    :climbs => "less than"
  }

  "{words.road(road)} looks {signed(road.looks)}, and the ball {words.roll(roll)}. "
    + "So the tilt of the {scenery(road.scenery)} is {comparison} {signed(road.looks)}."
}

fn advise_roll(road: Road, known: Knowledge, is_short_of_balls: Bool) -> Text {
  warning = if is_short_of_balls { " You may have to fetch a ball before you're done." } else { "" }
  "No loop adds anything simple now, so it's time for a ball. So far, {range_of(road.scenery, known)}. Type roll "
    + "{words.road(road)} to learn whether it's above, at or below {signed(road.looks)}.{warning}"
}

// What's to be typed has a line of its own, which keeps it in one piece.
fn fix_note(truth: Finding, can_be_noted: Bool) -> Text {
  (fact, rub_out) = match truth {
    :between(index, low, high) =>
      ("the tilt of the {scenery(index)} is {words.span(low, high)}", "{scenery(index)} ?")
    :gap(upper, lower, gap) =>
      ("the true gap is {words.gap(upper, lower, gap)}", "{words.gap(upper, lower, 0)} ?")
  }

  remedy = if can_be_noted {
    "Type {words.note(truth)}."
  } else {
    "Another wrong note is in the way.\nType {rub_out} to rub this one out."
  }

  "Your note is wrong: {fact}.\n{remedy}"
}

fn climb(leg: Leg, answer: Land) -> Text {
  (from, to) = (answer.heights[leg.from], answer.heights[leg.to])
  "{junction(leg.from)} is {from}. The road from there to {junction(leg.to)} truly rises "
    + "{ledger.true_rise(leg)}, and {scenery(leg.scenery)} = {signed(answer.tilts[leg.scenery])}, "
    + "which makes {signed(to - from)}. So {junction(leg.to)} is {to}."
}

// The hints have mended every wrong note by now, so the true tilts contradict none.
fn shortcut(sheet: Sheet, answer: Land) -> Text {
  var missing = List<Text>()
  for index, range in sheet.working_ranges() {
    if not range.is_settled() {
      missing.push("{scenery(index)} {signed(answer.tilts[index])}")
    }
  }

  if missing.is_empty() { return "Shortcut: type fill." }
  "Shortcut: type {missing.join(" ")}, then type fill."
}

fn fix_road(road: Road, answer: Land) -> Text {
  verdict = if road.is_deceptive(answer.heights) {
    "It's deceptive, so type accuse"
  } else {
    "No ball seems to roll uphill there, so type pardon"
  }

  "{words.road(road)} looks {signed(road.looks)}, and truly rises "
    + "{signed(road.true_rise(answer.heights))}. {verdict} {words.road(road)}."
}
