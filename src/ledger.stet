// Sets a walk out road by road, and adds it up.
import ./equations { Equation }
import ./land { RoadMap }
import ./walks { Clue, Leg, clue_from, equation_of, legs_of }
import ./words { paragraph, signed }

// The stops have to be joined by roads.
pub fn describe(map: RoadMap, stops: [Size]) -> Text {
  legs = legs_of(map, stops) else panic("a walk keeps to the roads")
  var lines = legs.map(leg => {
    row_start("{words.junction(leg.from)} to {words.junction(leg.to)}", leg.looks) + true_rise(leg)
  })

  lines.append(total_rows(equation_of(legs, 0, map.scenery_count)))
  if clue_from(map, stops) is some(clue) { lines.push(paragraph(conclusion(clue))) }
  lines.join("\n")
}

// As in "+2 - pines".
pub fn true_rise(leg: Leg) -> Text { signed(leg.looks) + term(-leg.direction, leg.scenery) }

fn row_start(name: Str, looks: Int) -> Text {
  "  {name}   looks {signed(looks).pad_start(3)}   truly "
}

// A sum that's too wide for the screen goes on below where it began.
fn total_rows(sum: Equation) -> List<Text> {
  pieces = [signed(sum.total)] + terms(sum.weights.map(weight => -weight))
  words.rows(row_start("In all", sum.total), pieces)
}

fn conclusion(clue: Clue) -> Text {
  reason = if clue.is_loop() {
    "A round trip truly rises 0"
  } else {
    "By the posts, it truly rises {signed(clue.true_rise)}"
  }

  if clue.equation.weights.all(weight => weight == 0) {
    return "{reason}. The tilts cancel out, so this walk says nothing about them."
  }

  "{reason}, so {equation(clue.equation)}."
}

// As in "2 x pines - walls = +3". It's turned round if need be, so as not to begin with a minus.
pub fn equation(of: Equation) -> Text {
  first = of.weights.first_where(weight => weight != 0) else panic("an equation names a tilt")
  left = terms(of.weights.map(weight => weight * first.sign())).join("")
  "{left.trim_prefix(" + ")} = {signed(of.total * first.sign())}"
}

fn terms(weights: [Int]) -> List<Text> {
  List.filled_by(weights.size, scenery => term(weights[scenery], scenery))
}

fn term(weight: Int, scenery: Size) -> Text {
  if weight == 0 { return "" }
  times = if weight.abs() == 1 { "" } else { "{weight.abs()} x " }
  " {if weight > 0 { "+" } else { "-" }} {times}{words.scenery(scenery)}"
}
