// Sets a walk out road by road, and adds it up.
import ./land { RoadMap }
import ./walks { Clue, Leg, clue_from, equation_of, legs_of }
import ./words { paragraph, signed }

// The stops have to be joined by roads.
pub fn describe(map: RoadMap, stops: [Size]) -> Text {
  legs = legs_of(map, stops) else panic("a walk keeps to the roads")
  var lines = legs.map(leg => {
    row("{words.junction(leg.from)} to {words.junction(leg.to)}", leg.looks, true_rise(leg))
  })

  sum = equation_of(legs, 0, map.scenery_count)
  lines.push(
    row("In all", sum.total, signed(sum.total) + terms(sum.weights.map(weight => -weight)))
  )
  if clue_from(map, stops) is some(clue) { lines.push(paragraph(conclusion(clue))) }
  lines.join("\n")
}

// As in "+2 - pines".
pub fn true_rise(leg: Leg) -> Text { signed(leg.looks) + term(-leg.direction, leg.scenery) }

fn row(name: Str, looks: Int, truly: Str) -> Text {
  "  {name}   looks {signed(looks).pad_start(3)}   truly {truly}"
}

fn conclusion(clue: Clue) -> Text {
  reason = if clue.is_loop() {
    "A round trip truly rises 0"
  } else {
    "By the posts, it truly rises {signed(clue.true_rise)}"
  }

  (weights, total) = (clue.equation.weights, clue.equation.total)
  first = weights.first_where(weight => weight != 0)
    else return "{reason}. The tilts cancel out, so this walk says nothing about them."

  // The equation is turned round if need be, so that it doesn't begin with a minus.
  left = terms(weights.map(weight => weight * first.sign()))
  "{reason}, so {left.trim_prefix(" + ")} = {signed(total * first.sign())}."
}

fn terms(weights: [Int]) -> Text {
  List.filled_by(weights.size, scenery => term(weights[scenery], scenery)).join("")
}

fn term(weight: Int, scenery: Size) -> Text {
  if weight == 0 { return "" }
  times = if weight.abs() == 1 { "" } else { "{weight.abs()} x " }
  " {if weight > 0 { "+" } else { "-" }} {times}{words.scenery(scenery)}"
}
