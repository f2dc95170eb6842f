fn three_sceneries() -> Knowledge {
  Knowledge.blank(RoadMap { columns: 1, junction_count: 0, scenery_count: 3, roads: [], posts: [] })
}

fn Knowledge.ends(self) -> List<(Int, Int)> { @ranges.map(range => (range.low, range.high)) }

test "a gap between two tilts narrows both, and they then move together" {
  known = three_sceneries().with_finding(:gap(0, 1, 4))
  expect known.ends() == [(0, 4), (-4, 0), (-4, 4)]
  expect known.with_finding(:between(1, -1, 4)).ends() == [(3, 4), (-1, 0), (-4, 4)]
  expect known.with_finding(:gap(2, 1, -3)).ends() == [(3, 4), (-1, 0), (-4, -3)]
  expect known.with_finding(:between(0, -4, -1)).is_impossible()
}

test "a ball puts the tilt above, at or below what its road looks" {
  road = land.Road { from: 0, to: 1, scenery: 2, looks: 1 }
  expect read_roll(Roll { road, slope: :falls }) == :between(2, 2, 4)
  expect read_roll(Roll { road, slope: :level }) == :between(2, 1, 1)
  expect read_roll(Roll { road, slope: :climbs }) == :between(2, -4, 0)
}

test "an equation about three tilts is read once enough is known" {
  equation = Equation { weights: [1, 1, -2], total: 6 }
  expect three_sceneries().read_equation(equation) is none
  expect three_sceneries().with_finding(:gap(0, 1, 4)).read_equation(equation) == :gap(0, 2, 5)

  settled = three_sceneries().with_finding(:between(0, 3, 3)).with_finding(:between(1, -1, -1))
  expect settled.read_equation(equation) == :between(2, -2, -2)
}

test "an equation that has been used has nothing new" {
  equation = Equation { weights: [2, -2, 0], total: 8 }
  expect three_sceneries().read_equation(equation) == :gap(0, 1, 4)
  expect three_sceneries().with_finding(:gap(0, 1, 4)).read_equation(equation) is none
}

test "an equation is implied or refuted only if nothing in it is left open" {
  known = three_sceneries().with_finding(:gap(0, 1, 4))
  verdicts = [([2, -2, 0], 8), ([2, -2, 0], 7), ([1, 0, -1], 0)].map(((weights, total)) => {
    equation = Equation { weights, total }
    (known.implies(equation), known.refutes(equation))
  })

  expect verdicts == [(true, false), (false, true), (false, false)]
}

test "the choices of tilts keep to the ranges and the gaps" {
  known = three_sceneries().with_finding(:gap(0, 2, 7)).with_finding(:between(1, 0, 1))
  expect known.choices() == [[3, 0, -4], [3, 1, -4], [4, 0, -3], [4, 1, -3]]
}
