import ./samples { valley, valley_map, valley_road }

test "loops give the gap between two tilts, but not which way is down" {
  expect deduce(valley_map(), []).ranges.map(range => (range.low, range.high)) == [(0, 4), (-4, 0)]
  expect solve(valley_map(), []) is none
}

test "a second post settles the valley" { expect solve(valley_map(posted: [0, 5]), []) == valley() }

test "heights are carried against the arrows too" {
  expect solve(valley_map(posted: [4, 5]), []) == valley()
}

test "two balls settle the valley, and one doesn't" {
  (first, second) = (valley().roll(valley_road(0, 1)), valley().roll(valley_road(1, 2)))
  expect solve(valley_map(), [first]) is none
  expect solve(valley_map(), [first, second]) == valley()
}

test "with no post, knowing every tilt doesn't give a height" {
  rolls = valley_map().roads.map(road => valley().roll(road))
  expect deduce(valley_map(posted: []), rolls).is_settled()
  expect solve(valley_map(posted: []), rolls) is none
}

test "the valley's map allows five lands, and a ball leaves two" {
  tilts = possible_lands(valley_map(), []).map(land => land.tilts)
  expect tilts == [[0, -4], [1, -3], [2, -2], [3, -1], [4, 0]]
  expect possible_lands(valley_map(), [valley().roll(valley_road(0, 1))]) is [first, _]
    and first == valley()
}
