import ./cases { Level }
import ./model

// Takes hints, and rolls where they say, until they turn to the heights. `lands` are all that the
// map allows, by the model.
fn Game.expect_best_advice(edit self, lands: [Land]) {
  roads = @sheet.map.roads
  for _ in 0..50 {
    possible = lands.filter(land => @sheet.rolls.all(roll => model.agrees_with(land, roll)))
    match @hint() {
      :roll(road, needed, known) => {
        // The hints have already narrowed each range as far as it can be.
        for scenery, range in known.ranges {
          tilts = possible.map(land => land.tilts[scenery])
          expect tilts.min() == range.low and tilts.max() == range.high
        }

        heights = possible.map(land => land.heights)
        expect model.can_tell_apart_from(road, heights, roads, needed)
        expect not model.can_tell_apart(heights, roads, needed - 1)
        if @balls_left() == 0 { @fetch_ball() }
        _ = @roll(road)
      }
      :climb(_, answer) => {
        expect possible == [answer]
        return
      }
      else => {}
    }
  }

  panic("the hints go round in circles")
}

test "the hints use all that the map shows, and the fewest balls, wherever the first was rolled" {
  set_time_limit(120s)
  fresh = Game(Case(each(Level.all), each(1..=40)))
  lands = model.possible_lands(fresh.sheet.map)
  var game = copy fresh
  game.expect_best_advice(lands)
  for road in fresh.sheet.map.roads {
    game = copy fresh
    _ = game.roll(road)
    game.expect_best_advice(lands)
  }
}
