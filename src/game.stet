// One case in play. It uses no ports, and leaves the wording of its answers to the session.
import ./cases { Case }
import ./land { Road, Roll }
import ./sheet { Entry, Sheet }

pub type Game {
  pub readonly case: Case,
  pub readonly sheet: Sheet,
  pub readonly balls_fetched: Size = 0,
}
  claim @sheet.map == @case.map
  claim every roll in @sheet.rolls { @case.land.shows(roll) }
  claim @sheet.rolls.size <= @case.level.balls + @balls_fetched

pub type Refusal = no_balls_left | balls_in_hand

pub fn Game.new(case: Case) -> Game { Game { case, sheet: Sheet(case.map) } }

pub fn Game.balls_left(self) -> Size { @case.level.balls + @balls_fetched - @sheet.rolls.size }

// A road that has had a ball already gives the same answer for free.
pub fn Game.roll(edit self, road: Road) -> Roll {
  require @case.map.roads.has(road)
  claim fails == ((old self).balls_left() == 0 and (old @sheet).roll_on(road) is none)
  claim if fails { self == old self } else { result.road == road and @case.land.shows(result) }

  if @sheet.roll_on(road) is some(earlier) { return earlier }
  if @balls_left() == 0 { fail Refusal.no_balls_left }
  roll = @case.land.roll(road)
  @sheet.rolls.push(roll)
  roll
}

// This is the way out for a player who has wasted a ball. It's counted against them.
pub fn Game.fetch_ball(edit self) {
  if @balls_left() > 0 { fail Refusal.balls_in_hand }
  @balls_fetched += 1
}

pub fn Game.write(edit self, entries: [Entry]) {
  for entry in entries { @sheet.write(entry) }
}
