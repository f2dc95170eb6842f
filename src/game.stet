// One case in play. It uses no ports, and leaves the wording of its answers to game_text.stet.
import ./cases { Case }
import ./fairness { could_be, is_foregone, is_sure, is_sure_from }
import ./filling { Snag, reached_heights }
import ./land { Land, Road, Roll }
import ./notes {
  are_consistent, are_true, exact_notes, topic_of, with_note, without_topic, working_ranges,
}
import ./sheet { Entry, Sheet, has_right_heights, is_right }
import ./solver { is_sound }
import ./tutor { Hint, Tutor }

pub type Game {
  pub readonly case: Case,
  pub readonly sheet: Sheet,
  tutor: Tutor,
  pub readonly hints_taken: Size = 0,
  pub readonly balls_fetched: Size = 0,
  pub readonly wrong_answers: Size = 0,
  pub readonly status: Status = :open,
}
  claim @sheet.map == @case.map
  claim @sheet.heights.size == @sheet.map.junction_count and @sheet.shows_posts()
  claim are_consistent(@sheet.notes, @sheet.map)
  claim every roll in @sheet.rolls { @case.land.shows(roll) }
  claim @tutor.told.allows(@case.land.tilts)
  claim is_sound(@tutor.told, @sheet.map, @sheet.rolls)
  claim @sheet.rolls.size <= @case.level.balls + @balls_fetched
  // Each count changes only in the method that it counts, and each of those says by how much.
  claim every method except [hint] { @hints_taken == old @hints_taken }
  claim every method except [fetch_ball] { @balls_fetched == old @balls_fetched }
  claim every method except [check] { @wrong_answers == old @wrong_answers }
  claim every method except [roll] { @sheet.rolls == old @sheet.rolls }
  claim every method { @case == old @case }
  // There's no way to win but by handing in an answer.
  claim every method except [check, give_up] { @status == old @status }
  // What the player has written stays until they change it, fill in over it or give up.
  claim every method except [write, fill, give_up] { @sheet.has_same_entries(old @sheet) }

pub type Status = open | solved | given_up
pub type Refusal = no_balls_left | balls_in_hand | case_closed | no_possible_tilts | cant_fill(Snag)
pub type Verdict = unfinished | wrong_heights | wrong_roads | right

pub fn Game.new(case: Case) -> Game {
  claim result.case == case and result.status == :open and result.sheet.rolls.is_empty()
  claim result.hints_taken == 0 and result.balls_fetched == 0 and result.wrong_answers == 0

  sheet = Sheet(case.map)
  Game { case, sheet, tutor: Tutor(sheet) }
}

pub fn Game.balls_left(self) -> Size {
  claim result + @sheet.rolls.size == @case.level.balls + @balls_fetched

  @case.level.balls + @balls_fetched - @sheet.rolls.size
}

// A road that has had a ball already gives the same answer for free.
pub fn Game.roll(edit self, road: Road) -> Roll {
  require @case.map.roads.has(road)
  claim fails == ((old self).balls_left() == 0 and (old @sheet).roll_on(road) is none)
  claim if fails { self == old self } else { result.road == road and @case.land.shows(result) }
  claim if succeeds {
    was_rolled = (old @sheet.rolls).any(roll => roll.road == road)
    @sheet.rolls == if was_rolled { old @sheet.rolls } else { old @sheet.rolls + [result] }
  }

  if @sheet.roll_on(road) is some(earlier) { return earlier }
  if @balls_left() == 0 { fail Refusal.no_balls_left }
  roll = @case.land.roll(road)
  @sheet.rolls.push(roll)
  roll
}

// This is the way out for a player who has wasted a ball. It's counted against them.
pub fn Game.fetch_ball(edit self) {
  claim fails == ((old self).balls_left() > 0)
  claim if fails { self == old self } else { @balls_fetched == old @balls_fetched + 1 }

  if @balls_left() > 0 { fail Refusal.balls_in_hand }
  @balls_fetched += 1
}

// The entries are judged by where they end up, so one may clash with a note that the next replaces.
pub fn Game.write(edit self, entries: [Entry]) {
  claim succeeds == are_consistent((old @sheet).with_entries(entries).notes, @sheet.map)
  claim if fails { identical(self, old self) } else { @sheet == (old @sheet).with_entries(entries) }

  draft = @sheet.with_entries(entries)
  if working_ranges(draft.notes, draft.map) is none { fail Refusal.no_possible_tilts }
  @sheet = draft
}

// Writes each height that the notes lead to. Returns the junctions that they don't reach.
pub fn Game.fill(edit self) -> List<Size> {
  claim if fails { identical(self, old self) }
  claim @sheet.notes == old @sheet.notes and @sheet.accused == old @sheet.accused

  // What it doesn't reach is left alone. If the notes are true, all that it writes is true.
  claim if succeeds {
    every junction, height in @sheet.heights {
      if result.has(junction) {
        height == (old @sheet.heights)[junction]
      } else if are_true(@sheet.notes, @case.land.tilts) {
        height == @case.land.heights[junction]
      }
    }
  }

  // Whatever the notes, it writes only heights that could have been typed.
  claim every junction, height in @sheet.heights {
    height == (old @sheet.heights)[junction] or (height is some(metres) and 0 <= metres <= 99)
  }

  heights = reached_heights(@sheet.map, @sheet.notes) catch snag { fail Refusal.cant_fill(snag) }
  var unreached = List<Size>()
  for junction, height in heights {
    invariant every at in 0..heights.size {
      unreached.has(at) == (at < junction and heights[at] is none)
        and @sheet.heights[at]
          == if at < junction and heights[at] is not none and @sheet.map.posted_height(at) is none {
            heights[at]
          } else {
            (old @sheet.heights)[at]
          }
    }

    if height is none {
      unreached.push(junction)
    } else if @sheet.map.posted_height(junction) is none {
      @sheet.write(:height(junction, height))
    }
  }

  unreached
}

pub fn Game.hint(edit self) -> Hint {
  claim result.is_true_of(@case.land, @sheet)

  // It gives nothing away, since it's as true of any other land that the player can't yet rule out.
  claim every land: Land {
    if could_be(land, @sheet.map, @sheet.rolls) { result.is_true_of(land, @sheet) }
  }

  // After a roll that it advises, the rest of the balls that it counts on are sure to be enough.
  claim if result is :roll(road, needed, _) {
    @sheet.map.roads.has(road)
      and is_sure_from(road, @sheet.map, @sheet.rolls, needed)
      and needed <= @case.level.balls
  }

  // No plan is sure with fewer balls, and the player can't already know what this one will show.
  claim if result is :roll(road, needed, _) {
    not is_foregone(road, @sheet.map, @sheet.rolls)
      and every fewer in 0..needed { not is_sure(@sheet.map, @sheet.rolls, fewer) }
  }

  // A correction is never refused, whether it notes the truth or rubs the note out.
  claim if result is :fix_note(truth, can_be_noted) {
    are_consistent(without_topic(@sheet.notes, topic_of(truth)), @sheet.map)
      and (not can_be_noted or are_consistent(with_note(@sheet.notes, truth), @sheet.map))
  }

  claim if result is :climb(_, answer) | :fix_road(_, answer) { answer == @case.land }
  claim @hints_taken == old @hints_taken + 1 and @sheet == old @sheet

  @hints_taken += 1
  @tutor.hint(@sheet, @case.level.balls)
}

// An unfinished answer isn't judged, so it costs nothing and gives nothing away.
pub fn Game.check(edit self) -> Verdict {
  claim (result is :right) == is_right(@sheet, @case.land)
  claim (result is :right | :wrong_roads) == has_right_heights(@sheet, @case.land)
  claim @status == if result is :right { :solved } else { old @status }
  claim @sheet == old @sheet and @case == old @case
  claim (result is :unfinished) == @sheet.heights.has(none)
  claim @wrong_answers == old @wrong_answers + if result is :right | :unfinished { 0 } else { 1 }

  verdict = judge(@sheet, @case.land.heights)
  match verdict {
    :unfinished => {}
    :wrong_heights | :wrong_roads => @wrong_answers += 1
    :right => @status = :solved
  }

  verdict
}

fn judge(sheet: Sheet, heights: [Int]) -> Verdict {
  if sheet.heights.has(none) { return :unfinished }
  if sheet.heights != filled_in(heights) { return :wrong_heights }
  if sheet.misjudged_road(heights) is none { :right } else { :wrong_roads }
}

// Closes the case, with the answer written on the sheet.
pub fn Game.give_up(edit self) {
  claim is_right(@sheet, @case.land) and @status == :given_up
  claim @sheet.notes.size == @case.land.tilts.size and every scenery, tilt in @case.land.tilts {
    @sheet.notes[scenery] == :between(scenery, tilt, tilt)
  }

  land = @case.land
  @sheet.heights = filled_in(land.heights)
  @sheet.notes = exact_notes(land.tilts)
  @sheet.accused = @sheet.map.roads.filter(road => road.is_deceptive(land.heights))
  @status = :given_up
}

fn filled_in(numbers: [Int]) -> List<Int?> { numbers.map(number => some(number)) }
