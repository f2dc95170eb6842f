// Chooses the next hint. It sees only the player's sheet, so every hint is a deduction that the
// player could have made.
import ./equations { Finding }
import ./fairness { could_be, is_foregone, is_sure, is_sure_from }
import ./hint_adviser { best_roll }
import ./knowledge { Knowledge, read_roll }
import ./land { Land, Road, Roll }
import ./notes { are_consistent, are_true, topic_of, with_note, working_ranges }
import ./sheet { Sheet, has_right_heights, is_right }
import ./solver { is_sound, possible_lands, revealing_clue }
import ./trials { Step, harder_step }
import ./walks { Clue, Leg, all_clues, leg_between }

pub type Hint =
  | trace(Clue)
  | work_out(Clue, finding: Finding, before: Knowledge, after: Knowledge)
  | try_tilts(Step, before: Knowledge, after: Knowledge)
  | read_ball(Roll, before: Knowledge, after: Knowledge)
  | roll(Road, balls_needed: Int, known: Knowledge)
  | fix_note(truth: Finding, can_be_noted: Bool)  // Another wrong note may contradict the truth.
  | climb(Leg, answer: Land)
  | fix_road(Road, answer: Land)
  | hand_in

// Whether what the hint holds, and what it says of the sheet, would be true if this were the land.
pub spec fn Hint.is_true_of(self, land: Land, sheet: Sheet) -> Bool {
  tilts = land.tilts
  match self {
    :trace(clue) => clue.equation.holds(tilts)
    :work_out(clue, finding, before, after) => clue.equation.holds(tilts)
      and finding.holds(tilts)
      and before.allows(tilts)
      and after.allows(tilts)
    :try_tilts(step, before, after) =>
      step.allows(tilts) and before.allows(tilts) and after.allows(tilts)
    :read_ball(roll, before, after) =>
      sheet.rolls.has(roll) and before.allows(tilts) and after.allows(tilts)
    :roll(_, _, known) => known.allows(tilts)
    :fix_note(truth, _) => truth.holds(tilts)
      and (truth is not :between(_, low, high) or low == high)
      and any note in sheet.notes { topic_of(note) == topic_of(truth) and not note.holds(tilts) }
    :climb(leg, answer) => answer == land and leg.is_on(land) and are_true(sheet.notes, tilts)
    :fix_road(road, answer) => answer == land
      and sheet.map.roads.has(road)
      and land.explains(road)
      and sheet.accused.has(road) != road.is_deceptive(land.heights)
    :hand_in => is_right(sheet, land)
  }
}

pub type Tutor {
  pub readonly told: Knowledge,
  traced: List<Size> = [],      // A walk that has been traced, and not yet worked out.
  last_tried: List<Size> = [],  // The harder walk that was last worked out.
}

pub fn Tutor.new(sheet: Sheet) -> Tutor {
  claim is_sound(result.told, sheet.map, sheet.rolls)

  Tutor { told: Knowledge.blank(sheet.map) }
}

// `most_balls` has to be enough to settle the case from its start.
pub fn Tutor.hint(edit self, sheet: Sheet, most_balls: Int) -> Hint {
  proved require sheet.heights.size == sheet.map.junction_count

  // What the player has been told never rules out a land that could be the true one.
  claim every land: Land {
    if could_be(land, sheet.map, sheet.rolls) and (old @told).allows(land.tilts) {
      @told.allows(land.tilts) and result.is_true_of(land, sheet)
    }
  }

  claim if result is :climb(_, answer) | :fix_road(_, answer) {
    every land: Land {
      if could_be(land, sheet.map, sheet.rolls) { land == answer }
    }
  }

  claim if result is :fix_note(truth, true) {
    are_consistent(with_note(sheet.notes, truth), sheet.map)
  }

  claim if result is :roll(_, needed, _) { needed <= most_balls }
  claim if result is :roll(road, needed, _) {
    sheet.map.roads.has(road)
      and is_sure_from(road, sheet.map, sheet.rolls, needed)
      and not is_foregone(road, sheet.map, sheet.rolls)
      and every fewer in 0..needed { not is_sure(sheet.map, sheet.rolls, fewer) }
  }

  lands = possible_lands(sheet.map, sheet.rolls)
  @told = with_sound_notes(@told, sheet.notes, lands)
  if lands is [land] and (@told.is_settled() or next_climb(sheet, land) is none) {
    return finishing_hint(sheet, land)
  }

  before = @told
  clues = all_clues(sheet.map)
  if revealing_clue(before, clues) is some(clue) {
    if @begins_walk(clue) { return :trace(clue) }
    finding = before.read_equation(clue.equation) else panic("a revealing clue has a finding")
    @told = before.with_finding(finding)
    return :work_out(clue, finding, before, @told)
  }

  if sheet.rolls.first_where(roll => before.with_finding(read_roll(roll)) != before) is some(roll) {
    @told = before.with_finding(read_roll(roll))
    return :read_ball(roll, before, @told)
  }

  if harder_step(before, clues, @last_tried) is some(step) {
    if @begins_walk(step.trial.clue) { return :trace(step.trial.clue) }
    @last_tried = step.trial.clue.stops
    @told = before.narrowed_to(step.fits())
    return :try_tilts(step, before, @told)
  }

  (road, needed) = best_roll(lands, sheet.map, proof_only(sheet.rolls), most_balls)
    else panic("what the walks leave open takes a ball, and never more than the case began with")
  :roll(road, needed, before)
}

// Each use of a walk takes two hints. Counts one of them, and returns whether it's the first.
fn Tutor.begins_walk(edit self, clue: Clue) -> Bool {
  is_first = @traced != clue.stops
  @traced = if is_first { clue.stops } else { [] }
  is_first
}

// A note that the player has deduced needs no explaining. One that's only a lucky guess is ignored.
fn with_sound_notes(take told: Knowledge, notes: [Finding], lands: [Land]) -> Knowledge {
  claim every land in lands {
    if (old told).allows(land.tilts) { result.allows(land.tilts) }
  }

  for note in notes {
    if lands.all(land => note.is_met_by(land.tilts)) { told = told.with_finding(note) }
  }

  told
}

fn finishing_hint(sheet: Sheet, answer: Land) -> Hint {
  if next_climb(sheet, answer) is some(leg) {
    // A wrong note puts wrong rises all over the map, so it's mended before any height.
    if sheet.notes.first_where(note => not note.is_met_by(answer.tilts)) is some(wrong) {
      truth = corrected(wrong, answer.tilts)
      return :fix_note(truth, working_ranges(with_note(sheet.notes, truth), sheet.map) is not none)
    }

    return :climb(leg, answer)
  }

  if sheet.misjudged_road(answer.heights) is some(road) {
    :fix_road(road, answer)
  } else {
    :hand_in
  }
}

// The true tilt in place of a range, or the true gap in place of a gap.
fn corrected(note: Finding, tilts: [Int]) -> Finding {
  match note {
    :between(scenery, _, _) => :between(scenery, tilts[scenery], tilts[scenery])
    :gap(upper, lower, _) => :gap(upper, lower, tilts[upper] - tilts[lower])
  }
}

// A road from a height that the player has right to one that's blank or wrong.
fn next_climb(sheet: Sheet, answer: Land) -> Leg? {
  claim if result is none and sheet.heights.size == answer.heights.size {
    has_right_heights(sheet, answer)
  }

  is_done = List.filled_by(answer.heights.size, at => sheet.heights[at] == answer.heights[at])
  if not is_done.has(false) { return none }
  road = sheet.map.roads.first_where(road => is_done[road.from] != is_done[road.to])
    else panic("a post is always right, and every junction is joined to one")
  (from, to) = if is_done[road.from] { (road.from, road.to) } else { (road.to, road.from) }
  leg_between(sheet.map, from, to) else panic("a road joins its own ends")
}
