// Reads a harder walk, whose sum doesn't come down to one tilt or to the gap between two, by trying
// the whole numbers that are left.
import ./knowledge { Knowledge }
import ./walks { Clue }

// A walk, and the choices of tilts that were found to fit its sum.
pub data Trial { clue: Clue, fits: List<List<Int>> }

pub spec fn Trial.allows(self, tilts: List<Int>) -> Bool {
  @clue.equation.holds(tilts) and @fits.has(tilts)
}

fn Trial.new(clue: Clue, choices: [List<Int>]) -> Trial {
  claim every tilts in choices {
    if clue.equation.holds(tilts) { result.allows(tilts) }
  }

  Trial { clue, fits: choices.filter(tilts => clue.equation.is_met_by(tilts)) }
}

fn Trial.narrows(self, known: Knowledge) -> Bool { known.narrowed_to(@fits) != known }

// A trial, and an earlier walk that then rules out some of its fits, if it takes two to narrow a
// range.
pub data Step { trial: Trial, cross_check: Trial? = none }

pub spec fn Step.allows(self, tilts: List<Int>) -> Bool {
  @trial.allows(tilts) and (@cross_check is not some(check) or check.allows(tilts))
}

pub fn Step.fits(self) -> List<List<Int>> { (@cross_check else @trial).fits }

// Finds a walk that narrows a range, or else two that do so together, which take a step each.
// `last_tried` is the walk of the step before.
//
// The simple walks leave a case at most two unknowns, so a third equation could add nothing.
pub fn harder_step(known: Knowledge, clues: [Clue], last_tried: [Size]) -> Step? {
  claim if result is some(step) {
    every tilts: List<Int> {
      if known.allows(tilts) and every clue in clues { clue.equation.holds(tilts) } {
        step.allows(tilts)
      }
    }
  }

  choices = known.choices()
  trials = clues.map(clue => Trial(clue, choices))
  if trials.first_where(trial => trial.narrows(known)) is some(trial) { return Step { trial } }

  if clues.first_where(clue => clue.stops == last_tried) is some(earlier)
      and trials.first_where(trial => Trial(earlier, trial.fits).narrows(known)) is some(trial) {
    return Step { trial, cross_check: Trial(earlier, trial.fits) }
  }

  first_of_two =
    trials.first_where(trial => clues.any(clue => Trial(clue, trial.fits).narrows(known)))
  Step { trial: try first_of_two }
}
