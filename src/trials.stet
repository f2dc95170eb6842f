// Reads a harder walk, whose sum doesn't come down to one tilt or to the gap between two, by trying
// the whole numbers that are left.
import ./notebook { Notebook }
import ./walks { Clue }

// A walk, and the choices of tilts that were found to fit its sum.
pub data Trial { clue: Clue, fits: List<List<Int>> }

pub spec fn Trial.allows(self, tilts: List<Int>) -> Bool {
  @clue.equation.holds(tilts) and @fits.has(tilts)
}

fn Trial.new(clue: Clue, choices: [List<Int>]) -> Trial {
  claim every tilts in choices {
    if clue.equation.holds(tilts) { result.allows(tilts) }
  }

  Trial { clue, fits: choices.filter(tilts => clue.equation.is_met_by(tilts)) }
}

// Tries the first clue that narrows a range.
pub fn revealing_trial(known: Notebook, clues: [Clue]) -> Trial? {
  claim if result is some(trial) {
    every tilts: List<Int> {
      if known.allows(tilts) and every clue in clues { clue.equation.holds(tilts) } {
        trial.allows(tilts)
      }
    }
  }

  choices = known.choices()
  trials = clues.map(clue => Trial(clue, choices))
  trials.first_where(trial => known.narrowed_to(trial.fits) != known)
}
