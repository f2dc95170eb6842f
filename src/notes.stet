// The ranges and gaps that the player has noted, and what follows from them alone.
import ./equations { Finding }
import ./land { RoadMap, max_tilt }
import ./notebook { Notebook, Range }

// Whether these tilts make every note true, and keep to the limits that the player is told.
pub spec fn are_allowed(tilts: [Int], notes: [Finding], map: RoadMap) -> Bool {
  tilts.size == map.scenery_count
    and every tilt in tilts { -max_tilt <= tilt <= max_tilt }
    and every note in notes { note.holds(tilts) }
}

// Every tilt that each scenery can have with all the notes true. Returns none if they contradict
// one another.
pub fn working_ranges(notes: [Finding], map: RoadMap) -> List<Range>? {
  var known = Notebook.blank(map)
  for note in notes {
    if known.rules_out(note) { return none }
    known = known.with_finding(note)
  }

  known.ranges
}
