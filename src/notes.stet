// The ranges and gaps that the player has noted, and what follows from them alone.
import ./equations { Finding }
import ./knowledge { Knowledge, Range }
import ./land { RoadMap, max_tilt }

// The two sceneries that a note is about, in order. A range has its own scenery twice.
pub type Topic = (Size, Size)

pub fn range_topic(scenery: Size) -> Topic { (scenery, scenery) }

// It's the same whichever scenery is named first.
pub fn gap_topic(first: Size, second: Size) -> Topic { (min(first, second), max(first, second)) }

pub fn topic_of(note: Finding) -> Topic {
  match note {
    :between(scenery, _, _) => range_topic(scenery)
    :gap(upper, lower, _) => gap_topic(upper, lower)
  }
}

pub fn without_topic(notes: [Finding], topic: Topic) -> List<Finding> {
  notes.filter(note => topic_of(note) != topic)
}

// A note replaces any earlier one on its topic.
pub fn with_note(notes: [Finding], note: Finding) -> List<Finding> {
  (without_topic(notes, topic_of(note)) + [note]).sorted_by(each => topic_of(each))
}

// A note of each scenery's one tilt.
pub fn exact_notes(tilts: [Int]) -> List<Finding> {
  List.filled_by(tilts.size, scenery => Finding.between(scenery, tilts[scenery], tilts[scenery]))
}

pub spec fn are_true(notes: [Finding], tilts: [Int]) -> Bool {
  every note in notes { note.holds(tilts) }
}

// Whether these tilts make every note true, and keep to the limits that the player is told.
pub spec fn are_allowed(tilts: [Int], notes: [Finding], map: RoadMap) -> Bool {
  tilts.size == map.scenery_count
    and every tilt in tilts { -max_tilt <= tilt <= max_tilt }
    and are_true(notes, tilts)
}

// Whether the notes don't contradict one another.
pub spec fn are_consistent(notes: [Finding], map: RoadMap) -> Bool {
  any tilts: List<Int> { are_allowed(tilts, notes, map) }
}

// Every tilt that each scenery can have with all the notes true. Returns none if they contradict
// one another.
pub fn working_ranges(notes: [Finding], map: RoadMap) -> List<Range>? {
  claim (result is not none) == are_consistent(notes, map)

  // A range leaves out no tilt that the notes allow.
  claim if result is some(ranges) {
    ranges.size == map.scenery_count and every tilts: List<Int> {
      if are_allowed(tilts, notes, map) {
        every scenery, range in ranges { range.low <= tilts[scenery] <= range.high }
      }
    }
  }

  // Nor is it any wider than it has to be.
  claim if result is some(ranges) {
    are_allowed(ranges.map(range => range.low), notes, map)
      and are_allowed(ranges.map(range => range.high), notes, map)
  }

  var known = Knowledge.blank(map)
  for at, note in notes {
    invariant every tilts: List<Int> { known.allows(tilts) == are_allowed(tilts, notes[..at], map) }
    invariant known.is_tidy()

    if known.rules_out(note) { return none }
    known = known.with_finding(note)
  }

  known.ranges
}
