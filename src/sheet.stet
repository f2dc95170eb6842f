// What the player has seen and written down. It holds nothing hidden, so the drawing and the hints,
// which are given only this, can't let a secret slip.
import ./equations { Finding }
import ./knowledge { Range }
import ./land { Land, Road, RoadMap, Roll }
import ./notes { Topic, with_note, without_topic, working_ranges }

pub data Sheet {
  map: RoadMap,
  rolls: List<Roll> = [],
  heights: List<Int?>,
  notes: List<Finding> = [],  // These aren't part of the answer, and may be wrong.
  accused: List<Road> = [],
}

// Something to write on the sheet. A height of none rubs out what was there.
pub type Entry =
  | height(junction: Size, metres: Int?)
  | note(Finding)
  | rub_out(Topic)
  | accuse(Road)
  | pardon(Road)

// Whether each posted junction has its post's height. It's the sheet's heights that are drawn.
pub spec fn Sheet.shows_posts(self) -> Bool {
  every post in @map.posts { @heights.get(post.junction) == some(some(post.height)) }
}

pub spec fn Sheet.has_same_entries(self, other: Sheet) -> Bool {
  @heights == other.heights and @notes == other.notes and @accused == other.accused
}

pub fn Sheet.new(map: RoadMap) -> Sheet {
  Sheet {
    map,
    heights: List.filled_by(map.junction_count, junction => map.posted_height(junction)),
  }
}

pub fn Sheet.roll_on(self, road: Road) -> Roll? { @rolls.first_where(roll => roll.road == road) }

pub fn Sheet.blank_junctions(self) -> List<Size> {
  List.filled_by(@heights.size, junction => Size(junction)).filter(at => @heights[at] is none)
}

pub fn Sheet.working_ranges(self) -> List<Range> {
  working_ranges(@notes, @map) else panic("the notes never contradict one another")
}

pub fn Sheet.write(edit self, entry: Entry) {
  require entry is not :height(junction, _) or @map.posted_height(junction) is none
  claim @map == old @map and @rolls == old @rolls
  claim if (old self).shows_posts() { @shows_posts() }

  match entry {
    :height(junction, metres) => @heights[junction] = metres
    :note(note) => @notes = with_note(@notes, note)
    :rub_out(topic) => @notes = without_topic(@notes, topic)
    :accuse(road) => _ = @accused.push_unique(road)
    :pardon(road) => @accused.retain(accused => accused != road)
  }
}

pub fn Sheet.with_entries(self, entries: [Entry]) -> Sheet {
  var draft = self
  for entry in entries { draft.write(entry) }  // allow(slow-guard): a map has few posts
  draft
}

// The first road that's accused and shouldn't be, or the reverse, if these are the true heights.
pub fn Sheet.misjudged_road(self, heights: [Int]) -> Road? {
  @map.roads.first_where(road => @accused.has(road) != road.is_deceptive(heights))
}

pub spec fn has_right_heights(sheet: Sheet, land: Land) -> Bool {
  sheet.heights.size == land.heights.size
    and every junction, height in land.heights { sheet.heights[junction] == height }
}

// Every height is right, and a road is accused just if it looks to go one way and goes the other.
pub spec fn is_right(sheet: Sheet, land: Land) -> Bool {
  has_right_heights(sheet, land) and every road in sheet.map.roads {
    land.explains(road)
      and sheet.accused.has(road)
        == ((road.looks > 0 and land.heights[road.to] < land.heights[road.from])
          or (road.looks < 0 and land.heights[road.to] > land.heights[road.from]))
  }
}
