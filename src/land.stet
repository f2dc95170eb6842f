// The countryside as it really is, and the road map that a visitor draws of it.

// No scenery tilts the eye by more than this many metres a road. The player is told so.
pub const max_tilt = 4

// Heights are entered from 0 to this, which is as much as fits in a junction on the map.
pub const max_height = 99

// The hidden truth: a height for each junction, and a tilt for each scenery.
pub data Land { heights: List<Int>, tilts: List<Int> }

// Where a road runs. Its arrow points from `from` to `to`.
pub data Route { from: Size, to: Size, scenery: Size }

// `looks` is how far the road seems to rise along its arrow.
pub data Road { from: Size, to: Size, scenery: Size, looks: Int }

pub data Post { junction: Size, height: Int }

// All that the player is shown. The junctions stand on a grid, and are numbered row by row.
pub data RoadMap {
  columns: Size,
  junction_count: Size,
  scenery_count: Size,
  roads: List<Road>,
  posts: List<Post>,
}

// What a road really does along its arrow, which is all that a ball shows.
pub type Slope = falls | level | climbs

pub data Roll { road: Road, slope: Slope }

// Whether this land could be the truth behind the map.
pub spec fn Land.fits(self, map: RoadMap) -> Bool {
  @heights.size == map.junction_count
    and @tilts.size == map.scenery_count
    and every tilt in @tilts { -max_tilt <= tilt <= max_tilt }
    and every road in map.roads { @explains(road) }
    and every post in map.posts {
      post.junction < @heights.size and @heights[post.junction] == post.height
    }
}

// Whether the road looks like its true rise plus the tilt of its scenery.
pub spec fn Land.explains(self, road: Road) -> Bool {
  road.from < @heights.size
    and road.to < @heights.size
    and road.scenery < @tilts.size
    and road.looks == @heights[road.to] - @heights[road.from] + @tilts[road.scenery]
}

// Whether a ball would have rolled like that on this land.
pub spec fn Land.shows(self, roll: Roll) -> Bool {
  @explains(roll.road) and match roll.slope {
    :falls => @heights[roll.road.to] < @heights[roll.road.from]
    :level => @heights[roll.road.to] == @heights[roll.road.from]
    :climbs => @heights[roll.road.to] > @heights[roll.road.from]
  }
}

// Draws the map that a visitor would, with signposts at the `posted` junctions.
pub fn Land.survey(self, columns: Size, routes: [Route], posted: [Size]) -> RoadMap {
  require @tilts.all(tilt => -max_tilt <= tilt <= max_tilt)
  claim @fits(result)
  claim result.roads.size == routes.size and result.posts.size == posted.size

  RoadMap {
    columns,
    junction_count: @heights.size,
    scenery_count: @tilts.size,
    roads: routes.map(route => Road {
      from: route.from,
      to: route.to,
      scenery: route.scenery,
      looks: @heights[route.to] - @heights[route.from] + @tilts[route.scenery],
    }),
    posts: posted.map(junction => Post { junction, height: @heights[junction] }),
  }
}

pub fn Land.roll(self, road: Road) -> Roll {
  claim result.road == road
  claim if @explains(road) { @shows(result) }

  rise = road.true_rise(@heights)
  Roll { road, slope: if rise < 0 { :falls } else if rise == 0 { :level } else { :climbs } }
}

pub fn Road.true_rise(self, heights: [Int]) -> Int { heights[@to] - heights[@from] }

// Whether a ball on this road would seem to roll uphill.
pub fn Road.is_deceptive(self, heights: [Int]) -> Bool {
  claim result
    == ((@looks > 0 and heights[@to] < heights[@from])
      or (@looks < 0 and heights[@to] > heights[@from]))

  @looks.sign() * @true_rise(heights).sign() < 0
}

// Finds the road between two junctions, whichever way its arrow points.
pub fn RoadMap.road_between(self, a: Size, b: Size) -> Road? {
  claim if result is some(road) {
    @roads.has(road) and ((road.from == a and road.to == b) or (road.from == b and road.to == a))
  }

  @roads.first_where(road => (road.from == a and road.to == b) or (road.from == b and road.to == a))
}

pub fn RoadMap.posted_height(self, junction: Size) -> Int? {
  claim if result is some(height) { @posts.has(Post { junction, height }) }

  @posts.first_where(post => post.junction == junction)?.height
}

pub fn RoadMap.neighbors(self, junction: Size) -> List<Size> {
  @roads.filter_map(road => {
    if road.from == junction { road.to } else if road.to == junction { road.from } else { none }
  })
}
