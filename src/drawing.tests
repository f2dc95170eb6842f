import ./cases { Case, Level }
import ./land { Post, Roll }
import ./samples { valley, valley_map, valley_road }

test "a fresh map shows the post, and how each road looks" {
  expect draw(Sheet(valley_map())) == """
       [A 20]-- pines +2 -->(B  ?)-- pines +4 -->(C  ?)
          |                    |                    |
      walls +1             pines +5             walls -2
          |                    |                    |
          |                    |                    |
          v                    v                    v
       (D  ?)-- walls -2 -->(E  ?)-- walls -3 -->(F  ?)
    """
}

test "notes, balls, accusations and a traced loop all show" {
  var sheet = Sheet(valley_map())
  sheet.heights[1] = 19
  sheet.notes = [:between(0, 3, 3)]
  sheet.accused = [valley_road(0, 1)]
  sheet.rolls = [valley().roll(valley_road(0, 1)), valley().roll(valley_road(1, 4))]
  expect draw(sheet, traced: [0, 1, 4, 3, 0]) == """
                ball to B
       [A 20]== pines +2! =>(B 19)-- pines +4 -->(C  ?)
          #       so -1        #       so +1        |
      walls +1             pines +5             walls -2
          #                  so +2                  |
          #                ball to B                |
          v                    v                    v
       (D  ?)== walls -2 ==>(E  ?)-- walls -3 -->(F  ?)
    """
}

test "a ball's caption is by its own road, and names the lower end unless the road is level" {
  var sheet = Sheet(valley_map())
  sheet.rolls = [
    Roll { road: valley_road(0, 1), slope: :level },
    Roll { road: valley_road(1, 2), slope: :climbs },
    Roll { road: valley_road(0, 3), slope: :level },
    Roll { road: valley_road(2, 5), slope: :falls },
    Roll { road: valley_road(3, 4), slope: :falls },
  ]
  expect draw(sheet) == """
               ball still            ball to B
       [A 20]-- pines +2 -->(B  ?)-- pines +4 -->(C  ?)
          |                    |                    |
      walls +1             pines +5             walls -2
          |                    |                    |
     ball still                |                ball to F
          v     ball to E      v                    v
       (D  ?)-- walls -2 -->(E  ?)-- walls -3 -->(F  ?)
    """
}

test "a range shows on its roads, and is listed under the map" {
  sheet = Sheet { ..Sheet(valley_map()), notes: [:between(0, 2, 4)] }
  expect draw(sheet) == """
       [A 20]-- pines +2 -->(B  ?)-- pines +4 -->(C  ?)
          |    so -2 to 0      |    so 0 to +2      |
      walls +1             pines +5             walls -2
          |               so +1 to +3               |
          |                    |                    |
          v                    v                    v
       (D  ?)-- walls -2 -->(E  ?)-- walls -3 -->(F  ?)

    Your notes:     pines +2 to +4
    Working ranges: pines +2 to +4, walls -4 to +4
    """
}

test "a note of the full range is listed, but shows on no road" {
  page = draw(Sheet { ..Sheet(valley_map()), notes: [:between(1, -4, 4)] })
  expect not page.contains("so ") and page.contains("Your notes:     walls -4 to +4\n")
}

test "the widest rises fit on every road of a trek" {
  (looks, low, rise) = each((-7, 3, "so -11 to -10"), (7, -4, "so +10 to +11"))
  var sheet = Sheet(Case(:trek, 95).map)
  for edit road in sheet.map.roads { road.looks = looks }
  sheet.notes = List.filled_by(5, scenery => Finding.between(scenery, low, low + 1))
  page = draw(sheet)
  expect page.count(rise) == 18 and page.lines().all(line => line.size <= 80)
}

// Reads a fresh map as a player would, from the page alone.
fn read_back(page: Str) -> (List<Road>, List<Post>) {
  lines = page.lines().map(line => line.pad_end(99))
  var roads = List<Road>(), posts = List<Post>()
  for y, line in lines {
    for x in 0..80 {
      from = junction_at(line, x) else continue
      if line[x] == '[' and line[x + 3..x + 5].to_int() is some(height) {
        posts.push(Post { junction: from, height })
      }

      if line[x + 20] == '>' {
        roads.push(read_road(from, junction_at(line, x + 21), line[x + 6..x + 20].trim_chars("-")))
      }

      if lines.get(y + 5) is some(below) and below[x + 3] == 'v' {
        roads.push(read_road(from, junction_at(lines[y + 6], x), lines[y + 2][x - 3..x + 10]))
      }
    }
  }

  (roads, posts)
}

fn junction_at(line: Str, x: Size) -> Size? {
  if line[x] is '(' | '[' { Size(line[x + 1] - 'A') } else { none }
}

fn read_road(from: Size, to: Size?, label: Str) -> Road {
  (name, rise) = label.trim().cut(' ')
  sceneries: List<Text> = ["pines", "walls", "crags", "heath", "dunes"]
  Road {
    from,
    to: to else panic("an arrow points at a junction"),
    scenery: sceneries.find(name) else panic("a road has a scenery"),
    looks: rise?.to_int() else panic("a road has a rise"),
  }
}

test "the page shows just the roads and posts of the case, at every level" {
  map = Case(each(Level.all), each(1..=4)).map
  (roads, posts) = read_back(draw(Sheet(map)))
  expect roads == map.roads
  expect posts == map.posts.sorted_by(post => post.junction)
}
