// Reads a hint as a player would, and checks all that it says against the truth. It calls none of
// the code that words the hints, and a sentence that it doesn't know fails the test.
import ./cases { Case }
import ./land { Road }

const sceneries: List<Text> = ["pines", "walls", "crags", "heath", "dunes"]

pub fn expect_true(hint: Str, case: Case) {
  var reader = Reader { case }, prose = ""
  lines = with_sums_rejoined(hint)

  // A walk is traced on the player's own map and notes, which come first and may be wrong.
  start = lines.find_where(line => line.starts_with("Follow ")) else 0
  for line in lines[start..] {
    if not line.starts_with(" ") {
      prose.add("{line} ")
    } else if line.contains("looks") {
      reader.read_row(words_of(line))
    }
  }

  for sentence in prose.split('.') {
    if not sentence.is_blank() { reader.read_sentence(words_of(sentence)) }
  }
}

// Every line has to fit in 80 columns. A sum may go on to an indented line, but only between terms,
// and only if the next term wouldn't have fitted.
fn with_sums_rejoined(hint: Str) -> List<Text> {
  var lines = List<Text>(), width_above = 0
  for line in hint.lines() {
    expect line.size <= 80
    said = words_of(line)
    if line.starts_with(" ") and said is ["+" | "-", ..] {
      term = said.first_items(if said.get(2) == "x" { 4 } else { 2 })
      expect sceneries.has(term[term.size - 1]) and width_above + 1 + term.join(" ").size > 80
      lines[lines.size - 1].add(line)
    } else {
      lines.push(line)
    }

    width_above = line.size
  }

  lines
}

fn words_of(text: Str) -> List<Text> { text.replace(",", " ,").words().map(word => copy word) }

type Reader {
  case: Case,
  here: Size = 0,  // The junction that "from there" means.
  looks_so_far: Int = 0,
  rise_so_far: Int = 0,
  ranges: List<(Text, Int, Int)> = [],  // Those that the hint has recalled.
  fitting: List<Text> = [],             // The choices within them that fit its equations so far.
}

// One line of a walk that's being added up.
fn Reader.read_row(edit self, row: [Text]) {
  match row {
    ["In", "all", "looks", looks, "truly", ..] =>
      expect (number(looks), @value(row[5..])) == (@looks_so_far, @rise_so_far)
    [from, "to", to, "looks", looks, "truly", ..] => {
      road = @road(from + to)
      expect number(looks) == if road.from == junction(from[0]) { road.looks } else { -road.looks }
      expect @value(row[6..]) == @rise(from + to)
      @looks_so_far += number(looks)
      @rise_so_far += @rise(from + to)
    }
    else => expect row.join(" ") == "(a row that's known)"
  }
}

fn Reader.read_sentence(edit self, said: [Text]) {
  heights = @case.land.heights
  match said {
    ["Follow", "the", "loop", walk, ..] => expect @ends(walk) is (start, end) and start == end
    ["Follow", walk, .., "two", "posts"] => {
      (start, end) = @ends(walk)
      expect start != end and [start, end].all(at => @case.map.posts.any(p => p.junction == at))
    }
    ["Type", "walk", walk, ..] => _ = @ends(walk)
    ["A", "round", "trip", "truly", "rises", rise, ",", "so", ..] => {
      expect number(rise) == 0 and @rise_so_far == 0
      @read_facts(said[8..])
    }
    ["By", "the", "posts", ",", "it", "truly", "rises", rise, ",", "so", ..] => {
      expect number(rise) == @rise_so_far
      @read_facts(said[10..])
    }
    ["A", "round", "trip", "truly", "rises", rise]
      | ["By", "the", "posts", ",", "it", "truly", "rises", rise] =>
        expect number(rise) == @rise_so_far
    ["You", "already", "know", "that", ..] => {
      @read_facts(said[4..])
      for fact in said[4..].split_where(word => word == "," or word == "and") {
        if fact is [name, "is", "from", low, "to", high] {
          @ranges.push((name, number(low), number(high)))
        }
      }
    }
    ["That", "leaves", ..] => {
      @fitting = pairs_within(@ranges)
      @read_harder_equation(said[2..])
    }
    ["In", "whole", "numbers", ",", "that", "fits", "only", ..] =>
      expect said[7..].join(" ") == @fitting.join(" , or ")
    ["You", "also", "have", .., ",", "from", walk] => {
      _ = @ends(walk)
      @read_harder_equation(said[3..said.size - 3])
    }
    ["Together", ",", "they", "fit", "only", ..] =>
      expect said[5..].join(" ") == @fitting.join(" , or ")
    ["That", "means", ..] => @read_facts(said[2..])
    ["With", "all", "that's", "known", "so", "far", ",", ..] => @read_facts(said[7..])
    ["So", "far", ",", ..] => @read_facts(said[3..])
    [road, "looks", looks, ",", "and", ..] => {
      expect number(looks) == @road(road).looks
      @read_truth_of_road(road, said[5..])
    }
    ["So", "the", "tilt", "of", "the", name, "is", "more", "than", limit] =>
      expect @tilt(name) > number(limit)
    ["So", "the", "tilt", "of", "the", name, "is", "less", "than", limit] =>
      expect @tilt(name) < number(limit)
    ["So", "the", "tilt", "of", "the", name, "is", "exactly", tilt] =>
      expect @tilt(name) == number(tilt)
    ["Your", "note", "is", "wrong:", "the", "tilt", "of", "the", name, "is", tilt] =>
      expect @tilt(name) == number(tilt)
    ["Your", "note", "is", "wrong:", "the", "true", "gap", "is", ..] => @read_facts(said[8..])
    ["Type", name, "?", "to", "rub", "this", "one", "out"] => _ = @tilt(name)
    ["Type", a, "=", b, "?", "to", "rub", "this", "one", "out"] => _ = (@tilt(a), @tilt(b))
    ["Type", _, "=", ..] => @read_facts(said[1..])
    ["Type", name, tilt] => expect @tilt(name) == number(tilt)
    ["Type", "roll", road, .., "at", "or", "below", looks] =>
      expect number(looks) == @road(road).looks
    [name, "is", height] => {
      @here = junction(name[0])
      expect number(height) == heights[@here]
    }
    ["The", "road", "from", "there", "to", to, "truly", "rises", .., "which", "makes", rise] => {
      expect number(rise) == heights[junction(to[0])] - heights[@here]
      parts = said[8..].split_where(word => word == ",").list()
      expect @value(parts[0]) == number(rise)
      @read_facts(parts[1])
    }
    ["So", name, "is", height] => expect number(height) == heights[junction(name[0])]
    ["Shortcut:", "type", .., ",", "then", "type", "fill"] => {
      for pair in said[2..said.size - 4].chunks(2) { expect @tilt(pair[0]) == number(pair[1]) }
    }
    ["It's", "deceptive", ",", "so", "type", "accuse", road] =>
      expect @road(road).looks * @rise(road) < 0
    ["No", "ball", "seems", "to", "roll", "uphill", .., "pardon", road] =>
      expect @road(road).looks * @rise(road) >= 0
    else => expect states_no_fact.has(said.join(" ").replace(" ,", ","))
  }
}

const states_no_fact: List<Text> = [
  "The tilts cancel out, so this walk says nothing about them",
  "Settle either, and you have both",
  "That narrows no range yet, but it will with a second walk",
  "No loop adds anything simple now, so it's time for a ball",
  "You may have to fetch a ball before you're done",
  "Another wrong note is in the way",
  "Shortcut: type fill",
  "Everything adds up",
  "Type check",
]

// Each is written as "pines -1 with walls +4".
fn pairs_within(ranges: [(Text, Int, Int)]) -> List<Text> {
  each_tilt = ranges.map(((name, low, high)) => List.filled_by(high - low + 1, step => {
    "{name} {if low + step > 0 { "+" } else { "" }}{low + step}"
  }))

  [firsts, seconds] = each_tilt else panic("a harder walk comes down to two tilts")
  firsts.flat_map(first => seconds.map(second => "{first} with {second}"))
}

// Tries each pair in the equation, as a player would by hand, and keeps those that fit.
fn Reader.read_harder_equation(edit self, equation: [Text]) {
  @read_facts(equation)
  at = equation.find("=") else panic("an equation has two sides")
  @fitting = @fitting.filter(pair => {
    chosen = words_of(pair)
    filled = equation.map(word => if chosen.find(word) is some(name) and sceneries.has(word) {
      chosen[name + 1]
    } else {
      word
    })

    @value(filled[..at]) == @value(filled[at + 1..])
  })
}

fn Reader.read_truth_of_road(self, road: Str, said: [Text]) {
  match said {
    ["truly", "rises", rise] => expect number(rise) == @rise(road)
    ["the", "ball", "rolls", "from", upper, "down", "to", lower] =>
      expect @road(upper + lower) == @road(road) and @rise(upper + lower) < 0
    ["the", "ball", "stays", "put", "between", a, "and", b] =>
      expect @road(a + b) == @road(road) and @rise(road) == 0
    else => expect said.join(" ") == "(something that's known of a road)"
  }
}

// As in "pines is from 0 to +4, walls = -1 and crags = pines + 2".
fn Reader.read_facts(self, said: [Text]) {
  for fact in said.split_where(word => word == "," or word == "and") {
    if fact is [name, "is", "from", low, "to", high] {
      expect number(low) <= @tilt(name) <= number(high)
    } else if not fact.is_empty() {
      at = fact.find("=") else panic("a fact is a range or an equation")
      expect @value(fact[..at]) == @value(fact[at + 1..])
    }
  }
}

// As in "-8 + 2 x pines - walls".
fn Reader.value(self, sum: [Text]) -> Int {
  var total = 0, term = 1
  for word in sum {
    match word {
      "+" => (total, term) = (total + term, 1)
      "-" => (total, term) = (total + term, -1)
      "x" => {}
      else => term *= word.to_int() else @tilt(word)
    }
  }

  total + term
}

// The two ends of a walk such as "A-B-E", which has to keep to the roads.
fn Reader.ends(self, walk: Str) -> (Size, Size) {
  stops = walk.replace("-", "")
  for at in 1..stops.size { _ = @road(stops[at - 1..at + 1]) }
  (junction(stops[0]), junction(stops[stops.size - 1]))
}

fn Reader.road(self, name: Str) -> Road {
  ends = [junction(name[0]), junction(name[1])].sorted()
  @case.map.roads.first_where(road => [road.from, road.to] == ends)
    else panic("a hint names a road that isn't there")
}

// The true rise from the first junction of a name such as "EB" to the second.
fn Reader.rise(self, name: Str) -> Int {
  @case.land.heights[junction(name[1])] - @case.land.heights[junction(name[0])]
}

fn Reader.tilt(self, name: Str) -> Int {
  @case.land.tilts[sceneries.find(name) else panic("a hint names an unknown scenery")]
}

fn junction(letter: u8) -> Size { letter - 'A' }

fn number(word: Str) -> Int {
  word.to_int() else panic("a hint has a word in place of a number")
}
