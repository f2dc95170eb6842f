// Running a line: the order of its commands, where it stops, and which of them draw the map. What
// each command does is tested in play/.
import ./play/helpers { Player, picked_number, stroll_1_heights, valley_player }

// Only this module can start a session on a case that was made by hand.
pub fn session_on(case: Case) -> Session { Session { game: Game(case) } }

const skipped = "The rest of the line was skipped."

test "an empty line draws the map" {
  var player = valley_player()
  expect player.type_line("  ").contains("[A 20]-- pines +2 -->(B  ?)")
}

test "the commands of a line are answered in order, as they are on separate lines" {
  var joined = Player(:stroll, 1), apart = Player(:stroll, 1)
  shown = joined.printed("pines = walls + 3; roll BC; walls -4 to -3; roll AB")
  expect shown == apart.one_by_one(["pines = walls + 3", "roll BC", "walls -4 to -3", "roll AB"])
  expect shown.contains("pines -1 to +4, walls -4 to +1\n\nThe ball rolls from C down to B.")
  expect shown.contains("pines -1 to 0, walls -4 to -3\n\nThe ball rolls from A down to B.")
  expect joined == apart
}

test "spaces and empty commands are ignored, and a line with no commands draws the map once" {
  var joined = Player(:stroll, 1), apart = Player(:stroll, 1)
  expect joined.printed(each(" ; ;", ";", "\t;,;=")) == apart.printed("map")
  expect joined.printed("hint;hint ;; hint;") == apart.one_by_one(["hint", "hint", "hint"])
  expect joined.printed("; dance;") == apart.printed("dance")
  expect joined.type_line("pines 0 walls -3; fill; accuse BC; check").contains("It took 3 hints.")
}

test "quit ends the program part way through a line" {
  var joined = Player(:stroll, 1), apart = Player(:stroll, 1)
  expect joined.printed("new stroll 1; roll AB; quit; roll BC")
    == apart.one_by_one(["new stroll 1", "roll AB", "quit"])
  expect joined == apart
}

test "six things stop a line with their usual answers, and any commands that follow are skipped" {
  (earlier, stopper, answer): (List<Text>, Str, Str) = each(
    (["roll AB", "roll BC"], "roll CF", "You have no balls left."),
    (["roll AB"], "fetch", "You still have a ball in hand."),
    (["pines = walls + 3"], "walls 4", "That would leave no possible tilts"),
    (["pines 0 walls 0"], "fill", "Nothing is filled in."),
    (["hint"], "check", "Fill in A, C, D, E and F first."),
    (["A 1 C 1 D 1 E 1 F 1"], "check", "Not yet: at least one height is wrong."),
    (["A 69 C 69 D 69 E 70 F 72"], "check", "Every height is right! But"),
    (["reveal"], "A 1", "This case is closed."),
  )
  (rest, is_told) = each(("", false), ("; ;", false), ("; quit", true), ("; new; hint", true))

  var joined = Player(:stroll, 1), apart = Player(:stroll, 1)
  before = apart.one_by_one(earlier)
  usual = apart.printed(stopper)
  ending = if is_told { "\n\n{skipped}" } else { "" }
  expect usual.starts_with(answer)
  expect joined.printed("{earlier.join("; ")}; {stopper}{rest}") == "{before}\n\n{usual}{ending}"
  expect joined == apart
}

test "a line stops when the balls run out, and the hint that it skips isn't counted" {
  var player = Player(:stroll, 1)
  shown = player.type_line("roll AB; roll BC; roll CF; hint")
  expect shown.count("The ball rolls") == 2
  expect shown.ends_with("You have no balls left. If you need another, type fetch.  {skipped}")
  expect player.type_line("fetch; roll CF").contains("The ball rolls from F down to C.")
  expect player.type_line("pines 0 walls -3; fill; accuse BC; check")
    .contains("It took 1 fetched ball.")
}

test "a closed case stops a line only at play" {
  var joined = Player(:stroll, 1), apart = Player(:stroll, 1)
  expect joined.printed("reveal; walk BCFEB; hint; map")
    == apart.one_by_one(["reveal", "walk BCFEB"])
      + "\n\nThis case is closed. Type new for another.\n\n{skipped}"
  expect joined.printed("map; help; rules; new stroll 1; roll AB")
    == apart.one_by_one(["map", "help", "rules", "new stroll 1", "roll AB"])
}

test "stroll 1 is solved in two lines, and the second draws one map" {
  var player = Player(:stroll, 1)
  _ = player.printed("pines = walls + 3; roll BC; walls -4 to -3; roll AB")
  shown = player.printed("walls -3; fill; accuse BC; check")
  expect shown.starts_with("{player.printed("map")}\n\nSolved!")
  expect shown.contains("walls -2!") and shown.replace("\n", " ").contains("A flawless survey.")
  expect player.game().sheet.heights == stroll_1_heights
}

test "notes are judged after each command, and the last that's accepted draws the map" {
  var player = Player(:stroll, 1)
  shown = player.type_line("pines = walls + 3; walls -3; pines 1; walls -2")
  map = player.type_line("map")
  expect map.ends_with("Working ranges: pines 0, walls -3")
  expect shown
    == "{map}  That would leave no possible tilts from -4 to +4, so nothing is written. "
      + "Your notes: pines = walls + 3, walls -3  {skipped}"
  expect player.type_line("pines 1 walls -2").ends_with("Working ranges: pines +1, walls -2")
}

test "fill has its say, whether or not it's the one to draw the map" {
  var player = Player(:stroll, 1)
  refused = player.type_line("pines 0 walls 0; fill")
  expect refused
    == player.type_line("map")
      + "  Nothing is filled in. By your notes, the loop B-C-F-E-B is out by 3 metres."
  expect player.game().sheet.notes.size == 2 and player.game().sheet.blank_junctions().size == 5

  unreached = "Your notes don't reach E and F."
  filled = player.printed("pines ?; walls -3; fill; F 50")
  map = player.printed("map")
  expect filled == "{unreached}\n\n{map}"
  expect player.game().sheet.heights == [69, 68, 69, 69, none, 50]
  expect player.printed("fill; ; fill") == "{unreached}\n\n{map}\n\n{unreached}"
}

test "a line goes on to the next case only once check has solved this one" {
  var player = Player(:stroll, 1)
  expect player.type_line("pines 0 walls -3; fill; check; new ramble 1")
    .ends_with("you haven't accused exactly the deceptive roads.  {skipped}")
  expect player.game().case == Case(:stroll, 1)

  reply =
    player.session.answer("accuse BC; check; new trek 95; dunes -4; fill", () => picked_number)
  [stroll, verdict, blank, filled, unreached] = reply.answers else panic("there are five answers")
  expect stroll.starts_with("Case: stroll 1 ")
  expect verdict.replace("\n", " ").contains("It took 1 wrong answer.")
  expect blank == overview(Game(Case(:trek, 95)))
  expect filled.starts_with("Case: trek 95 ") and filled.contains("(K 36)")
  expect unreached.starts_with("Your notes don't reach A, B, ")
}

test "map, new and reveal always draw, and any other command keeps the map before it" {
  (line, maps) = each(
    ("A 1; accuse AB;; pardon AB; pines 1 to 2; pines = walls; pines ?", 1),
    ("A 1; map; A 2", 3),
    ("map; map", 2),
    ("A 1; new 1; A 2", 3),
    ("A 1; reveal", 2),
    ("A 1; A 2; walk AB; A 3; A 4; quit", 2),
  )

  var player = Player(:stroll, 1)
  expect player.printed(line).count("Case: ") == maps
}

// Each of these can be typed on stroll 1, which is also the case that the new among them starts.
const moves: List<Text> = [
  "A 50",
  "A 69 C 69 D 69 E 70 F 72",
  "F ?",
  "pines 0 walls -3",
  "walls -3",
  "walls 0",
  "pines ?",
  "pines 1 to 2",
  "pines = walls + 3",
  "pines = walls ?",
  "accuse BC",
  "pardon BC",
  "fill",
  " fill ",
  "roll AB",
  "roll BC",
  "roll CF",
  "fetch",
  "hint",
  "check",
  "reveal",
  "new stroll 1",
  "map",
  "walk BCFEB",
  "help",
  "quit",
  "",
  " ",
]

const stopping_answers: List<Text> = [
  "You have no balls left.",
  "You still have a ball",
  "That would leave no possible tilts",
  "Nothing is filled in.",
  "Fill in ",
  "Not yet",
  "Every height is right!",
  "This case is closed.",
]

// A slow model of a line. It types the commands apart, and goes only by what's typed and printed.
fn Player.modelled_line(edit self, parts: [Text]) -> Text {
  typed = parts.filter(part => not part.is_blank())
  if typed.is_empty() { return @printed("") }

  var said = List<Text>(), are_entries = List<Bool>(), ending = ""
  for at, command in typed {
    answer = @printed(command)
    said.push(answer)
    are_entries.push(
      answer.starts_with("Case: ") and command is not "map" | "reveal" | "new stroll 1"
    )
    if command == "quit" { break }
    if stopping_answers.any(start => answer.starts_with(start)) {
      if at < typed.size - 1 { ending = "\n\n{skipped}" }
      break
    }
  }

  var kept = List<Text>()
  for at, answer in said {
    if not (are_entries[at] and are_entries.get(at + 1) == true) {
      kept.push(answer)
    } else if answer.cut_text("Your notes don't reach").1 is some(rest) {
      kept.push("Your notes don't reach{rest}")
    }
  }

  kept.join("\n\n") + ending
}

test "any line prints what the model does, and leaves the case as separate lines would" (
  lines: List<List<u8>>,
) {
  set_time_limit(120s)
  var joined = Player(:stroll, 1), apart = Player(:stroll, 1)
  for picks in lines {
    parts = picks.map(pick => moves[pick % moves.size])
    line = parts.join(";")
    before = copy joined
    expect joined.printed("{line}; dance").starts_with("I don't know that command.")
    expect joined == before

    shown = joined.printed(line)
    expect shown == apart.modelled_line(parts)
    expect joined == apart and shown.lines().all(row => row.size <= 80)
  }
}
