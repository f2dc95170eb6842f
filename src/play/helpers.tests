// What the tests share in order to play the game by typing. Each other file in this folder plays
// one subject.
import ../cases { Level, Number }
import ../fact_check
import ../game { Game }
import ../samples { valley, valley_map }
import ../session { Session, session_on }

// The number that a `new` with no number gets, unless a test gives another.
pub const picked_number = 77

// Someone at the keyboard. Two players are equal if their cases and records are.
pub data Player { session: Session }

pub fn Player.new(level: Level, number: Number) -> Player {
  Player { session: Session(level, number) }
}

// Plays the hand-made case of samples.tests.
pub fn valley_player() -> Player {
  Player {
    session: session_on(cases.offer(:stroll, 1, valley(), valley_map()) else panic("it's fair")),
  }
}

pub const valley_heights = "b 19 c 20 d 22 e 21 f 19"

pub const stroll_1_heights: List<Int?> = [69, 68, 69, 69, 70, 72]

// What the simple walks of trek 95 show.
pub const trek_95_notes: List<Text> = ["dunes -4", "pines = crags + 2", "walls = heath - 7"]

pub fn Player.game(self) -> read Game { @session.game }

// Types one line, and returns its answers as they're printed, with a blank line between them.
pub fn Player.printed(edit self, line: [u8], picked: Number = picked_number) -> Text {
  reply = @session.answer(line, () => picked)
  (reply.answers + if reply.quits { [copy "(quit)"] } else { [] }).join("\n\n")
}

// The same, with a space for each line break, so that it doesn't matter where a sentence wraps.
pub fn Player.type_line(edit self, line: [u8], picked: Number = picked_number) -> Text {
  @printed(line, picked).replace("\n", " ")
}

// Types each of these on a line of its own, and returns all that's printed.
pub fn Player.one_by_one(edit self, lines: [Text]) -> Text {
  lines.map(line => @printed(line)).join("\n\n")
}

// How the answer to a mistake among several commands says where it is.
pub fn in_command(position: Int) -> Text {
  "That's in command {position}, and nothing on the line was done."
}

// Words to jumble into lines, most of which are then mistakes.
pub const vocabulary: List<Text> = [
  "roll", "walk", "accuse", "pardon", "fetch", "hint", "check", "reveal", "pines", "dunes", "a",
  "b", "z", "ab", "bc", "be", "-", "?", "-4", "0", "99", "é", "", "to", "=", "walls", "=walls",
  "+3", "fill",
]

pub const fetch_warning = "You may have to fetch a ball before you're done."

pub fn Player.hints(edit self, count: Size) -> List<Text> {
  List.filled_by(count, _ => @type_line("hint"))
}

// Returns the answer to the final check.
pub fn Player.follow_hints(edit self) -> Text {
  _ = @obey_hints()
  @type_line("check")
}

// Does what the hints say, going only by their words, until they say to check. Returns them all,
// less their shortcuts.
pub fn Player.obey_hints(edit self) -> List<Text> {
  var hints = List<Text>(), has_enough_balls = false
  for _ in 0..100 {
    hint = @printed("hint")
    fact_check.expect_true(hint, @game().case)
    (advice, shortcut) = hint.cut_text("\nShortcut: ")
    hints.push(advice)
    said = advice.replace(".", "").words().map(word => copy word)
    match said {
      [.., "Type", "check"] => return hints
      [.., "type", verb, road] => _ = @type_line("{verb} {road}")
      [.., "So", junction, "is", height] => {
        @expect_working_shortcut(shortcut else panic("a height comes with a shortcut"))
        _ = @type_line("{junction} {height}")
      }
      ["Your", "note", ..] => {
        line = hint.cut_text("\nType ").1 else panic("a correction gives a line to type")
        expect @type_line(line.trim_suffix(".").trim_suffix(" to rub this one out"))
          .starts_with("Case: ")
      }
      else => if said.find("roll") is some(at) {
        // Once a roll has been advised with no warning, no ball ever has to be fetched.
        is_warned = hint.replace("\n", " ").ends_with(fetch_warning)
        if has_enough_balls { expect not is_warned }
        has_enough_balls = not is_warned
        if is_warned and @game().balls_left() == 0 { _ = @type_line("fetch") }
        expect @type_line("roll {said[at + 1]}").starts_with("The ball")
      }
    }
  }

  panic("the hints go round in circles")
}

// Tries it on a copy, as in "type pines +3 walls -1, then type fill."
fn Player.expect_working_shortcut(self, shortcut: Str) {
  var hasty = copy self
  for line in shortcut.trim_prefix("type ").trim_suffix(".").split_text(", then type ") {
    expect hasty.type_line(line).starts_with("Case: ")
  }

  expect hasty.game().sheet.heights == @game().case.land.heights.map(height => some(height))
}
