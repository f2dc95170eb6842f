// Answers each line that the player types.
import ./cases { Case, Level, Number }
import ./commands { Command }
import ./drawing
import ./equations { Finding }
import ./filling { Snag }
import ./game { Game, Refusal }
import ./hint_text
import ./land { Road, max_height, max_tilt }
import ./ledger
import ./manual
import ./words { paragraph }

pub type Session { pub readonly game: Game }

// What to print for a line, in order, and whether the program then ends.
pub data Reply { answers: List<Text> = [], quits: Bool = false }

// What came of one command.
type Outcome =
  | say(Text)
  | redraw(remark: Text?)  // The sheet was written on.
  | stop(Text)             // The rest of the line is skipped.
  | quit

pub fn Session.new(level: Level, number: Number) -> Session {
  Session { game: Game(Case(level, number)) }
}

pub fn Session.greeting(self) -> Text { "{manual.welcome}\n\n{@overview()}" }

// `fresh_number` picks the case to start if the player asks for a new one and doesn't say which.
pub fn Session.answer(edit self, line: [u8], fresh_number: fn() -> Number) -> Reply {
  // A line with a mistake anywhere in it changes nothing, and doesn't end the game.
  claim if commands.parse failed _ { identical(self, old self) and not result.quits }

  // Nor does a line whose first command is refused, even while the refusal is being explained.
  claim if Session.obey failed _ and Session.obey never returned _ { identical(self, old self) }

  // What each command has to leave alone, on a line by itself. Only `new` may change a closed case.
  claim if last commands.parse returned [command] {
    (was_open, is_open) = (old @game.status is :open, @game.status is :open)
    keeps_rolls = @game.sheet.rolls == old @game.sheet.rolls
    keeps_entries = @game.sheet.has_same_entries(old @game.sheet)
    identical(self, old self) or match command {
      :map | :help | :rules | :walk(_) | :quit => false
      :roll(_) => was_open and is_open and keeps_entries
      :fetch | :hint => was_open and is_open and keeps_rolls and keeps_entries
      :write(_) => was_open and is_open and keeps_rolls
      :fill => was_open and is_open and keeps_rolls and @game.sheet.notes == old @game.sheet.notes
      :check => was_open and keeps_rolls and keeps_entries
      :reveal_answer => was_open and keeps_rolls
      :new_case(_) => true
    }
  }

  listed = commands.parse(line, @game.case, fresh_number) catch mistake {
    return Reply { answers: [paragraph(mistake.message)] }
  }

  @obey_all(listed)
}

fn Session.obey_all(edit self, listed: [Command]) -> Reply {
  // The commands that are reached leave the case and the record as they would one at a time.
  claim Session.obey.calls.size <= listed.size
    and identical(self, one_at_a_time(old self, listed[..Session.obey.calls.size]))

  // Nothing is skipped until the line is stopped, and after that nothing is obeyed.
  claim Session.obey.calls.size == listed.size or is_stopped()
  claim before Session.obey(_, _) { not is_stopped() }

  // However commands are combined, they spend no ball unasked, and can't touch a closed case.
  claim if not listed.any(command => command is :new_case(_)) {
    (listed.any(command => command is :roll(_)) or @game.sheet.rolls == old @game.sheet.rolls)
      and (old @game.status is :open or identical(self, old self))
  }

  var answers = List<Text>()
  var last_map: Size? = none  // Where the previous command's map is, if it wrote on the sheet.
  for at, command in listed {
    invariant Session.obey.calls.size == at and not is_stopped()
    invariant identical(self, one_at_a_time(old self, listed[..at]))

    outcome = @obey(command) catch refusal { :stop(explain(refusal, @game.sheet.notes)) }
    match outcome {
      :say(text) => {
        answers.push(text)
        last_map = none
      }
      :redraw(remark) => {
        if last_map is some(outdated) { _ = answers.remove(outdated) }
        last_map = answers.size
        answers.push(@overview())
        if remark is some(text) { answers.push(text) }
      }
      :stop(text) => {
        answers.push(text)
        if at + 1 < listed.size { answers.push("The rest of the line was skipped.") }
        break
      }
      :quit => return Reply { answers, quits: true }
    }
  }

  Reply { answers }
}

// Whether a command so far was refused, or was one that ends its line.
spec fn is_stopped() -> Bool {
  Session.obey failed _ or Session.obey returned :stop(_) or Session.obey returned :quit
}

spec fn one_at_a_time(start: Session, listed: [Command]) -> Session {
  command = listed.last() else return start
  after_command(one_at_a_time(start, listed[..listed.size - 1]), command)
}

fn after_command(start: Session, command: Command) -> Session {
  var session = start
  _ = session.obey(command) catch _ {}
  session
}

fn Session.obey(edit self, command: Command) -> Outcome {
  // Short of a refusal, a line is ended only by a check that doesn't solve the case, or by quit.
  claim if succeeds {
    (result is :stop(_)) == (command is :check and @game.status is :open)
      and (result is :quit) == (command is :quit)
  }

  // A command that's refused costs nothing, and nor does one that only looks at the case.
  claim if fails or command is :map | :help | :rules | :walk(_) { identical(self, old self) }

  // Short of a new case, a ball is only ever spent by a roll, and a closed case never changes.
  claim if command is not :roll(_) | :new_case(_) { @game.sheet.rolls == old @game.sheet.rolls }
  claim if old @game.status is not :open and command is not :new_case(_) {
    identical(self, old self)
  }

  if @game.status is not :open and needs_open_case(command) { fail Refusal.case_closed }

  :say(match command {
    :quit => return :quit
    :map => @overview()
    :help => copy manual.help
    :rules => copy manual.rules
    :roll(road) => @roll(road)
    :fetch => {
      @game.fetch_ball()
      copy "You trudge down the hill and fetch a ball. It goes on your record."
    }
    :write(entries) => {
      @game.write(entries)
      return :redraw(none)
    }
    :fill => return @fill()
    :walk(stops) => ledger.describe(@game.sheet.map, stops)
    :hint => {
      hint = @game.hint()
      hint_text.describe(hint, @game.sheet, @game.balls_left())
    }
    :check => return @check()
    :reveal_answer => {
      @game.give_up()
      "{@overview()}\n\n{paragraph("{truth(@game.case)} Type new for another case.")}"
    }
    :new_case(case) => {
      @game = Game(case)
      @overview()
    }
  })
}

table needs_open_case(command: Command) -> Bool {
  :roll(_) or :fetch or :hint or :write(_) or :fill or :check or :reveal_answer => true
  :walk(_) or :map or :help or :rules or :quit or :new_case(_)                  => false
}

fn explain(refusal: Refusal, notes: [Finding]) -> Text {
  match refusal {
    :no_balls_left => "You have no balls left. If you need another, type fetch."
    :balls_in_hand => "You still have a ball in hand."
    :case_closed => "This case is closed. Type new for another."
    :cant_fill(snag) => paragraph("Nothing is filled in. {explain_snag(snag)}")
    :no_possible_tilts => {
      kept = if notes.is_empty() {
        "You have no notes."
      } else {
        words.note_list("Your notes: ", notes)
      }

      "That would leave no possible tilts from {-max_tilt} to +{max_tilt}, so nothing is written.\n{kept}"
    }
  }
}

fn explain_snag(snag: Snag) -> Text {
  match snag {
    :out_by(clue, metres) => {
      kind = if clue.is_loop() { "loop" } else { "walk between posts" }
      "By your notes, the {kind} {words.walk(clue.stops)} is out by {metres.with_noun("metre", "metres")}."
    }
    :out_of_range(junction, height) => "By your notes, {words.junction(junction)} would be {height}, and heights are from 0 to {max_height}."
    :only_posts => "Your notes reach no junction but the posts. A road is followed only if its scenery is down to one tilt."
  }
}

fn Session.overview(self) -> Text {
  case = @game.case
  heading = "Case: {case.level.name} {case.number}    Balls left: {@game.balls_left()}"
  "{heading}    Each tilt is from {-max_tilt} to +{max_tilt}\n\n{drawing.draw(@game.sheet)}"
}

fn Session.roll(edit self, road: Road) -> Text {
  roll = @game.roll(road)  // allow(slow-guard): a map has few roads
  seems_uphill =
    (roll.slope is :falls and road.looks > 0) or (roll.slope is :climbs and road.looks < 0)
  wonder = if seems_uphill { " You would swear that it rolled uphill!" } else { "" }
  paragraph("The ball {words.roll(roll)}.{wonder} Balls left: {@game.balls_left()}.")
}

fn Session.fill(edit self) -> Outcome {
  unreached = @game.fill().map(junction => words.junction(junction))
  if unreached.is_empty() { return :redraw(none) }
  :redraw(paragraph("Your notes don't reach {words.listed(unreached)}."))
}

fn Session.check(edit self) -> Outcome {
  verdict = @game.check()
  text = paragraph(match verdict {
    :unfinished => {
      blanks = @game.sheet.blank_junctions().map(junction => words.junction(junction))
      "Fill in {words.listed(blanks)} first."
    }
    :wrong_heights => "Not yet: at least one height is wrong."
    :wrong_roads => "Every height is right! But you haven't accused exactly the deceptive roads."
    :right => "Solved! {truth(@game.case)} {record(@game)} {invitation(@game.case.level)}"
  })

  if verdict is :right { :say(text) } else { :stop(text) }
}

fn truth(case: Case) -> Text {
  tilts = List.filled_by(
    case.land.tilts.size,
    scenery => "{words.scenery(scenery)} {words.signed(case.land.tilts[scenery])}",
  )
  deceptive = case.map.roads.filter(road => road.is_deceptive(case.land.heights))
  roads = words.listed(deceptive.map(road => words.road(road)))
  "The tilts are {words.listed(tilts)}, and balls seem to roll uphill on {roads}."
}

fn record(game: Game) -> Text {
  blemishes = [
    (game.hints_taken, "hint"),
    (game.balls_fetched, "fetched ball"),
    (game.wrong_answers, "wrong answer"),
  ]
    .filter(((count, _)) => count > 0)
    .map(((count, noun)) => count.with_noun(noun, "{noun}s"))
  if blemishes.is_empty() { "A flawless survey." } else { "It took {words.listed(blemishes)}." }
}

fn invitation(level: Level) -> Text {
  harder = Level.all.get(Int(level) + 1) else return "Type new for another case."
  "Type new for another case, or new {harder.name} for a harder one."
}
