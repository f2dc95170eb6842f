// Runs each line that the player types. Other modules word the answers.
import ./cases { Case, Level, Number }
import ./commands { Command }
import ./game { Game, Refusal }
import ./game_text { overview }
import ./hint_text
import ./ledger
import ./manual
import ./words { paragraph }

pub type Session { pub readonly game: Game }

// What to print for a line, in order, and whether the program then ends.
pub data Reply { answers: List<Text> = [], quits: Bool = false }

// What came of one command.
type Outcome =
  | say(Text)
  | redraw(remark: Text?)  // The sheet was written on.
  | stop(Text)             // The rest of the line is skipped.
  | quit

pub fn Session.new(level: Level, number: Number) -> Session {
  Session { game: Game(Case(level, number)) }
}

pub fn Session.greeting(self) -> Text { "{manual.welcome}\n\n{overview(@game)}" }

// `fresh_number` picks the case to start if the player asks for a new one and doesn't say which.
pub fn Session.answer(edit self, line: [u8], fresh_number: fn() -> Number) -> Reply {
  // A line with a mistake anywhere in it changes nothing, and doesn't end the game.
  claim if commands.parse failed _ { identical(self, old self) and not result.quits }

  // Nor does a line whose first command is refused, even while the refusal is being explained.
  claim if Session.obey failed _ and Session.obey never returned _ { identical(self, old self) }

  // What each command has to leave alone, on a line by itself. Only `new` may change a closed case.
  claim if last commands.parse returned [command] {
    (was_open, is_open) = (old @game.status is :open, @game.status is :open)
    keeps_rolls = @game.sheet.rolls == old @game.sheet.rolls
    keeps_entries = @game.sheet.has_same_entries(old @game.sheet)
    identical(self, old self) or match command {
      :map | :help | :rules | :walk(_) | :quit => false
      :roll(_) => was_open and is_open and keeps_entries
      :fetch | :hint => was_open and is_open and keeps_rolls and keeps_entries
      :write(_) => was_open and is_open and keeps_rolls
      :fill => was_open and is_open and keeps_rolls and @game.sheet.notes == old @game.sheet.notes
      :check => was_open and keeps_rolls and keeps_entries
      :reveal_answer => was_open and keeps_rolls
      :new_case(_) => true
    }
  }

  listed = commands.parse(line, @game.case, fresh_number) catch mistake {
    return Reply { answers: [paragraph(mistake.message)] }
  }

  @obey_all(listed)
}

fn Session.obey_all(edit self, listed: [Command]) -> Reply {
  // The commands that are reached leave the case and the record as they would one at a time.
  claim Session.obey.calls.size <= listed.size
    and identical(self, one_at_a_time(old self, listed[..Session.obey.calls.size]))

  // Nothing is skipped until the line is stopped, and after that nothing is obeyed.
  claim Session.obey.calls.size == listed.size or is_stopped()
  claim before Session.obey(_, _) { not is_stopped() }

  // However commands are combined, they spend no ball unasked, and can't touch a closed case.
  claim if not listed.any(command => command is :new_case(_)) {
    (listed.any(command => command is :roll(_)) or @game.sheet.rolls == old @game.sheet.rolls)
      and (old @game.status is :open or identical(self, old self))
  }

  var answers = List<Text>()
  var last_map: Size? = none  // Where the previous command's map is, if it wrote on the sheet.
  for at, command in listed {
    invariant Session.obey.calls.size == at and not is_stopped()
    invariant identical(self, one_at_a_time(old self, listed[..at]))

    outcome = @obey(command) catch refusal {
      :stop(game_text.explain_refusal(refusal, @game.sheet.notes))
    }

    match outcome {
      :say(text) => {
        answers.push(text)
        last_map = none
      }
      :redraw(remark) => {
        if last_map is some(outdated) { _ = answers.remove(outdated) }
        last_map = answers.size
        answers.push(overview(@game))
        if remark is some(text) { answers.push(text) }
      }
      :stop(text) => {
        answers.push(text)
        if at + 1 < listed.size { answers.push(game_text.skipped) }
        break
      }
      :quit => return Reply { answers, quits: true }
    }
  }

  Reply { answers }
}

// Whether a command so far was refused, or was one that ends its line.
spec fn is_stopped() -> Bool {
  Session.obey failed _ or Session.obey returned :stop(_) or Session.obey returned :quit
}

spec fn one_at_a_time(start: Session, listed: [Command]) -> Session {
  command = listed.last() else return start
  after_command(one_at_a_time(start, listed[..listed.size - 1]), command)
}

fn after_command(start: Session, command: Command) -> Session {
  var session = start
  _ = session.obey(command) catch _ {}
  session
}

fn Session.obey(edit self, command: Command) -> Outcome {
  // Short of a refusal, a line is ended only by a check that doesn't solve the case, or by quit.
  claim if succeeds {
    (result is :stop(_)) == (command is :check and @game.status is :open)
      and (result is :quit) == (command is :quit)
  }

  // A command that's refused costs nothing, and nor does one that only looks at the case.
  claim if fails or command is :map | :help | :rules | :walk(_) { identical(self, old self) }

  // Short of a new case, a ball is only ever spent by a roll, and a closed case never changes.
  claim if command is not :roll(_) | :new_case(_) { @game.sheet.rolls == old @game.sheet.rolls }
  claim if old @game.status is not :open and command is not :new_case(_) {
    identical(self, old self)
  }

  if @game.status is not :open and needs_open_case(command) { fail Refusal.case_closed }

  match command {
    :quit => :quit
    :map => :say(overview(@game))
    :help => :say(manual.help)
    :rules => :say(manual.rules)
    :walk(stops) => :say(ledger.describe(@game.sheet.map, stops))
    :roll(road) => {
      roll = @game.roll(road)  // allow(slow-guard): a map has few roads
      :say(game_text.describe_roll(roll, @game.balls_left()))
    }
    :fetch => {
      @game.fetch_ball()
      :say(game_text.fetched)
    }
    :write(entries) => {
      @game.write(entries)
      :redraw(none)
    }
    :fill => {
      unreached = @game.fill()
      :redraw(game_text.describe_unreached(unreached))
    }
    :hint => {
      hint = @game.hint()
      :say(hint_text.describe(hint, @game.sheet, @game.balls_left()))
    }
    :check => {
      verdict = @game.check()
      text = game_text.describe_verdict(verdict, @game)
      if verdict is :right { :say(text) } else { :stop(text) }
    }
    :reveal_answer => {
      @game.give_up()
      :say(game_text.describe_answer(@game))
    }
    :new_case(case) => {
      @game = Game(case)
      :say(overview(@game))
    }
  }
}

table needs_open_case(command: Command) -> Bool {
  :roll(_) or :fetch or :hint or :write(_) or :fill or :check or :reveal_answer => true
  :walk(_) or :map or :help or :rules or :quit or :new_case(_)                  => false
}
