// Runs each line that the player types. Other modules word the answers.
import ./cases { Case, Level, Number }
import ./commands { Command }
import ./game { Game, Refusal }
import ./game_text { overview }
import ./hint_text
import ./ledger
import ./manual
import ./words { paragraph }

pub type Session { pub readonly game: Game }

// What to print for a line, in order, and whether the program then ends.
pub data Reply { answers: List<Text> = [], quits: Bool = false }

// What came of one command.
type Outcome =
  | say(Text)
  | redraw(remark: Text?)  // The sheet was written on.
  | stop(Text)             // The rest of the line is skipped.
  | quit

pub fn Session.new(level: Level, number: Number) -> Session {
  Session { game: Game(Case(level, number)) }
}

pub fn Session.greeting(self) -> Text { "{manual.welcome}\n\n{overview(@game)}" }

// `fresh_number` picks the case to start if the player asks for a new one and doesn't say which.
pub fn Session.answer(edit self, line: [u8], fresh_number: fn() -> Number) -> Reply {
  // A line with a mistake anywhere in it changes nothing, and doesn't end the game.
  claim if commands.parse_line failed _ { identical(self, old self) and not result.quits }

  // Nor does a line whose first command is refused, even while the refusal is being explained.
  claim if Session.obey failed _ and Session.obey never returned _ { identical(self, old self) }

  // A line changes only what its commands are meant to.
  claim if last commands.parse_line returned listed {
    changes_only_what_is_asked(listed, old self, self)
  }

  listed = commands.parse_line(line, @game.case, fresh_number) catch mistake {
    return Reply { answers: [paragraph(mistake.message)] }
  }

  @obey_all(listed)
}

fn Session.obey_all(edit self, listed: [Command]) -> Reply {
  // The commands that are reached leave the case and the record as they would one at a time.
  claim Session.obey.calls.size <= listed.size
    and identical(self, one_at_a_time(old self, listed[..Session.obey.calls.size]))

  // Nothing is skipped until the line is stopped, and after that nothing is obeyed.
  claim Session.obey.calls.size == listed.size or is_stopped()
  claim before Session.obey(_, _) { not is_stopped() }

  // This is a step toward the claim on `answer`.
  claim changes_only_what_is_asked(listed, old self, self)

  var answers = List<Text>()
  var last_map: Size? = none  // Where the previous command's map is, if it wrote on the sheet.
  for at, command in listed {
    invariant Session.obey.calls.size == at and not is_stopped()
    invariant identical(self, one_at_a_time(old self, listed[..at]))

    // So if no command was carried out, it was the first that was refused.
    invariant at == 0 or Session.obey returned _

    outcome = @obey(command) catch refusal {
      :stop(game_text.explain_refusal(refusal, @game.sheet.notes))
    }

    match outcome {
      :say(text) => {
        answers.push(text)
        last_map = none
      }
      :redraw(remark) => {
        if last_map is some(outdated) { _ = answers.remove(outdated) }
        last_map = answers.size
        answers.push(overview(@game))
        if remark is some(text) { answers.push(text) }
      }
      :stop(text) => {
        answers.push(text)
        if at + 1 < listed.size { answers.push(game_text.skipped) }
        break
      }
      :quit => return Reply { answers, quits: true }
    }
  }

  Reply { answers }
}

fn Session.obey(edit self, command: Command) -> Outcome {
  // Short of a refusal, a line is ended only by a check that doesn't solve the case, or by quit.
  claim if succeeds {
    (result is :stop(_)) == (command is :check and @game.status is :open)
      and (result is :quit) == (command is :quit)
  }

  // A command that's refused costs nothing, wherever it is on its line.
  claim if fails { identical(self, old self) }

  // This is a step toward the claim on `answer`.
  claim changes_only_what_is_asked([command], old self, self)

  if @game.status is not :open and needs_open_case(command) { fail Refusal.case_closed }

  match command {
    :quit => :quit
    :map => :say(overview(@game))
    :help => :say(manual.help)
    :rules => :say(manual.rules)
    :walk(stops) => :say(ledger.describe(@game.sheet.map, stops))
    :roll(road) => {
      roll = @game.roll(road)  // allow(slow-guard): a map has few roads
      :say(game_text.describe_roll(roll, @game.balls_left()))
    }
    :fetch => {
      @game.fetch_ball()
      :say(game_text.fetched)
    }
    :write(entries) => {
      @game.write(entries)
      :redraw(none)
    }
    :fill => {
      unreached = @game.fill()
      :redraw(game_text.describe_unreached(unreached))
    }
    :hint => {
      hint = @game.hint()
      :say(hint_text.describe(hint, @game.sheet, @game.balls_left()))
    }
    :check => {
      verdict = @game.check()
      text = game_text.describe_verdict(verdict, @game)
      if verdict is :right { :say(text) } else { :stop(text) }
    }
    :reveal_answer => {
      @game.give_up()
      :say(game_text.describe_answer(@game))
    }
    :new_case(case) => {
      @game = Game(case)
      :say(overview(@game))
    }
  }
}

table needs_open_case(command: Command) -> Bool {
  :roll(_) or :fetch or :hint or :write(_) or :fill or :check or :reveal_answer => true
  :walk(_) or :map or :help or :rules or :quit or :new_case(_)                  => false
}

// The rest of this file is only for the claims.

// The rule for what commands have to leave alone. Each part of a case stays as it was, unless one
// of the commands is there to change it. Only `new` may change a closed case.
spec fn changes_only_what_is_asked(listed: [Command], start: Session, end: Session) -> Bool {
  (was, now) = (start.game, end.game)
  only_looks = listed.all(command => command is :map | :help | :rules | :walk(_) | :quit)
  may_roll = listed.any(command => command is :roll(_))
  may_write = listed.any(command => command is :write(_) | :fill | :reveal_answer)
  may_note = listed.any(command => command is :write(_) | :reveal_answer)
  may_close = listed.any(command => command is :check | :reveal_answer)

  if listed.any(command => command is :new_case(_)) { return true }
  if only_looks or was.status is not :open { return identical(end, start) }
  (may_roll or now.sheet.rolls == was.sheet.rolls)
    and (may_write or now.sheet.has_same_entries(was.sheet))
    and (may_note or now.sheet.notes == was.sheet.notes)
    and (may_close or now.status is :open)
}

// Whether a command so far was refused, or was one that ends its line.
spec fn is_stopped() -> Bool {
  Session.obey failed _ or Session.obey returned :stop(_) or Session.obey returned :quit
}

// The session that these commands would leave, if each were obeyed by itself.
spec fn one_at_a_time(start: Session, listed: [Command]) -> Session {
  command = listed.last() else return start
  copy_after_obeying(one_at_a_time(start, listed[..listed.size - 1]), command)
}

// The game never calls this. A spec function can't call `obey`, which edits its session, so
// `one_at_a_time` has this ordinary function do that to a copy.
fn copy_after_obeying(start: Session, command: Command) -> Session {
  var session = start
  _ = session.obey(command) catch _ {}
  session
}
