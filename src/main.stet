// Reads the player's lines from standard input, and prints the session's answers.
import cli
import io
import ./cases { Level, Number }
import ./session { Session }

// Which Way Is Down: find the true heights of crossroads where balls seem to roll uphill.
data Options {
  level: Level = :stroll,  // how large a case to start with
  case: Number?,           // which case to start with; one is picked at random otherwise
}

Options is cli.Cli { level as "-l --level", case as "-c --case NUMBER" }

// A number that's short enough to pass on to a friend.
fn fresh_number() -> Number { 1 + Random.below(99_999) }

fn main() -> u8 {
  options = cli.read<Options>("which-way-is-down") catch e { return cli.report(e) }
  var session = Session(options.level, options.case else fresh_number())
  Console.print("{session.greeting()}\n")

  var input = io.stdin()
  loop {
    next = input.read_line() catch e { return io.report(1, "which-way-is-down: {e}") }
    line = next else return 0
    reply = session.answer(line, fresh_number)
    for text in reply.answers { Console.print("{text}\n") }
    if reply.quits { return 0 }
  }
}
