// Answers each line that the player types.
import ./cases { Case, Level, Number }
import ./commands { Command }
import ./drawing
import ./game { Game }
import ./manual
import ./words { paragraph }

pub type Session { game: Game }

pub type Reply = say(Text) | quit

pub fn Session.new(level: Level, number: Number) -> Session {
  Session { game: Game(Case(level, number)) }
}

pub fn Session.greeting(self) -> Text { "{manual.welcome}\n\n{@overview()}" }

// `fresh_number` is the case to start if the player asks for a new one and doesn't say which.
pub fn Session.answer(edit self, line: [u8], fresh_number: Number) -> Reply {
  // A line that can't be understood changes nothing.
  command = commands.parse(line, @game.sheet.map) catch mistake {
    return :say(paragraph(mistake.message))
  }

  :say(match command {
    :quit => return :quit
    :map => @overview()
    :help => copy manual.help
    :rules => copy manual.rules
    :new_case(level, number) => {
      @game = Game(Case(level else @game.case.level, number else fresh_number))
      @overview()
    }
  })
}

fn Session.overview(self) -> Text {
  case = @game.case
  "Case: {case.level.name} {case.number}\n\n{drawing.draw(@game.sheet)}"
}
