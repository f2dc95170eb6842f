// Answers each line that the player types.
import ./cases { Case, Level, Number }
import ./commands { Command }
import ./drawing
import ./game { Game, Refusal }
import ./land { Road }
import ./manual
import ./words { paragraph }

pub type Session { game: Game }

pub type Reply = say(Text) | quit

pub fn Session.new(level: Level, number: Number) -> Session {
  Session { game: Game(Case(level, number)) }
}

pub fn Session.greeting(self) -> Text { "{manual.welcome}\n\n{@overview()}" }

// `fresh_number` is the case to start if the player asks for a new one and doesn't say which.
pub fn Session.answer(edit self, line: [u8], fresh_number: Number) -> Reply {
  // A line that can't be understood changes nothing.
  command = commands.parse(line, @game.sheet.map) catch mistake {
    return :say(paragraph(mistake.message))
  }

  @obey(command, fresh_number) catch refusal { :say(explain(refusal)) }
}

fn Session.obey(edit self, command: Command, fresh_number: Number) -> Reply {
  :say(match command {
    :quit => return :quit
    :map => @overview()
    :help => copy manual.help
    :rules => copy manual.rules
    :roll(road) => @roll(road)
    :fetch => {
      @game.fetch_ball()
      copy "You trudge down the hill and fetch a ball. It goes on your record."
    }
    :write(entries) => {
      @game.write(entries)
      @overview()
    }
    :new_case(level, number) => {
      @game = Game(Case(level else @game.case.level, number else fresh_number))
      @overview()
    }
  })
}

table explain(refusal: Refusal) -> Str {
  :no_balls_left => "You have no balls left. If you need another, type fetch."
  :balls_in_hand => "You still have a ball in hand."
}

fn Session.overview(self) -> Text {
  case = @game.case
  heading = "Case: {case.level.name} {case.number}    Balls left: {@game.balls_left()}"
  "{heading}\n\n{drawing.draw(@game.sheet)}"
}

fn Session.roll(edit self, road: Road) -> Text {
  roll = @game.roll(road)
  seems_uphill =
    (roll.slope is :falls and road.looks > 0) or (roll.slope is :climbs and road.looks < 0)
  wonder = if seems_uphill { " You would swear that it rolled uphill!" } else { "" }
  paragraph("The ball {words.roll(roll)}.{wonder} Balls left: {@game.balls_left()}.")
}
