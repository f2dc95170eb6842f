// Puts the state of a case, and what came of each move, into words.
import ./cases { Case, Level }
import ./drawing
import ./equations { Finding }
import ./filling { Snag }
import ./game { Game, Refusal, Verdict }
import ./land { Roll, max_height, max_tilt }
import ./words { paragraph }

pub const fetched = "You trudge down the hill and fetch a ball. It goes on your record."
pub const skipped = "The rest of the line was skipped."

// The map, under a heading.
pub fn overview(game: Game) -> Text {
  case = game.case
  heading = "Case: {case.level.name} {case.number}    Balls left: {game.balls_left()}"
  "{heading}    Each tilt is from {-max_tilt} to +{max_tilt}\n\n{drawing.draw(game.sheet)}"
}

pub fn describe_roll(roll: Roll, balls_left: Size) -> Text {
  looks = roll.road.looks
  seems_uphill = (roll.slope is :falls and looks > 0) or (roll.slope is :climbs and looks < 0)
  wonder = if seems_uphill { " You would swear that it rolled uphill!" } else { "" }
  paragraph("The ball {words.roll(roll)}.{wonder} Balls left: {balls_left}.")
}

// Returns none if `fill` reached every junction.
pub fn describe_unreached(junctions: [Size]) -> Text? {
  if junctions.is_empty() { return none }
  paragraph("Your notes don't reach {list_junctions(junctions)}.")
}

pub fn describe_verdict(verdict: Verdict, game: Game) -> Text {
  paragraph(match verdict {
    :unfinished => "Fill in {list_junctions(game.sheet.blank_junctions())} first."
    :wrong_heights => "Not yet: at least one height is wrong."
    :wrong_roads => "Every height is right! But you haven't accused exactly the deceptive roads."
    :right => "Solved! {truth(game.case)} {record(game)} {invitation(game.case.level)}"
  })
}

// What's shown once the player has given up.
pub fn describe_answer(game: Game) -> Text {
  "{overview(game)}\n\n{paragraph("{truth(game.case)} Type new for another case.")}"
}

pub fn explain_refusal(refusal: Refusal, notes: [Finding]) -> Text {
  match refusal {
    :no_balls_left => "You have no balls left. If you need another, type fetch."
    :balls_in_hand => "You still have a ball in hand."
    :case_closed => "This case is closed. Type new for another."
    :cant_fill(snag) => paragraph("Nothing is filled in. {explain_snag(snag)}")
    :no_possible_tilts => {
      kept = if notes.is_empty() {
        "You have no notes."
      } else {
        words.note_list("Your notes: ", notes)
      }

      "That would leave no possible tilts from {-max_tilt} to +{max_tilt}, so nothing is written.\n{kept}"
    }
  }
}

fn explain_snag(snag: Snag) -> Text {
  match snag {
    :out_by(clue, metres) => {
      kind = if clue.is_loop() { "loop" } else { "walk between posts" }
      "By your notes, the {kind} {words.walk(clue.stops)} is out by {metres.with_noun("metre", "metres")}."
    }
    :out_of_range(junction, height) => "By your notes, {words.junction(junction)} would be {height}, and heights are from 0 to {max_height}."
    :only_posts => "Your notes reach no junction but the posts. A road is followed only if its scenery is down to one tilt."
  }
}

fn list_junctions(junctions: [Size]) -> Text {
  words.listed(junctions.map(junction => words.junction(junction)))
}

fn truth(case: Case) -> Text {
  tilts = List.filled_by(
    case.land.tilts.size,
    scenery => "{words.scenery(scenery)} {words.signed(case.land.tilts[scenery])}",
  )
  deceptive = case.map.roads.filter(road => road.is_deceptive(case.land.heights))
  roads = words.listed(deceptive.map(road => words.road(road)))
  "The tilts are {words.listed(tilts)}, and balls seem to roll uphill on {roads}."
}

fn record(game: Game) -> Text {
  blemishes = [
    (game.hints_taken, "hint"),
    (game.balls_fetched, "fetched ball"),
    (game.wrong_answers, "wrong answer"),
  ]
    .filter(((count, _)) => count > 0)
    .map(((count, noun)) => count.with_noun(noun, "{noun}s"))
  if blemishes.is_empty() { "A flawless survey." } else { "It took {words.listed(blemishes)}." }
}

fn invitation(level: Level) -> Text {
  harder = Level.all.get(Int(level) + 1) else return "Type new for another case."
  "Type new for another case, or new {harder.name} for a harder one."
}
