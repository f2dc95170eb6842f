# Which Way Is Down

A deduction puzzle for the terminal. Visitors swear that balls roll uphill around here. You get a map
of how the roads look, and each stretch of scenery tilts the eye by one hidden amount. Use loops,
posted heights and a few balls to find the true height of every junction, and name the deceptive roads.

    stet build
    tmp/main                           # a small case, picked at random
    tmp/main --level hike --case 12    # the levels are stroll, ramble, hike and trek

Type `rules` to learn how to play, `help` for the commands, or `hint` to be led a step at a time.

## A game
`tmp/main --case 1` draws this. Along its arrow, a road truly rises by what it looks, less the tilt of
its scenery. Each tilt is a whole number from -4 to +4, and B's height is posted.

       (A  ?)-- walls -4 -->[B 68]-- walls -2 -->(C  ?)
          |                    |                    |
      walls -3             pines +2             pines +3
          |                    |                    |
          |                    |                    |
          v                    v                    v
       (D  ?)-- pines +1 -->(E  ?)-- pines +2 -->(F  ?)

| Type | And you learn |
|-|-|
| `walk BCFEB` | This loop has to come back to its height, so the pines tilt by 3 more than the walls. |
| `pines = walls + 3` | The map, with that gap noted. BC shows "so -3 to +2", which is what it may truly rise. |
| `roll BC` | The ball seems to roll uphill, to B. So the walls tilt by less than -2. |
| `walls -4 to -3` | With that range noted, the pines are -1 to 0. |
| `roll AB` | It rolls to B, so the walls tilt by more than -4. They're -3, and the pines are 0. |
| `walls -3` | Every road shows its true rise. |
| `fill` | The map, with every height. You could also type them, as in `A 69 C 69`. |
| `accuse BC` | The map, with that road marked. |
| `check` | Solved! |

## Notes and fill
| To note | Type | To rub it out |
|-|-|-|
| A tilt | `pines -2` | `pines ?` |
| A range | `pines -2 to +1` | `pines ?` |
| A gap | `pines = walls + 3`, `pines = walls - 3` or `pines = walls` | `pines = walls ?` |

A range or a gap is a separate command. A note replaces any earlier one on the same scenery, or the
same pair. A scenery's *working range* is every tilt that it can have if all your notes are true, and
its roads show their true rise by that. While you have a gap or a range, your notes and the working
ranges are listed under the map. A wrong note is accepted, but a command that would leave no
possible tilts is refused.

`fill` starts from the posts, follows each road whose working range is one value, and writes the heights
that it reaches, over yours. It changes nothing, and says why, if those roads don't add up, if a height
would be outside 0 to 99, or if it reaches only the posts. Notes and `fill` never go on your record.

Hints skip what you've rightly deduced and noted, and ignore a lucky guess. Before they give a height,
they correct any wrong note, with a line to type. With each height, they offer a shortcut by `fill`.

## Several commands on one line
Join commands with `;`. This is the game above, without its walk:

    pines = walls + 3; roll BC; walls -4 to -3; roll AB
    walls -3; fill; accuse BC; check

They run from left to right, and print what they would on separate lines. But where heights, notes,
accusations, pardons or `fill` come one after another, only the last that's carried out draws the map.
Commands after `new` apply to the new case, and `quit` ends the program at that point.

If the latest `new` on the line so far has no number, its map hasn't been picked yet. So a `roll`, `walk`,
`accuse`, `pardon`, height or note after it is always a mistake, and so is rubbing one out. Give `new` a
case number, or look at the new map and go on with another line. Other commands may still follow, as in
`new ramble; hint`.

A line stops part way at a roll with no ball left, a `fetch` with a ball in hand, a note that leaves no
possible tilts, a `fill` that's refused, a `check` that doesn't solve the case, or play on a closed case.
The commands before it stand, and you're told if any were skipped. If any command is mistyped, nothing
on the line is done, so it costs you nothing. You're told of the first mistake, and if the latest `new`
before it has a number, which case that is.

## What's proved
The proofs are about the game's moves, such as rolling a ball or judging an answer. It's only tested
that what you type leads to just the right moves, and that what's printed reports them truly. Nor do
the proofs rule out a crash or a hang.

- The true rises around any loop add up to zero, and every road looks like its true rise plus the one
  tilt of its scenery.
- Posted heights and rolled balls agree with the true heights. Your sheet always has the posted
  heights, and each entry is checked so that it can't overwrite one.
- You never have to guess. For every case that's offered, there's a way to roll your balls after
  which only one set of heights and tilts is possible, whatever the balls show. This is checked each
  time a case is made, by a planner that's proved to accept no plan that needs luck. src/fairness.stet
  says exactly what that means.
- Every true height is from 0 to 99. A stroll has at least one deceptive road, a ramble two, a hike
  three and a trek four. These too are checked each time a case is made.
- The equations, ranges, tilts and heights in a hint are true. They follow from the map and the balls
  that you've rolled, so they give nothing away. A hint's list of tilts that fit has the true ones in it.
- A roll that a hint advises begins a plan that needs no luck, and no more balls than the level gives.
  That may be more than you have left, but no plan is sure with fewer. You can't already know what
  the ball will show.
- A hint corrects a note or an accusation only if it's wrong, and "Everything adds up" comes only
  when your answer is right. Its correction of a note never contradicts your other notes, and it gives a
  height only when no wrong note is left.
- Your notes never contradict one another. In an open case, writing heights, notes or accusations is
  refused exactly when it would end up leaving no possible tilts.
- A working range has every tilt that your notes allow, and they allow both of its ends. So if your
  notes are true, it holds the truth.
- If your notes are true, `fill` writes only true heights. Whatever they are, it writes none outside 0
  to 99, and leaves alone your notes, your accusations and the junctions that it names as not reached.
  Working ranges and the heights for `fill` are worked out from the map and your notes alone.
- An answer is accepted exactly when every height is right and just the deceptive roads are accused.
  A wrong one is blamed on the roads exactly when every height is right. The answer that `reveal`
  shows is right by the same rule, and has the true tilts. Only `check` and `reveal` close a case.
- A roll, a fetch, a hint or a check leaves your heights, notes and accusations as they were.
- A line that's found to have a mistake changes nothing. Nor does a command that's refused, or `map`,
  `walk`, `help` or `rules`. Only `new` changes a closed case.
- Whether a line is found to have a mistake, and the explanation that's given for it, never depend on a
  case number that the program picks for that line.
- Commands that are run together leave the case and your record just as they would one at a time.
  They stop only at a refusal, a `check` that doesn't solve the case, or `quit`, and none is run
  after that.
- A ball is spent only by the first roll on a road. Giving a hint, fetching a ball or judging an answer
  wrong adds one to its count on your record, and no other move changes those counts.

## What's only tested
- That the search for a case ends. It takes a few hundredths of a second on average at the top level.
- That a level and a number always give the same case. Fourteen cases of each level are pinned.
- Each level's size, sceneries, posts and balls, and that simple walks alone need every ball.
- That there's always a next hint, and that following the hints finishes a case, even after wasted
  balls and wrong entries. If a hint found no plan for its roll, or no road to a height that's
  missing, the program would stop.
- That following the hints from the start needs no fetched ball, and that a hint warns you just when
  its plan takes more balls than you have left.
- That the hints narrow every range as far as it can go before they advise a ball, that they list only
  tilts that fit, and that they skip a note that's right and deducible. Using two walks together is
  tested on a map that was made for it.
- That a hint's shortcut is accepted, and fills in every height.
- That your notes allow every tilt between the ends of a working range. Which junctions `fill` reaches,
  when it refuses, and the reason that it gives. Both are compared with a slow model.
- Reading your lines: which are mistakes, what the others mean, that an entry is written just where
  you asked and replaces the right note, and that every height from 0 to 99 can be entered.
- That each command makes its own move, just once, so that your record counts only what you asked for.
  That a command is refused just when the rules say so, and that `quit` ends the program.
- That a line is split at `;` and all of its commands are passed on to be run, in order. That those after
  `new` are read against the new case, which of them draw the map, and that you're told if some were
  skipped. Generated lines are compared with the same commands on separate lines.
- Which commands are mistakes after a `new` with no number, that you're told of a line's first mistake,
  and which case the answer names. Lines of three commands are compared with a slow model.
- All drawing and wording, including the record at the end. On sample cases of each level, the tests
  read the map back, and check what's said of each ball, and each fact in a hint, against the truth.
  They also check that hints, sums, notes, `help` and `rules` fit in 80 columns.

## The code
| In src/ | What it has |
|-|-|
| land, terrain, cases | The truth and its map, making them up, and deciding which to offer |
| fairness | What it means that you never have to guess, for the proofs |
| walks, equations, knowledge, solver, trials | Deduction from loops, posts and balls |
| case_planner, hint_adviser | Where to roll: by simple steps to pick a case, and with the fewest balls for a hint |
| notes, filling | What follows from the player's notes alone: working ranges, and heights |
| sheet, game, tutor | What the player has seen and written, a case in play, and the choice of hint |
| commands, session, main | Lines in, and lines out |
| drawing, ledger, game_text, hint_text, manual, words | What's printed |
