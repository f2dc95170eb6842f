# Which Way Is Down

A deduction puzzle for the terminal. Visitors swear that balls roll uphill around here. You get a map
of how the roads look, and each stretch of scenery tilts the eye by one hidden amount. Use loops,
posted heights and a few balls to find the true height of every junction, and name the deceptive roads.

    stet build
    tmp/main                           # a small case, picked at random
    tmp/main --level hike --case 12    # the levels are stroll, ramble, hike and trek

Type `rules` to learn how to play, `help` for the commands, or `hint` to be led a step at a time.

## A game
`tmp/main --case 1` draws this. Along its arrow, a road truly rises by what it looks, less the tilt of
its scenery. Each tilt is a whole number from -4 to +4, and B's height is posted.

       (A  ?)-- walls -4 -->[B 68]-- walls -2 -->(C  ?)
          |                    |                    |
      walls -3             pines +2             pines +3
          |                    |                    |
          |                    |                    |
          v                    v                    v
       (D  ?)-- pines +1 -->(E  ?)-- pines +2 -->(F  ?)

| Type | And you learn |
|-|-|
| `walk BCFEB` | This loop has to come back to its height, so the pines tilt by 3 more than the walls. |
| `roll BC` | The ball seems to roll uphill, to B. So the walls tilt by less than -2. |
| `roll AB` | It rolls to B, so the walls tilt by more than -4. They're -3, and the pines are 0. |
| `A 69 C 69 D 69 E 70 F 72` | The map, with your heights. |
| `accuse BC` | The map, with that road marked. |
| `check` | Solved! |

## What's proved
- The true rises around any loop add up to zero, and every road looks like its true rise plus the one
  tilt of its scenery.
- Posted heights and rolled balls agree with the true heights.
- For every case that's offered, there are rolls, no more than you have balls, after which only one
  set of heights and tilts agrees with them and the map. This is checked each time a case is made, by
  a solver that's proved never to rule out a possible answer.
- The ranges that the hints work from always hold the true tilts, and the heights that they work from
  are the true ones.
- An answer is accepted exactly when every height is right and just the deceptive roads are accused.
  The answer that `reveal` shows is right by the same rule.

## What's only tested
- That you can pick those rolls without luck, whatever the balls show. The planner is compared with a
  model that tries every set of tilts and every way to roll.
- That the search for a case ends. It takes a few hundredths of a second on average at the top level.
- That following the hints finishes a case, even after wasted balls and wrong entries.
- Reading your lines, that a mistyped one changes nothing, and all drawing and wording, including the
  numbers as the map and the hints print them.

## The code
| In src/ | What it has |
|-|-|
| land, terrain, cases | The truth and its map, making them up, and deciding which to offer |
| walks, equations, notebook, solver, planner | Deduction from loops, posts and balls, and where to roll |
| sheet, game, tutor | What the player has seen and written, a case in play, and the choice of hint |
| commands, session, main | Lines in, and lines out |
| drawing, ledger, hint_text, manual, words | What's printed |
