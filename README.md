# Which Way Is Down

This is a deduction puzzle that you play in a terminal, by typing lines. Visitors swear that balls roll
uphill around here, because the scenery fools the eye. You get a map of how the roads look. Your job is
to find the true height of every junction, and to name the roads that deceive.

Each puzzle is called a *case*, and is known by its level and its number. From the easiest, the levels
are stroll, ramble, hike and trek. The same level and number always give the same case.

    stet build
    tmp/main                           # a stroll, picked at random
    tmp/main --level hike --case 12    # a case of your choice

## How to play
Each road runs through a *scenery*, such as pines or walls, and its label says how many metres it seems
to rise along its arrow. Each scenery has one hidden *tilt*, which is a whole number from -4 to +4. A
road truly rises by what it looks, less the tilt of its scenery. It's *deceptive* if it looks to slope
one way and truly slopes the other, so a road that's level, or that looks level, is not.

Three things never lie. A round trip ends at the height where it began. A height in square brackets,
called a *post*, is true. And a ball rolls to the lower end of its road, though you have only a few.

### A whole case
Start with `tmp/main --case 1`, which greets you and draws this map.

    Case: stroll 1    Balls left: 2    Each tilt is from -4 to +4

       (A  ?)-- walls -4 -->[B 68]-- walls -2 -->(C  ?)
          |                    |                    |
      walls -3             pines +2             pines +3
          |                    |                    |
          |                    |                    |
          v                    v                    v
       (D  ?)-- pines +1 -->(E  ?)-- pines +2 -->(F  ?)

Then type these lines, in order.

| Type | What happens |
|-|-|
| `walk BCFEB` | The program adds up that loop, and ends with "A round trip truly rises 0, so pines - walls = +3." |
| `pines = walls + 3` | You note that gap between the tilts. BC now shows "so -3 to +2", which is what it may truly rise. |
| `roll BC` | "The ball rolls from C down to B." The road looks -2 but truly climbs, so the walls tilt by less than -2. |
| `walls -4 to -3` | You note that range, and the map works out that the pines are from -1 to 0. |
| `roll AB` | "The ball rolls from A down to B." The road looks -4 and truly falls, so the walls tilt by more than -4. |
| `walls -3` | You note the one tilt that's left. That makes the pines 0, and every road shows its true rise. |
| `fill` | The program writes in every height. You could also type them yourself, as in `A 69 C 69`. |
| `accuse BC` | The map marks BC as deceptive. To take that back, you would type `pardon BC`. |
| `check` | "Solved! The tilts are pines 0 and walls -3, and balls seem to roll uphill on BC. A flawless survey." |

If you're stuck, `hint` leads you a step at a time, and `reveal` gives up and shows the answer. If you
have no ball left, `fetch` gets you one. Hints, fetched balls and wrong answers go on your *record*, which
you're told when you solve the case. A case that's solved or revealed is *closed*, so you can look at it
but not play it. `new` starts another at any time, and may be given a level and a number, as in
`new hike 12`. Type `rules` for the rules, `help` for all the commands, and `quit` to leave.

### Notes and fill
Notes save you from needing paper. They aren't part of your answer, and neither they nor `fill` go on
your record.

| To note | Type | To rub it out |
|-|-|-|
| A tilt | `pines -2` | `pines ?` |
| A range of tilts | `pines -2 to +1` | `pines ?` |
| The gap between two tilts | `pines = walls + 3`, `pines = walls - 3` or `pines = walls` | `pines = walls ?` |

One command can give several heights and tilts, as in `A 69 pines 0`, but noting a range, or noting or
rubbing out a gap, takes a command of its own. A note replaces any earlier one on the same scenery, or on
the same pair in either order. A wrong note is accepted, but a command that would leave no possible tilts
is refused.

A scenery's *working range* is every tilt that it can have if all your notes are true, and its roads show
their true rise by that. Only your notes narrow it. While you have noted a gap or a range, your notes and
the working ranges are listed under the map.

`fill` starts from the posts, follows each road whose working range is one value, and writes the heights
that it reaches over yours. It changes nothing, and says why, if those roads don't add up, if a height
would be outside 0 to 99, or if it reaches only the posts.

Hints skip what you've rightly deduced and noted, and ignore a lucky guess. Before they give a height,
they correct any wrong note, with a line to type. With each height, they offer a shortcut by `fill`.

### Several commands on one line
You can join commands with `;`. These two lines solve the case above.

    pines = walls + 3; roll BC; walls -4 to -3; roll AB
    walls -3; fill; accuse BC; check

The commands run from left to right, and print what they would on separate lines. But where heights,
notes, accusations, pardons or `fill` come one after another, only the last that's carried out draws the
map. Commands after `new` apply to the new case, and `quit` ends the program at that point.

A line stops part way at a `check` that doesn't solve the case, or at a command that's *refused*. That
happens to a roll with no ball left, a `fetch` with a ball in hand, a note that leaves no possible tilts,
a `fill` that can't be done, and play on a closed case. The commands before it stand, and you're told if
any were skipped.

A *mistake* is a command that's mistyped or doesn't fit the map, such as a roll on a road that isn't there
or a height for a post. If a line has one, nothing on the line is done. You're told of the first mistake,
and if the latest `new` before it has a number, which case that is.

There's one limit. If the latest `new` on the line so far has no number, its map hasn't been picked yet.
So a `roll`, `walk`, `accuse`, `pardon`, height or note after it is always a mistake, and so is rubbing
one out. Give `new` a case number, or look at the new map and go on with another line. Other commands may
still follow, as in `new ramble; hint`.

## What's proved, and what's only tested
What's proved holds for every case and every way of playing, and `stet prove` checks it. What's tested
has been tried on samples, by `stet test --scripts`.

The proofs are about the game's moves, such as rolling a ball or judging an answer. It's only tested that
what you type leads to just the right moves, and that what's printed reports them truly. Nor do the proofs
rule out a crash or a hang.

### You never have to guess
It's proved that in every case you're offered, there's a way to roll your balls that leaves only one
possible set of heights and tilts, whatever the balls show. The program makes up cases until one passes a
check for this, and the proof is that the check passes none that needs luck. Each case is also checked to
have its heights from 0 to 99, and at least one deceptive road on a stroll, two on a ramble, three on a
hike and four on a trek.

It's proved that the clues are honest, too. The true rises around any loop add up to zero, and every road
looks like its true rise plus the one tilt of its scenery. Posts and balls agree with the true heights,
and every entry is checked so that it can't overwrite a post.

It's only tested that the search for a case ends, which takes a few hundredths of a second for an average
trek, and that a level and a number always give the same case. The same goes for each level's size and
its numbers of sceneries, posts and balls, and for the rule that a player who makes only the easier
deductions may need every ball.

### Your answer is judged fairly
It's proved that an answer is accepted exactly when every height is right and just the deceptive roads
are accused. A wrong answer is blamed on the roads exactly when every height is right. The answer that
`reveal` writes is right by the same rule, and has the true tilts. Only `check` and `reveal` close a case.

It's also proved that only the first roll on a road spends a ball. Giving a hint, fetching a ball or
judging an answer wrong adds one to its count on your record, and no other move changes those counts.

It's only tested that each command makes its own move just once, so that your record counts only what
you asked for.

### Hints tell the truth
It's proved that the equations, ranges, tilts and heights in a hint are true, and that its list of tilts
that fit includes the true ones. They follow from the map and the balls that you've rolled, so they give
no secret away. A hint corrects a note or an accusation only if it's wrong, and its correction never
contradicts your other notes. It gives a height only when no wrong note is left, and says that everything
adds up only when your answer is right.

It's also proved that a hint never advises a roll whose outcome you could already know. The roll begins a
plan that needs no luck, and no such plan takes fewer balls. The plan may take more balls than you have
left, but never more than the level gives.

It's only tested that there's always a next hint, and that following the hints finishes a case, even after
wasted balls and wrong entries. If a hint found no way forward, the program would stop. These are only
tested as well:
- If you follow the hints from the start, you never have to fetch a ball. A hint warns you of a fetch just
  when its plan takes more balls than you have left.
- The hints narrow each tilt as far as the map allows before they advise a ball. Sometimes that could
  take the sums of two loops at once, which is tested on a map that was made for it.
- The hints list only tilts that fit, and skip a note that you've rightly deduced.
- A hint's shortcut is accepted, and fills in every height.

### True notes never mislead you
It's proved that your notes never contradict one another. In an open case, writing is refused exactly when
it would end up leaving no possible tilts. A working range has every tilt that your notes allow, and they
allow both of its ends. So if your notes are true, it holds the truth, and `fill` writes only true heights.
Whatever your notes are, `fill` writes no height outside 0 to 99, and leaves alone your notes, your
accusations and the junctions that it says it didn't reach.

It's only tested that your notes allow every tilt between the ends of a working range, and that `fill`
reaches the right junctions, or refuses for the right reason. Those tests compare the program with a
slower and plainer version that knows only the map and the notes.

### A slip costs you nothing
It's proved that a line that's found to have a mistake changes nothing, and nor does a command that's
refused. Whether a line is found to have a mistake, and the explanation for it, never depend on a case
number that the program picks for that line.

It's also proved that `map`, `walk`, `help` and `rules` change nothing, and that only `new` changes a closed
case. A roll, a fetch, a hint or a check leaves your heights, notes and accusations as they were. Commands
that are run together leave the case and your record just as they would one at a time. They stop only at a
refusal, a `check` that doesn't solve the case, or `quit`, and none is run after that.

Reading your lines is only tested. That covers which lines are mistakes, including those after a `new`
with no number, and which mistake and case you're told of. It also covers how a line is split at `;`,
what each command means, where an entry is written, when a command is refused, and that `quit` ends the
program.

### What you see is only tested
No drawing or wording is proved, including the record, which commands draw the map, and the word that some
were skipped. On sample cases of each level, the tests read the map back, and check what's said of each
ball, and each fact in a hint, against the truth. They also check that hints, sums, notes, `help` and
`rules` fit in 80 columns.

## The code
NOTES.md has the rules that must always hold, and the smaller ones that this page leaves out.

| In src/ | What it has |
|-|-|
| land, terrain, cases | The truth and its map, making them up, and deciding which to offer |
| fairness | What it means that you never have to guess, for the proofs |
| walks, equations, knowledge, solver, trials | The program's deductions from loops, posts and balls |
| case_planner | The search for rolls that decides whether a case is offered, and so fixes the case numbers |
| tutor, hint_adviser | The choice of hint, and the search for the roll that it advises |
| notes, filling | The working ranges and the heights that follow from the player's notes alone |
| sheet, game | What the player has seen and written, and a case in play |
| commands, session, main | Reading a line, running it, and the terminal. Mistakes are worded in commands |
| drawing, ledger, game_text, hint_text, manual, words | The map, a walk's sum, and all the other wording |

A module's tests are beside it, in its .tests file. Those that play the game by typing are in src/play/,
which has a file for each subject, and their helpers in helpers.tests. In src/, samples.tests has a
hand-made case, model.tests has the slow versions to compare with, and fact_check.tests reads hints as a
player would. The script test/run.sh tries the built program on the largest lines and on the case above.
