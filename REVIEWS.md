# Reviews

## 2027-01-07, at 69caa14: no bug found

### What was tried, on the built program
- About 7,200 cases of all four levels, with numbers up to 2^63 - 1, against a separate model written
  from the rules. Each had random play with right and wrong entries, and was then finished by its hints.
  The model checked that the balls settle the case, the heights, accusations and rises on the map, each
  roll, `fill`, `check` and the record. For hints, it checked the tilts, ranges and gaps that they state,
  the advised roll and the warning about fetching. No output was wider than 80 columns.
- Those 208,000 lines were each compared with the same commands typed apart, for the six stops, the one
  map for a run of entries, and the word that some were skipped. A tenth were first typed with a mistake
  at the end, which cost nothing.
- By hand: empty commands, `quit` and `new` in the middle of a line, a closed case, a `fill` that would
  write 100, gaps at the limits of a 64-bit number, CR LF, NUL, bytes that aren't text, a last line with
  no newline, a real terminal, bad options, unreadable input, and the program piped into itself.
- 400,000 lines of jumbled words, with no panic. One line of 20 million `;`, of 100,000 maps or fills,
  or of 20,000 hints took under 2 s, and one of 300 `new trek` took 13 s.
- Not reached: a hint that uses two walks together. None of these cases had one.

### For the owner to decide
Both follow from the open question in NOTES.md. Neither changes the case or the record, and the player
is told that nothing was done.
- A mistake refuses the commands before it, and so does one that would never be reached. On stroll 1,
  `pines 0 walls -3; fill; accuse BC; check; nwe` solves nothing, and `quit; dance` doesn't quit. The
  ticket says that `quit` ends the program at that point, and is silent on mistakes.
- After a `new` with no number, the same line is accepted or refused by chance, since it's read against
  a map that the player hasn't seen. `new trek; roll AB` was refused 46 times in 200, and `new; A 50`
  32 times in 200. The player then stays on the old case, with an answer such as "No road joins A and B"
  about a map that's never shown.

### What's called proved
Seven deliberate slips in a scratch copy of src/session.stet all passed `stet prove`, and all failed
`stet test`. They dropped a line's commands after the second, let `quit` go on, counted a hint for a
roll, counted a wrong answer twice, made `fetch` do nothing, refused four good entries, and went on past
a refused `fill`. So the step from a command to the moves that it makes is only tested.

## 2027-01-07, at c58de33: no bug found

This looked where the review above didn't: at rare cases, at the reasoning in the hints, and at the
ticket's rule for a line with no `;`.

### What was tried, on the built program
- Every case that the program can pick by itself: numbers 1 to 99,999 of all four levels. A separate
  model checked each one's size, revealed heights and deceptive roads, and that its balls settle it
  whatever they show. The slowest took 0.6 s to make. In none does knowing that heights are from 0 to 99
  rule out any tilts, so the hints waste no ball by ignoring that.
- About 19,500 games (287,000 hints), most with right and wrong notes, heights and accusations between
  the hints, and some with wasted balls. They included all 843 of those treks that need no ball. A model
  read each hint as a player would:
  - The heavy roads are the walk that's named, and its rows, sum and equation are right.
  - What "you already know" follows from earlier hints or from deducible notes.
  - In 4,356 harder walks, the shorter equation is right, and the list has just the tilts that fit.
  - The new ranges are exact, and are as narrow as they can be before a ball is advised.
  - Each correction and shortcut can be typed, and the hints finish the game. No hint took over 0.02 s.
- A search for a hint that uses two walks together, which the review above didn't reach. By the model,
  no trek up to 99,999 has one, with any true ranges noted. In the 169 that have two independent harder
  walks, some one walk always narrows a range. So only the test on a made-up map reaches that hint.
- 200,000 lines with no `;`, some with odd spaces and signs, on this build and on 110c369, from before
  the ticket. They differ only in `help`, `rules` and the two answers that asked for a line of its own.
- Input that's non-blocking, arrives in pieces or is closed; Ctrl-D in the middle of a line; stopping and
  resuming; a terminal that hangs up; and output to a full disk. A walk of 800,000 roads, and one command
  of 400,000 notes or 500,000 accusations, each took under a second.

There's nothing new for the owner to decide. The two questions above still stand.
