# Notes

## Rules that must always hold
1. Any round trip ends at the height where it began.
2. Roads in the same scenery are all wrong by the same amount.
3. Posted heights and rolled balls never lie.
4. I never have to guess: the balls that I'm given and the posted heights settle every junction,
   if I pick the right roads, whatever the balls then show.
5. Whatever I've noted, a hint is true and uses only what I can see. It never advises a roll whose outcome
   I could already know, or warns of a fetch that I can be sure to avoid. Following the hints always
   finishes the case, with no fetch if I follow them from the start.
6. My answer is accepted exactly when every height is right and I've named just the deceptive roads.
7. A line with a mistake costs me nothing. Whether it has one, and what I'm told about it, never depends
   on a case number that the program picks for that line.
8. A level and a case number always give the same case.
9. My notes never contradict one another. Working ranges and `fill` depend only on them and the map. If
   they're true, every range shown holds the truth, and `fill` writes only true heights.
10. Commands that are carried out from one line leave the case and my record just as they would on
    separate lines.

## Other rules that a player would notice

### Cases
- From stroll to trek, a case has 6, 9, 12 or 16 junctions, and 2 to 5 sceneries. The two larger levels
  have two posts, and the others one. Trek gives three balls, and the others two.
- Every road's arrow points east or south. Heights are whole metres, and are entered from 0 to 99.
- No two sceneries of a case have the same tilt, and no road truly rises or falls by more than 3. The
  player isn't told either, and never needs to know.
- A walk is simple if, with what's known, its sum comes down to one tilt or to the gap between two.
  With simple walks alone, a case takes every ball at worst. Harder walks save balls on some treks,
  and a few, such as trek 95, need none.
- Each `new` with no number picks its own, and one with no level keeps the level. A new case has no notes
  and a clean record. Nothing is saved between runs.

### Moves
- Rolling on the same road again is free, even with no ball left.
- `check` says whether the heights or the roads are wrong, but not which ones. With a blank junction
  it judges nothing, though it still stops its line.
- `reveal` replaces all notes with the true tilts.
- A walk's "In all" sum that doesn't fit in 80 columns goes on to another line, indented, and broken
  between terms.

### Hints
- Before they advise a ball, the hints use every loop, and every walk between posts, that still narrows
  a tilt's range. Simple walks come first, then balls already rolled, and then harder walks. A case
  needn't have a hint that traces a loop, since a shorter walk between posts may serve, as on hike 38.
- A walk takes two hints, and two more whenever a ball lets it say more. The first traces it. For a
  harder walk, the second adds it up, recalls the facts that it uses, gives the shorter equation,
  lists the whole-number tilts that fit, and ends with the new ranges.
- If it takes two walks together to narrow a range, each gets its two hints, and the new ranges come
  with the second walk.
- Whether a note is rightly deduced is judged for each by itself, however hard the walk that it takes.
- Hints correct a wrong note only once they've settled every tilt, and while a height is left to mend.
  The line to type notes the true tilt or gap, or rubs the note out if another wrong one is in the way.
- The shortcut is one line that notes each tilt whose working range isn't yet one value, if there are
  any, and then `fill`.

### Notes and fill
- A range has both ends from -4 to +4, the lower first, and may be of one value, as in `pines 1 to 1`.
  `pines ?` leaves any gaps.
- A gap is between two different sceneries, and needs its `=`. Its number needs its sign, so
  `pines = walls 3` is a mistake.
- A command is judged by where its own notes end up, whatever follows it on the line. If that leaves no
  possible tilts, none of it is written, and the answer shows the notes.
- A road shows "so +1" if its scenery's working range is one value, "so -3 to +2" if it's several, and
  nothing if it's the full -4 to +4.
- The lists under the map are in the order of the sceneries, and are in a hint's map too. A range of one
  value doesn't bring them up, but `pines -4 to +4` does.
- `fill` gives the first reason that applies, in README.md's order. If the roads don't add up, it names a
  shortest loop or walk between posts that's out. A loop that it can't reach doesn't count.

### Lines
- `m`, `r`, `w`, `q` and `?` are short for `map`, `roll`, `walk`, `quit` and `help`, and `exit` quits
  too. `hint` has no short form, since H is a junction.
- A command with no words is ignored, and a line with no commands draws the map once.
- A command whose map is left out still prints anything else that it has to say, in order.
- Once a line has stopped, even a `quit` after that is skipped.
- A mistake refuses its line even if it comes after `quit`, or after a command that would have stopped
  the line. Among several commands, the answer says which one it's in, not counting empty ones, and that
  nothing was done. It names a numbered `new`'s case even if the mistake has nothing to do with the map.
- After a `new` with no number, each command that needs the map gets the same answer, whether or not it's
  well formed. What can't be recognized as one, such as a junction's letter alone or bytes that aren't
  text, gets its usual answer.
