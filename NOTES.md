# Notes

## Rules that must always hold
1. Any round trip ends at the height where it began.
2. Roads in the same scenery are all wrong by the same amount.
3. Posted heights and rolled balls never lie.
4. I never have to guess: the balls that I'm given and the posted heights settle every junction.
5. Whatever I've noted, a hint is true, uses only what I can see, and following the hints always
   finishes the case, with no fetch if I follow them from the start.
6. My answer is accepted exactly when every height is right and I've named just the deceptive roads.
7. A mistyped line costs me nothing.
8. A hint never advises a roll whose outcome I could already know, and never warns of a fetch that I
   can be sure to avoid.
9. A level and a case number always give the same case.
10. Working ranges and `fill` depend only on the map and my notes. If my notes are true, every range
    shown holds the truth, and `fill` writes only true heights.
11. My notes never contradict one another.
12. Commands that are carried out from one line leave the case and my record just as they would on
    separate lines.
13. Whether a line is a mistake, and what I'm told about it, never depends on a case number that the
    program picks for that line.

## Other rules that a player would notice
- Every road has an arrow, east or south, and a scenery adds its tilt to each of its roads along the
  arrow.
- A road is deceptive only if a ball on it seems to roll uphill. One that's level, or that looks
  level, isn't.
- Heights and tilts are whole metres, and the player is told that each tilt is from -4 to +4.
- The player picks the roads for the balls. They're enough in the strict sense: there's a way to pick
  that works whatever the balls then show.
- A case needn't have a hint that traces a loop. A shorter walk between posts serves as well, as on
  hike 38.
- Nothing is saved between runs.
- From stroll to trek, a case has 6, 9, 12 or 16 junctions, 2 to 5 sceneries and at least 1 to 4
  deceptive roads. The two larger levels have two posts. Trek gives three balls, and the others two.
- No two sceneries of a case have the same tilt. The player isn't told so, and never needs to know.
- No road truly rises or falls by more than 3. The player isn't told that either.
- A walk is simple if, with what's known, its sum comes down to one tilt or to the gap between two.
  With simple walks alone, a case takes every ball at worst. Harder walks save balls on some treks,
  and a few, such as trek 95, need none.
- Before they advise a ball, the hints use every loop, and every walk between posts, that still narrows
  a tilt's range. Simple walks come first, then balls already rolled, and then harder walks.
- A walk takes two hints, and two more whenever a ball lets it say more. The first traces it. For a
  harder walk, the second adds it up, recalls the facts that it uses, gives the shorter equation,
  lists the whole-number tilts that fit, and ends with the new ranges.
- If it takes two walks together to narrow a range, each gets its two hints, and the new ranges come
  with the second walk.
- An advised roll begins a sure plan with as few balls as any plan needs, given the map, the range of
  the tilts and the balls rolled so far. The warning about fetching appears exactly when the balls in
  hand aren't sure to be enough.
- `m`, `r`, `w`, `q` and `?` are short for `map`, `roll`, `walk`, `quit` and `help`, and `exit` quits
  too. `hint` has no short form, since H is a junction.
- Commands that are joined by `;` run from left to right, and print what they would on separate lines.
  `quit` ends the program at that point. A command with no words is ignored, and a line with no
  commands draws the map once.
- A command after `new` is read against the new case, so it's a mistake if it names what isn't on that
  map. Each `new` with no number picks its own.
- If the latest `new` before it on its line has no number, a `roll`, `walk`, `accuse`, `pardon`, height
  or note is a mistake, with one answer whether or not it's well formed. What can't be recognized as one
  of those, such as a junction's letter alone or bytes that aren't text, gets its usual answer.
- A mistake anywhere refuses the whole line, even after `quit`, or after a command that would have
  stopped the line. Only the first mistake is reported.
- The answer to a mistake among several commands says which one it's in, not counting empty ones, and
  that nothing was done. If the latest `new` before it has a number, the answer also names that case by
  level and number, even if the mistake has nothing to do with the map.
- Where heights, notes, accusations, pardons or `fill` come one after another on a line, only the last
  that's carried out draws the map. Anything else that they print stays, in order.
- Six things stop a line part way: a roll with no ball left, a `fetch` with a ball in hand, a note that
  leaves no possible tilts, a refused `fill`, a `check` that doesn't solve the case, even for a blank
  junction, and play on a closed case. The commands before it stand, and any after it, even `quit`,
  are said to be skipped.
- A walk's "In all" sum that doesn't fit in 80 columns goes on to another line, indented, and broken
  between terms.
- Rolling on the same road again is free.
- A player with no balls left can `fetch` one, so a wasted ball never makes a case unsolvable.
- `check` says whether the heights or the roads are wrong, but not which ones. With a blank junction
  it judges nothing.
- Hints, fetched balls and wrong answers are counted, and reported when the case is solved.
- Notes aren't part of the answer, and neither they nor `fill` go on the record.
- A range has both ends from -4 to +4, the lower first, and may be of one value, as in `pines 1 to 1`.
  It replaces that scenery's earlier range. `pines ?` rubs it out, and leaves any gaps.
- A gap is between two different sceneries, and needs its `=`. Its number needs its sign, so
  `pines = walls 3` is refused. It replaces any earlier gap between those two, whichever was named first.
- A range with `to`, a gap and the rubbing out of a gap are each a separate command.
- A command that would leave no possible tilts is refused whole, and shows the notes. It's judged by
  where it ends up, whatever follows it on the line. A note that's merely wrong is accepted.
- A road shows "so +1" if its scenery's working range is one value, "so -3 to +2" if it's several, and
  nothing if it's the full -4 to +4. Loops, posts and balls don't narrow a working range.
- While there's a gap or a range of several values, even `pines -4 to +4`, the notes and every working
  range are listed under the map, in a hint too. They're in the order of the sceneries.
- `fill` changes nothing, and gives the first of these reasons that applies: the roads that it follows
  don't add up, a height would fall outside 0 to 99, or it reaches only the posts. For the first, it
  names a shortest loop or walk between posts that's out. A loop that it can't reach doesn't count.
- Hints take a tilt, a range or a gap as known if it's right and deducible, however hard the walk that
  it takes. Each note is judged by itself, and a lucky guess is ignored.
- Hints correct a wrong note only once they've settled every tilt, and while a height is left to mend.
  They give a line to type, which is never refused. It notes the true tilt or gap, or rubs the note out
  if another wrong one is in the way.
- A hint that gives a height also offers a shortcut: one line that notes each tilt whose working range
  isn't yet one value, if there are any, and then `fill`.
- A posted height can't be overwritten. Other heights are entered from 0 to 99, and every true
  height is in that range.
- After `reveal` or a right answer, the case can be looked at but not played, so it refuses notes and
  `fill`. `reveal` replaces all notes with the true tilts. `new` starts another case at once, with no
  notes, even in the middle of one.
