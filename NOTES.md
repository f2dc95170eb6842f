# Notes

## Rules that must always hold
1. Any round trip ends at the height where it began.
2. Roads in the same scenery are all wrong by the same amount.
3. Posted heights and rolled balls never lie.
4. I never have to guess: the balls that I'm given and the posted heights settle every junction.
5. A hint is true, uses only what I can see, and following the hints always finishes the case, with
   no fetch if I follow them from the start.
6. My answer is accepted exactly when every height is right and I've named just the deceptive roads.
7. A mistyped line costs me nothing.
8. A hint never advises a roll whose outcome I could already know, and never warns of a fetch that I
   can be sure to avoid.
9. A level and a case number always give the same case.

## Other rules that a player would notice
- Every road has an arrow, east or south, and a scenery adds its tilt to each of its roads along the
  arrow.
- A road is deceptive only if a ball on it seems to roll uphill. One that's level, or that looks
  level, isn't.
- Heights and tilts are whole metres, and the player is told that each tilt is from -4 to +4.
- The player picks the roads for the balls. They're enough in the strict sense: there's a way to pick
  that works whatever the balls then show.
- A case needn't have a hint that traces a loop. A shorter walk between posts serves as well, as on
  hike 38.
- Nothing is saved between runs.
- From stroll to trek, a case has 6, 9, 12 or 16 junctions, 2 to 5 sceneries and at least 1 to 4
  deceptive roads. The two larger levels have two posts. Trek gives three balls, and the others two.
- No two sceneries of a case have the same tilt. The player isn't told so, and never needs to know.
- No road truly rises or falls by more than 3. The player isn't told that either.
- A walk is simple if, with what's known, its sum comes down to one tilt or to the gap between two.
  With simple walks alone, a case takes every ball at worst. Harder walks save balls on some treks,
  and a few, such as trek 95, need none.
- Before they advise a ball, the hints use every loop, and every walk between posts, that still narrows
  a tilt's range. Simple walks come first, then balls already rolled, and then harder walks.
- A walk takes two hints, and two more whenever a ball lets it say more. The first traces it. For a
  harder walk, the second adds it up, recalls the facts that it uses, gives the shorter equation,
  lists the whole-number tilts that fit, and ends with the new ranges.
- If it takes two walks together to narrow a range, each gets its two hints, and the new ranges come
  with the second walk.
- An advised roll begins a sure plan with as few balls as any plan needs, given the map, the range of
  the tilts and the balls rolled so far. The warning about fetching appears exactly when the balls in
  hand aren't sure to be enough.
- `m`, `r`, `w`, `q` and `?` are short for `map`, `roll`, `walk`, `quit` and `help`, and `exit` quits
  too. `hint` has no short form, since H is a junction.
- A walk's "In all" sum that doesn't fit in 80 columns goes on to another line, indented, and broken
  between terms.
- Rolling on the same road again is free.
- A player with no balls left can `fetch` one, so a wasted ball never makes a case unsolvable.
- `check` says whether the heights or the roads are wrong, but not which ones. With a blank junction
  it judges nothing.
- Hints, fetched balls and wrong answers are counted, and reported when the case is solved.
- Tilts that the player notes aren't part of the answer. Hints skip one that's right and deducible,
  however hard the walk that it takes. They correct a wrong one only once they've settled every tilt,
  and while a height is left to mend.
- A posted height can't be overwritten. Other heights are entered from 0 to 99, and every true
  height is in that range.
- After `reveal` or a right answer, the case can be looked at but not played. `new` starts another at
  once, even in the middle of a case.
