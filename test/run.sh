#!/bin/sh
# Tries the built program, $PROGRAM. It runs in an empty folder.
set -eu

echo quit | "$PROGRAM" --level trek --case 9223372036854775807 > out
grep -q 'Case: trek 9223372036854775807' out

# A line of 20 MB is only a mistake.
head -c 20000000 /dev/zero | tr '\0' x | "$PROGRAM" > out
grep -q "I don't know that command" out

# Making up a case is a search, so see that it ends for many numbers.
for level in stroll ramble hike trek; do
  seq 100 | sed "s/^/new $level /" | "$PROGRAM" > out
  grep -q "Case: $level 100" out
done

# A walk of a million roads is added up like any other.
{ printf 'walk '; yes AB | head -n 500000 | tr -d '\n'; echo A; } | "$PROGRAM" --case 1 > out
grep -q 'The tilts cancel out' out

# A line of a million notes is judged by where it ends up.
{ echo 'pines = walls + 3'; yes 'pines 4 walls 4' | head -n 500000 | tr '\n' ' '; echo 'walls 1'; } |
  "$PROGRAM" --case 1 > out
grep -q 'Working ranges: pines +4, walls +1' out

# A line of 100,000 commands draws one map, and a mistake at its end refuses them all.
yes 'walls -3; fill;' | head -n 50000 | tr -d '\n' > line
{ cat line; echo 'pines 0; fill; accuse BC; check'; } | "$PROGRAM" --case 1 > out
test "$(grep -c '^Case: ' out)" = 2
grep -q 'Solved!' out
{ cat line; echo 'dance'; } | "$PROGRAM" --case 1 > out
test "$(grep -c '^Case: ' out)" = 1
grep -q 'command 100001' out

# A line with a mistake makes up none of the cases that it leaves to be picked, however many.
{ yes 'new trek;' | head -n 100000 | tr -d '\n'; echo 'roll AB'; } | "$PROGRAM" --case 1 > out
test "$(grep -c '^Case: ' out)" = 1
tr '\n' ' ' < out | grep -q "look at the new map first. That's in command 100001,"

# This is the game in README.md.
"$PROGRAM" --case 1 > out <<'LINES'
walk BCFEB
pines = walls + 3
roll BC
walls -4 to -3
roll AB
walls -3
fill
accuse BC
check
LINES
tr '\n' ' ' < out > unwrapped
grep -qF 'A round trip truly rises 0, so pines - walls = +3.' unwrapped
grep -qF 'so -3 to +2' unwrapped
grep -qF 'The ball rolls from C down to B.' unwrapped
grep -qF 'Working ranges: pines -1 to 0,' unwrapped
grep -qF 'The ball rolls from A down to B.' unwrapped
grep -qF 'Solved! The tilts are pines 0 and walls -3, and balls seem to roll uphill on BC. A flawless survey.' unwrapped

"$PROGRAM" --case 1 > out <<'LINES'
pines = walls + 3; roll BC; walls -4 to -3; roll AB
walls -3; fill; accuse BC; check
LINES
grep -q 'Solved! The tilts are pines 0 and walls -3' out
