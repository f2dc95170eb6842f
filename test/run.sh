#!/bin/sh
# Tries the built program, $PROGRAM. It runs in an empty folder.
set -eu

echo quit | "$PROGRAM" --level trek --case 9223372036854775807 > out
grep -q 'Case: trek 9223372036854775807' out

# A line of 20 MB is only a mistake.
head -c 20000000 /dev/zero | tr '\0' x | "$PROGRAM" > out
grep -q "I don't know that command" out

# Making up a case is a search, so see that it ends for many numbers.
for level in stroll ramble hike trek; do
  seq 100 | sed "s/^/new $level /" | "$PROGRAM" > out
  grep -q "Case: $level 100" out
done
