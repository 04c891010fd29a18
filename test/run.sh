#!/bin/sh
# Runs the built program, $PROGRAM, in an empty folder.
set -e

"$PROGRAM" --help | grep -q usage

# The maker panics if a puzzle hasn't exactly one answer, so each run tests that too.
for level in easy medium hard; do
  for seed in $(seq 0 49) 18446744073709551615; do
    "$PROGRAM" --level $level --seed $seed --out pack > text 2> log || { cat log; exit 1; }
    cat text >> $level
    reports=$(grep -c '^[ 0-9][0-9]\. ' text)
    test "$(grep -c "class='report'" pack/race-$level-$seed-sheet.svg)" = "$reports"
    test "$(grep -c "class='needle'" pack/race-$level-$seed-key.svg)" = "$reports"
  done
done

# A number on a printed sheet has to go on making the same puzzle, so that a teacher can get its key
# again. If these differ, mend the program and not the sums.
cksum easy medium hard > sums
diff - sums <<END
4166108120 43709 easy
400933357 57738 medium
1020040501 63668 hard
END

# With no --out, it saves the same pictures in this folder.
"$PROGRAM" --seed 7 > text 2> log
cmp race-medium-7-sheet.svg pack/race-medium-7-sheet.svg
cmp race-medium-7-key.svg pack/race-medium-7-key.svg

# A wrong --every saves nothing, not even the folder.
status=0
"$PROGRAM" --seed 7 --every 12 --out refused > text 2> log || status=$?
test $status = 2
test ! -e refused

# It exits with 1 if it can't print.
status=0
"$PROGRAM" --seed 7 > /dev/full 2> log || status=$?
test $status = 1
