#!/bin/sh
# --steps and --check each answer within two seconds. These are among the slowest that were found in
# thousands of hard puzzles. The limit is on processor time, so that a busy machine doesn't fail it.
set -e
ulimit -t 2

for seed in 2607 7207 8576 13099 22615; do
  "$PROGRAM" --level hard --seed $seed --steps > text 2> log
  test "$(grep -c '^Step ' text)" = 18
done

rm race-*.svg

# This takes a seed, a drawing, the verdict's first word, and how many reports it quotes.
check() {
  "$PROGRAM" --level hard --seed "$1" --check "$2" > text
  sed -n 3p text | grep -q "^$3"
  test "$(grep -c '^[ 0-9][0-9]\. ' text)" = "$4"
}

check 8576 "Hugo 0 4" Together 6
check 7207 "Sami 0 2" Together 3
check 21285 "Ben 0 0" Together 3
check 5690 "Kofi 0 4" Together 9
check 2474 "Ben 0 2" Together 5
check 314461 "Cleo 0 1 1" Together 5

"$PROGRAM" --level hard --seed 22615 --check "" | grep -q '^Right so far'

# Checking saves nothing, and exits with 1 if it can't print.
test -z "$(ls | grep svg)"
status=0
"$PROGRAM" --seed 7 --check "" > /dev/full 2> log || status=$?
test $status = 1
