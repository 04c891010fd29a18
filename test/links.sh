#!/bin/sh
# A link that leads out of the current folder is refused, with advice that works. Only the built
# program keeps to the limits in package.stet.
set -e

mkdir home elsewhere
cd home
ln -s ../elsewhere school

for out in school school/monday "$PWD/school"; do
  status=0
  "$PROGRAM" --seed 7 --out "$out" > text 2> log || status=$?
  test $status = 1
  test ! -s text
  test -z "$(ls ../elsewhere)"
  grep -q 'access is denied' log
  tail -n 1 log > advice
  echo 'If the folder is reached through a link, give --out the real folder.' | diff - advice
done

"$PROGRAM" --seed 7 --out ../elsewhere > text 2> log
test -s school/race-medium-7-sheet.svg
test -s school/race-medium-7-key.svg
