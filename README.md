# Reconstruct the Bicycle Race

A maker of puzzles for pupils who are learning to read graphs. They get a blank grid, a choice of speeds and a few lines from a race reporter, and draw each cyclist's distance-and-time line. With speeds of 0, 3 and 5 km in 10 minutes, just one 40-minute race fits these:

    1. At minute 10, Lena was 2 km ahead of Pia.
    2. Lena waited at the 5 km post for 20 minutes, letting some ducks cross.
    3. Still behind at minute 20, Pia overtook Lena and was ahead at minute 30!
    4. Pia sped up at minute 30.
    5. At minute 40, Lena was trailing Pia by 3 km.

## Running it

    stet build -o tmp/bicycle-race
    tmp/bicycle-race --level easy --seed 7 --out tmp/monday

That prints the puzzle above, and saves two A4 pages in tmp/monday:

- **race-easy-7-sheet.svg** is for the pupil. It has the rules, the reports, the blank grid and the slope of each speed.
- **race-easy-7-key.svg** has every rider's line and a table of distances. Each report's number is pinned to a dot for a moment, a band for something that lasted, or a bracket for a gap.

Every option can be left out. The level is then medium, the seed is random, and the pages go in the current folder. The seed is printed on both pages, and the same seed and level make the same puzzle again.

| Level | Riders | Minutes | Speeds, besides stopped | Reports, usually | Thinking ahead |
|-|-|-|-|-|-|
| easy | 2 | 40 | 2 | 4 to 6 | two 10-minute legs at a time |
| medium | 3 | 50 | 2 | 8 to 11 | two legs at a time |
| hard | 3 | 60 | 3 | 10 to 14 | three legs at a time |

It exits with 2 for a wrong option, and with 1 if it can't save or print.

## How sure it is

**Checked for every puzzle, by a search that's proved right.** Nothing is saved unless these hold:

- The answer keeps the rules: riders start at 0 km, use only the puzzle's speeds, change speed only at marked times, and never go backward.
- Every report is true of the answer, with its whole numbers exact.
- No other race fits the rules and the reports.

**Proved.** No report of overtaking is true of a rider who never gets ahead, or at any time or post where the two ride alongside each other.

Those are about the reports as data, with the meanings in src/meaning.stet.

**Only tested:**

- The sentences say what the reports do, and a wait or a steady stretch is reported whole.
- The pictures: the sheet's grid is blank, the key's lines and table show the answer, and each pin is on its report's moment.
- The maker always finds a puzzle, and a model of a pupil can solve it from left to right without guessing.
