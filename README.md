# Reconstruct the Bicycle Race

A maker of puzzles for pupils who are learning to read graphs. They get a blank grid, a choice of speeds and a few lines from a race reporter, and draw each cyclist's distance-and-time line. With speeds of 0, 3 and 5 km in 10 minutes, just one 40-minute race fits these:

    1. At minute 10, Lena was 2 km ahead of Pia.
    2. Lena waited at the 5 km post for 20 minutes, letting some ducks cross.
    3. Pia overtook Lena, going from behind at minute 20 to ahead at minute 30!
    4. Pia sped up at minute 30.
    5. At minute 40, Lena was trailing Pia by 3 km.

## Running it

    stet build -o tmp/bicycle-race
    tmp/bicycle-race --level easy --seed 7 --out tmp/monday

That prints the puzzle above, and saves two A4 pages in tmp/monday. On US Letter paper, scale them to fit, or a browser prints each on two sheets.

- **race-easy-7-sheet.svg** is for the pupil. It has the rules, the reports, the blank grid and the slope of each speed.
- **race-easy-7-key.svg** has every rider's line and a table of distances. Each report's number is pinned to a dot for a moment, a band for something that lasted, or a bracket for a gap. A band has an outline, with a bold round cap where it begins and where it ends.

Every option can be left out. The level is then medium, the seed is random, the marked times are 10 minutes apart, and the pages go in the current folder. The seed is printed on both pages, and the same seed and level make the same puzzle again. A *leg* runs from one marked time to the next.

| Level | Riders | Legs | Speeds, besides stopped | Reports, usually | Thinking ahead |
|-|-|-|-|-|-|
| easy | 2 | 4 | 2 | 4 to 6 | two legs at a time |
| medium | 3 | 5 | 2 | 8 to 11 | two legs at a time |
| hard | 3 | 6 | 3 | 10 to 14 | three legs at a time |

It exits with 2 for a wrong option, and with 1 if it can't save or print.

It won't save through a link that's in the current folder, or below it, and leads outside it, even if you may write there. After `ln -s ../elsewhere school`, `--out school` exits with 1, and `--out ../elsewhere` works. Nor will it save a page whose own name is a link. Whenever saving is denied access, the message ends with:

    If the folder is reached through a link, give --out the real folder.

## Choosing the minutes between marked times

`--every N` puts the marked times 10, 15 or 20 minutes apart, so that pupils have to read the time axis. Any other N exits with 2, and saves nothing.

    --level easy --seed 7 --every 15

That's the race above on a slower clock, with the same riders, kilometres and numbered reports. It lasts 60 minutes, its speeds are 0, 3 and 5 km in 15 minutes, and Lena waits for 30. The grid keeps its size and place. It works with `--steps`, and with `--check`, which still takes one distance for each marked time and gives the same verdict.

With 15 or 20, the name says so, as in `Puzzle 7 (easy, every 15 minutes)`. So do the files, such as **race-easy-7-every-15-sheet.svg**, which don't replace the 10-minute pages.

No report mentions a fraction of a minute. So with 15, an overtaking that would be at minute 22.5 is "exactly halfway between minute 15 and minute 30".

## Showing the working

Add `--steps` to print, after the puzzle, every step from the blank grid to the finished race:

    Step 3: Lena is stopped from minute 10 to 20. Not 3 km (report 2), nor 5 km (report 2).

Each step draws one rider's next leg. Each wrong speed has a *reason*: the fewest reports that rule it out, given only the steps before. Reports *rule out* a drawing if no way of finishing it by the printed rules makes them all true, [read fairly](#how-the-reports-are-read). The next step is always one whose longest reason is shortest.

It also saves a third A4 page, **race-easy-7-steps.svg**, with the speeds, the steps and the numbered reports. The puzzle, the sheet and the key are the same as without it.

## Helping a pupil who is stuck or wrong

Give the level, the seed and any `--every` from the pupil's sheet, and each rider's kilometres at the marked times, as far as they're drawn:

    --level easy --seed 7 --check "Lena 0 5 5, Pia 0 3"

Riders can be in any order and any letter case. One who's left out has drawn nothing, so `--check ""` asks for a first hint. It saves nothing, prints the first of these that applies, and exits with 0:

| The drawing | What's printed |
|-|-|
| has legs that aren't at a printed speed | `Lena can't go from 5 km to 9 km between minutes 10 and 20.`, for each |
| is ruled out by one report alone | `Each report below rules out this drawing:`, and every such report |
| is otherwise wrong | `Together, the reports below rule out this drawing:`, and its reason |
| is finished | `Right! That's the whole race.` |
| is right so far | `Right so far. Next, try Pia from minute 10 to 20, using:`, and the reports in that step's reasons. It doesn't give the speed |

It exits with 2, and says why, if there's no `--seed`, if there's `--steps` or `--out`, or if a rider is repeated or unknown. So it does if a rider's distances are missing, don't begin with 0, outnumber the marked times, or aren't whole numbers from 0 to 99.

## How the reports are read

There are two readings.

- The *loose* one is for making a puzzle, and for showing that only one graph fits. So a pupil who takes the words generously still finds no second graph.
- The *fair* one is for deciding whether reports rule out a drawing or a speed. That's every reason, of one report or several, in verdicts, hints, the printed working and its page. So a wait that's drawn too long is blamed on the report about that wait.

| Report | Read loosely | Read fairly |
|-|-|-|
| Waited from one time to another | The rider is stopped between those times, and may have stopped earlier or set off later. | The wait begins and ends at those times. |
| Waited at a post for so long | The rider is stopped there for at least that long, at any time. | The wait is exactly that long, at any time. |
| Rode side by side | The two are level throughout. They may be standing still, and may stay level afterward. | They're level and both moving throughout. Unless the race ended then, they aren't level at the next marked time. |
| Caught up, before riding side by side | The rider was behind at the marked time before. | The same. |
| Pedalled at one steady speed | The rider is moving, at one speed, between those times. The stretch may begin earlier or end later. | The same. |
| Sped up | The leg after that time is faster than the one before. Setting off counts. | The same. |
| Slowed down | The leg after that time is slower than the one before. Stopping counts. | The same. |
| A distance or a gap | It's exactly that, at that time. | The same. |
| Overtook | The rider is behind just before and ahead just after, at the time or the post that's given, or between the two times. | The same. |

Whatever is true when read fairly is true when read loosely, and the answer fits both. So the same drawings are right under either.

## How sure it is

**Checked for every puzzle, as it's made.** It's proved that nothing is saved until a puzzle has passed these checks, and that the checks can't pass a puzzle wrongly:

- The answer keeps the rules: riders start at 0 km, use only the puzzle's speeds, change speed only at marked times, and never go backward.
- Every report is true of the answer, with its whole numbers exact.
- No other race fits the rules and the reports, even if the reports are read loosely.
- A model of a pupil draws the whole answer from the reports.

**Proved.**

- A wait, a steady stretch or a spell side by side is reported whole. Setting off and stopping aren't called speeding up and slowing down, and riders who stop together aren't said to ride side by side.
- Catching up isn't reported as overtaking. Nor is riding alongside someone, even if the rider then pulls ahead for good.
- The minute that's worked out for an overtaking halfway between marks is exact, and there's none if it would be a fraction.
- The model of a pupil never guesses: each leg that it draws is part of every race that fits.
- Each step of the working draws a leg of the answer, and has a reason against every other speed. The steps begin at the blank grid and end at the answer.
- Every report is true of the answer when it's read fairly too, so none can be held against a right drawing.
- Every reason is true: read fairly, its reports rule out that drawing, or that speed given only the steps before.
- `--check` calls a drawing right exactly when it's the answer or a beginning of it, and finished exactly when it's the whole answer. It saves nothing.
- With the reports read fairly, no reason could be shorter. "Each report below" lists every report that's enough alone, and no others, and "Together" is said only if there's none.

**Where the proofs stop.** They're about the race and the reports as data, counted in legs, with the meanings in src/meaning.stet. These jobs are only tested: turning legs into minutes, writing the words, drawing the pictures, and reading the names and distances that are typed for `--check`. Nor is it proved that the maker and the searches finish. A pupil who gives the words other meanings may find a second graph, or none. So the printed rules say what overtaking, pedalling and catching up mean.

**Only tested.** For a few hundred seeds, shared among the three choices of `--every`, `stet test --thorough` reads the saved pages as a person would, by the words and the axes' numbers that are printed on them:

- The sheet has all the rules, a blank numbered grid, and slopes that match their labels. Solving it from its words gives the lines on the key.
- The key's names, table and winner agree with its lines, and the pin with each report's number is on the moment that the report describes, clear of other moments' dots.
- Both ends of every band show, in black and white too, and bands are under the lines, dots and pins.
- The lines and words are on the paper, the rules and the key's table are inside their panels, and the style sheet gives them ink. A sentence's width is a cautious estimate, from its letters and its type size.
- The page of steps has the name, the speeds, the reports and the printed steps, with no word cut off or overlapping another.

These are only tested too:

- The printed rules forbid the two known misreadings that give a second graph: standing still as "one steady speed", and being level already as catching up.
- The maker always finds a puzzle that passes the checks.
- A seed and a level go on making the same puzzle. The tests hold over 150 seeds to their puzzles, including the example above.
- The model of a pupil thinks only as far ahead as the level allows.
- Which of two equal reasons is given, which rider's step comes next, and which reports a hint quotes. A slow model that tries every race checks these when 8 legs or fewer are left to draw, which covers all of an easy puzzle. For a hard puzzle's steps, it checks the last 6. Earlier in a race, they're only compared with a few worked examples.
- A hint's words don't give the speed, and following the hints takes a pupil through the printed steps to the key's graph.
- `--every` changes only the times and the name, in print, on each page and in a verdict. src/maker.stet and src/verdict.stet are never given it.
- `--steps` leaves the puzzle, the sheet and the key as they are.
- `--steps` and `--check` answer within two seconds. Of about 7,000 hard puzzles and 43,000 drawings of them, none took half a second. The slowest drawing known takes about two thirds of a second, and test/slowest.sh runs it with other slow ones.
- The exit codes, the refusal of a linked folder and its advice, and the rest of the rules in NOTES.md.

**Not checked.** No test draws a page in a real viewer, so none would notice if a viewer put in a typeface much wider than Arial. No real pupil has tried the levels.
