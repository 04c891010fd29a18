# Reconstruct the Bicycle Race

This program makes puzzles for pupils who are learning to read graphs. A pupil gets a blank grid, a choice of speeds and a few lines from a race reporter, and draws each cyclist's distance-and-time line. Exactly one graph fits. The teacher gets a key, and can ask for the working or have a pupil's drawing checked.

## Making a puzzle

Build the program once, and then run it:

    stet build -o tmp/bicycle-race
    tmp/bicycle-race --level easy --seed 7 --out tmp/monday

It prints the task, the rules and these reports:

    The only speeds are: stopped, 3 km in 10 minutes, 5 km in 10 minutes.

     1. At minute 10, Lena was 2 km ahead of Pia.
     2. Lena waited at the 5 km post for 20 minutes, letting some ducks cross.
     3. Pia overtook Lena, going from behind at minute 20 to ahead at minute 30!
     4. Pia sped up at minute 30.
     5. At minute 40, Lena was trailing Pia by 3 km.

It also saves two pages in tmp/monday, which you can print from a browser:

- **race-easy-7-sheet.svg** is for the pupil. It has the rules, the reports, the blank grid and the slope of each speed.
- **race-easy-7-key.svg** is for the teacher. It has every rider's line and a table of distances. Each report's number is pinned to a dot for a moment, a band for something that lasted, or a bracket for a gap.

Every option can be left out. The level is then medium, the seed is random, the marked times are 10 minutes apart, and the pages go in the current folder. The seed is the puzzle's number. It's printed on both pages, and the same seed and level make the same puzzle again.

The levels differ as below. A *leg* runs from one marked time to the next.

| Level | Riders | Legs | Speeds, besides stopped | Reports, usually | Thinking ahead |
|-|-|-|-|-|-|
| easy | 2 | 4 | 2 | 4 to 6 | two legs at a time |
| medium | 3 | 5 | 2 | 8 to 11 | two legs at a time |
| hard | 3 | 6 | 3 | 10 to 14 | three legs at a time |

## Changing the minutes between marked times

`--every` puts the marked times 10, 15 or 20 minutes apart, so that pupils have to read the time axis.

    tmp/bicycle-race --level easy --seed 7 --every 15 --out tmp/monday

That's the same race on a slower clock, with the same riders, kilometres and numbered reports. Lena now waits for 30 minutes. With 15 or 20, the puzzle's name says so:

    Puzzle 7 (easy, every 15 minutes)

So do the files, such as **race-easy-7-every-15-sheet.svg**, which don't replace the 10-minute pages. No report mentions a fraction of a minute, so an overtaking at minute 22.5 is "exactly halfway between minute 15 and minute 30".

## Showing the working

`--steps` prints, after the puzzle, every step from the blank grid to the finished race. It saves them as a third page too, **race-easy-7-steps.svg**, with the speeds and the reports.

    tmp/bicycle-race --level easy --seed 7 --steps --out tmp/monday

Each step draws one rider's next leg, like this:

    Step 3: Lena is stopped from minute 10 to 20. Not 3 km (report 2), nor 5 km (report 2).

Each wrong speed has a *reason*, which is the fewest reports that rule it out, given only the steps before. Reports *rule out* a drawing if no way of finishing it by the printed rules makes them all true, [read fairly](#how-the-reports-are-read).

## Helping a pupil who is stuck or wrong

Give the level, the seed and any `--every` from the pupil's sheet. Give `--check` each rider's kilometres at the marked times, as far as they're drawn:

    tmp/bicycle-race --level easy --seed 7 --check "Lena 0 5 5, Pia 0 3"

That drawing is right but unfinished, so it gets a hint:

    Right so far. Next, try Pia from minute 10 to 20, using:
     3. Pia overtook Lena, going from behind at minute 20 to ahead at minute 30!

Riders can be in any order and any letter case. One who's left out has drawn nothing, so `--check ""` asks for a first hint. It saves nothing, and prints the first of these that applies:

| The drawing | What's printed |
|-|-|
| has legs that aren't at a printed speed | `Lena can't go from 5 km to 9 km between minutes 10 and 20.`, for each |
| is ruled out by one report alone | `Each report below rules out this drawing:`, and every such report |
| is otherwise wrong | `Together, the reports below rule out this drawing:`, and its reason |
| is finished | `Right! That's the whole race.` |
| is right so far | `Right so far. Next, try Pia from minute 10 to 20, using:`, and the reports in that step's reasons. It doesn't give the speed |

## How the reports are read

There are two readings.

- The *loose* one is for making a puzzle, and for showing that only one graph fits. So a pupil who takes the words generously still finds no second graph.
- The *fair* one is for deciding whether reports rule out a drawing or a speed. That's every reason, of one report or several, in verdicts, hints, the printed working and its page. So a wait that's drawn too long is blamed on the report about that wait.

| Report | Read loosely | Read fairly |
|-|-|-|
| Waited from one time to another | The rider is stopped between those times, and may have stopped earlier or set off later. | The wait begins and ends at those times. |
| Waited at a post for so long | The rider is stopped there for at least that long, at any time. | The wait is exactly that long, at any time. |
| Rode side by side | The two are level throughout. They may be standing still, and may stay level afterward. | They're level and both moving throughout. Unless the race ended then, they aren't level at the next marked time. |
| Caught up, before riding side by side | The rider was behind at the marked time before. | The same. |
| Pedalled at one steady speed | The rider is moving, at one speed, between those times. The stretch may begin earlier or end later. | The same. |
| Sped up | The leg after that time is faster than the one before. Setting off counts. | The same. |
| Slowed down | The leg after that time is slower than the one before. Stopping counts. | The same. |
| A distance or a gap | It's exactly that, at that time. | The same. |
| Overtook | The rider is behind just before and ahead just after, at the time or the post that's given, or between the two times. | The same. |

Whatever is true when read fairly is true when read loosely, and the answer fits both. So the same drawings are right under either.

## Exit codes and limits

The program exits with 0 when it has made a puzzle or given a verdict, even on a wrong drawing. It exits with 1 if it can't save or print. It exits with 2, says why and saves nothing in these cases:

- An option is wrong, as any `--every` but 10, 15 or 20 is.
- `--check` is given without `--seed`, or with `--steps` or `--out`.
- A drawing has a rider who is repeated or unknown.
- A rider's distances are missing, don't begin with 0, outnumber the marked times, or aren't whole numbers from 0 to 99.

The pages are A4. On US Letter paper, scale them to fit, or a browser prints each on two sheets.

The program won't save through a link that's in the current folder, or below it, and leads outside it, even if you may write there. After `ln -s ../elsewhere school`, `--out school` exits with 1, and `--out ../elsewhere` works. Nor will it save a page whose own name is a link. Whenever saving is denied access, the message ends with "If the folder is reached through a link, give --out the real folder."

## How sure it is

**These promises are proved,** for every puzzle that the program makes:

- The answer is the only race that fits the rules and the reports, and a model of a pupil can draw it without guessing. The program checks this on each puzzle before it prints or saves it, and it's proved that the check can't pass a puzzle wrongly.
- Every report is true of the answer, and a wait, a steady stretch or a spell side by side is reported whole. Catching up and riding alongside someone is never reported as overtaking.
- The working leads from the blank grid to the answer, with a reason against every wrong speed.
- Read fairly, every reason is true, and none could be shorter. "Each report below" lists just the reports that are enough alone.
- `--check` calls a drawing right exactly when it's the answer or a beginning of it, and it saves nothing.

The proofs are about the race and the reports as data, with the meanings in src/meaning.stet. A pupil who gives the words other meanings may find a second graph, or none.

**The rest is only tested,** on up to a few hundred puzzles for each test:

- The words, the minutes and the pictures match that data. The tests read the saved pages as a person would, solve the sheet from its words, and check the key's lines and pins.
- The program always finds a puzzle, a seed goes on making the same one, and `--every` changes only its times and its name.
- A typed drawing is read rightly, the easiest step comes next, and a hint quotes the right reports. Early in a medium or hard race, the last two are only compared with a few worked examples.
- `--steps` and `--check` answer within two seconds. The slowest drawing known takes about two thirds of a second.
- The exit codes, the limit on links and the other rules in NOTES.md are as they're described.

No real pupil has tried the levels. No test opens a page in a real viewer, so none would notice a typeface much wider than Arial.

## Changing the program

`stet prove` checks the proofs, and `stet test --scripts` runs the tests. A module's tests are beside it in src/. The tests of the whole command are in src/command/, with a file for each subject, and the puzzles that they expect are in src/known/.
