# Reviews

## 2027-01-09, after `--every` (c244d02)

**No bug found.**

### What I tried
Unless it says otherwise, the seeds were shared among `--every` 10, 15 and 20.

- **Answers, steps and verdicts.** A solver of my own read the printed words of 6,500 puzzles (3,000 easy, 3,000 medium, 500 hard) and tried every race. Each had one answer, the key's. It agreed word for word with every step, from the blank grid on, and with 52,000 verdicts on right, wrong and partly drawn races.
- **Keys.** On 45,000 keys, the lines matched the table and the axes, and each pin was on what its report describes. No pin's head covered another, and nothing panicked.
- **Pages.** I looked at eight of the most crowded or unusual in Chromium. The three pages of a puzzle with 16 reports each printed to one A4 page of PDF. On 297 pages, every word stayed on the paper, even in the wider DejaVu Sans.
- **`--every`.** 900 puzzles had the same riders, kilometres, reports, reasons and drawn shapes at all three timings.
- **Speed.** The slowest of 15,000 hard `--steps` and 36,000 hard `--check`s took about half a second, on a busy machine.
- **Input and files.** Odd values for each option, badly typed drawings, a file or a folder in the way, links, and six runs at once into one folder.

### For the owner to decide
1. **A wait that's drawn too long isn't blamed on the report about that wait.** Easy 7's report 2 is "Lena waited at the 5 km post for 20 minutes". `--level easy --seed 7 --check "Lena 0 5 5 5 5"` has her wait for 30. The verdict is that reports 3, 4 and 5 together rule it out, though a teacher would just point at report 2. It was the same for all 222 waits in easy seeds 0 to 199. Likewise, easy 31's `--check "Kofi 0 4 4"` stops Kofi where he "slowed down", and gets two other reports. The drawing is rightly called wrong, and this follows from the loose reading that README.md gives. But a pupil who has miscounted a wait is sent to a harder argument, and isn't shown the slip.
2. **`--out` can't go through a link in the current folder that leads outside it.** After `ln -s ../elsewhere school`, `--seed 7 --out school` saves nothing and exits with 1: "access is denied", after advice to edit package.stet. The link's full path fails too, yet works when run from another folder. Nothing is lost, but a teacher with a link to a shared drive would meet this, and README.md doesn't mention it.
3. **On US Letter, each page prints on two sheets** in Chromium, unless it's scaled. README.md warns of this, but the teacher who prints a page may not have read that.

## 2027-01-09, a second look (29bd133)

**No bug found in the program.** One sentence of README.md promises too much (item 4 below).

### What I tried
- **Old sheets.** I built three earlier versions, and compared 10,000 puzzles (4,000 easy, 4,000 medium, 2,000 hard), with seeds of up to 20 digits. Without `--every`, or with 10, the text, the three pages, their names and 20,000 `--check`s were byte for byte those from before that option (05c7bbc). The riders, graphs, and each report's names and numbers were those from before `--steps` (86ec596), and from the first finished version (7a446a9).
- **Crowding.** On 38,000 keys, with seeds from the whole random range and all three timings, no pin's head covered a dot, a cap or a bend, and no needle ran through another head or another moment's dot. I looked at three of the tightest in Chromium. Every page was well-formed XML. Every puzzle had an overtaking, a wait and a gap, and README.md's usual numbers of reports held for over 96% at each level.
- **The two seconds.** For 60,000 hard puzzles, I timed the making, the working and 36 barely begun drawings each, in a caller of my own. Then I hunted for slower drawings of the 80 worst, through the built program. The slowest took 0.32 s: `--level hard --seed 314461 --check "Cleo 0 1 1"`. Nothing panicked.
- **Interrupted saves.** 400 runs killed at random moments, and one that hit a limit on file size, left the earlier pages whole. A page that was cut short was replaced. A pipe or a link to the sheet in the key's place, closed standard output and a deleted current folder each gave exit 1.
- **Other input.** Short, joined and repeated options, odd folder names, pasted drawings with tabs, line ends, no-break spaces or control codes, and the program's own output as a drawing. Each was read rightly or refused. 300 runs with no seed, ten at a time, made 300 different puzzles.

### For the owner to decide
This goes on from the list above, whose three items are still open.

4. **The reports are read more loosely than README.md says.** It says that a wait, a steady stretch or a spell side by side may have *ended later*, and that with this reading `--check` lists every report that rules out a drawing by itself. But the program also accepts the three things below. In each, the report named is enough by README.md's reading, so it should come under "Each report below". The program says "Together", and quotes two others.

   | Also accepted | With `--level easy` | Not quoted | Quoted |
   |-|-|-|-|
   | Standing still as riding side by side | `--seed 28 --check "Finn 0 0, Pia 0 0"` | 1. Finn and Pia rode side by side from the start until minute 10. | 2, 4 |
   | A wait that began earlier | `--seed 18 --check "Cleo 0 1 1 1"` | 2. Cleo waited from minute 20 to minute 30, … | 1, 3 |
   | A steady stretch that began earlier | `--seed 110 --check "Lena 0 2 6 10 14"` | 4. From minute 20 to minute 40, Lena pedalled along at one steady speed. | 3, 5 |

   The report wasn't blamed alone for any of 580 such drawings, in easy and medium seeds 0 to 299. The drawings are wrong, and the reasons given are true. I don't count it as the program's bug: the ticket for `--check` says that "a wait may be longer than is said", and step 7 of hard 16 in examples.jsonl needs the first row's reading. So either README.md's meaning of *loosely* should name these three, or reasons should be read more strictly, which would settle item 1 too.
