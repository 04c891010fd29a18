# Reviews

## 2027-01-09, after `--every` (c244d02)

**No bug found.**

### What I tried
Unless it says otherwise, the seeds were shared among `--every` 10, 15 and 20.

- **Answers, steps and verdicts.** A solver of my own read the printed words of 6,500 puzzles (3,000 easy, 3,000 medium, 500 hard) and tried every race. Each had one answer, the key's. It agreed word for word with every step, from the blank grid on, and with 52,000 verdicts on right, wrong and partly drawn races.
- **Keys.** On 45,000 keys, the lines matched the table and the axes, and each pin was on what its report describes. No pin's head covered another, and nothing panicked.
- **Pages.** I looked at eight of the most crowded or unusual in Chromium. The three pages of a puzzle with 16 reports each printed to one A4 page of PDF. On 297 pages, every word stayed on the paper, even in the wider DejaVu Sans.
- **`--every`.** 900 puzzles had the same riders, kilometres, reports, reasons and drawn shapes at all three timings.
- **Speed.** The slowest of 15,000 hard `--steps` and 36,000 hard `--check`s took about half a second, on a busy machine.
- **Input and files.** Odd values for each option, badly typed drawings, a file or a folder in the way, links, and six runs at once into one folder.

### For the owner to decide
1. **A wait that's drawn too long isn't blamed on the report about that wait.** Easy 7's report 2 is "Lena waited at the 5 km post for 20 minutes". `--level easy --seed 7 --check "Lena 0 5 5 5 5"` has her wait for 30. The verdict is that reports 3, 4 and 5 together rule it out, though a teacher would just point at report 2. It was the same for all 222 waits in easy seeds 0 to 199. Likewise, easy 31's `--check "Kofi 0 4 4"` stops Kofi where he "slowed down", and gets two other reports. The drawing is rightly called wrong, and this follows from the loose reading that README.md gives. But a pupil who has miscounted a wait is sent to a harder argument, and isn't shown the slip.
2. **`--out` can't go through a link in the current folder that leads outside it.** After `ln -s ../elsewhere school`, `--seed 7 --out school` saves nothing and exits with 1: "access is denied", after advice to edit package.stet. The link's full path fails too, yet works when run from another folder. Nothing is lost, but a teacher with a link to a shared drive would meet this, and README.md doesn't mention it.
3. **On US Letter, each page prints on two sheets** in Chromium, unless it's scaled. README.md warns of this, but the teacher who prints a page may not have read that.
