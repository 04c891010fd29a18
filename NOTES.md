# Notes

## Rules that must always hold
README.md says what it is to read a report loosely or fairly.

1. Exactly one graph fits the reports and the printed speeds, even if the reports are read loosely, and it's the one on the key. The printed rules say what overtaking, pedalling and catching up mean, so that those words leave no room for another.
2. Every report is true of the graph on the key.
3. Riders start together at 0 km, use only the printed speeds, change speed only at marked times, and never go backward.
4. Every time and distance that's mentioned is a whole number, and exact: nothing is rounded.
5. Catching up and riding alongside someone is never reported as overtaking, even if the rider then pulls ahead. An overtaking is one moment, with the passer behind just before it and ahead just after it.
6. The key pins each report to the moment that it describes, and to no other moment's dot. It shows where each report that lasted begins and ends, on a black-and-white copy too, and no band hides a line, a dot or a pin. The pupil's grid is blank.
7. A pupil can work the graph out from left to right, without guessing.
8. A seed and a level always make the same puzzle, in later versions too, so that an old sheet gets a key that's right for it. They keep their riders' names, speeds, graph, and numbered reports with their meanings, though the wording may change. `--steps` only adds the working.
9. `--every` changes only the times and the puzzle's name. The grid, the lines and the pins stay where they are, and a drawing gets the same verdict, citing the same report numbers.
10. Each page is one A4 page, and the key's grid lies exactly over the sheet's. No word is cut off, every rule is inside its panel, and nothing overlaps on the page of steps.
11. Every reason is true, and has the fewest reports: read fairly, the reports that it names really rule out that drawing, or that speed given only the steps before. "Each report below" lists every report that's enough alone. The steps end at the key's graph.
12. `--check` says "Right" exactly when the drawing is the key's graph or a beginning of it. Beyond quoting reports, it never gives an undrawn leg's speed. It saves nothing.
13. `--steps` and `--check` each answer within two seconds.
14. The program may change files only in the current folder and the one that `--out` gives. It follows no link that's inside them and leads out.

## Other rules
### The race and its reports
- The race lasts a fixed time, and has no finish line. Whoever gets furthest wins.
- Speeds are from 1 to 6 km in a leg, and each is at least a third faster than the one before. Nobody rests in the first or the last leg, though the answer is the only one without knowing that.
- Every puzzle reports at least one overtaking, one wait and one gap, and has a single winner.
- The model of a pupil needs every report. A sharper solver may find one to spare.
- Reports are listed in the order that things happened, though a pupil doesn't need to use that. Nor do they need to use the grid's height, which is the next multiple of 5 km above the winner.
- An event is told once, and there's at most one gap for each marked time.
- An overtaking between marks is given by its minute only if that's halfway and a whole number, and by its post only if that's a whole kilometre. One that isn't halfway may be given by the marks on either side.
- "Sped up" and "slowed down" are never said of setting off or stopping, and riders who stop together aren't said to ride side by side.

### The pages
- The grid has a faint, unnumbered line halfway between marks, even where that isn't a whole minute.
- A band has an outline, with a bold round cap at each end. Bands that share a leg have different widths, unless they cover the very same stretch, when they look like one. A band's pin points to a leg that no other band covers, if it has one. If it hasn't, the report's words tell which of the bands is its own.
- Two overtakings a few seconds apart have overlapping dots, each with its pin on its own side.
- On the page of steps, a step is in its rider's colour from the key. Reasons that are too long for one line get a line each, and the page's drawing shrinks if they then don't fit.
- Making a puzzle again replaces the pages that it saves, and no others, so an earlier page of steps stays if `--steps` is left out.

### Steps and hints
- Of two reasons with equally few reports, the first in number order is given: 1, 4 before 2, 3.
- The next step is for the rider whose longest reason is shortest, then for the earliest leg, then for the rider named first on the sheet. A hint is for the next step from the pupil's own drawing, which `--steps` may never pass through.

### What's typed
- `--every` takes just `10`, `15` or `20` as they're written here, so `015` and `15.0` are refused.
- In a drawing, spare commas and spaces are ignored. A distance is digits alone, so `05` is 5, and `+5` and `5.0` are refused.
- If an option with a value is given twice, the last one counts.
