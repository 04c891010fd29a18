# Notes

## Open questions about the spec
- **Is it overtaking to catch up, ride alongside for a while, and then pull ahead?** Here it isn't. An overtaking is one moment, with the passer behind just before it and ahead just after it. The sheet says so.
- **Does the race have a finish line?** Here it doesn't. It lasts a fixed time, so that every line crosses the whole grid, and whoever gets furthest wins.

## Rules that must always hold
1. Exactly one graph fits the reports and the printed speeds, and it's the one on the key.
2. Every report is true of the graph on the key.
3. Riders start together at 0 km, use only the printed speeds, change speed only at marked times, and never go backward.
4. Every time and distance that's mentioned is a whole number, and exact: nothing is rounded.
5. Catching up and riding alongside someone is never reported as overtaking.
6. The key pins each report to the moment that it describes, and the pupil's grid is blank.
7. A pupil can work the graph out from left to right, without guessing.
