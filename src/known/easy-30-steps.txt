Puzzle 30 (easy)

Cleo and Mo raced to see who could get furthest in 40 minutes. Draw each rider's line.

Everyone starts together at 0 km, and nobody goes backward.
Riders only change speed, stop or set off at the marked times, every 10 minutes.
To overtake is to go straight past. Catching up and riding alongside doesn't count.
A rider who is pedalling is moving, never stopped. To catch up is to come level from behind.
The reporter didn't see everything, but exactly one graph fits.
The only speeds are: stopped, 2 km in 10 minutes, 6 km in 10 minutes.

 1. Cleo waited from minute 10 to minute 30, mending a puncture.
 2. After 20 minutes, Mo had covered 4 km.
 3. At minute 20, Cleo was 2 km ahead of Mo.
 4. With a ring of the bell, Mo overtook Cleo at minute 35!

Working
Step 1: Mo rides 2 km from minute 0 to 10. Not stopped (report 2), nor 6 km (report 2).
Step 2: Mo rides 2 km from minute 10 to 20. Not stopped (report 2), nor 6 km (report 2).
Step 3: Cleo rides 6 km from minute 0 to 10. Not stopped (report 1), nor 2 km (report 3).
Step 4: Cleo is stopped from minute 10 to 20. Not 2 km (report 1), nor 6 km (report 1).
Step 5: Cleo is stopped from minute 20 to 30. Not 2 km (report 1), nor 6 km (report 1).
Step 6: Mo is stopped from minute 20 to 30. Not 2 km (report 4), nor 6 km (report 4).
Step 7: Cleo rides 2 km from minute 30 to 40. Not stopped (report 1), nor 6 km (report 4).
Step 8: Mo rides 6 km from minute 30 to 40. Not stopped (report 4), nor 2 km (report 4).
