Puzzle 16 (hard)

Finn, Gita and Mo raced to see who could get furthest in 60 minutes. Draw each rider's line.

Everyone starts together at 0 km, and nobody goes backward.
Riders only change speed, stop or set off at the marked times, every 10 minutes.
To overtake is to go straight past. Catching up and riding alongside doesn't count.
A rider who is pedalling is moving, never stopped. To catch up is to come level from behind.
The reporter didn't see everything, but exactly one graph fits.
The only speeds are: stopped, 1 km in 10 minutes, 2 km in 10 minutes, 6 km in 10 minutes.

 1. Finn and Mo rode side by side from the start until minute 20.
 2. Finn and Gita rode side by side from the start until minute 30.
 3. After 20 minutes, Gita had covered 12 km.
 4. From minute 20 to minute 40, Gita pedalled along at one steady speed.
 5. Finn overtook Mo, going from behind at minute 30 to ahead at minute 40!
 6. At minute 40, Mo ran out of puff and slowed down.
 7. Finn waited from minute 40 to minute 50, queueing for an ice cream.
 8. From minute 40 to minute 60, Mo pedalled along at one steady speed.
 9. From minute 40 to minute 60, Gita pedalled along at one steady speed.
10. At minute 50, Gita was spotted at the 16 km post.
11. At minute 60, Mo was trailing Finn by 7 km.

Working
Step 1: Gita rides 6 km from minute 0 to 10. Not stopped (report 2), nor 1 km (report 3), nor 2 km (report 3).
Step 2: Finn rides 6 km from minute 0 to 10. Not stopped (report 1), nor 1 km (report 2), nor 2 km (report 2).
Step 3: Mo rides 6 km from minute 0 to 10. Not stopped (report 1), nor 1 km (report 1), nor 2 km (report 1).
Step 4: Gita rides 6 km from minute 10 to 20. Not stopped (report 2), nor 1 km (report 3), nor 2 km (report 3).
Step 5: Finn rides 6 km from minute 10 to 20. Not stopped (report 1), nor 1 km (report 2), nor 2 km (report 2).
Step 6: Mo rides 6 km from minute 10 to 20. Not stopped (report 1), nor 1 km (report 1), nor 2 km (report 1).
Step 7: Finn rides 1 km from minute 20 to 30. Not stopped (report 2), nor 2 km (reports 5, 6, 8), nor 6 km (report 5).
Step 8: Gita rides 1 km from minute 20 to 30. Not stopped (report 2), nor 2 km (report 2), nor 6 km (report 2).
Step 9: Gita rides 1 km from minute 30 to 40. Not stopped (report 4), nor 2 km (report 4), nor 6 km (report 4).
Step 10: Gita rides 2 km from minute 40 to 50. Not stopped (report 9), nor 1 km (report 10), nor 6 km (report 10).
Step 11: Gita rides 2 km from minute 50 to 60. Not stopped (report 9), nor 1 km (report 9), nor 6 km (report 9).
Step 12: Mo rides 2 km from minute 20 to 30. Not stopped (report 5), nor 1 km (report 1), nor 6 km (reports 5, 6).
Step 13: Finn rides 6 km from minute 30 to 40. Not stopped (report 5), nor 1 km (report 2), nor 2 km (reports 5, 6).
Step 14: Finn is stopped from minute 40 to 50. Not 1 km (report 7), nor 2 km (report 7), nor 6 km (report 7).
Step 15: Mo rides 2 km from minute 30 to 40. Not stopped (report 6), nor 1 km (reports 6, 8), nor 6 km (report 5).
Step 16: Mo rides 1 km from minute 40 to 50. Not stopped (report 8), nor 2 km (report 6), nor 6 km (report 6).
Step 17: Finn rides 6 km from minute 50 to 60. Not stopped (report 7), nor 1 km (report 11), nor 2 km (report 11).
Step 18: Mo rides 1 km from minute 50 to 60. Not stopped (report 8), nor 2 km (report 8), nor 6 km (report 8).
