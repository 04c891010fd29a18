Puzzle 10 (easy, every 15 minutes)

Finn and Omar raced to see who could get furthest in 60 minutes. Draw each rider's line.

Everyone starts together at 0 km, and nobody goes backward.
Riders only change speed, stop or set off at the marked times, every 15 minutes.
To overtake is to go straight past. Catching up and riding alongside doesn't count.
A rider who is pedalling is moving, never stopped. To catch up is to come level from behind.
The reporter didn't see everything, but exactly one graph fits.
The only speeds are: stopped, 4 km in 15 minutes, 6 km in 15 minutes.

 1. After 15 minutes, Finn had covered 4 km.
 2. Omar waited at the 6 km post for 30 minutes, signing autographs.
 3. Finn overtook Omar exactly halfway between minute 15 and minute 30!
 4. At minute 60, Omar was spotted at the 10 km post.
 5. At minute 60, Omar was trailing Finn by 10 km.

Working
Step 1: Finn rides 4 km from minute 0 to 15. Not stopped (report 1), nor 6 km (report 1).
Step 2: Omar rides 6 km from minute 0 to 15. Not stopped (report 3), nor 4 km (report 2).
Step 3: Finn rides 4 km from minute 15 to 30. Not stopped (report 3), nor 6 km (report 3).
Step 4: Omar is stopped from minute 15 to 30. Not 4 km (report 2), nor 6 km (report 2).
Step 5: Omar is stopped from minute 30 to 45. Not 4 km (report 2), nor 6 km (report 2).
Step 6: Omar rides 4 km from minute 45 to 60. Not stopped (report 2), nor 6 km (report 4).
Step 7: Finn rides 6 km from minute 30 to 45. Not stopped (report 5), nor 4 km (report 5).
Step 8: Finn rides 6 km from minute 45 to 60. Not stopped (report 5), nor 4 km (report 5).
