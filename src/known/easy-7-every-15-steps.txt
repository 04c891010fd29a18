Puzzle 7 (easy, every 15 minutes)

Lena and Pia raced to see who could get furthest in 60 minutes. Draw each rider's line.

Everyone starts together at 0 km, and nobody goes backward.
Riders only change speed, stop or set off at the marked times, every 15 minutes.
To overtake is to go straight past. Catching up and riding alongside doesn't count.
A rider who is pedalling is moving, never stopped. To catch up is to come level from behind.
The reporter didn't see everything, but exactly one graph fits.
The only speeds are: stopped, 3 km in 15 minutes, 5 km in 15 minutes.

 1. At minute 15, Lena was 2 km ahead of Pia.
 2. Lena waited at the 5 km post for 30 minutes, letting some ducks cross.
 3. Pia overtook Lena, going from behind at minute 30 to ahead at minute 45!
 4. Pia sped up at minute 45.
 5. At minute 60, Lena was trailing Pia by 3 km.

Working
Step 1: Lena rides 5 km from minute 0 to 15. Not stopped (report 1), nor 3 km (report 1).
Step 2: Pia rides 3 km from minute 0 to 15. Not stopped (report 1), nor 5 km (report 1).
Step 3: Lena is stopped from minute 15 to 30. Not 3 km (report 2), nor 5 km (report 2).
Step 4: Pia is stopped from minute 15 to 30. Not 3 km (report 3), nor 5 km (report 3).
Step 5: Lena is stopped from minute 30 to 45. Not 3 km (report 2), nor 5 km (report 2).
Step 6: Pia rides 3 km from minute 30 to 45. Not stopped (report 3), nor 5 km (report 4).
Step 7: Lena rides 3 km from minute 45 to 60. Not stopped (report 2), nor 5 km (report 5).
Step 8: Pia rides 5 km from minute 45 to 60. Not stopped (report 4), nor 3 km (report 4).
