Puzzle 3 (easy)

Omar and Yara raced to see who could get furthest in 40 minutes. Draw each rider's line.

Everyone starts together at 0 km, and nobody goes backward.
Riders only change speed, stop or set off at the marked times, every 10 minutes.
To overtake is to go straight past. Catching up and riding alongside doesn't count.
A rider who is pedalling is moving, never stopped. To catch up is to come level from behind.
The reporter didn't see everything, but exactly one graph fits.
The only speeds are: stopped, 1 km in 10 minutes, 5 km in 10 minutes.

 1. Omar sped up at minute 10.
 2. After 10 minutes, Yara had covered 5 km.
 3. Yara waited at the 5 km post for 10 minutes, letting some ducks cross.
 4. From minute 20 to minute 40, Omar pedalled along at one steady speed.
 5. Yara overtook Omar, going from behind at minute 20 to ahead at minute 30!
 6. At minute 40, Omar was trailing Yara by 3 km.
