Puzzle 123456 (medium)

Ines, Kofi and Pia raced to see who could get furthest in 50 minutes. Draw each rider's line.

Everyone starts together at 0 km, and nobody goes backward.
Riders only change speed, stop or set off at the marked times, every 10 minutes.
To overtake is to go straight past. Catching up and riding alongside doesn't count.
A rider who is pedalling is moving, never stopped. To catch up is to come level from behind.
The reporter didn't see everything, but exactly one graph fits.
The only speeds are: stopped, 3 km in 10 minutes, 5 km in 10 minutes.

 1. Ines and Pia rode side by side from the start until minute 20.
 2. From minute 0 to minute 20, Pia pedalled along at one steady speed.
 3. At minute 20, Kofi was 4 km ahead of Ines.
 4. Pia waited at the 6 km post for 10 minutes, letting some ducks cross.
 5. Kofi overtook Ines at minute 35!
 6. At minute 40, Ines was 5 km ahead of Pia.
 7. Pia sped up at minute 40.
 8. With a ring of the bell, Ines overtook Kofi at minute 45!
