Puzzle 7 (easy)

Lena and Pia raced to see who could get furthest in 40 minutes. Draw each rider's line.

Everyone starts together at 0 km, and nobody goes backward.
Riders only change speed, stop or set off at the marked times, every 10 minutes.
To overtake is to go straight past. Catching up and riding alongside doesn't count.
A rider who is pedalling is moving, never stopped. To catch up is to come level from behind.
The reporter didn't see everything, but exactly one graph fits.
The only speeds are: stopped, 3 km in 10 minutes, 5 km in 10 minutes.

 1. At minute 10, Lena was 2 km ahead of Pia.
 2. Lena waited at the 5 km post for 20 minutes, letting some ducks cross.
 3. Pia overtook Lena, going from behind at minute 20 to ahead at minute 30!
 4. Pia sped up at minute 30.
 5. At minute 40, Lena was trailing Pia by 3 km.
