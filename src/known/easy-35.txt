Puzzle 35 (easy)

Pia and Tom raced to see who could get furthest in 40 minutes. Draw each rider's line.

Everyone starts together at 0 km, and nobody goes backward.
Riders only change speed, stop or set off at the marked times, every 10 minutes.
To overtake is to go straight past. Catching up and riding alongside doesn't count.
A rider who is pedalling is moving, never stopped. To catch up is to come level from behind.
The reporter didn't see everything, but exactly one graph fits.
The only speeds are: stopped, 2 km in 10 minutes, 4 km in 10 minutes.

 1. Tom waited at the 4 km post for 20 minutes, signing autographs.
 2. With a ring of the bell, Pia overtook Tom at minute 15!
 3. At minute 20, Pia was spotted at the 6 km post.
 4. At minute 20, Pia ran out of puff and slowed down.
 5. From minute 20 to minute 40, Pia pedalled along at one steady speed.
 6. At minute 40, Pia was 2 km ahead of Tom.
