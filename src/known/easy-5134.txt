Puzzle 5134 (easy)

Ana and Gita raced to see who could get furthest in 40 minutes. Draw each rider's line.

Everyone starts together at 0 km, and nobody goes backward.
Riders only change speed, stop or set off at the marked times, every 10 minutes.
To overtake is to go straight past. Catching up and riding alongside doesn't count.
A rider who is pedalling is moving, never stopped. To catch up is to come level from behind.
The reporter didn't see everything, but exactly one graph fits.
The only speeds are: stopped, 3 km in 10 minutes, 6 km in 10 minutes.

 1. From minute 0 to minute 20, Ana pedalled along at one steady speed.
 2. At minute 10, Ana was trailing Gita by 3 km.
 3. Gita waited at the 6 km post for 10 minutes, looking for a lost shoe.
 4. With a ring of the bell, Ana overtook Gita right at the 6 km post!
 5. From minute 20 to minute 40, Gita pedalled along at one steady speed.
 6. After 40 minutes, Ana had covered 15 km.
