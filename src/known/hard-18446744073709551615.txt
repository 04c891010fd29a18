Puzzle 18446744073709551615 (hard)

Finn, Jun and Omar raced to see who could get furthest in 60 minutes. Draw each rider's line.

Everyone starts together at 0 km, and nobody goes backward.
Riders only change speed, stop or set off at the marked times, every 10 minutes.
To overtake is to go straight past. Catching up and riding alongside doesn't count.
A rider who is pedalling is moving, never stopped. To catch up is to come level from behind.
The reporter didn't see everything, but exactly one graph fits.
The only speeds are: stopped, 2 km in 10 minutes, 3 km in 10 minutes, 5 km in 10 minutes.

 1. Finn and Jun rode side by side from the start until minute 10.
 2. Jun overtook Omar at minute 15!
 3. At minute 20, Jun was spotted at the 7 km post.
 4. At minute 30, Finn was 2 km ahead of Omar.
 5. At minute 30, Jun was spotted at the 10 km post.
 6. Finn waited at the 8 km post for 10 minutes, mending a puncture.
 7. Omar caught up with Finn at minute 40, and they rode side by side until minute 50.
 8. Omar sped up at minute 50.
 9. With a ring of the bell, Omar overtook Jun at minute 50!
10. Finn caught up with Jun at minute 50, and they rode side by side until minute 60.
11. At minute 60, Jun was spotted at the 13 km post.
