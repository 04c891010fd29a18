Puzzle 12 (hard, every 20 minutes)

Finn, Lena and Rosa raced to see who could get furthest in 120 minutes. Draw each rider's line.

Everyone starts together at 0 km, and nobody goes backward.
Riders only change speed, stop or set off at the marked times, every 20 minutes.
To overtake is to go straight past. Catching up and riding alongside doesn't count.
A rider who is pedalling is moving, never stopped. To catch up is to come level from behind.
The reporter didn't see everything, but exactly one graph fits.
The only speeds are: stopped, 1 km in 20 minutes, 2 km in 20 minutes, 6 km in 20 minutes.

 1. Lena and Rosa rode side by side from the start until minute 20.
 2. At minute 20, Rosa was 1 km ahead of Finn.
 3. Rosa waited at the 2 km post for 40 minutes, looking for a lost shoe.
 4. From minute 20 to minute 60, Finn pedalled along at one steady speed.
 5. Lena sped up at minute 40.
 6. At minute 40, Lena was spotted at the 4 km post.
 7. After 80 minutes, Finn had covered 14 km.
 8. Rosa overtook Lena right at the 10 km post!
 9. Rosa sped up at minute 100.
10. At minute 100, Lena was trailing Finn by 10 km.
11. At minute 120, Rosa was trailing Finn by 6 km.
12. At minute 120, Lena was spotted at the 12 km post.
