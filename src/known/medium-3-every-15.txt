Puzzle 3 (medium, every 15 minutes)

Jun, Mo and Nia raced to see who could get furthest in 75 minutes. Draw each rider's line.

Everyone starts together at 0 km, and nobody goes backward.
Riders only change speed, stop or set off at the marked times, every 15 minutes.
To overtake is to go straight past. Catching up and riding alongside doesn't count.
A rider who is pedalling is moving, never stopped. To catch up is to come level from behind.
The reporter didn't see everything, but exactly one graph fits.
The only speeds are: stopped, 1 km in 15 minutes, 5 km in 15 minutes.

 1. Jun and Nia rode side by side from the start until minute 30.
 2. From minute 0 to minute 30, Jun pedalled along at one steady speed.
 3. Mo slowed down at minute 15.
 4. At minute 30, Nia found fresh legs and sped up.
 5. Jun waited at the 2 km post for 15 minutes, queueing for an ice cream.
 6. From minute 30 to minute 60, Nia pedalled along at one steady speed.
 7. With a ring of the bell, Nia overtook Mo at minute 45!
 8. Jun caught up with Mo at minute 60, and they rode side by side until minute 75.
 9. At minute 75, Jun was trailing Nia by 5 km.
10. At minute 75, Nia was spotted at the 13 km post.
