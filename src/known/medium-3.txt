Puzzle 3 (medium)

Jun, Mo and Nia raced to see who could get furthest in 50 minutes. Draw each rider's line.

Everyone starts together at 0 km, and nobody goes backward.
Riders only change speed, stop or set off at the marked times, every 10 minutes.
To overtake is to go straight past. Catching up and riding alongside doesn't count.
A rider who is pedalling is moving, never stopped. To catch up is to come level from behind.
The reporter didn't see everything, but exactly one graph fits.
The only speeds are: stopped, 1 km in 10 minutes, 5 km in 10 minutes.

 1. Jun and Nia rode side by side from the start until minute 20.
 2. From minute 0 to minute 20, Jun pedalled along at one steady speed.
 3. Mo slowed down at minute 10.
 4. At minute 20, Nia found fresh legs and sped up.
 5. Jun waited at the 2 km post for 10 minutes, queueing for an ice cream.
 6. From minute 20 to minute 40, Nia pedalled along at one steady speed.
 7. With a ring of the bell, Nia overtook Mo at minute 30!
 8. Jun caught up with Mo at minute 40, and they rode side by side until minute 50.
 9. At minute 50, Jun was trailing Nia by 5 km.
10. At minute 50, Nia was spotted at the 13 km post.
