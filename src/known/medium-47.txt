Puzzle 47 (medium)

Finn, Jun and Omar raced to see who could get furthest in 50 minutes. Draw each rider's line.

Everyone starts together at 0 km, and nobody goes backward.
Riders only change speed, stop or set off at the marked times, every 10 minutes.
To overtake is to go straight past. Catching up and riding alongside doesn't count.
A rider who is pedalling is moving, never stopped. To catch up is to come level from behind.
The reporter didn't see everything, but exactly one graph fits.
The only speeds are: stopped, 3 km in 10 minutes, 5 km in 10 minutes.

 1. At minute 10, Finn was 2 km ahead of Jun.
 2. Jun overtook Finn, going from behind at minute 10 to ahead at minute 20!
 3. Jun caught up with Omar at minute 20, and they rode side by side until minute 30.
 4. Jun waited from minute 30 to minute 40, letting some ducks cross.
 5. Finn overtook Jun, going from behind at minute 30 to ahead at minute 40!
 6. At minute 40, Omar was spotted at the 18 km post.
 7. At minute 50, Omar was 3 km ahead of Finn.
 8. At minute 50, Finn was spotted at the 18 km post.
 9. After 50 minutes, Jun had covered 18 km.
