Puzzle 18446744073709551615 (medium)

Ines, Kofi and Tom raced to see who could get furthest in 50 minutes. Draw each rider's line.

Everyone starts together at 0 km, and nobody goes backward.
Riders only change speed, stop or set off at the marked times, every 10 minutes.
To overtake is to go straight past. Catching up and riding alongside doesn't count.
A rider who is pedalling is moving, never stopped. To catch up is to come level from behind.
The reporter didn't see everything, but exactly one graph fits.
The only speeds are: stopped, 3 km in 10 minutes, 5 km in 10 minutes.

 1. Ines and Kofi rode side by side from the start until minute 10.
 2. From minute 0 to minute 20, Tom pedalled along at one steady speed.
 3. At minute 10, Kofi was trailing Tom by 2 km.
 4. Kofi waited at the 3 km post for 10 minutes, looking for a lost shoe.
 5. Ines waited from minute 20 to minute 40, puzzling over the map.
 6. At minute 30, Kofi was trailing Tom by 4 km.
 7. Kofi overtook Ines, going from behind at minute 30 to ahead at minute 40!
 8. At minute 40, Kofi found fresh legs and sped up.
 9. At minute 50, Tom was 2 km ahead of Kofi.
10. At minute 50, Ines was spotted at the 11 km post.
