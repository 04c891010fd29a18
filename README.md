# Reconstruct the Bicycle Race

A maker of puzzles in which a few lines of race commentary determine each cyclist's distance-and-time graph.
