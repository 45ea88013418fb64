# Notes

## Open questions about the spec
- **Does "the same visible history and seed" cover a reused tree?** Such a tree also holds the work of earlier searches, so the move depends on which were run. We take those as part of the history: the same seed, settings and calls give the same move. With a new tree for each turn, it depends only on what the player knows, the seed, the settings and the number of playouts.
- **What abandons a playout?** The spec doesn't say. Here the game does, by finding no deal or by giving up on a move, and so does the library when a playout passes `max_moves`.

## Rules that must always hold
1. **No peeking.** The same visible history and seed give the same move, whatever the real hidden cards are.
2. **Only legal moves are tried.** My game is never asked to play a move that it didn't list for that deal at that point.
3. **An abandoned playout changes no counts.**
4. **Every imagined game is released exactly once,** however the search ends, and is never used after that.
5. **The move that I get back is one that I can really play,** even from a reused tree.
6. **A move isn't judged by the deals where it couldn't be played.**
7. **A reused tree holds just what was learned about the moves that were really made.**
