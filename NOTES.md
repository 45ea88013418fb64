# Notes

## Open questions about the spec
- **Does "the same visible history and seed" cover a reused tree?** Such a tree also holds the work of earlier searches, so the move depends on which were run. We take those as part of the history: the same seed, settings and calls give the same move. With a new tree for each turn, it depends only on what the player knows, the seed, the settings and the number of playouts.
- **What abandons a playout?** The spec doesn't say. Here the game does, by finding no deal or by giving up on a move, and so does the library when a playout passes `max_moves`. A move is judged only by its playouts that finish, so one that wins 10 in a twentieth of the deals, and otherwise never ends, beats a sure 9. The alternative is to have the game score a playout that's cut off.
- **Should one huge score blur the other moves?** Moves are compared on the whole range of a side's scores. With a move worth -10,000 on offer, 100 playouts prefer a sure 0 to a sure 1 about 4 times in 10. The alternatives are to let the caller give the range, or to rank each move by the spread of its own scores.
- **Can a line that used to finish stop finishing?** We take that to be rare. If a later search's deals abandon all of a well-explored move, it may spend every playout there, and recommend the move from its old counts. The alternative is to forget such a move, but then abandoned playouts would change counts.

## Rules that must always hold
1. **No peeking.** The same visible history and seed give the same move, whatever the real hidden cards are.
2. **Only legal moves are tried.** My game is never asked to play a move that it didn't list for that deal at that point.
3. **An abandoned playout changes no counts.**
4. **Every imagined game is released exactly once,** however the search ends, and is never used after that.
5. **The move that I get back is one that I can really play,** even from a reused tree.
6. **A move isn't judged by the deals where it couldn't be played.**
7. **A reused tree holds just what was learned about the moves that were really made.**

## Other rules that a user would notice
- The recommended move has the best mean score after a deduction for having few visits. It isn't always the most visited, since in a reused tree that would favor moves that earlier deals happened to allow. An exact tie goes to the lower code.
- Each side's scores are scaled by the lowest and highest that it has had in a finished playout. `advance` starts that scale again from the scores that were counted for the moves that it keeps, so a stake that's no longer in play doesn't affect later turns.
- At the player's own turn, only moves that both the view and the deal list are tried. A deal that has none of them, is already over or has another side to move ends the search with `deal_does_not_fit`.
- If none of the view's moves has a finished playout, in this search or a kept one, the search fails with `nothing_finished`, even if there's only one move. A search of 0 playouts just reads the tree.
- A move that's forced still gets all of its playouts, which grow the tree for later turns.
- After an abandoned playout, the search steers around that line until a playout finishes. It only avoids a move that has been abandoned more times in a row than it has ever finished, so abandoning playouts now and then doesn't make any side look careless.
- Each search goes on with the tree's random numbers, so a second search at the same turn imagines new deals and may change the move.
- `max_moves` is 10,000 unless the caller sets it.
- If the game replaces or destroys a tree during that tree's search, the search still ends as usual, and the old tree is freed then.
