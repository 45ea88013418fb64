# Notes

## Open questions about the spec
None.

## Rules that must always hold
1. **No peeking.** The same visible history and seed give the same move, whatever the real hidden cards are. A reused tree's earlier searches are part of that history.
2. **Only legal moves are tried.** My game is never asked to play a move that it didn't list for that deal at that point.
3. **An abandoned playout changes no counts.** A search in which every playout is abandoned leaves all statistics as they were, kept ones included.
4. **Every imagined game is released exactly once,** however the search ends, and is never used after that. Its dice work for as long as it does.
5. **The move that I get back is one that I can really play,** even from a reused tree.
6. **A move isn't judged by the deals where it couldn't be played.**
7. **A reused tree holds just what was learned about the moves that were really made.**
8. **Beyond the tree, a move of weight 0 is never played while a legal move has more.** A playout is beyond the tree once it has made a move that's new to the tree.
9. **Every playout that I ask for is counted once,** as finished, estimated or abandoned, and the minimum of visits never adds another.
10. **An estimate never replaces a real result.**
11. **With any minimum, splitting a search in two leaves the same move and alternatives.**
12. **Once one of my moves has been counted this turn, its visits, availability and mean come from this turn's playouts alone.** A turn begins with a new tree, or with each real move that I report.

## Other rules that a user would notice
- **Deals.** At my own turn, only moves that both the view and the deal list are tried. A deal that has none of them, is already over or has another side to move ends the search with `deal_does_not_fit`.
- **Weights.** A deal is asked just once whether it has weights, as soon as it's made. Beyond the tree, even a forced move is weighed. A weight of negative zero is 0.
- **Estimates.** A negative look-ahead is `bad_settings`, and an estimate that lacks a side or has too many is `bad_scores`. A deal that isn't over has to have a side and a move, even where it's about to be estimated.
- **Ranking.** Of the moves that have been counted this turn, or else of the kept ones, the recommended move has the best mean score after a deduction for having few visits. It isn't always the most visited, since that would favor the moves that more deals happen to allow. An exact tie goes to the lower code.
- **Scales.** Each side's scores are scaled by the lowest and highest that it has had in a counted playout, however wide that range is. `advance` starts that scale again from the scores that were counted for the moves that it keeps, so a stake that's no longer in play doesn't affect later turns.
- **Playouts.** A move that's forced still gets all of its playouts, which grow the tree for later turns. A search of 0 playouts just reads the tree. If none of the view's moves has a counted playout, in this search or a kept one, the search fails with `nothing_finished`, even if there's only one move.
- **Steering.** After an abandoned playout, the search avoids its first move, and the last of its later moves that has a way around, if they look like dead ends. A dead end has been abandoned more times in a row than it has visits. An avoided move gets another chance when there's no way around, or as follows.
  - For *my first move*, only this turn's visits count. So one that stops finishing may take as many more playouts as it has visits, and may be recommended from those visits. My avoided moves get another chance when a playout is counted, once the others have had a playout for each of them.
  - A *later move* also has to have been abandoned over ten times as often in a row as in any streak that it has come back from this turn. Unless my first move was the only one that the deal allowed, another side's counted reply is only avoided in favor of one whose mean is as good. A later move gets another chance when a playout through that point is counted.
- **Random numbers.** Each search goes on with the tree's random numbers, so a second search at the same turn imagines new deals and may change the move.
- **Replacing a tree.** If the game replaces or destroys a tree during that tree's search, the search still ends as usual, and the old tree is freed then.
- **Upgrades.** A new setting or statistic goes last in its struct, so that braced initializers build. Code that names every field or every problem may need a change.
