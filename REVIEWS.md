# Reviews

## 2027-01-08, at ef7d6d3
One bug was found, and none in the minimum of visits. All trials were C++ callers, with the default settings unless others are given.

### Bug: the search walks into a sure loss when the opponent's winning reply is usually abandoned
**Input.** There are two sides, and side 1 scores 1 less side 0's score. Side 0 is to move.
- Move 1 ends the game in a draw, with 0.5 each.
- Move 2 gives side 1 two replies, both legal in every deal. Reply 1 wins for side 1, and reply 2 wins for side 0.
- `play` returns false for reply 1 when the deal's first `dice.next() % 100` is below 95. Nothing else is abandoned.

Call `Tree(2, 0).search(view, 2000)`.

**The right answer** is move 1. README.md says that a move is judged only by its counted playouts, and that steering around abandoned ones doesn't mislead the search. Every counted playout of reply 1 wins for the opponent, so move 2 is worth 0. NOTES.md promises this only for playouts that are abandoned "now and then", but the ticket on weights had 88% abandoned in the owner's own rummy.

**The program** recommends move 2, with a mean of 0.88 from 582 visits. After `advance(0, 2)`, a search of 0 playouts shows that reply 1 won all of its 67 visits, and yet the opponent was counted as making the losing reply 514 times.

This is how many of the seeds 0 to 99 choose the losing move:

| What's abandoned | 200 playouts | 500 | 2,000 | 10,000 | 30,000 |
|-|-|-|-|-|-|
| Reply 1, in 50% of deals | 0 | 0 | 0 | 0 | 0 |
| Reply 1, in 75% | 7 | 0 | 0 | 0 | 0 |
| Reply 1, in 88% | 94 | 76 | 0 | 0 | 0 |
| Reply 1, in 95% | 100 | 100 | 100 | 28 | 0 |
| Reply 1, in 95%, by forced moves up to a `max_moves` of 20 | 100 | 100 | 98 | not run | not run |
| For comparison, 95% of all deals, by returning null | 15 | 0 | 0 | not run | not run |

The last row counts fewer playouts and does better, so it isn't just a lack of them. At 97%, with 2,000 playouts, all 100 seeds lose with a minimum of 200 too.

### For the owner to decide
- **A Deal that keeps the `Dice &` that it was made with uses dead memory.** README.md says to take all chance from the Dice, and to have the Deal pick a face-down card. Neither it nor nopeek.hpp says that the Dice end when `deal` returns. Rolling them in `play` gave a plausible answer at -O2, and a stack-use-after-return under AddressSanitizer. The rummy example seeds dice of its own.
- **With a minimum, a move that seldom finishes takes most of the search.** Move 1 leads to a draw from 40 cards and 8 discards, and finishes in 1 deal of 100. Moves 2 and 3 end at once. A minimum of 50 raised the abandoned playouts from 840 of 2,000 to 1,726, on average. A move with 1 kept visit and 40 replies, all now abandoned, took 1,953 of 2,000 (1,928 with no minimum), and left two sound moves at 24 and 25 of their 50 visits. README.md says "about half, or more".
- **A minimum that isn't reached favors the lower codes,** which get the odd visits. With moves 1 to 8 that score their own codes, and a minimum of 200, a search of 14 playouts recommends move 6, and one of 15 recommends move 7. With no minimum, every budget from 8 to 299 gives move 8.
- **A minimum doesn't help with one huge score.** With sure scores of 0, 1 and -10,000, and budgets from 100 to 199, the 0 is recommended in 24 of them with no minimum, and in 36 with a minimum of 50. A learner would see a mean of 0 ranked above a mean of 1. The owner has accepted the scale itself.
- **A move that stops finishing can take a whole later search,** as NOTES.md says and the owner has accepted. One with 996 visits took all of 900 more playouts, finished none, and was recommended.

### Tried, and found right
- 3,000 games with random rules, over 13,416 searches, with the wrapper under sanitizers. Visits, availability, means, tree sizes and what `advance` keeps agreed with counts taken from the caller's own deals. So did the minimum's first moves, in the games that never give up. Searches that were split at random gave the same answers. These had up to four sides, the extreme codes, scores and weights near 1e308 and 1e-300, estimates, abandoned playouts and the largest minimum.
- 200 solved games with many ties, each with a minimum of 0, 200 and the largest. Every move was a best one.
- Five hands of rummy with a reused tree. A minimum of 200 was met at every turn, and took no longer.
- README.md's build, a shared library, a tree passed between threads, two searches interleaved on fibers, and a caller with other rounding and floating-point traps.
- 100,000 live trees, 3,000 searches with no growth in memory, and a search's speed after a million abandoned playouts.

### What's called proved
In a scratch copy, `stet prove` still passed with these four slips at once, so README.md is corrected to say that each is only tested:
- The minimum is used as the exploration, so that it decides later moves.
- Scores are negated as they're counted.
- A new tree turns on a look-ahead that wasn't asked for.
- The last of the alternatives is returned as the move.
