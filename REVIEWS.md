# Reviews

## 2027-01-08, at ef7d6d3
One bug was found, and none in the minimum of visits. All trials were C++ callers, with the default settings unless others are given.

### Bug: the search walks into a sure loss when the opponent's winning reply is usually abandoned
**Input.** There are two sides, and side 1 scores 1 less side 0's score. Side 0 is to move.
- Move 1 ends the game in a draw, with 0.5 each.
- Move 2 gives side 1 two replies, both legal in every deal. Reply 1 wins for side 1, and reply 2 wins for side 0.
- `play` returns false for reply 1 when the deal's first `dice.next() % 100` is below 95. Nothing else is abandoned.

Call `Tree(2, 0).search(view, 2000)`.

**The right answer** is move 1. README.md says that a move is judged only by its counted playouts, and that steering around abandoned ones doesn't mislead the search. Every counted playout of reply 1 wins for the opponent, so move 2 is worth 0. NOTES.md promises this only for playouts that are abandoned "now and then", but the ticket on weights had 88% abandoned in the owner's own rummy.

**The program** recommends move 2, with a mean of 0.88 from 582 visits. After `advance(0, 2)`, a search of 0 playouts shows that reply 1 won all of its 67 visits, and yet the opponent was counted as making the losing reply 514 times.

This is how many of the seeds 0 to 99 choose the losing move:

| What's abandoned | 200 playouts | 500 | 2,000 | 10,000 | 30,000 |
|-|-|-|-|-|-|
| Reply 1, in 50% of deals | 0 | 0 | 0 | 0 | 0 |
| Reply 1, in 75% | 7 | 0 | 0 | 0 | 0 |
| Reply 1, in 88% | 94 | 76 | 0 | 0 | 0 |
| Reply 1, in 95% | 100 | 100 | 100 | 28 | 0 |
| Reply 1, in 95%, by forced moves up to a `max_moves` of 20 | 100 | 100 | 98 | not run | not run |
| For comparison, 95% of all deals, by returning null | 15 | 0 | 0 | not run | not run |

The last row counts fewer playouts and does better, so it isn't just a lack of them. At 97%, with 2,000 playouts, all 100 seeds lose with a minimum of 200 too.

### For the owner to decide
- **A Deal that keeps the `Dice &` that it was made with uses dead memory.** README.md says to take all chance from the Dice, and to have the Deal pick a face-down card. Neither it nor nopeek.hpp says that the Dice end when `deal` returns. Rolling them in `play` gave a plausible answer at -O2, and a stack-use-after-return under AddressSanitizer. The rummy example seeds dice of its own.
- **With a minimum, a move that seldom finishes takes most of the search.** Move 1 leads to a draw from 40 cards and 8 discards, and finishes in 1 deal of 100. Moves 2 and 3 end at once. A minimum of 50 raised the abandoned playouts from 840 of 2,000 to 1,726, on average. A move with 1 kept visit and 40 replies, all now abandoned, took 1,953 of 2,000 (1,928 with no minimum), and left two sound moves at 24 and 25 of their 50 visits. README.md says "about half, or more".
- **A minimum that isn't reached favors the lower codes,** which get the odd visits. With moves 1 to 8 that score their own codes, and a minimum of 200, a search of 14 playouts recommends move 6, and one of 15 recommends move 7. With no minimum, every budget from 8 to 299 gives move 8.
- **A minimum doesn't help with one huge score.** With sure scores of 0, 1 and -10,000, and budgets from 100 to 199, the 0 is recommended in 24 of them with no minimum, and in 36 with a minimum of 50. A learner would see a mean of 0 ranked above a mean of 1. The owner has accepted the scale itself.
- **A move that stops finishing can take a whole later search,** as NOTES.md says and the owner has accepted. One with 996 visits took all of 900 more playouts, finished none, and was recommended.

### Tried, and found right
- 3,000 games with random rules, over 13,416 searches, with the wrapper under sanitizers. Visits, availability, means, tree sizes and what `advance` keeps agreed with counts taken from the caller's own deals. So did the minimum's first moves, in the games that never give up. Searches that were split at random gave the same answers. These had up to four sides, the extreme codes, scores and weights near 1e308 and 1e-300, estimates, abandoned playouts and the largest minimum.
- 200 solved games with many ties, each with a minimum of 0, 200 and the largest. Every move was a best one.
- Five hands of rummy with a reused tree. A minimum of 200 was met at every turn, and took no longer.
- README.md's build, a shared library, a tree passed between threads, two searches interleaved on fibers, and a caller with other rounding and floating-point traps.
- 100,000 live trees, 3,000 searches with no growth in memory, and a search's speed after a million abandoned playouts.

### What's called proved
In a scratch copy, `stet prove` still passed with these four slips at once, so README.md is corrected to say that each is only tested:
- The minimum is used as the exploration, so that it decides later moves.
- Scores are negated as they're counted.
- A new tree turns on a look-ahead that wasn't asked for.
- The last of the alternatives is returned as the move.

## 2027-01-08, at b6a4006
This second review looked at what the first didn't: turns that follow `advance`, what the other sides know, the examples, and other ways to build a caller. One bug was found. The code hasn't changed since the first review, so that one's bug is still open. All trials were C++ callers, with the default settings.

### Bug: a reused tree overrules this turn's deals about what an opponent's choice means
README.md says that the search doesn't "read anything into others' choices, unless your deals do". With a reused tree, it does when the deals don't, and it can lose what they read when they do.

Both inputs have two sides, and what one gains the other loses. Side 0 makes a forced move 0, side 1 chooses move 1 or 2, and side 0 then chooses move 1 or 2, which ends the game. Make a `Tree(2, seed)`, search at the first turn, call `advance(0, 0)` and `advance(1, 1)`, and search again with as many playouts. Scores are side 0's.

**Input A, where the deals read the bid.** Side 1's moves are bids, and both are always legal. Side 0's move 1 draws, with 0.5. Its move 2 scores 0 if side 1 is strong, and 1 otherwise. At the first turn, side 1 is strong when `dice.below(10)` is 0. Bid 1 shows strength, so after it the view deals only strong hands.
- **The right answer** is move 1, since move 2 loses in every deal that the view gives.
- **The program,** with seed 0 and 2,000 playouts, recommends move 2, with a mean of 0.51. That search tried it 795 times, and lost them all.

**Input B, where the deals read nothing.** At both turns, side 1 has an ace when `dice.below(2)` is 1. Its move 1 is a pass, which is always legal. Its move 2 is listed only with the ace, and ends the game with -1. After a pass, side 0's move 1 scores a sure 0.6. Its move 2 scores 0 against the ace, and 1 otherwise.
- **The right answer** is move 1, since move 2 is worth 0.5 in these deals.
- **The program,** with seed 0 and 2,000 playouts, recommends move 2, with a mean of 0.68. It plays as if a pass made the ace unlikely.

This is how many of the seeds 0 to 99 choose move 2:

| Playouts in each search | 200 | 2,000 | 20,000 |
|-|-|-|-|
| A, with the reused tree | 69 | 87 | 94 |
| A, with a new tree at the last turn | 0 | 0 | 0 |
| B, with the reused tree | 100 | 100 | 100 |
| B, with a new tree at the last turn | 1 | 0 | 0 |

A minimum of 200 doesn't help in A. The owner could want B's guess, but README.md rules it out, and tells every caller to reuse its trees. Whist's results show no harm: with 500 playouts a move, reused trees took 6.49 of the 13 tricks from new ones, over 3,000 hands.

### For the owner to decide
The first two may be the price of one tree for all deals, but README.md warns of neither. A million playouts gave the same answers, with seed 0.
- **Opponents are imagined as not looking at their own cards,** except for which moves are legal. Move 1 draws, with 0.5. After move 2, the opponent wins by naming the suit of its own card, and may name any of the four. Move 2 is a sure loss, but 99 of 100 seeds recommend it at 2,000 playouts, and its mean settles at 0.75. Calling or folding in poker is a choice of this kind.
- **Opponents are imagined as seeing the player's face-down card.** The player takes a sure 0.25, or hides one of four cards and scores 1 unless the opponent guesses it. Hiding is worth 0.75, but all 100 seeds take the 0.25, and hiding's mean falls below 0.05. README.md's advice covers only another player's face-down move.
- **A player that can't lose may never finish the game.** With one side, move 1 passes, and move 2 wins with a score of 1. Their means tie, so the lower code is chosen. With 2,000 playouts and a new tree each turn, all of 20 games were still passing after 300 turns. With a reused tree none was, but 2 were at 200 playouts. Taking 0.001 off the score for each move made it choose the win.
- **`advance` keeps most of the memory of the lines that it drops.** After 3 million playouts of whist and eight real moves, a tree of 5 nodes held 410 MB, from about 630. Later searches use it again, and destroying the tree frees it.
- **The whist example's deals are uneven once two other players lack a suit.** Of 77,241 such positions from random play, 3,350 had a card whose chance of being in some hand was off by more than 0.1, and the worst by 0.26. Every deal was consistent, and at least 19% of tries found one.
- **A huge constant in every score hides the differences.** Three moves score an extra point in 45%, 50% and 55% of deals, with 20,000 playouts. Adding 1e9 to all scores misled none of 50 seeds, 1e12 misled 1, and 1e14 misled 27.

### Tried, and found right
- 300 whist endings of four tricks with open hands and a reused tree, against an exact solver. All 4,800 moves were best ones.
- Rummy took all of 1,308 chances to win in that turn, with 100 to 2,000 playouts. `rummy 1000` gave README.md's 539 wins and 461 losses.
- A hand of whist gave the same statistics with `-O0`, `-ffast-math`, `-flto -static`, `-fshort-enums`, C++20 and C++23, and on eight threads under ThreadSanitizer. So it did before and after `main`, after a fork, on a stack of 32 KB, and in two plugins that were loaded, unloaded and loaded again.
- Seven orders and patterns of codes, with up to 65,536 moves, of which none was slow. Neither was any of 30,000 searches of 100 playouts on one growing tree.
- Games where up to 12 of 14 moves are always abandoned still got the best move. The first 1,000 seeds shared no dice among a million deals.
