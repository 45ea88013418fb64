# nopeek

This library gives a C++ card game computer opponents that play sensibly without seeing other hands.

Your game keeps its rules, and imagines deals that agree with what one player knows. The library plays those deals out, and grows one search tree across all of them, which is called information set Monte Carlo tree search. You get a move, statistics for the alternatives, and a tree to reuse next turn. The search is written in Stet, behind a small C++17 wrapper.

## A first example
This is the whole of [examples/high_card.cpp](examples/high_card.cpp), which decides whether to bet on a card:
```cpp
// You and an opponent each hold one card from 0 to 9. Fold and lose 1, or bet 3 on having the higher.
#include <cstdio>

#include "nopeek.hpp"

enum : nopeek::Move { fold, bet };

// An imagined game has every card.
struct Showdown : nopeek::Deal {
  int mine, theirs, won = 0;

  Showdown(int mine, int theirs) : mine(mine), theirs(theirs) {}

  bool is_over() const override { return won != 0; }
  int side() const override { return 0; }
  void list_moves(std::vector<nopeek::Move> &moves) const override { moves = {fold, bet}; }
  double score(int side) const override { return side == 0 ? won : -won; }

  bool play(nopeek::Move move) override {
    won = move == fold ? -1 : mine > theirs ? 3 : -3;
    return true;
  }
};

// A view has only what the player knows.
struct MyCard : nopeek::View {
  int mine;

  explicit MyCard(int mine) : mine(mine) {}

  int side() const override { return 0; }
  void list_moves(std::vector<nopeek::Move> &moves) const override { moves = {fold, bet}; }

  std::unique_ptr<nopeek::Deal> deal(nopeek::Dice &dice) const override {
    const int theirs = (mine + 1 + int(dice.below(9))) % 10;
    return std::make_unique<Showdown>(mine, theirs);
  }
};

int main() {
  for (int card : {1, 5}) {
    nopeek::Tree tree(/* sides */ 2, /* seed */ 42);
    const nopeek::Decision decision = tree.search(MyCard(card), /* playouts */ 1000);
    std::printf("With a %d, %s.\n", card, decision.move == bet ? "bet" : "fold");
  }
}
```
Run these commands in this folder. The first four build the library, and the last two build and run the example.
```sh
stet build --lib c nopeek.stet -o dist
cc -O2 -c dist/nopeek_rt.c -o dist/nopeek_rt.o
c++ -std=c++17 -O2 -Idist -c cpp/nopeek.cpp -o dist/wrapper.o
ar rs dist/libnopeek.a dist/nopeek_rt.o dist/wrapper.o
c++ -std=c++17 -O2 -Icpp examples/high_card.cpp dist/libnopeek.a -pthread -o dist/high_card
dist/high_card
```
The example prints:
```text
With a 1, fold.
With a 5, bet.
```
Your own program needs only dist/libnopeek.a and [cpp/nopeek.hpp](cpp/nopeek.hpp), which is also the reference. If it's a shared library, add `-fPIC` to the two lines that compile the library.

## Use it in your game
You implement two classes. A *side* is a player or a team, numbered from 0.

| Class | It holds | It answers |
|-|-|-|
| `nopeek::View` | What the player who is to move knows | `side`, `list_moves`, and `deal`, which imagines the rest |
| `nopeek::Deal` | One imagined game | `is_over`, `side`, `list_moves`, `play` and `score`. Its destructor releases it |

Each *playout* of a search asks your view for a new deal, and plays it to the end. A playout is *abandoned* if your game finds no deal or gives up on a move, or if it reaches `Settings::max_moves` and gets no estimate. That limit is 10,000 unless you set it. Any other playout is *counted*, and is a *visit* to each move that it made in the tree.

Keep one tree for each computer player, as [examples/whist.cpp](examples/whist.cpp) does:
```cpp
// At this player's turn:
const nopeek::Decision decision = trees[seat].search(whist::View(game), 10000);

// After anyone's move:
for (nopeek::Tree &tree : trees) tree.advance(game.side(), decision.move);
game.play(decision.move);
```
`decision.alternatives` has each move's visits, availability and mean score, from best to worst.

- **Not peeking takes both of us.** The library sees only what your View and its deals say. Keep the real hidden cards out of the View, and out of the seed, and take all chance from the `Dice`. A Deal may hold on to its dice, which last until it has been released.
- **A move's code means the same in every deal.** Use the card, and not its place in a hand.
- **Give another player's face-down move one code,** whatever the card, and have the Deal pick the card. Otherwise the search plans its later turns as if it had seen it.
- **Make a card that's turned up, or that this player draws, a move** with no alternative, whose code is the card. The tree then branches on it. If you don't, a reused tree's statistics mix all the cards that it might have been.
- **To abandon a playout,** return null from `deal` or false from `play`. It changes no counts, so a move is judged only by its playouts that finish or are estimated. Score a draw as a finished game.
- **The budget is playouts and not time,** so that a seed repeats. To stay within a frame, call `search` several times with a few each. The first few may all be abandoned, so take `nothing_finished` as a reason to search more.
- **Earlier searches are part of the history.** A reused tree holds their work, so a reloaded game replays only if it repeats the same searches, or uses a new tree each turn.
- **An exception from your game** comes out of `search`, and the tree is still usable.

[examples/whist.hpp](examples/whist.hpp) is a real game, with teams, and with deals that respect the suits that a player has shown to lack. These commands play a hand of it between four computer players:
```sh
c++ -std=c++17 -O2 -Icpp examples/whist.cpp dist/libnopeek.a -pthread -o dist/whist
dist/whist 7
```
Its output begins:
```text
North  Js 5s Th 5h 4h Ad 6d 5d 3d Ac Tc 8c 7c
East   Qs Ts 9s 6s 2s Jh 9h 8h Qd Jd 9d 6c 5c
South  As Ks 8s 7s Qh 7h 2h Kd Td 8d Jc 9c 4c
West   4s 3s Ah Kh 6h 3h 7d 4d 2d Kc Qc 3c 2c

Spades are trumps. Each play has the best moves' mean tricks, and their visits.

North  Ac     Ac  6.01 ( 1387)   Ad  5.96 ( 1216)   Th  5.75 (  773)
East   5c     5c  6.88 ( 5182)   6c  6.86 ( 4818)
South  4c     4c  8.16 ( 4994)   9c  8.08 ( 3179)   Jc  7.96 ( 1827)
West   2c     2c  5.47 ( 3868)   3c  5.46 ( 3740)   Qc  5.17 ( 1205)
```
In whist, a playout from the first trick takes 7 to 15 µs, depending on the machine, and adds about 200 bytes to the tree. Over 2,000 hands with 500 playouts a move, the search took 8.5 of the 13 tricks from random players, and 6.9 from ones that win each trick as cheaply as they can.

## Reuse a tree, or take a new one
A *turn* begins with a new tree, or with each real move that you report to `advance`, and may have many searches. Your deals may have learned something from that move, so the player's moves are tried, ranked and given their minimum by this turn's playouts alone.

Each move shows its kept statistics until this turn's first counted playout that begins with it, which starts them afresh. Until then it ranks after every move that has been counted this turn. So a search that counts nothing still answers from what was kept.

What was learned about later play is kept, and [can be out of date](#reused-trees). Take a new tree when a real move changes your deals enough to change the best later play, the stakes, or which lines can finish. Do so too if you change your deals without reporting a move.

## Guide long playouts
Random play almost never ends some games. Your Deal can help in two optional ways, which work alone or together. A playout is *beyond the tree* once it has made a move that's new to the tree.

**Weights say which moves are sensible.** Override both of these:
```cpp
bool has_playout_weights() const override { return true; }
double playout_weight(nopeek::Move move) const override { return breaks_a_meld(move) ? 1 : 50; }
```
Beyond the tree, each side's moves are drawn in proportion to their weights, independently of the deal's dice. If all are 0, chances are even. Inside the tree they play no part, so the search can overrule a poor rule of thumb. Any finite weight from 0 up works, and any other ends the search with `bad_weights`.

**Estimates say who's ahead.** Set `Settings::look_ahead`, and override this:
```cpp
void playout_estimate(std::vector<double> &scores) const override {
  if (!is_mid_trick()) scores = {likely_score(0), likely_score(1)};
}
```
Once a playout has made `look_ahead` moves beyond the tree, which may be 0, its deal is asked for every side's final score. An estimate ends the playout and counts just as final scores do, so give it on the same scale. One that isn't finite ends the search with `bad_scores`.

- Leave the list empty to decline. Play goes on, and you're asked again after each move.
- A playout that reaches `max_moves` is asked too, wherever it is, and is abandoned only if you decline.
- A game that's over is scored, and never estimated. While `look_ahead` isn't set, you're never asked.
- A Decision counts its `finished`, `estimated` and `abandoned` playouts separately. Each alternative's `estimated` is how many of its visits were.

[examples/rummy.hpp](examples/rummy.hpp) uses both, in seven-card rummy for two. Its rule of thumb keeps the hand that needs the fewest cards. This plays the search against that same rule, taking each deal from both seats:
```sh
c++ -std=c++17 -O2 -Icpp examples/rummy.cpp dist/libnopeek.a -pthread -o dist/rummy
dist/rummy 1000
```
With 2,000 playouts and a look-ahead of 12, a search took about 40 ms, and it won 531 of the 1,000 hands and lost 469. That's a small edge at most, since chance could move the count by about 30. Of its playouts, 14% finished, 86% were estimated and none was abandoned.

## Give every move a minimum of visits
The search hardly looks at moves that it dislikes, so their means are rough. To show a learner what each move is worth, set a minimum, which is otherwise 0:
```cpp
nopeek::Settings settings;
settings.min_visits = 200;
nopeek::Tree tree(sides, seed, settings);
```
One of the player's moves is *short* while it has fewer visits than that. Estimated visits count, and so do those from this turn's earlier searches, but not those from earlier turns. While any is short, each playout begins with the short move that has the fewest visits, and a tie goes to the lower code. The playout's later moves, its counting and the ranking are as usual.

A minimum adds no playouts to those that you ask for, so it leaves fewer for the best moves. With three moves that score 10, 5 and 0, a minimum of 50 turns visits of 985, 11 and 4 into 900, 50 and 50. A minimum of 200 for eight discards takes up to 1,600 playouts.

- If there are too few playouts to reach the minimum, the search answers from what it has. So check a move's `visits` before you show its mean.
- A short move is passed over in a deal that doesn't list it, and while the search is steering around it after an abandoned playout. If they all are, the search chooses as it would with no minimum.
- A move that's always abandoned stays short, so it keeps taking playouts, as the next section describes.
- A negative minimum is refused with `bad_settings`.

## When playouts are abandoned
The search steers around moves that keep being abandoned, and gives them another chance now and then. If some of the player's moves never finish, and each has one visit or none this turn, they take up to about half of the playouts between them. That leaves at least a third for the sound moves, as long as every deal lists one, and the search has at least ten playouts for each move that doesn't finish.

Steering has [limits](#abandoned-playouts). If lines that matter seldom finish, give estimates.

## Limits
### What opponents are imagined to know
The search doesn't bluff, and it reads nothing into others' choices unless your deals do. There's one tree for all deals, and it branches only on moves. That has two effects, which more playouts don't mend:
- **Opponents act as if they can't see their own cards,** except for which moves are legal. If one can win by naming the suit that it holds, the search expects it to guess, and may choose a sure loss. Calling or folding in poker is a choice of this kind.
- **Opponents act as if they can see the card that this player puts face down.** If one has to guess which of four it is, the search expects it to be right every time. It then takes a sure 0.25 over a move that's worth 0.75.

The way round both is to have your Deal list just the move that this opponent would make from what it knows. In the first game, that's the suit of its card. In the second, it's one guess, drawn evenly from the deal's dice.

### Scores and ranking
- **A player that can't lose may pass forever,** since passing scores as well as winning now. To prevent that, have each move cost a little of the score, such as 0.001 of a win.
- **One huge score hides the differences between the rest.** Moves are compared against the whole range of a side's scores, so a penalty of thousands hides a difference of a point. Leave a forbidden move out of the list instead.
- **A huge constant in every score hides the differences too,** because they're lost to rounding. Take it off before you give the scores.
- **A minimum of visits that isn't reached favors lower codes.** They get the visits that are left over when the playouts don't divide evenly, and a move is marked down for having fewer.

### Abandoned playouts
- **A reply that has never been counted can't be judged.** The search steers around it, so a move that loses only to that reply looks like a win. The same goes for a winning follow-up of the player's own, whose move looks worse than it is, and may hardly be tried again.
- **A reply that seldom finishes takes many playouts to show.** Once an opponent's best reply has been counted, a player who has a choice goes on expecting it, however seldom it finishes. But its playouts still have to outweigh those that went around it at first. With 2,000 playouts, about 99 seeds in 100 see a sure loss whose reply is abandoned in 95% of deals, and about 30 do at 99%.
- **If an opponent's best counted reply stops finishing, the player's move before it may stop finishing too,** and lose to a worse one. A new tree has no such reply to wait for.

### Reused trees
- **What was kept about later play can be out of date,** and so can the range of scores. If a bid has shown a strong hand, the tree may go on expecting the replies of a weak one, until this turn's playouts outweigh the old ones.
- **`advance` keeps the memory of the lines that it drops.** Later searches use it again, and it's freed when the tree is destroyed.

### Deals
- **Nothing can check that your deals agree with what the player knows.**
- **The whist example's deals are a little uneven once two other players lack a suit.** Each still agrees with what has been seen, but some are likelier than they should be.

## What's proved
These hold for the Stet code, and stop at its C interface. It isn't proved that a call succeeds: indexes and counters inside the library are checked as it runs, and memory can run out. A tree here includes its seed and settings.

Your game *doesn't peek* if its answers depend only on what the player knows, the deal's dice and the moves played in that deal. That includes whether it finds a deal, and its weights and estimates. Keeping to this is up to you.

- **The search doesn't peek.** For a game that doesn't peek, the same tree, view and number of playouts give the same move and statistics, or the same error. They leave the same tree, so this carries on from turn to turn. It holds even if the real hidden cards decide the order and repeats of a list of moves, or the addresses of the view and its deals.
- **Only legal moves are tried.** A move is only played in a deal that has just listed it.
- **Every deal is released exactly once** by the time that a search returns, with a move or an error. There's one deal at a time, and it isn't used after its release.
- **An abandoned playout changes no counts.** Nor does one that fails. Neither adds a node, or changes a mean score or the range of scores. A playout that your game gives up is always abandoned. It does use up random numbers, and may steer the next playouts elsewhere.
- **You can play the move that you get.** It's one of the view's moves, and the alternatives have all of those and no others.
- **Every playout is counted once.** A search that gives a move asked for as many deals as you gave it playouts, whatever the minimum. `finished` is how many reached the end of the game, `estimated` is how many gave an estimate, and `abandoned` is the rest.
- **A search can be split in two,** with any minimum. For one view of a game that doesn't peek, two searches in a row leave the same tree as one with all of their playouts. The second gives the same move and alternatives as that one, or the same error. The first may end with `nothing_finished`, but not with any other error or an exception.
- **Short moves are picked first.** Going by the visits and the steering that the tree has on record, the pick for a playout's first move is the least visited short move, of those that its deal lists and that aren't being steered around.
- **Once a deal has weighed its moves, one of weight 0 isn't played while another has more.**
- **An estimate never replaces a real result.** One is only asked for if the look-ahead is set, and the deal has just said that it isn't over. A playout ends with the scores that its deal gave.
- **A playout notes only the moves that it could have made.** At each turn in the tree, those are just the moves that its deal listed, less any that the view lacks at the first turn. Counting that turn changes no move that wasn't noted. Where a turn has many moves, that rests on a check at each lookup.
- **A search ends,** even in a game that could go on forever, as long as each call to your game returns. It leaves the settings as they were.
- **A turn's moves start from nothing.** After `advance`, their counts for the new turn are all 0.
- **`advance` keeps the settings and the random numbers.** If it returns false, it keeps nothing that was learned. It refuses only an unknown side, and then changes nothing.

The compiler also checks that a search reaches nothing but your game, and that making or advancing a tree reaches nothing at all. So the library has no clock or randomness of its own beyond the seed.

## What's only tested
Nothing in this list is proved. Most of it is tested by comparing whole searches with a plain model, on games with random rules.
- **A search gives a move when the game is sound, and the move is a good one.** Small games are compared with best play, with each ending abandoned in up to three deals out of four.
- **A new tree takes the seed and settings that you give it.**
- **The search tries the moves that it should.** The visits and the steering behind the pick of a short move are right, your game is asked to play that move, and the minimum affects no other.
- **A playout adds the right things to the counts.** Its scores or estimates go into the means, and availability and estimated visits are right. Each turn is counted at the right place in the tree, so that a move isn't judged by deals where it couldn't be played.
- **The alternatives are ranked from best to worst,** and the move that you get is the first of them.
- **A reused tree keeps the right lines and scores.** Just this turn's playouts are added to the player's moves, which are tried and ranked by those counts. Their kept statistics are shown until then.
- **Weights and estimates are asked for at the right moves.** For weights, those are just the moves beyond the tree. Moves are drawn in proportion to their weights, and independently of the dice.
- **Steering keeps a search going.** In generated games, moves that stop finishing leave a third of a search to the rest, and a reply that seldom finishes is still expected.
- **A game with no weights, estimates or minimum gets the moves and statistics that it always has,** until a real move is reported or a playout is abandoned.
- **The C++ wrapper works as its header says.** It has the right defaults, and passes on seeds, settings, moves, weights, estimates and scores unchanged. It destroys each deal before it asks for the next, and a deal's dice last as long as the deal does. The tests also cover exceptions, threads, a search inside another, and releasing the live deal when memory runs out.
- **Other hidden cards give the same move and statistics through the wrapper,** over whole games of whist with a reused tree. One of that test's views lets the real cards decide the order and repeats of its moves, and one that really peeks shows that the test can tell. Rummy has a smaller test of the same kind.

Settings, sides, weights, estimates and scores are checked on every call, and so is that each deal begins with the view's side and one of its moves.

## Work on the library
These commands prove the claims, and run every test:
```sh
stet prove --thorough
stet test --thorough --scripts
```

| Files | What they hold |
|-|-|
| nopeek.stet | The exports, and what they claim. The claim of no peeking is on `Searcher.search`. |
| playout.stet, choosing.stet | The running of one playout, and the choice of each of its moves |
| tree.stet, scale.stet, policy.stet, weights.stet | The counts, and the formulas that try, rank and draw moves |
| detours.stet | Steering around abandoned playouts |
| game.stet, imagined.stet | What the library asks of your game, and its only way to ask |
| terms.stet, blind.stet, splitting.stet | The terms of the claims, and the proofs of no peeking and of splitting |
| The .tests files | The tests in Stet. fake_game.tests, random_game.tests and transcript.tests have their shared helpers. |
| cpp/, cpp/tests/, test/ | The wrapper, the tests in C++, and the scripts that build and run those |

[NOTES.md](NOTES.md) has the rules that must always hold, and the finer ones that this page leaves out.
