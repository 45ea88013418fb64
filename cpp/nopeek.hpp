// Chooses moves in games with hidden cards. Implement View and Deal for your game, and search with
// a Tree. This needs C++17.
#pragma once

#include <cstddef>
#include <cstdint>
#include <memory>
#include <optional>
#include <stdexcept>
#include <string>
#include <utility>
#include <vector>

namespace nopeek {

// Your own code for a move. It has to mean the same thing in every deal, so use the card, and not
// its place in a hand.
using Move = std::int64_t;

// Random numbers for a deal (SplitMix64). Unlike std::shuffle and the standard distributions, these
// are the same with every compiler.
class Dice {
 public:
  explicit Dice(std::uint64_t seed) : state_(seed) {}

  std::uint64_t next() {
    std::uint64_t bits = state_ += 0x9e3779b97f4a7c15;
    bits = (bits ^ (bits >> 30)) * 0xbf58476d1ce4e5b9;
    bits = (bits ^ (bits >> 27)) * 0x94d049bb133111eb;
    return bits ^ (bits >> 31);
  }

  // Returns a number from 0 to count - 1, each equally likely.
  std::uint64_t below(std::uint64_t count) {
    if (count == 0) throw std::invalid_argument("nopeek: no number is below 0");
    const std::uint64_t uneven = (0 - count) % count;
    for (;;) {
      const std::uint64_t bits = next();
      if (bits >= uneven) return bits % count;
    }
  }

  template <class Items>
  void shuffle(Items &items) {
    using std::swap;
    for (std::size_t left = items.size(); left > 1; left--) swap(items[left - 1], items[below(left)]);
  }

 private:
  std::uint64_t state_;
};

// An imagined game, with every card placed. The library plays it once, and then destroys it.
class Deal {
 public:
  virtual ~Deal() = default;

  virtual bool is_over() const = 0;

  // The player or team that is to move, from 0. This is only asked before the game is over.
  virtual int side() const = 0;

  // Adds that side's legal moves to an empty list. There has to be at least one, even if it's a
  // pass. Their order doesn't matter, and nor do repeats.
  virtual void list_moves(std::vector<Move> &moves) const = 0;

  // Makes one of the moves that were just listed. Return false to abandon the playout.
  virtual bool play(Move move) = 0;

  // A side's final score, on any scale where more is better. One huge score hides the differences
  // between the rest.
  virtual double score(int side) const = 0;

  // To guide playouts, override both of these. The first is asked once, as soon as the deal is made.
  virtual bool has_playout_weights() const { return false; }

  // Once a playout has made a move that's new to the tree, it's *beyond the tree*, and its moves are
  // drawn in proportion to their weights. This is then asked once for each move that was just
  // listed. Any finite weight from 0 up will do. If all are 0, chances are even.
  virtual double playout_weight(Move) const { return 1; }

  // Adds an estimate of each side's final score to an empty list, from side 0 up, which ends the
  // playout. Add nothing to decline, and you'll be asked again after the next move. This is only
  // asked before the game is over, and only if Settings::look_ahead is set.
  virtual void playout_estimate(std::vector<double> & /* scores */) const {}
};

// What the player who is to move knows. Keep the real hidden cards out of it.
class View {
 public:
  virtual ~View() = default;

  virtual int side() const = 0;

  // Adds the moves that the player may really make to an empty list.
  virtual void list_moves(std::vector<Move> &moves) const = 0;

  // Imagines a game that agrees with all that the player knows, at this same turn. Take all chance
  // from the dice, which the deal may hold on to and roll until it has been destroyed. Return null
  // to abandon the playout.
  virtual std::unique_ptr<Deal> deal(Dice &dice) const = 0;
};

struct Settings {
  // The weight of trying neglected moves, against scores that the library scales from 0 to 1.
  double exploration = 0.7;

  // A playout that needs more moves than this is cut off, since some games can go on forever. It's
  // abandoned, unless there's a look-ahead and its deal gives an estimate.
  std::int64_t max_moves = 10000;

  // How many moves a playout makes beyond the tree before its deal is asked for an estimate. It may
  // be 0. While it isn't set, no estimate is asked for.
  std::optional<std::int64_t> look_ahead = std::nullopt;

  // Until each of the player's moves has this many visits in a turn, playouts begin with the one that
  // has the fewest. They come out of those that you ask for, which leaves fewer for the best moves.
  std::int64_t min_visits = 0;
};

// What's known about one move, from this turn's searches. Until one of them has counted the move,
// this is what the tree kept from earlier turns, and the move ranks after those that have been counted.
struct Statistics {
  Move move;
  std::int64_t visits;         // The finished or estimated playouts that made it.
  std::int64_t available;      // Those that could have, from the first one that did.
  double mean_score;           // For the side that made it, or 0 if it has no visits.
  std::int64_t estimated = 0;  // How many of its visits were estimated.
};

struct Decision {
  Move move;
  std::vector<Statistics> alternatives;  // Each of the player's moves, from best to worst.
  std::int64_t finished;                 // This search's playouts that reached the end of the game.
  std::int64_t abandoned;                // Those that changed no counts.
  std::int64_t estimated = 0;            // Those that ended with an estimate.
};

enum class Problem {
  bad_settings,
  unknown_side,
  no_moves,
  deal_does_not_fit,
  bad_scores,
  nothing_finished,
  tree_is_busy,  // It was called from inside its own search.
  tree_is_lost,  // It has been moved from, or an earlier call ran out of memory.
  bad_weights,   // A weight is negative, or isn't finite.
};

class Error : public std::runtime_error {
 public:
  Error(Problem problem, const std::string &message)
      : std::runtime_error("nopeek: " + message), problem_(problem) {}

  Problem problem() const { return problem_; }

 private:
  Problem problem_;
};

// One player's search tree. Don't share it between players, since it's built on one player's cards.
// Different trees can be used on different threads at once, but each by only one at a time, even
// for `size`. Don't cancel or exit a thread inside a search, which aborts the program. Throw instead.
//
// If the library runs out of memory, it throws std::bad_alloc, and the tree is lost.
class Tree {
 public:
  // `sides` is how many players or teams have a score of their own.
  Tree(int sides, std::uint64_t seed, const Settings &settings = {});
  Tree(Tree &&) noexcept;
  Tree &operator=(Tree &&) noexcept;
  ~Tree();

  // Runs more playouts, each in a new deal, and recommends one of the view's moves. Two searches of
  // 500 give the same move as one of 1000, so the work can be spread over frames.
  //
  // This throws Error, or whatever your game threw. The playouts before that stay in the tree.
  Decision search(const View &view, std::uint32_t playouts);

  // Call this for each move that's really made, by any side, to keep what was learned about the play
  // after it. This begins a turn. Returns false if the move was new to the tree, which then starts again.
  bool advance(int side, Move move);

  // How many nodes the tree has, including its root.
  std::size_t size() const;

 private:
  struct State;
  std::shared_ptr<State> state() const;
  std::shared_ptr<State> state_;
};

}  // namespace nopeek
