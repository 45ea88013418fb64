// Runs large searches: many playouts, many moves at a turn, and very wide and very deep trees.
#include <chrono>
#include <ctime>

#include "expect.hpp"
#include "games.hpp"
#include "whist.hpp"
#include "with.hpp"

using nopeek::Move;
using nopeek::Tree;

namespace {

// One side picks a number below `width`, `length` times, and scores 1 if its first was the highest.
struct Picks : Solo<Picks> {
  int width, length;

  Picks(int width, int length) : width(width), length(length) {}

  bool is_over() const override { return made() == length; }
  double score(int) const override { return played[0] == width - 1; }

  void list_moves(std::vector<Move> &moves) const override {
    for (Move move = 0; move < width; move++) moves.push_back(move);
  }
};

// The player passes, and then draws some cards, which is one move with no alternative.
struct Draw : Solo<Draw> {
  using Code = Move (*)(Move earlier_deals);
  Code code;

  explicit Draw(Code code) : code(code) {}

  bool is_over() const override { return made() == 2; }
  double score(int) const override { return 0; }
  void list_moves(std::vector<Move> &moves) const override { moves = {made() == 0 ? 0 : code(earlier_deals)}; }
};

// This is processor time, so other work on the machine matters little.
double time_for_a_turn(Draw::Code code) {
  const std::clock_t start = std::clock();
  Tree tree(1, 1);
  EXPECT(tree.search(Draw(code), 300000).finished == 300000);
  EXPECT(tree.advance(0, 0) && tree.advance(0, code(299999)));
  return double(std::clock() - start);
}

// A playout costs about the same however many moves other deals have had, and whatever their codes.
void a_wide_tree() {
  const Draw::Code codes[] = {
      [](Move n) { return Move(nopeek::Dice(n).below(2598960)); },  // Any five cards.
      [](Move n) { return n; },
      [](Move n) { return -n; },
      [](Move n) { return n << 40; },
  };

  const double one_card = time_for_a_turn([](Move n) { return n % 52; });
  for (Draw::Code code : codes) EXPECT(time_for_a_turn(code) < 20 * one_card);
}

void many_playouts() {
  nopeek::Dice dice(1);
  Tree tree(2, 1);
  const auto decision = tree.search(whist::View(whist::new_game(dice)), 1000000);
  EXPECT(decision.finished == 1000000 && tree.size() == 1000001);

  // Each playout added one node, so a move's visits are the size of its part of the tree.
  EXPECT(tree.advance(0, decision.move));
  EXPECT(std::int64_t(tree.size()) == decision.alternatives[0].visits);
}

void many_moves() {
  const auto decision = Tree(1, 1).search(Picks(5000, 2), 10000);
  EXPECT(decision.move == 4999 && decision.alternatives.size() == 5000);
}

void many_short_moves() {
  const auto decision = Tree(1, 1, With().min_visits(2)).search(Picks(2000, 2), 4000);
  EXPECT(decision.move == 1999 && decision.alternatives.size() == 2000);
  for (const auto &option : decision.alternatives) EXPECT(option.visits == 2);
}

void a_deep_tree() {
  Tree tree(1, 1);
  EXPECT(tree.search(Picks(1, 5000), 5000).finished == 5000 && tree.size() == 5001);
  EXPECT(tree.advance(0, 0) && tree.size() == 5000);
}

void run(const char *name, void (*test)()) {
  const auto start = std::chrono::steady_clock::now();
  test();
  const std::chrono::duration<double> time = std::chrono::steady_clock::now() - start;
  std::printf("large: %s in %.1f s\n", name, time.count());
}

}  // namespace

int main() {
  run("a million playouts", many_playouts);
  run("5,000 moves at each turn", many_moves);
  run("2,000 moves with a minimum of visits", many_short_moves);
  run("a new draw in each deal", a_wide_tree);
  run("a tree 5,000 deep", a_deep_tree);
}
