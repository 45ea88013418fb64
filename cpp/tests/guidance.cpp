// Tests weights and estimates through the wrapper. Each game has one side.
#include <array>
#include <cmath>

#include "expect.hpp"

using nopeek::Move;
using nopeek::Problem;
using nopeek::Tree;

namespace {

enum : Move { a = 10, b, c };

// A game that's its own view, and whose deals are copies of it.
template <class Game>
struct Solo : nopeek::View, nopeek::Deal {
  std::vector<Move> played;

  int side() const override { return 0; }
  bool play(Move move) override { played.push_back(move); return true; }

  // A deal may take its hidden cards from the dice.
  void shuffle(nopeek::Dice &) {}

  std::unique_ptr<nopeek::Deal> deal(nopeek::Dice &dice) const override {
    auto imagined = std::make_unique<Game>(static_cast<const Game &>(*this));
    imagined->shuffle(dice);
    return imagined;
  }
};

// A forced move, and then a choice of a, b or c. The score tells the choice and a hidden card.
struct Shares : Solo<Shares> {
  std::vector<double> weights;
  std::vector<Move> listed{a, b, c};
  int card = 0;

  explicit Shares(std::vector<double> weights) : weights(weights) {}

  void shuffle(nopeek::Dice &dice) { card = int(dice.below(3)); }
  bool is_over() const override { return played.size() == 2; }
  void list_moves(std::vector<Move> &moves) const override { moves = played.empty() ? std::vector<Move>{1} : listed; }
  double score(int) const override { return double(3 * (played[1] - a) + card); }
  bool has_playout_weights() const override { return !weights.empty(); }
  double playout_weight(Move move) const override { return weights.at(move - a); }
};

// The score of one playout for each of 4,000 seeds.
std::vector<int> results_of(const Shares &game) {
  std::vector<int> results;
  for (int seed = 0; seed < 4000; seed++) {
    results.push_back(int(Tree(1, seed).search(game, 1).alternatives[0].mean_score));
  }

  return results;
}

std::array<int, 3> count_moves(const std::vector<int> &results) {
  std::array<int, 3> counts{};
  for (int result : results) counts[result / 3]++;
  return counts;
}

void moves_are_drawn_in_proportion_to_their_weights() {
  for (Shares game : {Shares({3, 1, 0}), Shares({1.5e308, 0.5e308, 0}), Shares({3e-300, 1e-300, 0})}) {
    const auto results = results_of(game);
    const auto counts = count_moves(results);
    EXPECT(counts[0] >= 2850 && counts[0] <= 3150 && counts[2] == 0);
    game.listed = {c, b, b, a};
    EXPECT(results_of(game) == results);
  }

  for (int count : count_moves(results_of(Shares({0, 0, 0})))) EXPECT(count >= 1180 && count <= 1490);
}

void moves_are_drawn_independently_of_the_dice() {
  for (const Shares &game : {Shares({2, 2, 2}), Shares({})}) {
    std::array<int, 9> pairs{};
    for (int result : results_of(game)) pairs[result]++;
    for (int count : pairs) EXPECT(count >= 340 && count <= 550);
  }
}

void a_poor_rule_of_thumb_is_overruled() {
  struct Game : Solo<Game> {
    bool is_over() const override { return !played.empty() && played.back() != 1; }
    double score(int) const override { return played.back() == 2 ? 5 : played.back() == b ? 10 : 0; }
    bool has_playout_weights() const override { return true; }
    double playout_weight(Move move) const override { return move == a; }

    void list_moves(std::vector<Move> &moves) const override {
      if (played.empty()) moves = {1, 2};
      else moves = {a, b};
    }
  };

  for (int seed = 0; seed < 10; seed++) EXPECT(Tree(1, seed).search(Game(), 2000).move == 1);
}

struct Oops {};

void a_mistake_in_weighing_ends_the_search() {
  for (double bad : {-1.0, HUGE_VAL, std::nan("")}) {
    EXPECT(fails_with(Problem::bad_weights, [&] { Tree(1, 7).search(Shares({1, bad, 1}), 1); }));
  }

  struct Unsure : Solo<Unsure> {
    bool is_over() const override { return false; }
    void list_moves(std::vector<Move> &moves) const override { moves = {1}; }
    double score(int) const override { return 0; }
    bool has_playout_weights() const override { throw Oops{}; }
  };

  try {
    Tree(1, 7).search(Unsure(), 1);
    EXPECT(false);
  } catch (Oops) {
  }
}

}  // namespace

int main() {
  moves_are_drawn_in_proportion_to_their_weights();
  moves_are_drawn_independently_of_the_dice();
  a_poor_rule_of_thumb_is_overruled();
  a_mistake_in_weighing_ends_the_search();
  std::puts("guidance: passed");
}
