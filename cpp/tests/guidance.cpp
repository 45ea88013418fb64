// Tests weights and estimates, which guide playouts, through the wrapper. Each game has one side.
#include <array>
#include <cmath>
#include <functional>

#include "expect.hpp"
#include "games.hpp"
#include "with.hpp"

using nopeek::Move;
using nopeek::Problem;
using nopeek::Tree;

namespace {

enum : Move { a = 10, b, c };

// A forced move, and then a choice of a, b or c. The score tells the choice and a hidden card.
struct Shares : Solo<Shares> {
  std::vector<double> weights;
  std::vector<Move> listed{a, b, c};
  int card = 0;

  explicit Shares(std::vector<double> weights) : weights(weights) {}

  void shuffle(nopeek::Dice &dice) { card = int(dice.below(3)); }
  bool is_over() const override { return played.size() == 2; }
  void list_moves(std::vector<Move> &moves) const override { moves = played.empty() ? std::vector<Move>{1} : listed; }
  double score(int) const override { return double(3 * (played[1] - a) + card); }
  bool has_playout_weights() const override { return !weights.empty(); }
  double playout_weight(Move move) const override { return weights.at(move - a); }
};

// The score of one playout for each of 4,000 seeds.
std::vector<int> results_of(const Shares &game) {
  std::vector<int> results;
  for (int seed = 0; seed < 4000; seed++) {
    results.push_back(int(Tree(1, seed).search(game, 1).alternatives[0].mean_score));
  }

  return results;
}

std::array<int, 3> count_moves(const std::vector<int> &results) {
  std::array<int, 3> counts{};
  for (int result : results) counts[result / 3]++;
  return counts;
}

void moves_are_drawn_in_proportion_to_their_weights() {
  for (Shares game : {Shares({3, 1, 0}), Shares({1.5e308, 0.5e308, 0}), Shares({3e-300, 1e-300, 0})}) {
    const auto results = results_of(game);
    const auto counts = count_moves(results);
    EXPECT(counts[0] >= 2850 && counts[0] <= 3150 && counts[2] == 0);
    game.listed = {c, b, b, a};
    EXPECT(results_of(game) == results);
  }

  for (int count : count_moves(results_of(Shares({0, 0, 0})))) EXPECT(count >= 1180 && count <= 1490);
}

void moves_are_drawn_independently_of_the_dice() {
  for (const Shares &game : {Shares({2, 2, 2}), Shares({})}) {
    std::array<int, 9> pairs{};
    for (int result : results_of(game)) pairs[result]++;
    for (int count : pairs) EXPECT(count >= 340 && count <= 550);
  }
}

// Two forced moves, and then move 1 or 2. The second move is new in each deal, so the last is always
// beyond the tree. Every other deal has weights, which rule out a last move of 2.
struct HalfWeighted : Solo<HalfWeighted> {
  struct Seen { int deals = 0, weights_asked = 0, ended_with_2 = 0; };
  Seen &weighted, &unweighted;

  HalfWeighted(Seen &weighted, Seen &unweighted) : weighted(weighted), unweighted(unweighted) {}

  Seen &seen() const { return has_playout_weights() ? weighted : unweighted; }
  void shuffle(nopeek::Dice &) { seen().deals++; }
  bool is_over() const override { return made() == 3; }
  bool has_playout_weights() const override { return earlier_deals % 2 == 0; }
  double score(int) const override { seen().ended_with_2 += played[2] == 2; return 0; }

  void list_moves(std::vector<Move> &moves) const override {
    if (made() == 2) moves = {1, 2};
    else moves = {made() == 0 ? 0 : 100 + earlier_deals};
  }

  double playout_weight(Move move) const override {
    seen().weights_asked++;
    return made() == 2 && move == 2 ? 0 : 1;
  }
};

void only_some_deals_may_have_weights() {
  for (int seed = 0; seed < 100; seed++) {
    HalfWeighted::Seen weighted, unweighted;
    EXPECT(Tree(1, seed).search(HalfWeighted(weighted, unweighted), 400).finished == 400);
    EXPECT(weighted.deals == 200 && weighted.ended_with_2 == 0);
    EXPECT(unweighted.deals == 200 && unweighted.weights_asked == 0);
    EXPECT(unweighted.ended_with_2 >= 70 && unweighted.ended_with_2 <= 130);
  }
}

void a_poor_rule_of_thumb_is_overruled() {
  struct Game : Solo<Game> {
    bool is_over() const override { return !played.empty() && played.back() != 1; }
    double score(int) const override { return played.back() == 2 ? 5 : played.back() == b ? 10 : 0; }
    bool has_playout_weights() const override { return true; }
    double playout_weight(Move move) const override { return move == a; }

    void list_moves(std::vector<Move> &moves) const override {
      if (played.empty()) moves = {1, 2};
      else moves = {a, b};
    }
  };

  for (int seed = 0; seed < 10; seed++) EXPECT(Tree(1, seed).search(Game(), 2000).move == 1);
}

void a_mistake_in_weighing_ends_the_search() {
  for (double bad : {-1.0, HUGE_VAL, std::nan("")}) {
    EXPECT(fails_with(Problem::bad_weights, [&] { Tree(1, 7).search(Shares({1, bad, 1}), 1); }));
  }

  struct Unsure : Solo<Unsure> {
    bool is_over() const override { return false; }
    void list_moves(std::vector<Move> &moves) const override { moves = {1}; }
    double score(int) const override { return 0; }
    bool has_playout_weights() const override { throw Oops{}; }
  };

  EXPECT(throws<Oops>([] { Tree(1, 7).search(Unsure(), 1); }));
}

// What a search did with the deals of a Chain. Each deal holds this, so its count shows how many live.
struct Log {
  int dealt = 0;
  std::vector<int> asked, estimates;  // How many moves had been made, each time.
};

// One legal move at every turn. Its estimate is the number of moves so far.
struct Chain : Solo<Chain> {
  int length = -1, estimates_every = 1;
  std::shared_ptr<Log> log = std::make_shared<Log>();

  // These stand in for the third deal's answers.
  std::function<double()> third_weight, third_estimate;

  void shuffle(nopeek::Dice &) { log->dealt++; }
  bool is_over() const override { return made() == length; }
  void list_moves(std::vector<Move> &moves) const override { moves = {1}; }
  double score(int) const override { return 100; }
  bool has_playout_weights() const override { return bool(third_weight); }
  double playout_weight(Move) const override { return log->dealt == 3 ? third_weight() : 1; }

  void playout_estimate(std::vector<double> &scores) const override {
    EXPECT(scores.empty());
    log->asked.push_back(made());
    if (made() % estimates_every != 0) return;
    log->estimates.push_back(made());
    scores = {log->dealt == 3 && third_estimate ? third_estimate() : made()};
  }
};

Tree looking_ahead(std::int64_t moves) { return Tree(1, 7, With().look_ahead(moves)); }

bool reports(const nopeek::Decision &decision, int finished, int estimated, int abandoned) {
  return decision.finished == finished && decision.estimated == estimated && decision.abandoned == abandoned;
}

bool shows(const nopeek::Decision &decision, int visits, int estimated, double mean) {
  const auto best = decision.alternatives[0];
  return best.visits == visits && best.estimated == estimated && std::abs(best.mean_score - mean) < 1e-12;
}

void the_look_ahead_counts_from_the_edge_of_the_tree() {
  Chain chain, other;
  Tree tree = looking_ahead(2);
  const auto decision = tree.search(chain, 3);
  EXPECT(chain.log->estimates == std::vector{3, 4, 5});
  EXPECT(reports(decision, 0, 3, 0) && shows(decision, 3, 3, 4) && tree.size() == 4);
  EXPECT(tree.advance(0, 1) && shows(tree.search(chain, 0), 2, 2, 4.5));

  looking_ahead(0).search(other, 3);
  EXPECT(other.log->estimates == std::vector{1, 2, 3});
}

void a_deal_may_decline() {
  Chain chain, limited;
  chain.estimates_every = limited.estimates_every = 4;
  looking_ahead(2).search(chain, 3);
  EXPECT(chain.log->estimates == std::vector{4, 4, 8});

  Tree tree(1, 7, With().look_ahead(2).max_moves(6));
  const auto decision = tree.search(limited, 3);
  EXPECT(limited.log->asked == std::vector{3, 4, 4, 5, 6});
  EXPECT(reports(decision, 0, 2, 1) && shows(decision, 2, 2, 4) && tree.size() == 3);
}

void a_real_result_comes_first() {
  Chain chain;
  chain.length = 4;
  Tree tree = looking_ahead(2);
  const auto decision = tree.search(chain, 3);
  EXPECT(chain.log->asked == std::vector{3});
  EXPECT(reports(decision, 2, 1, 0) && shows(decision, 3, 1, 203.0 / 3));
  EXPECT(tree.advance(0, 1) && shows(tree.search(chain, 0), 2, 0, 100));

  // That holds at the move limit too.
  Tree limited(1, 7, With().look_ahead(9).max_moves(4));
  EXPECT(reports(limited.search(chain, 6), 6, 0, 0) && chain.log->asked.size() == 1);
}

void a_playout_is_estimated_at_the_move_limit() {
  for (std::int64_t look_ahead : {std::int64_t(5), INT64_MAX}) {
    Chain chain;
    Tree tree(1, 7, With().look_ahead(look_ahead).max_moves(2));
    EXPECT(reports(tree.search(chain, 4), 0, 4, 0) && tree.size() == 3);
    EXPECT(chain.log->asked == std::vector{2, 2, 2, 2});
  }

  Chain chain;
  EXPECT(fails_with(Problem::nothing_finished, [&] { Tree(1, 7, With().max_moves(2)).search(chain, 4); }));
  EXPECT(chain.log->asked.empty());
}

void a_long_shot_does_not_beat_a_sure_thing() {
  struct Game : Solo<Game> {
    bool is_lucky = false;

    void shuffle(nopeek::Dice &dice) { is_lucky = dice.below(20) == 0; }
    bool is_over() const override { return !played.empty() && (played[0] == 2 || is_lucky); }
    double score(int) const override { return played[0] == 2 ? 9 : 10; }
    void playout_estimate(std::vector<double> &scores) const override { scores = {0}; }

    void list_moves(std::vector<Move> &moves) const override {
      moves = {1};
      if (played.empty()) moves.push_back(2);
    }
  };

  const auto decision = looking_ahead(5).search(Game(), 2000);
  EXPECT(decision.move == 2 && decision.abandoned == 0);
  EXPECT(Tree(1, 7).search(Game(), 2000).move == 1);
}

void a_bad_answer_changes_no_counts() {
  for (auto answer : {&Chain::third_weight, &Chain::third_estimate}) {
    const bool is_weight = answer == &Chain::third_weight;
    auto expect_recovery = [](Tree &tree, const Chain &chain) {
      EXPECT(chain.log->dealt == 3 && chain.log.use_count() == 1);
      EXPECT(shows(tree.search(chain, 0), 2, 2, 3.5) && tree.size() == 3);
      EXPECT(shows(tree.search(chain, 1), 3, 3, 4));
    };

    for (double bad : {is_weight ? -1.0 : -HUGE_VAL, HUGE_VAL, std::nan("")}) {
      Chain chain;
      chain.*answer = [=] { return bad; };
      Tree tree = looking_ahead(2);
      EXPECT(fails_with(is_weight ? Problem::bad_weights : Problem::bad_scores, [&] { tree.search(chain, 9); }));
      expect_recovery(tree, chain);
    }

    Chain chain;
    chain.*answer = []() -> double { throw Oops{}; };
    Tree tree = looking_ahead(2);
    EXPECT(throws<Oops>([&] { tree.search(chain, 9); }));
    expect_recovery(tree, chain);
  }

  EXPECT(fails_with(Problem::bad_settings, [] { looking_ahead(-1); }));

  // With two sides, the chain's estimate leaves one out.
  EXPECT(fails_with(Problem::bad_scores, [] { Tree(2, 7, With().look_ahead(0).max_moves(9)).search(Chain(), 1); }));
}

}  // namespace

int main() {
  moves_are_drawn_in_proportion_to_their_weights();
  moves_are_drawn_independently_of_the_dice();
  only_some_deals_may_have_weights();
  a_poor_rule_of_thumb_is_overruled();
  a_mistake_in_weighing_ends_the_search();
  the_look_ahead_counts_from_the_edge_of_the_tree();
  a_deal_may_decline();
  a_real_result_comes_first();
  a_playout_is_estimated_at_the_move_limit();
  a_long_shot_does_not_beat_a_sure_thing();
  a_bad_answer_changes_no_counts();
  std::puts("guidance: passed");
}
