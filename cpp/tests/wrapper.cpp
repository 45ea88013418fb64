// Tests what only a caller in C++ can show: settings, exceptions, lifetimes, memory and threads.
#include <array>
#include <cmath>
#include <functional>
#include <set>
#include <thread>

#include "expect.hpp"
#include "games.hpp"
#include "with.hpp"
#include "nopeek.h"

using nopeek::Move;
using nopeek::Problem;
using nopeek::Tree;

namespace {

// Side 0 plays 1 or 2. Side 1 answers with 3, or with 4 if it holds that card, which it does in one
// deal out of five. Move 1 wins 10 unless it's answered with 4, and move 2 always wins 5.
struct Gamble : nopeek::View {
  std::function<void()> on_call = [] {};
  bool finds_deals = true, allows_replies = true;
  double prize = 10;
  mutable int dealt = 0, released = 0, rolls = 0;

  struct Imagined : nopeek::Deal {
    const Gamble &view;
    bool holds_four;
    mutable HeldDice dice;
    std::vector<Move> played;

    Imagined(const Gamble &view, nopeek::Dice &dice)
        : view(view), holds_four(dice.below(5) == 0), dice(dice, view.rolls) {
      view.dealt++;
    }

    ~Imagined() override { view.released++; }

    // So every test of this game also checks that the dice work for as long as the deal does.
    void on_call() const { dice.roll(); view.on_call(); }

    bool is_over() const override { on_call(); return played.size() == 2; }
    int side() const override { on_call(); return int(played.size()); }

    void list_moves(std::vector<Move> &moves) const override {
      on_call();
      EXPECT(moves.empty());
      if (played.empty()) moves = {1, 2};
      else if (holds_four) moves = {3, 4};
      else moves = {3};
    }

    bool play(Move move) override {
      on_call();
      EXPECT(played.empty() ? move == 1 || move == 2 : move == 3 || (move == 4 && holds_four));
      played.push_back(move);
      return played.size() == 1 || view.allows_replies;
    }

    double score(int side) const override {
      on_call();
      const double won = played[0] == 2 ? 5 : played[1] == 4 ? 0 : view.prize;
      return side == 0 ? won : -won;
    }
  };

  int side() const override { return 0; }
  void list_moves(std::vector<Move> &moves) const override { moves = {1, 2}; }

  std::unique_ptr<nopeek::Deal> deal(nopeek::Dice &dice) const override {
    // A game may keep every deal in one buffer, so the last has to be gone before the next is begun.
    EXPECT(dealt == released);
    on_call();
    if (!finds_deals) return nullptr;
    return std::make_unique<Imagined>(*this, dice);
  }
};

// Side 0 makes the same forced move `length` times.
struct March : Solo<March> {
  int length;
  std::function<void(nopeek::Dice &)> on_deal = [](nopeek::Dice &) {};

  explicit March(int length) : length(length) {}

  void shuffle(nopeek::Dice &dice) { on_deal(dice); }
  bool is_over() const override { return made() == length; }
  void list_moves(std::vector<Move> &moves) const override { moves = {1}; }
  double score(int) const override { return 0; }
};

// Three sides each pick the lowest or the highest code that there is. One that picks the code that it
// wants gets its own prize, which a float couldn't hold.
struct Extremes : Solo<Extremes> {
  static constexpr Move wanted[] = {INT64_MAX, INT64_MIN, INT64_MAX};
  static constexpr double prizes[] = {0.1, 0.2, 1e300};

  bool is_over() const override { return made() == 3; }
  int side() const override { return made(); }
  void list_moves(std::vector<Move> &moves) const override { moves = {INT64_MIN, INT64_MAX}; }
  double score(int side) const override { return played[side] == wanted[side] ? prizes[side] : 0; }

  bool play(Move move) override {
    EXPECT(move == INT64_MIN || move == INT64_MAX);
    return Solo::play(move);
  }
};

void a_search_reports_each_alternative() {
  Gamble view;
  const auto decision = Tree(2, 7).search(view, 2000);
  EXPECT(decision.move == 1 && decision.finished == 2000 && decision.abandoned == 0);
  EXPECT(decision.alternatives.size() == 2);
  const auto best = decision.alternatives[0], other = decision.alternatives[1];
  EXPECT(best.move == 1 && std::abs(best.mean_score - 8) < 0.5 && best.available >= 1999);
  EXPECT(other.move == 2 && other.mean_score == 5 && best.visits + other.visits == 2000);
  EXPECT(best.visits > other.visits && view.dealt == 2000 && view.released == 2000);
}

void a_move_is_available_from_its_first_visit() {
  const auto options = Tree(2, 7).search(Gamble(), 2).alternatives;
  EXPECT(options[0].visits == 1 && options[1].visits == 1);
  EXPECT(std::set{options[0].available, options[1].available} == std::set<std::int64_t>{1, 2});
}

void codes_sides_and_scores_pass_through_unchanged() {
  Extremes game;
  Tree tree(3, 7);
  for (int side = 0; side < 3; side++) {
    const auto decision = tree.search(game, 200);
    const auto best = decision.alternatives[0];
    EXPECT(decision.move == Extremes::wanted[side] && best.move == decision.move);
    EXPECT(best.mean_score == Extremes::prizes[side]);
    EXPECT(tree.advance(side, decision.move));
    game.play(decision.move);
  }
}

// Returns the first number of the dice in each of three deals.
std::vector<std::uint64_t> rolls_for(std::uint64_t seed) {
  std::vector<std::uint64_t> rolls;
  March view(1);
  view.on_deal = [&](nopeek::Dice &dice) { rolls.push_back(dice.next()); };
  Tree(1, seed).search(view, 3);
  return rolls;
}

void every_bit_of_the_seed_changes_the_deals() {
  std::set<std::uint64_t> seen;
  for (std::uint64_t roll : rolls_for(0)) seen.insert(roll);
  for (int bit = 0; bit < 64; bit++) {
    for (std::uint64_t roll : rolls_for(std::uint64_t(1) << bit)) seen.insert(roll);
  }

  EXPECT(seen.size() == 3 * 65);
}

// A saved game has to replay in another process. nopeek.tests expects the same seeds of the library,
// so this also shows that the wrapper adds nothing of its own.
void a_seed_gives_the_same_deals_in_every_run() {
  std::vector<std::uint64_t> expected;
  for (std::uint64_t seed : {0x8ee445d14631c453u, 0x9f62288718cc63b6u, 0x677934ebdad555c5u}) {
    expected.push_back(nopeek::Dice(seed).next());
  }

  EXPECT(rolls_for(42) == expected);
}

void a_playout_may_have_10000_moves_unless_that_is_set() {
  EXPECT(Tree(1, 7).search(March(10000), 1).finished == 1);
  EXPECT(fails_with(Problem::nothing_finished, [] { Tree(1, 7).search(March(10001), 1); }));

  const nopeek::Settings longer = With().max_moves(10001);
  EXPECT(Tree(1, 7, longer).search(March(10001), 1).finished == 1);
  EXPECT(fails_with(Problem::nothing_finished, [&] { Tree(1, 7, longer).search(March(10002), 1); }));
}

void exploration_is_0_7_unless_it_is_set() {
  const auto usual = Tree(2, 7).search(Gamble(), 2000);
  EXPECT(same_counts(usual, Tree(2, 7, With().exploration(0.7).max_moves(100)).search(Gamble(), 2000)));
  const auto bold = Tree(2, 7, With().exploration(3.0).max_moves(100)).search(Gamble(), 2000);
  EXPECT(bold.alternatives[1].visits > 2 * usual.alternatives[1].visits);
}

// Moves 1, 2 and 3 end the game, with scores of 10, 5 and 0.
struct Choice : Solo<Choice> {
  bool is_over() const override { return !played.empty(); }
  void list_moves(std::vector<Move> &moves) const override { moves = {3, 1, 2, 2}; }
  double score(int) const override { return double(15 - 5 * played[0]); }
};

std::array<std::int64_t, 3> visits_after(std::uint32_t playouts, const nopeek::Settings &settings) {
  const auto decision = Tree(1, 7, settings).search(Choice(), playouts);
  EXPECT(decision.move == 1 && decision.finished == playouts && decision.estimated == 0 && decision.abandoned == 0);
  std::array<std::int64_t, 3> visits{};
  for (const auto &option : decision.alternatives) visits.at(option.move - 1) = option.visits;
  return visits;
}

void the_minimum_is_0_unless_it_is_set() {
  using Visits = std::array<std::int64_t, 3>;
  EXPECT(nopeek::Settings().min_visits == 0 && visits_after(1000, {}) == Visits{985, 11, 4});
  EXPECT(visits_after(1000, With().min_visits(50)) == Visits{900, 50, 50});
  for (std::int64_t visits : {std::int64_t(4), std::int64_t(1) << 32, INT64_MAX}) {
    EXPECT(visits_after(5, With().min_visits(visits)) == Visits{2, 2, 1});
  }

  for (std::int64_t visits : {std::int64_t(-1), INT64_MIN}) {
    EXPECT(fails_with(Problem::bad_settings, [&] { Tree(1, 7, With().min_visits(visits)); }));
  }
}

// Callers write settings in braces, so each has to keep its place, and a new one has to go last.
void braced_settings_build() {
  const nopeek::Settings two{3.0, 100}, three{3.0, 100, 12}, four{3.0, 100, 12, 200};
  for (const auto &settings : {two, three, four}) EXPECT(settings.exploration == 3.0 && settings.max_moves == 100);
  EXPECT(!two.look_ahead && three.look_ahead == 12 && four.look_ahead == 12);
  EXPECT(two.min_visits == 0 && three.min_visits == 0 && four.min_visits == 200);
  EXPECT(Tree(1, 7, {3.0, 100, 12, 200}).search(March(100), 1).finished == 1);
}

void a_tree_follows_real_moves() {
  Tree tree(2, 7);
  tree.search(Gamble(), 200);
  EXPECT(fails_with(Problem::unknown_side, [&] { tree.advance(-1, 1); }) && tree.size() == 7);
  EXPECT(tree.advance(0, 1) && tree.size() == 3);
  EXPECT(!tree.advance(1, 9) && tree.size() == 1);
}

void abandoned_playouts_change_no_counts() {
  for (bool Gamble::*allows : {&Gamble::finds_deals, &Gamble::allows_replies}) {
    Gamble view;
    Tree tree(2, 7);
    const auto before = tree.search(view, 3);
    const auto size = tree.size();
    view.*allows = false;
    const auto after = tree.search(view, 50);
    EXPECT(same_counts(before, after) && after.finished == 0 && after.abandoned == 50);
    EXPECT(tree.size() == size && view.dealt == view.released);
    EXPECT(fails_with(Problem::nothing_finished, [&] { Tree(2, 7).search(view, 50); }));
  }
}

void an_exception_from_any_call_comes_back() {
  // A playout makes 12 calls, so this covers each call of four of them.
  for (int failing = 0; failing < 48; failing++) {
    Gamble view;
    Tree tree(2, 7), unbroken(2, 7);
    tree.search(view, 2);
    int calls = 0;
    view.on_call = [&] { if (calls++ == failing) throw Oops{}; };
    EXPECT(throws<Oops>([&] { tree.search(view, 10); }));
    EXPECT(calls == failing + 1 && view.dealt == view.released);
    EXPECT(same_counts(tree.search(view, 0), unbroken.search(view, 2 + failing / 12)));
    EXPECT(tree.search(view, 10).finished == 10);
  }
}

// This stands in for malloc in the library, and can be told to run out.
thread_local long allocations_left = -1;
bool has_memory() { return allocations_left < 0 || (allocations_left > 0 && allocations_left--); }
const nopeek_Allocator scarce_memory{
    [](size_t size) { return has_memory() ? std::malloc(size) : nullptr; },
    [](size_t size) { return has_memory() ? std::calloc(size, 1) : nullptr; },
    [](void *block, size_t size) { return has_memory() ? std::realloc(block, size) : nullptr; },
    std::free,
};

void deals_are_released_wherever_memory_runs_out() {
  int stops_with_a_deal = 0;
  for (long allowed = 0;; allowed++) {
    Gamble view;
    Tree tree(2, 7);
    allocations_left = allowed;
    try {
      tree.search(view, 20);
      allocations_left = -1;
      break;
    } catch (const std::bad_alloc &) {
      allocations_left = -1;
    }

    EXPECT(view.dealt == view.released);
    EXPECT(fails_with(Problem::tree_is_lost, [&] { tree.search(view, 1); }));
    stops_with_a_deal += view.dealt > 0;
  }

  EXPECT(stops_with_a_deal > 0);
}

void mistakes_are_reported() {
  Gamble view;
  EXPECT(fails_with(Problem::bad_settings, [] { Tree(0, 7); }));
  EXPECT(fails_with(Problem::bad_settings, [] { Tree(2, 7, With().exploration(NAN)); }));
  EXPECT(fails_with(Problem::nothing_finished, [&] { Tree(2, 7, With().max_moves(1)).search(view, 9); }));
  EXPECT(fails_with(Problem::unknown_side, [&] { Tree(1, 7).search(view, 9); }));

  struct Stuck : Gamble { void list_moves(std::vector<Move> &) const override {} };
  struct OutOfTurn : Gamble { int side() const override { return 1; } };
  EXPECT(fails_with(Problem::no_moves, [] { Tree(2, 7).search(Stuck(), 9); }));
  EXPECT(fails_with(Problem::deal_does_not_fit, [] { Tree(2, 7).search(OutOfTurn(), 9); }));

  view.prize = NAN;
  EXPECT(fails_with(Problem::bad_scores, [&] { Tree(2, 7).search(view, 99); }));
  EXPECT(view.dealt == view.released);

  Tree tree(2, 7), moved = std::move(tree);
  EXPECT(moved.size() == 1 && fails_with(Problem::tree_is_lost, [&] { tree.size(); }));
}

void a_game_may_search_with_another_tree_but_not_the_same_one() {
  Gamble view, plain;
  Tree tree(2, 7);
  view.on_call = [&] {
    EXPECT(fails_with(Problem::tree_is_busy, [&] { tree.search(plain, 1); }));
    EXPECT(fails_with(Problem::tree_is_busy, [&] { tree.advance(0, 1); }));
    EXPECT(Tree(2, 8).search(plain, 3).finished == 3);
  };

  EXPECT(same_counts(tree.search(view, 20), Tree(2, 7).search(plain, 20)));
  EXPECT(view.dealt == view.released && plain.dealt == plain.released);
}

void a_search_outlasts_whatever_its_game_does_to_the_tree() {
  // This also calls back for the view's own answers, which come before the first playout.
  struct Meddler : Gamble {
    int side() const override { on_call(); return 0; }
    void list_moves(std::vector<Move> &moves) const override { on_call(); moves = {1, 2}; }
  };

  using Trees = std::vector<Tree>;
  void (*const changes[])(Trees &) = {
      [](Trees &trees) { trees.reserve(100); },
      [](Trees &trees) { trees[0] = Tree(2, 8); },
      [](Trees &trees) { Tree taken = std::move(trees[0]); },
      [](Trees &trees) { trees = Trees(); },
  };

  const auto undisturbed = Tree(2, 7).search(Gamble(), 2);
  for (auto change : changes) {
    for (int when = 0; when < 2 + 2 * 12; when++) {
      Meddler view;
      Trees trees;
      trees.emplace_back(2, 7);
      int calls = 0;
      view.on_call = [&] { if (calls++ == when) change(trees); };
      EXPECT(same_counts(trees[0].search(view, 2), undisturbed));
      EXPECT(calls > when && view.dealt == 2 && view.released == 2);
    }
  }
}

void trees_on_several_threads_do_not_disturb_each_other() {
  const auto alone = Tree(2, 7).search(Gamble(), 10000);
  std::vector<std::thread> threads;
  for (int count = 0; count < 4; count++) {
    threads.emplace_back([&] { EXPECT(same_counts(Tree(2, 7).search(Gamble(), 10000), alone)); });
  }

  for (auto &thread : threads) thread.join();
}

// Three forced moves. A deal rolls its dice before and after `on_play`, and as it's released.
struct LateRolls : March {
  std::function<bool()> on_play = [] { return true; };
  mutable int rolls = 0;

  struct Imagined : March {
    const LateRolls &view;
    HeldDice dice;

    Imagined(const LateRolls &view, nopeek::Dice &dice) : March(3), view(view), dice(dice, view.rolls) {}

    bool play(Move move) override {
      dice.roll();
      const bool goes_on = view.on_play();
      dice.roll();
      return goes_on && March::play(move);
    }
  };

  LateRolls() : March(3) {}

  std::unique_ptr<nopeek::Deal> deal(nopeek::Dice &dice) const override {
    return std::make_unique<Imagined>(*this, dice);
  }
};

void a_deal_may_roll_its_dice_until_it_is_released() {
  LateRolls finishing, abandoning, throwing, outer, inner;
  EXPECT(Tree(1, 7).search(finishing, 10).finished == 10 && finishing.rolls == 10 * 7);

  abandoning.on_play = [] { return false; };
  EXPECT(fails_with(Problem::nothing_finished, [&] { Tree(1, 7).search(abandoning, 10); }));
  EXPECT(abandoning.rolls == 10 * 3);

  throwing.on_play = []() -> bool { throw nopeek::Error(Problem::no_moves, "the game's own"); };
  EXPECT(fails_with(Problem::no_moves, [&] { Tree(1, 7).search(throwing, 10); }) && throwing.rolls == 2);

  outer.on_play = [&] { return Tree(1, 8).search(inner, 2).finished == 2; };
  EXPECT(Tree(1, 7).search(outer, 10).finished == 10);
  EXPECT(outer.rolls == 10 * 7 && inner.rolls == 30 * 2 * 7);
}

void dice_repeat_and_reach_every_order() {
  nopeek::Dice dice(0);
  EXPECT(dice.next() == 0xe220a8397b1dcdaf);  // SplitMix64's published first number.
  std::set<std::vector<int>> orders;
  for (int count = 0; count < 100; count++) {
    std::vector<int> cards{1, 2, 3};
    dice.shuffle(cards);
    orders.insert(cards);
  }

  EXPECT(orders.size() == 6);
}

void dice_with_nothing_to_pick_are_not_rolled() {
  for (int seed = 0; seed < 100; seed++) {
    nopeek::Dice dice(seed);
    std::vector<int> none, one{5};
    EXPECT(throws<std::invalid_argument>([&] { dice.below(0); }));
    dice.shuffle(none);
    dice.shuffle(one);
    EXPECT(none.empty() && one == std::vector{5});
    EXPECT(dice.next() == nopeek::Dice(seed).next());
    EXPECT(dice.below(1) == 0);
  }
}

}  // namespace

int main() {
  nopeek_use_allocator(&scarce_memory);
  a_search_reports_each_alternative();
  a_move_is_available_from_its_first_visit();
  codes_sides_and_scores_pass_through_unchanged();
  every_bit_of_the_seed_changes_the_deals();
  a_seed_gives_the_same_deals_in_every_run();
  a_playout_may_have_10000_moves_unless_that_is_set();
  exploration_is_0_7_unless_it_is_set();
  the_minimum_is_0_unless_it_is_set();
  braced_settings_build();
  a_tree_follows_real_moves();
  abandoned_playouts_change_no_counts();
  an_exception_from_any_call_comes_back();
  deals_are_released_wherever_memory_runs_out();
  mistakes_are_reported();
  a_game_may_search_with_another_tree_but_not_the_same_one();
  a_search_outlasts_whatever_its_game_does_to_the_tree();
  trees_on_several_threads_do_not_disturb_each_other();
  a_deal_may_roll_its_dice_until_it_is_released();
  dice_repeat_and_reach_every_order();
  dice_with_nothing_to_pick_are_not_rolled();
  std::puts("wrapper: passed");
}
