// Tests what the search chooses in small games whose right answer is plain, over a hundred seeds.
#include <functional>

#include "expect.hpp"
#include "games.hpp"
#include "with.hpp"

using nopeek::Dice;
using nopeek::Move;
using nopeek::Tree;

namespace {

// One way that a deal can go. The score is side 0's, and side 1 gets 1 less that. With no score, the
// game gives up at the last move.
struct Line {
  std::vector<Move> moves;
  std::optional<double> score;
};

using Lines = std::vector<Line>;

constexpr std::optional<double> given_up;

// A game whose deals are written out in full. `movers` says which side makes each move in turn.
struct Game : nopeek::View {
  std::vector<int> movers;
  std::function<Lines(Dice &)> imagine;

  struct Imagined : nopeek::Deal {
    const Game &game;
    Lines lines;
    std::size_t played = 0;

    Imagined(const Game &game, Dice &dice) : game(game), lines(game.imagine(dice)) {}

    bool is_over() const override { return lines.at(0).moves.size() == played; }
    int side() const override { return game.movers.at(played); }
    double score(int side) const override { return side == 0 ? *lines[0].score : 1 - *lines[0].score; }

    void list_moves(std::vector<Move> &moves) const override {
      for (const Line &line : lines) moves.push_back(line.moves.at(played));
    }

    bool play(Move move) override {
      auto is_other = [&](const Line &line) { return line.moves[played] != move; };
      lines.erase(std::remove_if(lines.begin(), lines.end(), is_other), lines.end());
      played++;
      return !is_over() || lines[0].score.has_value();
    }
  };

  Game(std::vector<int> movers, std::function<Lines(Dice &)> imagine) : movers(movers), imagine(imagine) {}
  Game(std::vector<int> movers, Lines lines) : Game(movers, [=](Dice &) { return lines; }) {}

  int side() const override { return movers[0]; }

  void list_moves(std::vector<Move> &moves) const override {
    Dice dice(0);
    Imagined(*this, dice).list_moves(moves);
  }

  std::unique_ptr<nopeek::Deal> deal(Dice &dice) const override {
    return std::make_unique<Imagined>(*this, dice);
  }
};

int seeds_where(const std::function<bool(int seed)> &is_right) {
  int count = 0;
  for (int seed = 0; seed < 100; seed++) count += is_right(seed);
  return count;
}

using Moves = std::vector<Move>;

Moves ranking(const nopeek::Decision &decision) {
  Moves moves;
  for (const auto &option : decision.alternatives) moves.push_back(option.move);
  return moves;
}

nopeek::Statistics statistics_of(const nopeek::Decision &decision, Move move) {
  for (const auto &option : decision.alternatives) {
    if (option.move == move) return option;
  }

  throw std::out_of_range("the move isn't one of the alternatives");
}

// Searches, reports the forced move 0 and side 1's move 1, and searches again.
nopeek::Decision second_turn(int seed, const Game &first, const Game &second) {
  Tree tree(2, seed);
  tree.search(first, 2000);
  EXPECT(tree.advance(0, 0) && tree.advance(1, 1));
  return tree.search(second, 2000);
}

void a_bid_that_shows_strength_is_believed() {
  for (double against_strength : {0, 1}) {
    const Game before({0, 1, 0}, [&](Dice &dice) {
      const double gamble = dice.below(10) == 0 ? against_strength : 1 - against_strength;
      return Lines{{{0, 1, 1}, 0.5}, {{0, 1, 2}, gamble}, {{0, 2, 1}, 0.5}, {{0, 2, 2}, gamble}};
    });

    const Game after({0}, Lines{{{1}, 0.5}, {{2}, against_strength}});
    for (int seed = 0; seed < 100; seed++) {
      const auto decision = second_turn(seed, before, after);
      const auto best = decision.alternatives[0], other = decision.alternatives[1];
      EXPECT(decision.move == (against_strength == 1 ? 2 : 1) && best.visits + other.visits == 2000);
      EXPECT((best.move == 2 ? best : other).mean_score == against_strength);
    }
  }
}

void nothing_is_read_into_a_pass_unless_the_deals_do() {
  const Game before({0, 1, 0}, [](Dice &dice) {
    if (dice.below(2) == 0) return Lines{{{0, 1, 1}, 0.6}, {{0, 1, 2}, 1}};
    return Lines{{{0, 1, 1}, 0.6}, {{0, 1, 2}, 0}, {{0, 2}, -1}};
  });

  const Game after({0}, [](Dice &dice) { return Lines{{{1}, 0.6}, {{2}, dice.below(2) == 0}}; });
  EXPECT(seeds_where([&](int seed) { return second_turn(seed, before, after).move == 1; }) >= 95);
}

// Adds a move 1 that leads to this many last moves, or that ends the game if there are none.
Lines with_move_1(int last_moves, std::optional<double> score, Lines lines) {
  if (last_moves == 0) lines.push_back({{1}, score});
  for (Move last = 0; last < last_moves; last++) lines.push_back({{1, last}, score});
  return lines;
}

Lines after_a_forced_move(Lines lines) {
  for (Line &line : lines) line.moves.insert(line.moves.begin(), 0);
  return lines;
}

void a_favorite_that_stops_finishing_starves_no_other() {
  for (int last_moves : {0, 1, 40}) {
    const Game before({0, 0, 0}, after_a_forced_move(with_move_1(last_moves, 1, {{{2}, 0}})));
    const Game after({0, 0}, with_move_1(last_moves, given_up, {{{2}, 0}}));
    for (int seed = 0; seed < 100; seed++) {
      Tree tree(1, seed);
      tree.search(before, 1001);
      EXPECT(tree.advance(0, 0));
      const auto decision = tree.search(after, 900);
      const auto favorite = decision.alternatives[1];
      EXPECT(decision.finished >= 300 && decision.move == 2);
      EXPECT(favorite.move == 1 && favorite.visits == 996 && favorite.mean_score == 1);
    }
  }
}

void a_favorite_that_stops_finishing_within_a_turn_has_a_chance_for_each_visit() {
  const Game before({0}, Lines{{{1}, 1}, {{2}, 0}}), after({0}, Lines{{{1}, given_up}, {{2}, 0}});
  for (int seed = 0; seed < 100; seed++) {
    Tree tree(1, seed);
    const auto earlier = tree.search(before, 1000);
    EXPECT(statistics_of(earlier, 1).visits == 996 && statistics_of(earlier, 2).visits == 4);
    EXPECT(tree.search(after, 997).abandoned == 997);
    const auto later = tree.search(after, 10);
    EXPECT(later.finished == 5 && later.move == 1);
    EXPECT(statistics_of(later, 1).visits == 996 && statistics_of(later, 2).visits == 9);
  }
}

void a_poor_fresh_move_outranks_a_good_kept_one() {
  const Lines choice{{{1}, 0}, {{2}, 5}, {{3}, 10}};
  const Game before({0, 0}, after_a_forced_move(choice)), after({0}, choice);
  for (int seed = 0; seed < 100; seed++) {
    Tree tree(1, seed, With().exploration(0.01).min_visits(1));
    tree.search(before, 101);
    EXPECT(tree.advance(0, 0));
    const auto kept = tree.search(after, 0);
    EXPECT(ranking(kept) == Moves{3, 2, 1} && statistics_of(kept, 3).visits == 98);

    EXPECT(ranking(tree.search(after, 1)) == Moves{1, 3, 2});
    EXPECT(ranking(tree.search(after, 1)) == Moves{2, 1, 3});
    const auto fresh = tree.search(after, 1);
    EXPECT(ranking(fresh) == Moves{3, 2, 1});
    for (const auto &option : fresh.alternatives) EXPECT(option.visits == 1 && option.available == 4 - option.move);
  }
}

void a_kept_reply_that_stops_finishing_stops_the_move_before_it() {
  auto choice = [](std::optional<double> best_reply) { return Lines{{{1}, 0.5}, {{2, 1}, best_reply}, {{2, 2}, 1}}; };
  const Game before({0, 0, 1}, after_a_forced_move(choice(0.75)));
  const Game unchanged({0, 1}, choice(0.75)), after({0, 1}, choice(given_up));
  for (int seed = 0; seed < 100; seed++) {
    Tree tree(2, seed);
    tree.search(before, 1001);
    EXPECT(tree.advance(0, 0));
    const auto kept = tree.search(unchanged, 0), reused = tree.search(after, 4000);
    EXPECT(kept.move == 2 && reused.move == 1);
    EXPECT(statistics_of(reused, 2).visits == statistics_of(kept, 2).visits);
    EXPECT(statistics_of(reused, 2).mean_score == statistics_of(kept, 2).mean_score);

    const auto anew = Tree(2, seed).search(after, 4000);
    EXPECT(anew.move == 2 && statistics_of(anew, 2).mean_score == 1);
  }
}

void forty_dead_ends_starve_no_other_move() {
  const Lines sound{{{2}, 0.6}, {{3}, 0.4}};
  for (int seed = 0; seed < 100; seed++) {
    Tree tree(1, seed, With().min_visits(50));
    tree.search(Game({0, 0}, with_move_1(40, 0.5, sound)), 3);
    const auto decision = tree.search(Game({0, 0}, with_move_1(40, given_up, sound)), 2000);
    EXPECT(decision.finished >= 667 && decision.move == 2);
    for (const auto &option : decision.alternatives) EXPECT(option.move == 1 || option.visits >= 50);
  }
}

// Move 1 draws. Move 2 loses to reply 1, which the game gives up on in some of its deals.
Game hidden_trap(unsigned percent_given_up) {
  return Game({0, 1}, [=](Dice &dice) {
    return Lines{{{1}, 0.5}, {{2, 1}, dice.below(100) < percent_given_up ? given_up : 0}, {{2, 2}, 1}};
  });
}

void a_trap_is_seen_though_its_reply_is_usually_abandoned() {
  EXPECT(seeds_where([](int seed) { return Tree(2, seed).search(hidden_trap(95), 2000).move == 1; }) >= 90);
  EXPECT(seeds_where([](int seed) { return Tree(2, seed).search(hidden_trap(88), 500).move == 1; }) >= 90);
}

// The same trap, with any number of losing replies and perhaps one that never finishes. There may be
// forced moves before the replies, and forced moves, a drawn card and a choice after the winning one.
Game any_trap(Dice &rules, unsigned percent_given_up, bool has_draw) {
  const std::size_t before = rules.below(3), after = rules.below(4), cards = 1 + rules.below(40);
  const Move losing_replies = 1 + rules.below(4), endings = 1 + rules.below(4);
  const bool has_dead_reply = rules.below(4) == 0;
  std::vector<int> movers{0};
  while (movers.size() < 10) movers.push_back(movers.size() == 1 + before || rules.below(2));

  return Game(movers, [=](Dice &dice) {
    auto up_to = [&](Move reply) {
      std::vector<Move> moves(1 + before, 2);
      moves.push_back(reply);
      return moves;
    };

    Lines lines;
    if (has_draw) lines.push_back({{1}, 0.5});
    if (has_dead_reply) lines.push_back({up_to(0), given_up});
    for (Move reply = 2; reply < 2 + losing_replies; reply++) lines.push_back({up_to(reply), 1});

    Line winning{up_to(1), dice.below(100) < percent_given_up ? given_up : 0};
    winning.moves.insert(winning.moves.end(), after, 0);
    winning.moves.insert(winning.moves.end(), {Move(dice.below(cards)), 0});
    for (; winning.moves.back() < endings; winning.moves.back()++) lines.push_back(winning);
    return lines;
  });
}

void a_trap_of_any_shape_is_seen() {
  for (unsigned percent : {75, 95}) {
    auto decide = [&](int seed, bool has_draw) {
      Dice rules(seed);
      return Tree(2, seed).search(any_trap(rules, percent, has_draw), 4000);
    };

    EXPECT(seeds_where([&](int seed) { return decide(seed, true).move == 1; }) >= 95);
    EXPECT(seeds_where([&](int seed) { return decide(seed, false).alternatives[0].mean_score < 0.5; }) >= 95);
  }
}

void a_reply_that_is_never_counted_is_not_judged() {
  for (int seed = 0; seed < 100; seed++) {
    const auto decision = Tree(2, seed).search(hidden_trap(100), 2000);
    EXPECT(decision.move == 2 && decision.alternatives[0].mean_score == 1);
  }
}

void a_deal_can_let_an_opponent_see_its_own_card() {
  const Game game({0, 1}, [](Dice &dice) { return Lines{{{1}, 0.5}, {{2, Move(dice.below(4))}, 0}}; });
  EXPECT(seeds_where([&](int seed) { return Tree(2, seed).search(game, 2000).move == 1; }) == 100);
}

void a_deal_can_keep_an_opponent_from_seeing_a_face_down_card() {
  const Game game({0, 1}, [](Dice &dice) {
    const Move guess = 1 + dice.below(4);
    Lines lines{{{5}, 0.25}};
    for (Move card = 1; card <= 4; card++) lines.push_back({{card, guess}, card != guess});
    return lines;
  });

  EXPECT(seeds_where([&](int seed) { return Tree(2, seed).search(game, 2000).move != 5; }) == 100);
}

// Move 1 passes, and move 2 ends the game with 1, less a cost for each move that was made.
struct PassOrWin : Solo<PassOrWin> {
  double cost;

  explicit PassOrWin(double cost) : cost(cost) {}

  bool is_over() const override { return !played.empty() && played.back() == 2; }
  void list_moves(std::vector<Move> &moves) const override { moves = {1, 2}; }
  double score(int) const override { return 1 - cost * made(); }
};

void a_player_that_cannot_lose_passes_unless_moves_cost_something() {
  for (int seed = 0; seed < 100; seed++) {
    EXPECT(Tree(1, seed).search(PassOrWin(0), 2000).move == 1);
    EXPECT(Tree(1, seed).search(PassOrWin(0.001), 2000).move == 2);
  }
}

}  // namespace

int main() {
  a_bid_that_shows_strength_is_believed();
  nothing_is_read_into_a_pass_unless_the_deals_do();
  a_favorite_that_stops_finishing_starves_no_other();
  a_favorite_that_stops_finishing_within_a_turn_has_a_chance_for_each_visit();
  a_poor_fresh_move_outranks_a_good_kept_one();
  a_kept_reply_that_stops_finishing_stops_the_move_before_it();
  forty_dead_ends_starve_no_other_move();
  a_trap_is_seen_though_its_reply_is_usually_abandoned();
  a_trap_of_any_shape_is_seen();
  a_reply_that_is_never_counted_is_not_judged();
  a_deal_can_let_an_opponent_see_its_own_card();
  a_deal_can_keep_an_opponent_from_seeing_a_face_down_card();
  a_player_that_cannot_lose_passes_unless_moves_cost_something();
  std::puts("choices: passed");
}
