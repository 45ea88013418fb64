// Tests the rummy example's rules and deals, and that its guided search is blind and plays sensibly.
#include "rummy.hpp"

#include "expect.hpp"
#include "games.hpp"
#include "with.hpp"

using namespace rummy;
using nopeek::Move;
using nopeek::Tree;

namespace {

bool is_meld(const std::vector<Card> &cards) {
  bool is_set = true, is_run = true;
  for (std::size_t at = 1; at < cards.size(); at++) {
    is_set = is_set && cards[at] % 16 == cards[0] % 16;
    is_run = is_run && cards[at] / 16 == cards[0] / 16 && cards[at] == cards[at - 1] + 1;
  }

  return is_set || is_run;
}

// Tries every way to split seven cards into four and three.
bool has_both_melds(Cards hand) {
  for (int split = 0; split < 128; split++) {
    if (count(split) != 4) continue;
    std::vector<Card> parts[2];
    int at = 0;
    for (Cards rest = hand; rest; rest &= rest - 1) parts[split >> at++ & 1].push_back(lowest(rest));
    if (is_meld(parts[0]) && is_meld(parts[1])) return true;
  }

  return false;
}

void a_hand_needs_nothing_just_when_it_has_both_melds() {
  nopeek::Dice dice(1);
  int winners = 0;
  for (Cards ranks : {0x000f, 0x1c03, 0x1f00}) {
    for (int tries = 0; tries < 10000; tries++) {
      Cards pack = aces * ranks, hand = 0;
      while (count(hand) < 7) hand |= only(pick(pack, dice));
      EXPECT((cards_needed(hand) == 0) == has_both_melds(hand));
      winners += cards_needed(hand) == 0;
    }
  }

  EXPECT(winners > 100);
}

// This keeps the real game, and lets its hidden cards decide the order and repeats of a deal's moves.
struct CarelessView : View {
  Cards hidden;

  struct Deal : Game {
    Cards hidden;

    Deal(const Game &imagined, Cards hidden) : Game(imagined), hidden(hidden) {}

    void list_moves(std::vector<Move> &moves) const override {
      Game::list_moves(moves);
      jumble(moves, hidden);
    }
  };

  explicit CarelessView(const Game &real) : View(real), hidden(real.hands[1 - real.viewer]) {}

  std::unique_ptr<nopeek::Deal> deal(nopeek::Dice &dice) const override {
    return std::make_unique<Deal>(static_cast<Game &>(*View::deal(dice)), hidden);
  }
};

// Random play lasts long enough to use up the stock.
void other_hidden_cards_give_the_same_move() {
  int different_deals = 0, new_stocks = 0;
  for (int seed = 0; seed < 4; seed++) {
    nopeek::Dice dice(seed);
    Game game = new_game(dice, seed % 2);
    const nopeek::Settings settings = With().look_ahead(4).max_moves(100);
    Tree tree(2, 9, settings), other_tree(2, 9, settings);
    for (int made = 0; made < 300 && !game.is_over(); made++) {
      if (game.side() == game.viewer) {
        const Game other = static_cast<Game &>(*View(game).deal(dice));
        const Cards theirs = other.hands[1 - game.viewer], known = game.table.known[1 - game.viewer];
        EXPECT(other.hands[game.viewer] == game.hands[game.viewer] && legal_moves(other) == legal_moves(game));
        EXPECT(count(theirs) == 7 && (theirs & game.hands[1 - game.viewer] & known) == known);
        EXPECT(count(other.stock()) == count(game.stock()));
        different_deals += other.hands != game.hands;
        EXPECT(same_counts(tree.search(View(game), 50), other_tree.search(CarelessView(other), 50)));
      }

      const auto moves = legal_moves(game);
      const Move move = moves[dice.below(moves.size())];
      const int stock = count(game.stock());
      for (Tree *each : {&tree, &other_tree}) each->advance(game.side(), move);
      game.play(move);
      new_stocks += count(game.stock()) > stock;
    }
  }

  EXPECT(different_deals > 300 && new_stocks >= 4);
}

// An unguided search wins next to none.
void a_small_search_holds_its_own_against_the_rule_of_thumb() {
  const int hands = 60;
  int won = 0;
  for (int hand = 0; hand < hands; hand++) {
    nopeek::Dice dice(hand / 2);
    Game game = new_game(dice, hand % 2);
    Tree tree(2, 1, With().look_ahead(12));
    for (int made = 0; made < 1000 && !game.is_over(); made++) {
      Move move = rule_of_thumb(game);
      if (game.side() == game.viewer && game.table.step != Step::looking) {
        const auto decision = tree.search(View(game), 300);
        EXPECT(decision.finished + decision.estimated == 300);
        move = decision.move;
      }

      tree.advance(game.side(), move);
      game.play(move);
    }

    EXPECT(game.is_over() && has_both_melds(game.hands[game.side()]));
    won += game.score(game.viewer) == 1;
  }

  std::printf("rummy: won %d of %d hands against the rule of thumb\n", won, hands);
  EXPECT(won >= hands / 4);
}

// With no minimum, the search hardly looks at the discards that it dislikes.
void a_minimum_gives_every_discard_its_visits() {
  nopeek::Dice dice(1);
  Game game = new_game(dice, 0);
  while (legal_moves(game).size() < 7 || game.side() != game.viewer) game.play(rule_of_thumb(game));

  auto fewest_visits = [](const nopeek::Decision &decision) {
    std::int64_t fewest = INT64_MAX;
    for (const auto &option : decision.alternatives) fewest = std::min(fewest, option.visits);
    return fewest;
  };

  const nopeek::Settings minimum = With().look_ahead(12).min_visits(200);
  Tree plain(2, 1, With().look_ahead(12)), whole(2, 1, minimum), parts(2, 1, minimum);
  const auto decision = whole.search(View(game), 2000);
  EXPECT(fewest_visits(plain.search(View(game), 2000)) < 200 && fewest_visits(decision) == 200);
  EXPECT(decision.finished + decision.estimated == 2000);
  parts.search(View(game), 333);
  EXPECT(same_counts(parts.search(View(game), 1667), decision));
}

}  // namespace

int main() {
  a_hand_needs_nothing_just_when_it_has_both_melds();
  other_hidden_cards_give_the_same_move();
  a_small_search_holds_its_own_against_the_rule_of_thumb();
  a_minimum_gives_every_discard_its_visits();
}
