// Plays whole games of the example, to test that the search is blind to hidden cards and plays well.
#include "whist.hpp"

#include "expect.hpp"
#include "games.hpp"
#include "with.hpp"

using namespace whist;
using nopeek::Move;
using nopeek::Tree;

namespace {

bool is_legal(const Game &game, Move move) {
  const auto moves = legal_moves(game);
  return std::find(moves.begin(), moves.end(), move) != moves.end();
}

Move any_move(const Game &game, nopeek::Dice &dice) {
  const auto moves = legal_moves(game);
  return moves[dice.below(moves.size())];
}

// A beginner leads its highest card, takes a trick from the other team as cheaply as it can, and
// otherwise throws its lowest card.
Move beginners_move(const Game &game, nopeek::Dice &) {
  auto moves = legal_moves(game);
  auto worth = [](Card card) { return std::pair(suit(card) == trumps, card % 13); };
  std::stable_sort(moves.begin(), moves.end(), [&](Card a, Card b) { return worth(a) < worth(b); });
  if (game.table.trick_size == 0) return moves.back();
  for (Card card : moves) {
    if (team(game.table.winner) != game.side() && beats(card, game.table.winning_card)) return card;
  }

  return moves.front();
}

// Sums up the cards that seat 0 can't see.
std::uint64_t hidden_cards(const Game &real) { return real.hands[1] * 3 + real.hands[2]; }

// The example's View holds no hidden cards, so it's the same whatever they are. This one keeps the
// real game, and lets it show in each way that the library says doesn't matter.
struct CarelessView : View {
  const Game &real;

  struct Deal : Game {
    const Game &real;

    Deal(const Game &imagined, const Game &real) : Game(imagined), real(real) {}

    void list_moves(std::vector<Move> &moves) const override {
      Game::list_moves(moves);
      jumble(moves, hidden_cards(real));
    }
  };

  explicit CarelessView(const Game &real) : View(real), real(real) {}

  void list_moves(std::vector<Move> &moves) const override {
    View::list_moves(moves);
    jumble(moves, hidden_cards(real));
  }

  std::unique_ptr<nopeek::Deal> deal(nopeek::Dice &dice) const override {
    const auto imagined = View::deal(dice);
    if (!imagined) return nullptr;
    return std::make_unique<Deal>(static_cast<Game &>(*imagined), real);
  }
};

// This one does peek, which shows that the test can tell.
struct CheatingView : CarelessView {
  using CarelessView::CarelessView;

  std::unique_ptr<nopeek::Deal> deal(nopeek::Dice &) const override { return std::make_unique<Game>(real); }
};

// Replays a history with one tree for seat 0, and returns that seat's decision at the end.
template <class SomeView>
nopeek::Decision decision_after(const Hands &hands, const std::vector<Move> &history) {
  Game game(Table{}, hands);
  Tree tree(2, 99);
  for (Move move : history) {
    if (game.table.to_play == 0) tree.search(SomeView(game), 200);
    EXPECT(is_legal(game, move));
    tree.advance(game.side(), move);
    game.play(move);
  }

  return tree.search(SomeView(game), 200);
}

// At each turn the hidden cards are dealt again. Replaying the history with those also shows that
// the example's deals agree with all that has been seen.
void other_hidden_cards_give_the_same_move() {
  int different_deals = 0, different_lists = 0, cheats_noticed = 0;
  for (int seed = 0; seed < 10; seed++) {
    nopeek::Dice dice(seed);
    Game game = new_game(dice);
    const Hands real = game.hands;
    std::vector<Move> history;
    while (!game.is_over()) {
      Move move = any_move(game, dice);
      if (game.table.to_play == 0) {
        std::unique_ptr<nopeek::Deal> imagined;
        for (int tries = 0; tries < 100 && !imagined; tries++) imagined = View(game).deal(dice);
        EXPECT(imagined != nullptr);

        Hands other = static_cast<Game &>(*imagined).hands;
        for (int seat = 0; seat < 4; seat++) {
          other[seat] |= real[seat] & game.table.played;
          EXPECT(__builtin_popcountll(other[seat]) == 13);
        }

        EXPECT(other[0] == real[0] && (other[0] | other[1] | other[2] | other[3]) == whole_pack);
        different_deals += other != real;
        std::vector<Move> really_listed, otherwise_listed;
        CarelessView(game).list_moves(really_listed);
        CarelessView(static_cast<Game &>(*imagined)).list_moves(otherwise_listed);
        different_lists += really_listed != otherwise_listed;

        const auto decision = decision_after<View>(real, history);
        EXPECT(same_counts(decision, decision_after<View>(other, history)));
        EXPECT(same_counts(decision, decision_after<CarelessView>(real, history)));
        EXPECT(same_counts(decision, decision_after<CarelessView>(other, history)));
        cheats_noticed += !same_counts(decision_after<CheatingView>(real, history),
                                       decision_after<CheatingView>(other, history));
        move = decision.move;
      }

      history.push_back(move);
      game.play(move);
    }
  }

  EXPECT(different_deals > 100 && different_lists > 80 && cheats_noticed > 80);
}

// Sums up every decision in ten hands.
std::uint64_t digest_of_play(bool reuses_tree, std::int64_t max_moves) {
  std::uint64_t digest = 0;
  auto note = [&](std::uint64_t value) { digest = nopeek::Dice(digest ^ value).next(); };
  for (int seed = 0; seed < 10; seed++) {
    nopeek::Dice dice(seed);
    Game game = new_game(dice);
    Tree tree(2, seed, With().max_moves(max_moves));
    while (!game.is_over()) {
      Move move = any_move(game, dice);
      if (game.table.to_play == 0) {
        try {
          const auto decision = tree.search(View(game), 300);
          move = decision.move;
          for (auto count : {move, decision.finished, decision.abandoned}) note(count);
          for (const auto &option : decision.alternatives) {
            for (auto count : {option.move, option.visits, option.available}) note(count);
            note(std::uint64_t(option.mean_score * 0x1p56));
          }
        } catch (const nopeek::Error &error) {
          note(std::uint64_t(error.problem()));
        }
      }

      if (reuses_tree) tree.advance(game.side(), move);
      else tree = Tree(2, seed, With().max_moves(max_moves));
      game.play(move);
    }
  }

  return digest;
}

// A saved game has to replay after an upgrade, unless the rules for its search have been changed.
void a_saved_game_replays() {
  // With no real move reported and no line abandoned, this is how the library has always played.
  EXPECT(digest_of_play(false, 10000) == 0x6f2e0494facee176);

  // The low move limit abandons some of the playouts.
  EXPECT(digest_of_play(true, 48) == 0x30e5607515f934d6);
}

// Each deal is played from both sides of the table, so an equal opponent would leave us 6.5 tricks.
double mean_tricks_against(Move (*opponent)(const Game &, nopeek::Dice &)) {
  const int deals = 100;
  int tricks = 0;
  for (int round = 0; round < 2 * deals; round++) {
    const int our_team = round % 2;
    nopeek::Dice dice(round / 2);
    Game game = new_game(dice);
    Tree trees[] = {Tree(2, 1), Tree(2, 2)};
    while (!game.is_over()) {
      Tree &ours = trees[game.table.to_play / 2];
      const Move move = game.side() == our_team ? ours.search(View(game), 500).move : opponent(game, dice);
      EXPECT(is_legal(game, move));
      for (Tree &tree : trees) tree.advance(game.side(), move);
      game.play(move);
    }

    tricks += game.table.tricks[our_team];
  }

  return tricks / (2.0 * deals);
}

}  // namespace

int main() {
  a_saved_game_replays();
  other_hidden_cards_give_the_same_move();
  const double against_chance = mean_tricks_against(any_move);
  const double against_beginners = mean_tricks_against(beginners_move);
  std::printf("whist: %.2f of 13 tricks against random play, and %.2f against beginners\n",
              against_chance, against_beginners);
  EXPECT(against_chance > 7.5 && against_beginners > 6.5);
}
