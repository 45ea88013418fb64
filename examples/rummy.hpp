// Rummy, as an example of a game that guides its playouts and estimates them. Two players have seven
// cards each. A turn is to draw from the stock or take the top discard, and then to discard any card
// but one that was just taken. The winner is the first to hold a meld of four and a meld of three.
// A meld is cards of one rank, or a run in one suit with aces low. When the stock runs out, all but
// the top discard are shuffled to make another, so a hand could go on forever.
#pragma once

#include <algorithm>
#include <array>
#include <cmath>
#include <string>
#include <utility>

#include "nopeek.hpp"

namespace rummy {

using Card = int;             // 16 * suit + rank. The gaps keep a run from crossing suits.
using Cards = std::uint64_t;  // One bit for each card.
using Hands = std::array<Cards, 2>;

// A discard's code is its card. Drawing a card face down has one code, whatever the card is, and
// looking at it is `look_at + card`.
enum : nopeek::Move { draw = 64, take, look_at };

constexpr Cards aces = 0x0001000100010001, whole_pack = aces * 0x1fff;

inline Cards only(Card card) { return Cards(1) << card; }
inline Card lowest(Cards cards) { return __builtin_ctzll(cards); }
inline int count(Cards cards) { return __builtin_popcountll(cards); }
inline std::string name(Card card) { return {"A23456789TJQK"[card % 16], "cdhs"[card / 16]}; }

// Removes a random card from a pile, and returns it.
inline Card pick(Cards &pile, nopeek::Dice &dice) {
  Cards rest = pile;
  for (auto skips = dice.below(count(pile)); skips > 0; skips--) rest &= rest - 1;
  pile &= ~only(lowest(rest));
  return lowest(rest);
}

// The most of these cards that could be in one meld of three.
inline int toward_three(Cards cards) {
  const Cards next_suit = cards >> 16, later_suits = cards >> 32 | cards >> 48;
  if (cards & ((cards >> 1 & cards >> 2) | (next_suit & later_suits) | (cards >> 32 & cards >> 48))) return 3;
  if (cards & (cards >> 1 | cards >> 2 | next_suit | later_suits)) return 2;
  return cards != 0;
}

// About how many more cards a hand needs. It's 0 just when it has both melds.
inline int cards_needed(Cards hand) {
  int most = 0;
  for (Cards rest = hand; rest; rest &= rest - 1) {
    const Card card = lowest(rest);
    for (Cards four : {aces << card % 16, Cards(0xf) << card}) {
      most = std::max(most, count(hand & four) + toward_three(hand & ~four));
    }
  }

  return 7 - most;
}

// The cards that could share a meld of three with one of these.
inline Cards neighbors(Cards cards) {
  const Cards in_suit = cards << 1 | cards >> 1 | cards << 2 | cards >> 2;
  const Cards in_rank = cards << 16 | cards >> 16 | cards << 32 | cards >> 32 | cards << 48 | cards >> 48;
  return (in_suit | in_rank) & whole_pack;
}

enum class Step { drawing, looking, discarding };

// What both players have seen.
struct Table {
  int to_play = 0;
  Step step = Step::drawing;
  Cards top = 0, buried = 0;  // The top discard, which is none once it's taken, and those below it.
  Cards just_taken = 0;
  Hands known{};  // The cards that each player is known to hold.
};

// The rule of thumb, which is to keep the hand that needs the fewest cards. More is better.
inline double merit(const Table &table, Cards hand, nopeek::Move move) {
  if (move == take) return cards_needed(hand) - cards_needed(hand | table.top) - 0.5;
  if (move >= draw) return 0;

  // Between discards that leave the same need, it lets go of the card with the fewest neighbors.
  const Cards kept = hand & ~only(Card(move));
  return -cards_needed(kept) - count(kept & neighbors(only(Card(move)))) / 8.0;
}

// A game with every card placed, whether it's real or imagined. Its moves are as one player sees
// them, so only that player's draws are followed by a look at the card.
struct Game : nopeek::Deal {
  Table table;
  Hands hands;
  int viewer;
  nopeek::Dice dice;  // This stands for the order of the stock.
  Card drawn = 0;     // The viewer's latest.
  bool has_winner = false;

  Game(const Table &table, const Hands &hands, int viewer, std::uint64_t seed)
      : table(table), hands(hands), viewer(viewer), dice(seed) {}

  Cards stock() const { return whole_pack & ~(hands[0] | hands[1] | table.top | table.buried); }

  bool is_over() const override { return has_winner; }
  int side() const override { return table.to_play; }
  double score(int side) const override { return side == table.to_play; }

  void list_moves(std::vector<nopeek::Move> &moves) const override {
    list(table, hands[table.to_play], drawn, moves);
  }

  static void list(const Table &table, Cards hand, Card drawn, std::vector<nopeek::Move> &moves) {
    if (table.step == Step::drawing) moves = {draw, take};
    else if (table.step == Step::looking) moves = {look_at + drawn};
    else for (Cards rest = hand & ~table.just_taken; rest; rest &= rest - 1) moves.push_back(lowest(rest));
  }

  bool play(nopeek::Move move) override {
    if (move == draw) draw_from_stock();
    else if (move == take) take_top();
    else if (move >= look_at) table.step = Step::discarding;
    else discard(Card(move));
    return true;
  }

  // Playouts follow the rule of thumb, but for a little chance between moves that it finds close.
  bool has_playout_weights() const override { return true; }

  double playout_weight(nopeek::Move move) const override {
    return std::exp(16 * merit(table, hands[table.to_play], move));
  }

  // Each side's chance of winning, from who needs fewer cards and whose turn it is. In the middle of
  // a turn this declines, since one hand has a card too many.
  void playout_estimate(std::vector<double> &scores) const override {
    if (table.step != Step::drawing) return;
    const double lead = cards_needed(hands[1]) - cards_needed(hands[0]) + (table.to_play == 0 ? 0.2 : -0.2);
    const double chance = 1 / (1 + std::exp(-lead / 2));
    scores = {chance, 1 - chance};
  }

 private:
  void draw_from_stock() {
    Cards pile = stock();
    const Card card = pick(pile, dice);
    hands[table.to_play] |= only(card);
    if (table.to_play == viewer) drawn = card;
    table.step = table.to_play == viewer ? Step::looking : Step::discarding;
  }

  void take_top() {
    hands[table.to_play] |= table.top;
    table.known[table.to_play] |= table.top;
    table.just_taken = std::exchange(table.top, 0);
    table.step = Step::discarding;
  }

  void discard(Card card) {
    hands[table.to_play] &= ~only(card);
    table.known[table.to_play] &= ~only(card);
    table.buried |= std::exchange(table.top, only(card));
    table.just_taken = 0;
    table.step = Step::drawing;
    has_winner = cards_needed(hands[table.to_play]) == 0;
    if (!has_winner) table.to_play = 1 - table.to_play;

    // With no stock left, each player can work out the other's hand.
    if (stock() == 0) {
      table.known = hands;
      table.buried = 0;
    }
  }
};

// What the player who is to move knows. That has to be the real game's viewer.
struct View : nopeek::View {
  Table table;
  Cards hand;
  Card drawn;

  explicit View(const Game &real) : table(real.table), hand(real.hands[real.viewer]), drawn(real.drawn) {}

  int side() const override { return table.to_play; }
  void list_moves(std::vector<nopeek::Move> &moves) const override { Game::list(table, hand, drawn, moves); }

  // Gives the other player the cards that it's known to hold, and any unseen ones for the rest.
  std::unique_ptr<nopeek::Deal> deal(nopeek::Dice &dice) const override {
    Hands hands = table.known;
    hands[table.to_play] = hand;
    Cards &other = hands[1 - table.to_play];
    Cards unseen = whole_pack & ~(hand | other | table.top | table.buried);
    while (count(other) < 7) other |= only(pick(unseen, dice));

    auto imagined = std::make_unique<Game>(table, hands, table.to_play, dice.next());
    imagined->drawn = drawn;
    return imagined;
  }
};

// The move of a player who just follows the rule of thumb.
inline nopeek::Move rule_of_thumb(const Game &game) {
  std::vector<nopeek::Move> moves;
  game.list_moves(moves);
  auto worth = [&](nopeek::Move move) { return merit(game.table, game.hands[game.side()], move); };
  return *std::max_element(moves.begin(), moves.end(), [&](auto a, auto b) { return worth(a) < worth(b); });
}

inline Game new_game(nopeek::Dice &dice, int viewer) {
  Cards pack = whole_pack;
  Hands hands{};
  for (int at = 0; at < 14; at++) hands[at % 2] |= only(pick(pack, dice));

  Table table;
  table.top = only(pick(pack, dice));
  return Game(table, hands, viewer, dice.next());
}

}  // namespace rummy
