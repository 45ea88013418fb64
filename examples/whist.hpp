// Whist, as an example of a game that uses the library. Four players have 13 cards each, and seats
// 0 and 2 play against 1 and 3. A player has to follow suit if it can. The highest trump takes the
// trick, or else the highest card of the suit that was led. Here spades are always trumps.
#pragma once

#include <array>
#include <string>

#include "nopeek.hpp"

namespace whist {

using Card = int;             // 13 * suit + rank, which is also its nopeek::Move.
using Cards = std::uint64_t;  // One bit for each card.
using Hands = std::array<Cards, 4>;

constexpr int trumps = 3;
constexpr Cards whole_pack = (Cards(1) << 52) - 1;

inline int suit(Card card) { return card / 13; }
inline int team(int seat) { return seat % 2; }
inline Cards only(Card card) { return Cards(1) << card; }
inline Cards whole_suit(int suit) { return Cards(0x1fff) << (13 * suit); }
inline std::string name(Card card) { return {"23456789TJQKA"[card % 13], "cdhs"[suit(card)]}; }

inline bool beats(Card card, Card other) {
  return suit(card) == suit(other) ? card > other : suit(card) == trumps;
}

inline void list(Cards cards, std::vector<nopeek::Move> &moves) {
  for (; cards; cards &= cards - 1) moves.push_back(__builtin_ctzll(cards));
}

// What everyone has seen.
struct Table {
  int to_play = 0;
  Cards played = 0;
  Hands ruled_out{};  // The suits that each seat has failed to follow.
  std::array<int, 4> hand_sizes{13, 13, 13, 13};
  std::array<int, 2> tricks{};

  // The trick so far. The last three mean nothing until a card has been led.
  int trick_size = 0, led_suit = 0, winner = 0;
  Card winning_card = 0;

  bool is_over() const { return played == whole_pack; }

  Cards playable(Cards hand) const {
    const Cards following = hand & whole_suit(led_suit);
    return trick_size > 0 && following ? following : hand;
  }

  void play(Card card) {
    if (trick_size == 0) led_suit = suit(card);
    if (suit(card) != led_suit) ruled_out[to_play] |= whole_suit(led_suit);
    if (trick_size == 0 || beats(card, winning_card)) {
      winner = to_play;
      winning_card = card;
    }

    played |= only(card);
    hand_sizes[to_play]--;
    trick_size = (trick_size + 1) % 4;
    if (trick_size == 0) tricks[team(winner)]++;
    to_play = trick_size == 0 ? winner : (to_play + 1) % 4;
  }
};

// A game with every card placed, whether it's real or imagined.
struct Game : nopeek::Deal {
  Table table;
  Hands hands;

  Game(const Table &table, const Hands &hands) : table(table), hands(hands) {}

  bool is_over() const override { return table.is_over(); }
  int side() const override { return team(table.to_play); }
  double score(int side) const override { return table.tricks[side]; }

  void list_moves(std::vector<nopeek::Move> &moves) const override {
    list(table.playable(hands[table.to_play]), moves);
  }

  bool play(nopeek::Move move) override {
    hands[table.to_play] &= ~only(Card(move));
    table.play(Card(move));
    return true;
  }
};

// What the player who is to move knows, which is the table and its own hand.
struct View : nopeek::View {
  Table table;
  Cards hand;

  explicit View(const Game &real) : table(real.table), hand(real.hands[real.table.to_play]) {}

  int side() const override { return team(table.to_play); }
  void list_moves(std::vector<nopeek::Move> &moves) const override { list(table.playable(hand), moves); }

  // Shares out the unseen cards, and gives nobody a suit that they're known to lack.
  std::unique_ptr<nopeek::Deal> deal(nopeek::Dice &dice) const override {
    std::vector<nopeek::Move> unseen;
    list(whole_pack & ~table.played & ~hand, unseen);
    dice.shuffle(unseen);

    Hands hands{};
    auto room = table.hand_sizes;
    hands[table.to_play] = hand;
    room[table.to_play] = 0;

    // The cards that fewest players could hold are placed first, which avoids most dead ends.
    for (int lacking = 3; lacking >= 0; lacking--) {
      for (Card card : unseen) {
        if (count_lacking(card) == lacking && !place(card, hands, room, dice)) return nullptr;
      }
    }

    return std::make_unique<Game>(table, hands);
  }

 private:
  bool lacks(int seat, Card card) const { return table.ruled_out[seat] & only(card); }

  int count_lacking(Card card) const {
    int count = 0;
    for (int seat = 0; seat < 4; seat++) count += seat != table.to_play && lacks(seat, card);
    return count;
  }

  // Puts a card in a random free place that could hold it, or returns false if there's none.
  bool place(Card card, Hands &hands, std::array<int, 4> &room, nopeek::Dice &dice) const {
    auto places = [&](int seat) { return lacks(seat, card) ? 0 : room[seat]; };
    const int total = places(0) + places(1) + places(2) + places(3);
    if (total == 0) return false;

    int seat = 0;
    for (int left = int(dice.below(total)); left >= places(seat); seat++) left -= places(seat);
    hands[seat] |= only(card);
    room[seat]--;
    return true;
  }
};

inline Game new_game(nopeek::Dice &dice) {
  std::vector<nopeek::Move> pack;
  list(whole_pack, pack);
  dice.shuffle(pack);

  Hands hands{};
  for (int at = 0; at < 52; at++) hands[at % 4] |= only(Card(pack[at]));
  return Game(Table{}, hands);
}

}  // namespace whist
