// Parts for the games that the tests make up.
#pragma once

#include "expect.hpp"

// A game that's its own view, and whose deals are copies of it. Side 0 makes every move, unless the
// game overrides `side`.
template <class Game>
struct Solo : nopeek::View, nopeek::Deal {
  std::vector<nopeek::Move> played;

  // In a deal, this is how many the view had made before it.
  mutable int earlier_deals = 0;

  int made() const { return int(played.size()); }
  int side() const override { return 0; }
  bool play(nopeek::Move move) override { played.push_back(move); return true; }

  // A deal may take its hidden cards from the dice.
  void shuffle(nopeek::Dice &) {}

  std::unique_ptr<nopeek::Deal> deal(nopeek::Dice &dice) const override {
    auto imagined = std::make_unique<Game>(static_cast<const Game &>(*this));
    imagined->shuffle(dice);
    earlier_deals++;
    return imagined;
  }
};

// A deal's hold on its dice. Each roll checks them against a copy, and adds to `rolls`. There's a
// last roll as the deal is released.
class HeldDice {
 public:
  HeldDice(nopeek::Dice &dice, int &rolls) : held_(dice), copy_(dice), rolls_(rolls) {}
  HeldDice(const HeldDice &) = delete;
  ~HeldDice() { roll(); }

  void roll() {
    EXPECT(held_.next() == copy_.next());
    rolls_++;
  }

 private:
  nopeek::Dice &held_, copy_;
  int &rolls_;
};

inline std::vector<nopeek::Move> legal_moves(const nopeek::Deal &game) {
  std::vector<nopeek::Move> moves;
  game.list_moves(moves);
  return moves;
}

// Puts moves in an order, and with repeats, that depend on the real hidden cards.
inline void jumble(std::vector<nopeek::Move> &moves, std::uint64_t hidden_cards) {
  nopeek::Dice dice(hidden_cards);
  for (auto repeats = dice.below(3); repeats > 0; repeats--) moves.push_back(moves[dice.below(moves.size())]);
  dice.shuffle(moves);
}
