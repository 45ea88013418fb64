// Parts for the games that the tests make up.
#pragma once

#include "nopeek.hpp"

// A game that's its own view, and whose deals are copies of it. Side 0 makes every move, unless the
// game overrides `side`.
template <class Game>
struct Solo : nopeek::View, nopeek::Deal {
  std::vector<nopeek::Move> played;

  // In a deal, this is how many the view had made before it.
  mutable int earlier_deals = 0;

  int made() const { return int(played.size()); }
  int side() const override { return 0; }
  bool play(nopeek::Move move) override { played.push_back(move); return true; }

  // A deal may take its hidden cards from the dice.
  void shuffle(nopeek::Dice &) {}

  std::unique_ptr<nopeek::Deal> deal(nopeek::Dice &dice) const override {
    auto imagined = std::make_unique<Game>(static_cast<const Game &>(*this));
    imagined->shuffle(dice);
    earlier_deals++;
    return imagined;
  }
};
