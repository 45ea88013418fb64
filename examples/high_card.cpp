// You and an opponent each hold one card from 0 to 9. Fold and lose 1, or bet 3 on having the higher.
#include <cstdio>

#include "nopeek.hpp"

enum : nopeek::Move { fold, bet };

// An imagined game has every card.
struct Showdown : nopeek::Deal {
  int mine, theirs, won = 0;

  Showdown(int mine, int theirs) : mine(mine), theirs(theirs) {}

  bool is_over() const override { return won != 0; }
  int side() const override { return 0; }
  void list_moves(std::vector<nopeek::Move> &moves) const override { moves = {fold, bet}; }
  double score(int side) const override { return side == 0 ? won : -won; }

  bool play(nopeek::Move move) override {
    won = move == fold ? -1 : mine > theirs ? 3 : -3;
    return true;
  }
};

// A view has only what the player knows.
struct MyCard : nopeek::View {
  int mine;

  explicit MyCard(int mine) : mine(mine) {}

  int side() const override { return 0; }
  void list_moves(std::vector<nopeek::Move> &moves) const override { moves = {fold, bet}; }

  std::unique_ptr<nopeek::Deal> deal(nopeek::Dice &dice) const override {
    const int theirs = (mine + 1 + int(dice.below(9))) % 10;
    return std::make_unique<Showdown>(mine, theirs);
  }
};

int main() {
  for (int card : {1, 5}) {
    nopeek::Tree tree(/* sides */ 2, /* seed */ 42);
    const nopeek::Decision decision = tree.search(MyCard(card), /* playouts */ 1000);
    std::printf("With a %d, %s.\n", card, decision.move == bet ? "bet" : "fold");
  }
}
