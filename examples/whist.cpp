// Four computer players play a hand of whist, each with its own tree. Usage: whist [SEED]
#include "whist.hpp"

#include <cinttypes>
#include <cstdio>
#include <sstream>

const char *const seats[] = {"North", "East", "South", "West"};

void print_hands(const whist::Game &game) {
  for (int seat = 0; seat < 4; seat++) {
    std::printf("%-6s", seats[seat]);
    for (whist::Card card = 51; card >= 0; card--) {
      if (game.hands[seat] & whist::only(card)) std::printf(" %s", whist::name(card).c_str());
    }

    std::printf("\n");
  }

  std::printf("\nSpades are trumps. Each play has the best moves' mean tricks, and their visits.\n");
}

void print_decision(int seat, const nopeek::Decision &decision) {
  std::printf("%-6s %s  ", seats[seat], whist::name(decision.move).c_str());
  for (std::size_t at = 0; at < decision.alternatives.size() && at < 3; at++) {
    const nopeek::Statistics &option = decision.alternatives[at];
    std::printf("   %s %5.2f (%5" PRId64 ")", whist::name(option.move).c_str(), option.mean_score,
                option.visits);
  }

  std::printf("\n");
}

int main(int count, char **arguments) {
  std::uint64_t seed = 0;
  std::istringstream given(count > 1 ? arguments[1] : "1");
  if (count > 2 || !(given >> seed) || !given.eof()) {
    std::fprintf(stderr, "Usage: whist [SEED]\n");
    return 2;
  }

  nopeek::Dice dice(seed);
  whist::Game game = whist::new_game(dice);
  print_hands(game);

  // The players' seeds have nothing to do with the one that dealt the cards.
  std::vector<nopeek::Tree> trees;
  for (int seat = 0; seat < 4; seat++) trees.emplace_back(2, seat);

  while (!game.is_over()) {
    const int seat = game.table.to_play;
    const nopeek::Decision decision = trees[seat].search(whist::View(game), 10000);
    if (game.table.trick_size == 0) std::printf("\n");
    print_decision(seat, decision);

    for (nopeek::Tree &tree : trees) tree.advance(game.side(), decision.move);
    game.play(decision.move);
  }

  std::printf("\nNorth and South took %d tricks, and East and West took %d.\n", game.table.tricks[0],
              game.table.tricks[1]);
}
