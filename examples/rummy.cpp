// The search plays hands of rummy against the rule of thumb that guides it. Usage: rummy [HANDS]
#include "rummy.hpp"

#include <chrono>
#include <cstdio>
#include <sstream>

// The searches of all the hands so far.
struct Effort {
  long searches = 0, finished = 0, estimated = 0, abandoned = 0;
  std::chrono::duration<double, std::milli> time{};
};

nopeek::Move think(nopeek::Tree &tree, const rummy::Game &game, Effort &effort) {
  const auto start = std::chrono::steady_clock::now();
  const nopeek::Decision decision = tree.search(rummy::View(game), 2000);
  effort.time += std::chrono::steady_clock::now() - start;
  effort.searches++;
  effort.finished += decision.finished;
  effort.estimated += decision.estimated;
  effort.abandoned += decision.abandoned;
  return decision.move;
}

// The search plays for the viewer. After 1,000 moves, the hand is left as a draw.
void play_hand(rummy::Game &game, Effort &effort) {
  nopeek::Settings settings;
  settings.look_ahead = 12;  // That's two or three turns each.
  nopeek::Tree tree(/* sides */ 2, /* seed */ 1, settings);

  for (int moves = 0; moves < 1000 && !game.is_over(); moves++) {
    const bool is_our_choice = game.side() == game.viewer && game.table.step != rummy::Step::looking;
    const nopeek::Move move = is_our_choice ? think(tree, game, effort) : rummy::rule_of_thumb(game);
    tree.advance(game.side(), move);
    game.play(move);
  }
}

void print_result(const rummy::Game &game) {
  std::printf("%s", !game.is_over() ? "Drew with" : game.score(game.viewer) ? "Won with " : "Lost with");
  for (rummy::Cards rest = game.hands[game.viewer]; rest; rest &= rest - 1) {
    std::printf(" %s", rummy::name(rummy::lowest(rest)).c_str());
  }

  std::printf("\n");
}

int main(int count, char **arguments) {
  int hands = 0;
  std::istringstream given(count > 1 ? arguments[1] : "10");
  if (count > 2 || !(given >> hands) || !given.eof() || hands < 1) {
    std::fprintf(stderr, "Usage: rummy [HANDS]\n");
    return 2;
  }

  int won = 0, lost = 0;
  Effort effort;
  for (int hand = 0; hand < hands; hand++) {
    // Each deal is played from both seats, so an equal player would win half.
    nopeek::Dice dice(hand / 2);
    rummy::Game game = rummy::new_game(dice, hand % 2);
    play_hand(game, effort);
    print_result(game);
    if (game.is_over()) (game.score(game.viewer) ? won : lost)++;
  }

  std::printf("\nThe search won %d, lost %d and drew %d.\n", won, lost, hands - won - lost);
  std::printf("A search took %.0f ms. Of all playouts, %ld finished, %ld were estimated and %ld abandoned.\n",
              effort.time.count() / double(effort.searches), effort.finished, effort.estimated, effort.abandoned);
}
