// The terms that the claims use. Those for no peeking are in blind.stet.
part of nopeek

spec fn Searcher.has_counts_of(self, other: Searcher) -> Bool {
  identical(@tree, other.tree) and identical(@scales, other.scales)
}

spec fn Searcher.visits(self, side: Side, move: Move) -> Size {
  @tree.statistics(tree.root, side, move).visits
}

// The move is short, and isn't being avoided.
spec fn Searcher.is_short_and_open(self, side: Side, move: Move) -> Bool {
  @visits(side, move) < @settings.min_visits and not @detours.avoids(tree.root, side, move)
}

// Any other move that's short and open has more visits, or as many and a higher code.
spec fn Searcher.is_shortest(self, choice: Choice, move: Move) -> Bool {
  choice.moves.has(move) and @is_short_and_open(choice.side, move) and every other in choice.moves {
    if @is_short_and_open(choice.side, other) {
      (@visits(choice.side, move), move) <= (@visits(choice.side, other), other)
    }
  }
}

spec fn respects(given: [F64], moves: [Move], move: Move) -> Bool {
  given.size == moves.size and any at in 0..moves.size {
    moves[at] == move and (given[at] > 0.0 or every weight in given { weight == 0.0 })
  }
}

spec fn ended_playouts() -> Int { Game.turn.calls.count(call => call.result is :over(_)) }

spec fn estimates() -> Int {
  Game.estimate.calls.count(call => call.result is :estimated(_))
}

// The game has ended one playout in this way, and given no other scores.
spec fn is_only_ending(fate: Fate) -> Bool {
  ended_playouts() == Int(fate is :finished(_)) and estimates() == Int(fate is :estimated(_))
}

// How many deals the game has handed out in this call, less the releases.
spec fn live_deals() -> Int {
  Game.deal.calls.count(call => call.result is :dealt(_)) - Game.release.calls.size
}

spec fn is_live(deal: DealId) -> Bool {
  live_deals() == 1 and last Game.deal returned :dealt(latest) and latest == deal
}
