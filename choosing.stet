// Chooses each move of a playout, in the tree and beyond it.
part of nopeek

fn Searcher.next_move(self, deal: Imagined, edit playout: Playout, take choice: Choice) -> Move
    fails Problem {
  // The deal is asked for weights just when the playout is beyond the tree, unless it has none.
  claim Game.weigh.calls.size == Int((old playout).node is none and not (old playout).is_unweighted)
  claim playout.is_unweighted == (old playout).is_unweighted or Game.weigh returned :unweighted
  claim if succeeds { choice.moves.has(result) }
  claim if succeeds {
    every Game.weigh(_, moves) returned answer {
      moves == choice.moves and if answer is :weighed(given) { respects(given, moves, result) }
    }
  }

  if playout.node is some(here) { return @move_in_tree(edit playout, here, choice) }
  answer = if playout.is_unweighted { :unweighted } else { deal.weigh(choice.moves) }
  playout.move_beyond_tree(choice.moves, answer)
}

// Takes a step from a node. If that move is new to the tree, the playout is then beyond it.
fn Searcher.move_in_tree(
  self,
  edit playout: Playout,
  here: tree.NodeId,
  take choice: Choice,
) -> Move {
  // The step notes as legal just the moves that were allowed.
  claim playout.line.last() is some(step)
    and playout.line == (old playout).line + [step]
    and (step.side, step.move) == (choice.side, result)
    and step.legal == choice.moves

  // A playout's first move is the shortest, if there's any short move to take.
  claim if (old playout).played == 0 and @settings.min_visits > 0 {
    every move in choice.moves {
      if @is_short_and_open(choice.side, move) { @is_shortest(choice, result) }
    }
  }

  // The minimum decides no other move.
  claim Searcher.move_to_try returned result
    or ((old playout).played == 0 and @is_short_and_open(choice.side, result))

  // With no minimum, nothing is short, so there's no need to look up each move twice.
  may_be_short = playout.played == 0 and @settings.min_visits > 0
  short: Move? = if may_be_short { @shortest_move(choice) } else { none }
  move = short else @move_to_try(here, choice, edit playout.rng)
  playout.played += 1
  playout.node = @tree.child(here, choice.side, move)
  playout.line.push(Step { side: choice.side, legal: choice.moves, move })
  move
}

fn Playout.move_beyond_tree(edit self, moves: [Move], answer: Game.weigh) -> Move fails Problem {
  claim if succeeds and answer is :weighed(given) { respects(given, moves, result) }

  @played += 1
  @is_unweighted = answer is :unweighted
  match answer {
    :weighed(given) => moves[weights.draw(moves.size, given, edit @rng)]
    :unweighted => moves[@rng.below(moves.size)]
    :failed => fail :game_failed
  }
}

// Returns the short move with the fewest visits, of those at the root that this deal allows and
// that aren't being avoided.
fn Searcher.shortest_move(self, choice: Choice) -> Move? {
  claim if result is some(move) { @is_shortest(choice, move) }
  claim if result is none {
    every move in choice.moves { not @is_short_and_open(choice.side, move) }
  }

  var options = choice.moves.map(move => @tree.statistics(tree.root, choice.side, move))
  options.retain(option => not @detours.avoids(tree.root, choice.side, option.move))
  fewest = try options.min_by(option => (option.visits, option.move))
  if fewest.visits < @settings.min_visits { fewest.move } else { none }
}

fn Searcher.move_to_try(self, node: tree.NodeId, choice: Choice, edit rng: random.Rng) -> Move {
  claim choice.moves.has(result)

  var options = choice.moves.map(move => @tree.statistics(node, choice.side, move))
  @detours.steer(node, choice.side, edit options)
  policy.move_to_try(options, @scales[choice.side], @settings.exploration, edit rng)
}
