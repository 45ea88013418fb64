// Decides which move to try next in the tree, and which to recommend in the end.
import random
import ./scale { Scale }
import ./tree { Move, Statistics }

// Returns the move to try, given the statistics of those that are legal in this deal. Untried moves
// come first, in a random order.
pub fn move_to_try(
  options: [Statistics],
  scale: Scale,
  exploration: F64,
  edit rng: random.Rng,
) -> Move {
  require not options.is_empty()
  claim options.any(option => option.move == result)

  var chosen = 0, untried_count = 0
  for at, option in options {
    if option.visits > 0 { continue }
    untried_count += 1
    if rng.below(untried_count) == 0 { chosen = at }
  }

  if untried_count > 0 { return options[chosen].move }

  var highest = -F64.infinity()
  for at, option in options {
    bound = upper_bound(option, scale, exploration)
    if bound > highest { (chosen, highest) = (at, bound) }
  }

  options[chosen].move
}

// This is UCB1, with the move's availability in place of its parent's visits (Cowling, Powley and
// Whitehouse, "Information Set Monte Carlo Tree Search", 2012). Otherwise a move that's seldom
// legal would look neglected, and be tried whenever it was.
fn upper_bound(option: Statistics, scale: Scale, exploration: F64) -> F64 {
  doubt = (F64(option.available).ln() / F64(option.visits)).sqrt()
  scale.fraction(option.mean_score) + exploration * doubt
}

// Returns the moves from best to worst, with untried ones last. Ties keep their order.
pub fn ranked(options: [Statistics], scale: Scale) -> List<Statistics> {
  claim is_permutation(result, options)

  options.sorted_by(option => (option.visits == 0, -lower_bound(option, scale)))
}

// A mean less two standard errors, at the most that the scale allows. The usual ranking is by
// visits, but that favors the moves that more deals happen to allow.
fn lower_bound(option: Statistics, scale: Scale) -> F64 {
  if option.visits == 0 { return 0.0 }
  scale.fraction(option.mean_score) - 1.0 / F64(option.visits).sqrt()
}
