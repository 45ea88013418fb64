// Draws the moves of a playout that's beyond the tree, by the weights that its deal gives them.
import random
import ./game { Problem }

// Returns the position of one of `count` moves, each as likely as its share of the weights. If all
// are 0, chances are even.
pub fn draw(count: Size, weights: [F64], edit rng: random.Rng) -> Size fails Problem {
  require count > 0
  claim succeeds
    == (weights.size == count and every weight in weights { 0.0 <= weight < F64.infinity() })
  claim if fails problem { problem == :bad_weights }
  claim if succeeds {
    result < count and (weights[result] > 0.0 or every weight in weights { weight == 0.0 })
  }

  if weights.size != count or weights.any(x => not (x.is_finite() and x >= 0.0)) {
    fail :bad_weights
  }

  var heaviest = 0
  for at, weight in weights {
    if weight > weights[heaviest] { heaviest = at }
  }

  unit = weights[heaviest]
  if unit == 0.0 { return rng.below(count) }

  // In units of the heaviest, the total can't overflow, or be too small to divide up finely.
  var left = rng.float() * weights.sum(weight => weight / unit)
  for at, weight in weights {
    if weight == 0.0 { continue }
    left -= weight / unit
    if left < 0.0 { return at }
  }

  heaviest  // Only rounding leaves any over.
}
