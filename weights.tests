fn tally(weights: [F64], draws: Int) -> List<Int> {
  var counts = List.filled(weights.size, 0), rng = random.new(1)
  for _ in 0..draws { counts[draw(weights.size, weights, edit rng)] += 1 }
  counts
}

const tiniest = F64.from_bits(1)

test "each move gets its share, whatever the size of the weights" {
  unit = each(1.0, tiniest, 1e-300, F64.max_value() / 4.0)
  counts = tally([0.0, unit, 4.0 * unit, -0.0, 2.0 * unit, 3.0 * unit, 0.0], 4000)

  // The spread of each count is at most 31.
  for at, share in [0, 400, 1600, 0, 800, 1200, 0] {
    expect (counts[at] - share).abs() <= min(share, 100)
  }
}

test "the tiniest weight beats 0, and loses to the largest" {
  expect tally([0.0, tiniest, 0.0], 100) == [0, 100, 0]
  expect tally([tiniest, F64.max_value(), tiniest], 100) == [0, 100, 0]
}

test "if all the weights are 0, chances are even" {
  expect tally([0.0, -0.0, 0.0], 3000).all(count => 900 <= count <= 1100)
}

test "a weight that's negative or not finite is refused, wherever it is" {
  bad = each(-1.0, -tiniest, F64.infinity(), -F64.infinity(), 0.0 / 0.0)
  expect tally(each([bad], [bad, 1.0], [1.0, bad], [0.0, bad]), 1) fails :bad_weights
}

test "too few weights are refused, and so are too many" {
  var rng = random.new(1)
  expect draw(each(1, 3), [1.0, 1.0], edit rng) fails :bad_weights
}
