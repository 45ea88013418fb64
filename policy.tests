fn scale_of(scores: [F64]) -> Scale {
  var scale = Scale.new()
  for score in scores { scale.include(score) }
  scale
}

fn seen(move: Move, visits: Size, available: Size, mean_score: F64) -> Statistics {
  Statistics { move, visits, available, mean_score }
}

fn next_try(options: [Statistics], seed: Int = 0) -> Move {
  var rng = random.new(seed)
  move_to_try(options, scale_of([0.0, 1.0]), 0.7, edit rng)
}

fn ranking(options: [Statistics]) -> List<Move> {
  ranked(options, scale_of([0.0, 1.0])).map(option => option.move)
}

test "untried moves come first, in any order" {
  options = [seen(1, 0, 0, 0.0), seen(2, 1, 9, 1.0), seen(3, 0, 0, 0.0)]
  expect Set.of(List.filled_by(30, seed => next_try(options, seed))) == Set.of([1, 3])
}

test "each untried move is about as likely to come first as the others" {
  options = List.filled_by(5, move => seen(move, 0, 0, 0.0))
  tries = List.filled_by(500, seed => next_try(options, seed))

  // Each is first 100 times, give or take 9.
  for option in options { expect 70 <= tries.count(move => move == option.move) <= 130 }
}

test "the better move is tried, until the other has been neglected" {
  expect next_try([seen(1, 50, 100, 0.4), seen(2, 50, 100, 0.6)]) == 2
  expect next_try([seen(1, 5, 100, 0.4), seen(2, 95, 100, 0.6)]) == 1
}

test "a move isn't neglected for having been illegal" {
  expect next_try([seen(1, 5, 5, 0.1), seen(2, 995, 1000, 0.6)]) == 2
  expect next_try([seen(1, 5, 1000, 0.1), seen(2, 995, 1000, 0.6)]) == 1
}

test "while all scores are equal, the least tried move is next" {
  var rng = random.new(0)
  expect move_to_try([seen(1, 3, 5, 7.0), seen(2, 2, 5, 7.0)], scale_of([7.0]), 0.7, edit rng) == 2
}

test "any finite scores fit the scale" {
  scale = scale_of([F64.max_value(), -F64.max_value()])
  expect [-F64.max_value(), 0.0, F64.max_value()].map(x => scale.fraction(x)) == [0.0, 0.5, 1.0]
}

test "a good move that was seldom legal outranks a poor one with more visits" {
  expect ranking([seen(1, 5000, 9000, 0.4), seen(2, 300, 300, 0.8)]) == [2, 1]
}

test "one lucky playout doesn't outrank a sound move, and an untried move is last" {
  expect ranking([seen(1, 0, 0, 0.0), seen(2, 1, 1, 1.0), seen(3, 99, 99, 0.5), seen(4, 1, 9, 0.0)])
    == [3, 2, 4, 1]
}
