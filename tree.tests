fn step(side: Side, legal: [Move], move: Move) -> Step { Step { side, legal, move } }

test "a move is only available in the playouts where it was legal" {
  var tree = Tree.new()
  tree.record([step(0, [1, 2], 1)], [4.0], is_estimate: false)
  tree.record([step(0, [1, 2], 2)], [0.0], is_estimate: false)
  tree.record([step(0, [2], 2)], [1.0], is_estimate: false)
  expect tree.statistics(root, 0, 1)
    == Statistics { move: 1, visits: 1, available: 2, mean_score: 4.0 }
  expect tree.statistics(root, 0, 2)
    == Statistics { move: 2, visits: 2, available: 2, mean_score: 0.5 }
}

test "the mean of huge scores is finite" {
  var tree = Tree.new()
  for sign in [1.0, 1.0, -1.0, -1.0] {
    tree.record([step(0, [1], 1)], [sign * F64.max_value()], is_estimate: false)
  }

  expect tree.statistics(root, 0, 1).mean_score.abs() < F64.max_value() / 1e12
}

// With so few sides and moves, generated playouts often share their first steps.
type Few = Int where 0 <= it <= 2
data Choice { is_second_side: Bool, move: Few, others: [Bool; 3] }
type Choices = List<Choice> where it.size <= 4
data Playout { choices: Choices, scores: [i8; 2] }
type Playouts = List<Playout> where it.size <= 30
type Path = List<(Side, Move)>

fn Choice.side(self) -> Side { Int(@is_second_side) }
fn Choice.allows(self, move: Move) -> Bool { move == @move or @others[move] }
fn Playout.path(self) -> Path { @choices.map(choice => (choice.side(), Int(choice.move))) }

fn Tree.record_all(edit self, playouts: [Playout]) {
  for playout in playouts {
    line = playout.choices.map(choice => {
      step(choice.side(), [0, 1, 2].filter(move => choice.allows(move)), choice.move)
    })

    @record(line, playout.scores.map(score => F64(score)), is_estimate: false)
  }
}

fn tree_of(playouts: [Playout]) -> Tree {
  var tree = Tree.new()
  tree.record_all(playouts)
  tree
}

// The model keeps every playout, and reads through them all to answer each question.
fn expect_counts(actual: Statistics, playouts: [Playout], path: Path, side: Side, move: Move) {
  var visits = 0, available = 0, total = 0
  for playout in playouts {
    choice = playout.choices.get(path.size) else continue
    if playout.path()[..path.size] != path or choice.side() != side { continue }
    if choice.move == move {
      visits += 1
      total += playout.scores[side]
    }

    if visits > 0 and choice.allows(move) { available += 1 }
  }

  expect (actual.move, actual.visits, actual.available) == (move, visits, available)
  expect (actual.mean_score * F64(visits) - F64(total)).abs() < 1e-9
}

fn expect_model(tree: Tree, this_turn: [Playout], kept: [Playout] = []) {
  playouts = kept + this_turn
  var paths = Set<Path>.of([Path()])
  for playout in playouts {
    for depth in 0..=playout.choices.size { paths.add(playout.path()[..depth]) }
  }

  expect tree.size() == paths.size
  for path in paths {
    var node = root
    for (side, move) in path {
      node = tree.child(node, side, move) else panic("a line was lost")
    }

    for side in 0..2 {
      for move in 0..3 {
        counted = if node == root { this_turn } else { playouts[..] }
        expect_counts(tree.statistics(node, side, move), counted, path, side, move)
        if node == root {
          expect_counts(tree.kept_statistics(side, move), kept, path, side, move)
        }
      }
    }
  }
}

test "the counts agree with a plain list of playouts" (playouts: Playouts) {
  expect_model(tree_of(playouts), playouts)
}

test "advancing keeps just the playouts that began with the move" (
  earlier: Playouts,
  later: Playouts,
  is_second_side: Bool,
  move: Few,
) {
  side = Int(is_second_side)
  var tree = tree_of(earlier), kept = List<Playout>()
  for playout in earlier {
    if playout.path().first() == (side, move) {
      kept.push(Playout { ..playout, choices: playout.choices[1..] })
    }
  }

  expect tree.advance(side, move) == not kept.is_empty()
  expect_model(tree, [], kept)
  tree.record_all(later)
  expect_model(tree, later, kept)
}

test "each side's moves are told apart, however many a node has" (codes: Set<Move>) {
  moves = codes.union(Set.of(List.filled_by(scanned_edges, at => at))).keys()
  var tree = Tree.new()
  for visits in 1..=2 {
    for at, move in moves {
      for side in 0..2 {
        scores = [F64(at), F64(at) + 0.5]
        tree.record([step(side, [move], move)], scores, is_estimate: false)
        expect tree.statistics(root, side, move)
          == Statistics { move, visits, available: visits, mean_score: scores[side] }
      }
    }
  }

  expect tree.size() == 2 * moves.size + 1
}
