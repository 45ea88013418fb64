// Tests how whole searches steer around abandoned playouts.
import ./fake_game { decide, fake, think, usual, visits }
import ./game { Game }
import ./nopeek { Searcher, Settings }

test "moves that are always abandoned don't stall the search" {
  deal = each(
    "a1 b1 = 9 0, a1 b2 = 0 9, a2 = 5 4, a3 = ?, a4 = ?",
    "a1 b1 = 9 0, a1 b2 = 0 9, a2 b1 = 5 4, a2 b2 = ?",
    "a1 b1 = 9 0, a1 b2 = 0 9, a2 = 5 4, a3 b1 = ?",
  )

  with Game = fake([deal]) {
    decision = decide([1, 2, 3, 4])
    expect decision.move == 2 and decision.finished >= 95
  }
}

test "a search goes on after every move has been abandoned"
    with Game = fake([
      "a1 = ?, a2 = ?",
      "a1 = ?, a2 = 1 0",
    ]) {
  // Half the rounds finish in two playouts, and half are lost in three. So about 60 of the 300
  // finish, give or take 5, where a stalled search finishes one.
  expect decide([1, 2]).finished >= 40
}

test "a reply that stops finishing is steered around, once it has had as many chances as visits" {
  var searcher = Searcher.new(usual)
  with Game = fake(["a1 b1 = 0 9, a1 b2 = 9 0"]) { _ = think(edit searcher, [1], 100) }

  // Fewer than 100 playouts go on those chances, and then every other one finishes.
  with Game = fake(["a1 b1 = ?, a1 b2 = 9 0"]) {
    expect think(edit searcher, [1], 300).finished >= 100
  }
}

test "a player with a choice still gets past its own dead favorite, or a reply that has an equal" {
  (side, other) = each(("a", 8), ("b", 9))
  rest = "a1 {side}2 = {other} 0, a2 = 0 9"
  var searcher = Searcher.new(usual)
  before = with Game = fake(["a1 {side}1 = 9 0, {rest}"]) { think(edit searcher, [1, 2], 50) }
  later = with Game = fake(["a1 {side}1 = ?, {rest}"]) { think(edit searcher, [1, 2], 300) }
  expect visits(later)[0] >= visits(before)[0] + 100
}

test "abandoned playouts don't make the opponent look careless"
    with Game =
      fake(["a1 b1 = 0 10, a1 b2 = 10 0, a2 b1 = 2 8", "a1 b1 = ?, a1 b2 = ?, a2 b1 = ?"]) {
  var searcher = Searcher.new(usual)
  expect think(edit searcher, [1, 2], 2000).move == 2
}

type Few = Int where 1 <= it <= 4
type Dozens = Int where 0 <= it <= 60
type Widths = List<Few> where it.size <= 2

// A first move that stops finishing, and how many moves there are at each turn after it.
data DeadMove { widths: Widths, has_visit: Bool }
type DeadMoves = List<DeadMove> where 1 <= it.size <= 5

fn DeadMove.lines(self, move: Move) -> List<Text> {
  var lines: List<Text> = ["a{move}"]
  for at, width in @widths {
    side = ["b", "a"][at]
    lines = lines.flat_map(line => List.filled_by(width, next => "{line} {side}{next}"))
  }

  lines
}

test "moves that stop finishing, with one visit or none this turn, leave a third to the rest" (
  seed: u64,
  dead: DeadMoves,
  sound_count: Few,
  kept_playouts: Dozens,
  min_visits: Dozens,
) {
  moves = List.filled_by(dead.size + sound_count, move => move)
  lines = moves[..dead.size].flat_map(move => dead[move].lines(move))
  sound = moves[dead.size..].map(move => "a{move} = 0 1")
  finishing = lines.map(line => "{line} = 1 0") + sound

  var searcher = Searcher.new(Settings { ..usual, seed, min_visits })
  with Game = fake([finishing.map(line => "a9 {line}").join(", ")]) {
    _ = think(edit searcher, [9], 1 + kept_playouts)
  }

  expect searcher.advance(0, 9)
  with Game = fake([finishing.join(", ")]) {
    for move, stopping in dead {
      if stopping.has_visit { _ = think(edit searcher, [move], 1) }
    }
  }

  with Game = fake([(lines.map(line => "{line} = ?") + sound).join(", ")]) {
    expect think(edit searcher, moves, 90).finished >= 30
  }
}

test "a move is still found to be best when just one of the lines after it finishes" (
  seed: u64,
  widths: [Few; 2],
) {
  lines = DeadMove { widths, has_visit: false }.lines(1)
  endings = ["{lines[0]} = 9 0", "a2 = 5 4"] + lines[1..].map(line => "{line} = ?")
  with Game = fake([endings.join(", ")]) {
    expect decide([1, 2], Settings { ..usual, seed }).move == 1
  }
}

// Side a wins the points from side b. This reply finishes in only some of twenty deals.
type Points = Int where 0 <= it <= 2
type Twentieths = Int where 0 <= it <= 20
data Reply { points: Points, finishes_in: Twentieths }

fn deal_with(replies: [Reply; 4], twentieth: Int) -> Text {
  endings = List.filled_by(4, at => {
    Reply { points, finishes_in } = replies[at]
    outcome: Text = if twentieth <= finishes_in { "{points} {-points}" } else { "?" }
    "a{at / 2} b{at % 2} = {outcome}"
  })

  endings.join(", ")
}

test "a reply that has been counted is still expected, however seldom it finishes after that" (
  seed: u64,
  replies: [Reply; 4],
) {
  var searcher = Searcher.new(Settings { ..usual, seed, min_visits: 3 })
  with Game = fake([deal_with(replies, 0)]) { _ = think(edit searcher, [0, 1], 6) }

  deals = List.filled_by(20, at => deal_with(replies, at + 1))
  decision = with Game = fake(deals.map(deal => deal[..])) { think(edit searcher, [0, 1], 300) }
  for option in decision.alternatives {
    worth = min(replies[2 * option.move].points, replies[2 * option.move + 1].points)

    // Exploring the worse reply gives away at most 12 points in this many playouts.
    expect (option.mean_score - F64(worth)) * F64(option.visits) < 12.5
  }
}
