// Compares a search's answer with best play, in games that are small enough to solve. Unlike the
// model, this knows nothing of how the search picks its moves.
import ./game { Choice, DealId, Game, ViewId }
import ./nopeek { Searcher, Settings }
import ./tree { Move }

type Points = Int where 0 <= it <= 2
type Quarters = Int where 1 <= it <= 4

// Side 0 wins the points from side 1. Only some deals finish here, and the rest are abandoned.
data Ending { points: Points, finishes_in: Quarters }

// Side 0 picks a row, and side 1 picks an ending from it.
type Rows = [[Ending; 2]; 2]

shared type SmallGame { rows: Rows, quarter: Int = 0, played: List<Move> = [] }

fn SmallGame.ending(self) -> Ending? {
  [row, column] = @played else return none
  @rows[row][column]
}

SmallGame is Game {
  fn deal(edit self, _view: ViewId, seed: u64) -> Game.deal {
    @quarter = Int(seed % 4)
    :dealt(0)
  }

  fn turn(self, _deal: DealId) -> Game.turn {
    ending = @ending() else return :to_move(Choice { side: @played.size, moves: [0, 1] })
    :over([F64(ending.points), -F64(ending.points)])
  }

  fn weigh(self, _deal: DealId, _moves: [Move]) -> Game.weigh { :unweighted }
  fn estimate(self, _deal: DealId) -> Game.estimate { :declined }

  fn play(edit self, _deal: DealId, move: Move) -> Game.play {
    @played.push(move)
    if @ending() is some(ending) and @quarter >= ending.finishes_in { :abandoned } else { :played }
  }

  fn release(edit self, _deal: DealId) { @played.clear() }
}

test "a search finds the best move and its worth, whichever playouts are abandoned" (
  seed: u64,
  rows: Rows,
) {
  worth = rows.map(row => min(row[0].points, row[1].points))
  var searcher = Searcher.new(Settings { sides: 2, seed, exploration: 0.7, max_moves: 2 })
  with Game = SmallGame { rows } {
    best = searcher.search(0, Choice { side: 0, moves: [0, 1] }, 4000).alternatives[0]
    expect worth[best.move] == max(worth[0], worth[1])
    expect (best.mean_score - F64(worth[best.move])).abs() < 0.2
  }
}
