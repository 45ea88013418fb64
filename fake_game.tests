// A game that's written out in full. Each deal is a list of its possible endings, such as
// "a1 b2 = 1 0": side a plays 1, side b plays 2, and they score 1 and 0. An ending of "?" is
// abandoned at its last move, and one of "!" fails there. One of "~ 1 0" is never over, but goes
// on with a forced move 9, and has that estimate.
import ./game { Choice, DealId, Game, ViewId }
import ./nopeek { Decision, Searcher, Settings }
import ./tree { Move, Side, Statistics }

pub data Ending { moves: List<(Side, Move)>, outcome: Text }
pub data Table { endings: List<Ending>, depth: Size = 0 }

// Returns the estimate, if play has reached an ending that's never over.
fn Table.estimate(self) -> List<F64>? {
  ending = @endings[0]
  if ending.moves.size > @depth { return none }
  parse_scores(try ending.outcome.strip_prefix("~"))
}

pub shared type FakeGame {
  deals: List<List<Ending>>,
  pub live: Map<DealId, Table> = Map(),
  pub dealt: Size = 0,
  pub lists_backward: Bool = false,
}

fn parse_scores(text: Str) -> List<F64> {
  text.words().map(word => word.to_float() else F64.infinity())
}

fn parse_ending(text: Str) -> Ending {
  (moves, outcome) = text.cut('=')
  Ending {
    moves: moves.words().map(word => (Int(word[0] - 'a'), word[1..].to_int() else panic("a move"))),
    outcome: (outcome else panic("an outcome")).trim(),
  }
}

// Endings are separated by commas. An empty deal is one that the game can't find.
pub fn fake(deals: [Str]) -> FakeGame {
  FakeGame {
    deals: deals.map(deal => deal.split(',').filter(text => not text.is_blank()).map(parse_ending)),
  }
}

// Each method panics if it's given a deal that isn't live, or a move that isn't legal.
pub FakeGame is Game {
  fn deal(edit self, _view: ViewId, seed: u64) -> Game.deal {
    endings = @deals[Int(seed % u64(@deals.size))]
    if endings.is_empty() { return :abandoned }
    @dealt += 1
    @live[u64(@dealt)] = Table { endings }
    :dealt(u64(@dealt))
  }

  fn turn(self, deal: DealId) -> Game.turn {
    state = @live[deal]
    if state.estimate() is not none { return :to_move(Choice { side: 0, moves: [9] }) }
    ending = state.endings[0]
    if ending.moves.size == state.depth { return :over(parse_scores(ending.outcome)) }

    moves = state.endings.map(other => other.moves[state.depth].1)
    side = ending.moves[state.depth].0
    :to_move(Choice { side, moves: if @lists_backward { moves.reversed() + moves } else { moves } })
  }

  fn weigh(self, _deal: DealId, _moves: [Move]) -> Game.weigh { :unweighted }

  fn estimate(self, deal: DealId) -> Game.estimate {
    if @live[deal].estimate() is some(scores) { :estimated(scores) } else { :declined }
  }

  fn play(edit self, deal: DealId, move: Move) -> Game.play {
    edit state = @live[deal]
    if state.estimate() is not none and move == 9 { return :played }
    depth = state.depth
    state.endings.retain(ending => ending.moves[depth].1 == move)
    state.depth += 1
    ending = state.endings.first() else panic("an illegal move")
    if ending.moves.size > state.depth { return :played }
    match ending.outcome {
      "?" => :abandoned
      "!" => :failed
      else => :played
    }
  }

  fn release(edit self, deal: DealId) { _ = @live.swap_remove(deal) else panic("released twice") }
}

const mixed: List<Text> = [
  "a1 b1 = 1 0, a1 b2 a1 = 3 2, a1 b2 a2 = 0 1, a2 = ?",
  "a1 b3 = 0 2, a2 b1 = 2 1",
  "",
]

pub fn mixed_game() -> FakeGame { fake(mixed.map(deal => deal[..])) }

pub const the_choice = "a1 = 10, a2 = 5, a3 = 0"

// The rest is for running searches and reading their answers.

pub const usual = Settings { sides: 2, seed: 1, exploration: 0.7, max_moves: 100 }

// Returns a searcher for a game with one side.
pub fn with_minimum(min_visits: Int, seed: u64, exploration: F64 = 0.7) -> Searcher {
  Searcher.new(Settings { ..usual, sides: 1, seed, exploration, min_visits })
}

// Searches for side a, which has these moves.
pub fn think(edit searcher: Searcher, moves: [Move], playouts: Size = 300) -> Decision {
  searcher.search(0, Choice { side: 0, moves }, playouts)
}

// Does that with a new tree.
pub fn decide(moves: [Move], settings: Settings = usual) -> Decision {
  var searcher = Searcher.new(settings)
  think(edit searcher, moves)
}

pub fn by_code(decision: Decision) -> List<Statistics> {
  decision.alternatives.sorted_by(option => option.move)
}

// Returns each move's visits, from the lowest code to the highest.
pub fn visits(decision: Decision) -> List<Size> { by_code(decision).map(option => option.visits) }

pub fn moves_played() -> List<Move> { Game.play.calls.map(call => call.args.move) }

pub fn repeated(moves: [Move], times: Size) -> List<Move> {
  List<List<Move>>.filled(times, moves).join([])
}
