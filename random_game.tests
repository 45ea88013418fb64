// A game with random rules, for the tests that run generated searches. Like a real one, it answers
// from the deal's seed and the moves so far. It notes each playout, for a test to look at.
import random
import ./game { Choice, DealId, Game, ViewId }
import ./nopeek { Settings }
import ./tree { Move, Side }

pub const sides = 3

// With so few moves, playouts often begin alike.
pub const all_moves: List<Move> = [-1, 0, 1, 2]

type AnySide = Int where 0 <= it <= 2
type AnyMove = Int where -1 <= it <= 2
type Playouts = Int where 0 <= it <= 30

// A player has `move`, and each of `all_moves` that `others` marks.
pub data Player { side: AnySide, move: AnyMove, others: [Bool; 4] }

pub fn Player.moves(self) -> List<Move> {
  all_moves.filter(move => move == @move or @others[move + 1])
}

pub type Call = search(Player, Playouts) | advance(AnySide, AnyMove) | follow_last_playout
pub type Calls = List<Call> where it.size <= 8

pub const max_moves = 5

type LookAhead = Int where 0 <= it <= max_moves

// Some of these are soon reached, and some take several searches.
type MinVisits = Int where 0 <= it <= 12

// A game may use any of weights, estimates and a minimum of visits.
pub data Extras {
  has_weights: Bool = false,
  look_ahead: LookAhead? = none,
  min_visits: MinVisits = 0,
}

pub fn settings_for(seed: u64, extras: Extras) -> Settings {
  exploration = [0.2, 0.7, 3.0][Int(seed % 3)]
  Extras { look_ahead, min_visits, .. } = extras
  Settings { sides, seed, exploration, max_moves, look_ahead, min_visits }
}

// The weights are those of the listed moves, if the deal gave any.
pub data Turn { side: Side, listed: List<Move>, move: Move, weights: List<F64> }

pub type Ending = over | estimated | given_up

pub data Playout {
  seed: u64,
  has_weights: Bool,
  turns: List<Turn> = [],

  // How many moves had been made, each time that it was asked for an estimate.
  asked_after: List<Size> = [],

  // This is none if it was cut off, and the scores are none unless it's over or estimated.
  ending: Ending? = none,
  scores: List<F64>? = none,
}

pub shared type RandomGame {
  pub readonly playouts: List<Playout> = [],
  player: Player = Player { side: 0, move: 0, others: [false; 4] },

  // This stands for the real hidden cards. It shows in all that a game is free to choose: its ids,
  // and the order and repeats of its moves.
  secret: u64,

  chance_of_giving_up: F64 = 0.08,
  has_weights: Bool = false,
  weights_for_next_move: List<F64> = [],
}

pub fn RandomGame.new(secret: u64 = 0) -> RandomGame { RandomGame { secret } }

pub fn RandomGame.offer_weights(edit self, has_weights: Bool) { @has_weights = has_weights }

pub fn RandomGame.give_up_often(edit self) { @chance_of_giving_up = 0.4 }

pub fn jumbled(moves: [Move], secret: u64) -> List<Move> {
  var dice = random.new(secret)
  var listed = moves + moves.filter(_ => dice.chance(0.3))
  dice.shuffle(edit listed)
  listed
}

// Returns the first step of the latest counted playout, which the tree is likely to know.
pub fn RandomGame.likely_step(self) -> (Side, Move) {
  playout = @playouts.last_where(playout => playout.scores is not none) else return (0, 0)
  (playout.turns[0].side, playout.turns[0].move)
}

// The next deals begin with this player to move.
pub fn RandomGame.seat(edit self, player: Player) { @player = player }

fn Playout.dice(self, purpose: Int) -> random.Rng {
  var position = purpose
  for turn in @turns { position = position * 5 + turn.move + 2 }
  random.stream(@seed, position)
}

fn Playout.end(edit self, ending: Ending, edit dice: random.Rng) -> List<F64> {
  if @ending is not none { panic("a playout ends once") }

  // Each side's points have a size of their own.
  scores = [F64(dice.below(2)), F64(dice.below(5) * 100), -F64(dice.below(9))]
  @ending = ending
  @scores = scores
  scores
}

// The sides mostly go in order. A deal may lack some of the player's moves, and have others.
fn RandomGame.choice(self, playout: Playout) -> Choice {
  var dice = playout.dice(1)
  depth = playout.turns.size
  skips = Int(depth > 0 and dice.chance(0.2))
  sure = dice.choice(if depth == 0 { @player.moves() } else { all_moves }) else panic("a move")
  moves = all_moves.filter(move => move == sure or dice.chance(0.5))
  Choice { side: (@player.side + depth + skips) % sides, moves }
}

pub RandomGame is Game {
  fn deal(edit self, _view: ViewId, seed: u64) -> Game.deal {
    if seed % 13 == 0 { return :abandoned }
    @playouts.push(Playout { seed, has_weights: @has_weights and seed % 5 != 0 })
    :dealt(u64(@playouts.size - 1) ^ @secret)
  }

  fn turn(edit self, deal: DealId) -> Game.turn {
    playout = @playouts[Int(deal ^ @secret)]
    var dice = playout.dice(2)
    if playout.turns.is_empty() or dice.chance(0.6) {
      choice = @choice(playout)
      return :to_move(Choice { ..choice, moves: jumbled(choice.moves, deal) })
    }

    :over(@playouts[Int(deal ^ @secret)].end(:over, edit dice))
  }

  fn weigh(edit self, deal: DealId, moves: [Move]) -> Game.weigh {
    playout = @playouts[Int(deal ^ @secret)]
    if moves != @choice(playout).moves { panic("the moves are the listed ones, in order") }
    if not playout.has_weights { return :unweighted }

    var dice = playout.dice(4)
    @weights_for_next_move = moves.map(_ => [0.0, 0.0, 1e-300, 1.0, 3.0, 1e308][dice.below(6)])
    :weighed(@weights_for_next_move)
  }

  fn estimate(edit self, deal: DealId) -> Game.estimate {
    edit playout = @playouts[Int(deal ^ @secret)]
    playout.asked_after.push(playout.turns.size)
    var dice = playout.dice(5)
    if dice.chance(0.5) { :declined } else { :estimated(playout.end(:estimated, edit dice)) }
  }

  fn play(edit self, deal: DealId, move: Move) -> Game.play {
    choice = @choice(@playouts[Int(deal ^ @secret)])
    weights = replace(edit @weights_for_next_move, [])
    edit playout = @playouts[Int(deal ^ @secret)]
    if playout.ending is not none { panic("a playout that has ended makes no more moves") }
    playout.turns.push(Turn { side: choice.side, listed: choice.moves, move, weights })
    var dice = playout.dice(3)
    if not dice.chance(@chance_of_giving_up) { return :played }
    playout.ending = :given_up
    :abandoned
  }

  fn release(edit self, _deal: DealId) {}
}
