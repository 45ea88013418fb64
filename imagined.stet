// The search's only way to the game. The real hidden cards may show in a deal's id, and in the
// order and repeats of its moves, so this passes on none of those.
import ./game { Choice, DealId, Game, ViewId }
import ./tree { Move }

// All that a deal which doesn't peek can answer from: its seed, and the moves played in it.
pub spec data Position { seed: u64, moves: [Move] }

pub spec fn Position.after_move(self, move: Move) -> Position {
  Position { seed: @seed, moves: @moves + [move] }
}

// A deal that hasn't been released.
pub unique type Imagined { id: DealId, pub readonly position: ProofOnly<Position> }

pub type Dealing = dealt(Imagined) | abandoned | failed

pub fn imagine(view: ViewId, seed: u64) -> Dealing {
  claim if result is :dealt(deal) {
    deal.position == Position { seed, moves: [] } and Game.deal(view, seed) returned :dealt(deal.id)
  }

  match Game.deal(view, seed) {
    :dealt(id) => :dealt(Imagined { id, position: proof_only(Position { seed, moves: [] }) })
    :abandoned => :abandoned
    :failed => :failed
  }
}

pub fn Imagined.turn(self) -> Game.turn {
  // This is the game's own answer for this deal, with nothing changed but the order of its moves.
  claim Game.turn.calls.size == 1
  claim any Game.turn(asked) returned answer {
    asked == @id
      and identical(
        result,
        if answer is :to_move(choice) { :to_move(in_order(choice)) } else { answer },
      )
  }

  match Game.turn(@id) {
    :to_move(choice) => :to_move(in_order(choice))
    :over(scores) => :over(scores)
    :failed => :failed
  }
}

pub fn Imagined.weigh(self, moves: [Move]) -> Game.weigh {
  claim Game.weigh.calls.size == 1
  claim any Game.weigh(asked, listed) returned answer {
    asked == @id and listed == moves and identical(answer, result)
  }

  Game.weigh(@id, moves)
}

pub fn Imagined.estimate(self) -> Game.estimate {
  claim Game.estimate.calls.size == 1
  claim any Game.estimate(asked) returned answer { asked == @id and identical(answer, result) }

  Game.estimate(@id)
}

pub fn Imagined.play(edit self, move: Move) -> Game.play {
  claim Game.play.calls.size == 1
  claim any Game.play(asked, made) returned answer {
    asked == @id and made == move and answer == result
  }

  claim @id == old @id and @position == (old @position).after_move(move)

  @position = proof_only(@position.after_move(move))
  Game.play(@id, move)
}

pub fn Imagined.release(take self) { Game.release(@id) }

// Returns the same moves, from the lowest code to the highest, with no repeats.
pub fn in_order(take choice: Choice) -> Choice {
  claim result.side == choice.side
  claim every move in result.moves { choice.moves.has(move) }
  claim every move in choice.moves { result.moves.has(move) }
  claim result.moves.strictly_sorted((a, b) => a < b)

  choice.moves.sort()
  choice.moves.dedup()
  choice
}

// Two lists of the same moves look alike to the search.
pub proof fn order_and_repeats_are_lost(one: Choice, other: Choice) {
  require one.side == other.side
  require every move in one.moves { other.moves.has(move) }
  require every move in other.moves { one.moves.has(move) }

  claim identical(in_order(one), in_order(other))

  same_members_sorted(in_order(one).moves, in_order(other).moves, (a, b) => a < b)
}
