// The search's only way to the game. The real hidden cards may show in a deal's id, and in the
// order and repeats of its moves, so this passes on none of those.
import ./game { Choice, DealId, Game, ViewId }
import ./tree { Move }

// A deal that hasn't been released.
pub unique type Imagined { id: DealId }

pub type Dealing = dealt(Imagined) | abandoned | failed

pub fn imagine(view: ViewId, seed: u64) -> Dealing {
  match Game.deal(view, seed) {
    :dealt(id) => :dealt(Imagined { id })
    :abandoned => :abandoned
    :failed => :failed
  }
}

pub fn Imagined.turn(self) -> Game.turn {
  match Game.turn(@id) {
    :to_move(choice) => :to_move(in_order(choice))
    :over(scores) => :over(scores)
    :failed => :failed
  }
}

pub fn Imagined.play(edit self, move: Move) -> Game.play { Game.play(@id, move) }

pub fn Imagined.release(take self) { Game.release(@id) }

// Returns the same moves, from the lowest code to the highest, with no repeats.
pub fn in_order(take choice: Choice) -> Choice {
  claim result.side == choice.side
  claim every move in result.moves { choice.moves.has(move) }
  claim every move in choice.moves { result.moves.has(move) }
  claim result.moves.strictly_sorted((a, b) => a < b)

  choice.moves.sort()
  choice.moves.dedup()
  choice
}

// Two lists of the same moves look alike to the search.
pub proof fn order_and_repeats_are_lost(one: Choice, other: Choice) {
  require one.side == other.side
  require every move in one.moves { other.moves.has(move) }
  require every move in other.moves { one.moves.has(move) }

  claim identical(in_order(one), in_order(other))

  same_members_sorted(in_order(one).moves, in_order(other).moves, (a, b) => a < b)
}
