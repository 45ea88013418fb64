// What the library asks of the caller's game. This port is all that it ever learns of the cards.
import ./tree { Move }

// The caller's own number for what one player knows.
pub type ViewId = u64

// The caller's own number for an imagined game.
pub type DealId = u64

// The side whose turn it is, and its legal moves. Their order doesn't matter, and nor do repeats.
pub data Choice { side: Int, moves: List<Move> }

// The answer `abandoned` gives up on one playout, and `failed` ends the search.
pub port Game {
  // Imagines a game that agrees with all that the player knows, using only `seed` for chance.
  deal(view: ViewId, seed: u64) -> dealt(DealId) | abandoned | failed

  // Says who is to move, or else each side's final score, where more is better.
  turn(deal: DealId) -> to_move(Choice) | over(List<F64>) | failed

  // Gives a weight to each of the moves that were just listed, which are passed from the lowest
  // code to the highest, with no repeats. A deal that's `unweighted` isn't asked again.
  weigh(deal: DealId, moves: [Move]) -> weighed(List<F64>) | unweighted | failed

  // Estimates each side's final score, in a game that isn't over.
  estimate(deal: DealId) -> estimated(List<F64>) | declined | failed

  play(deal: DealId, move: Move) -> played | abandoned | failed

  // Each deal is released before the next is asked for. A call that runs out of memory stops where
  // it is, so the caller then has to release the one that's left.
  release(deal: DealId)
}

pub table Problem   | message: Str {
  bad_settings      | "sides and max_moves must be 1 or more, look_ahead and min_visits 0 or more, and exploration finite and above 0"
  unknown_side      | "a side is negative, or isn't below the number of sides"
  no_moves          | "a side is to move, but has no legal moves"
  deal_does_not_fit | "a deal doesn't begin with this player to make one of its moves"
  bad_scores        | "a finished game or an estimate must have one finite score for each side"
  bad_weights       | "a deal that weighs its moves must give each one a finite weight, from 0 up"
  game_failed       | "the game stopped the search"
  nothing_finished  | "no move has a finished or estimated playout, so there's none to recommend"
}
