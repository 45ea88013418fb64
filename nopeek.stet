// Chooses moves in games with hidden cards, by Monte Carlo tree search over imagined deals.
// This file has the exports, and what they claim.
part playout, choosing, terms, blind, splitting

import random
import ./detours { Detours }
import ./game { Choice, DealId, Game, Problem, ViewId }
import ./imagined { Imagined, Position, imagine, in_order }
import ./policy
import ./scale { Scale }
import ./tree { Move, Side, Statistics, Step, Tree }
import ./weights

// Only a search reaches the game, so its claims cover every call that the library makes.
claim never uses Game except [Searcher.search]

// A search in turn reaches it only through imagined.stet, which hides a deal's id and the order of
// its moves. The claim of no peeking is in terms of these calls.
claim never uses Game except [
  imagine,
  Imagined.turn,
  Imagined.weigh,
  Imagined.estimate,
  Imagined.play,
  Imagined.release,
]

pub data Settings {
  // How many players or teams have a score of their own.
  sides: Int,
  seed: u64,

  // The weight of trying neglected moves, against scores that are scaled from 0 to 1.
  exploration: F64,

  // A playout that needs more moves than this is cut off, since some games can go on forever.
  max_moves: Int,

  // How many moves a playout makes beyond the tree before its deal is asked for an estimate. If
  // this is none, it's never asked.
  look_ahead: Int? = none,

  // Each of the player's moves is *short*, and is tried first, until it has had this many visits in
  // the current turn.
  min_visits: Int = 0,
}

pub data Decision {
  move: Move,

  // Each of the player's moves, from best to worst. The first is `move`.
  alternatives: List<Statistics>,

  // How many of this search's playouts ended in each way.
  finished: Size,
  estimated: Size,
  abandoned: Size,
}

// One player's search, which lasts from turn to turn.
pub type Searcher {
  settings: Settings,
  tree: Tree,
  scales: List<Scale>,
  detours: Detours,
  rng: random.Rng,
}

// How many of a search's playouts have met each fate.
data Tally { finished: Size = 0, estimated: Size = 0, abandoned: Size = 0 }

fn Tally.plus(self, fate: Fate) -> Tally {
  match fate {
    :finished(_) => Tally { ..self, finished: @finished + 1 }
    :estimated(_) => Tally { ..self, estimated: @estimated + 1 }
    :abandoned => Tally { ..self, abandoned: @abandoned + 1 }
  }
}

export fn Searcher.new(settings: Settings) -> Searcher fails Problem uses nothing {
  sides = Size.of(settings.sides) else fail :bad_settings
  if sides < 1 or settings.max_moves < 1 { fail :bad_settings }
  if not (settings.exploration.is_finite() and settings.exploration > 0.0) { fail :bad_settings }
  if settings.look_ahead is some(moves) and moves < 0 { fail :bad_settings }
  if settings.min_visits < 0 { fail :bad_settings }

  scales = List.filled(sides, Scale.new())
  Searcher {
    settings,
    tree: Tree.new(),
    scales,
    detours: Detours.new(),
    rng: random.new(settings.seed),
  }
}

// Runs more playouts, each in a new deal, and recommends one of the player's real moves. If this
// fails, the playouts that had been counted stay in the tree.
export fn Searcher.search(edit self, view: ViewId, player: Choice, playouts: Size) -> Decision
    fails Problem uses Game {
  // No peeking. Two searches from the same searcher, whose games follow the same script, give the
  // same decision or problem, and leave the same searcher. Their views, their deals' ids, and the
  // order and repeats of any moves may all differ.
  claim every script: Script {
    if game_follows(script) {
      (old self).blind_search(script, in_order(player), playouts) is some(blind)
        and identical(blind.searcher, self)
        and (if succeeds { blind.outcome is :gave(same) and identical(same, result) })
        and if fails problem { blind.outcome is :failed(same) and same == problem }
    }
  }

  // The search ends even if a game would go on forever, and the next one has the same settings.
  claim terminates
  claim identical(@settings, old @settings)

  // The view isn't changed on its way back to the game.
  claim before Game.deal(asked, _) { asked == view }

  // A move is only played if the deal has just listed it, with no other move played since.
  claim before Game.play(deal, move) {
    last Game.turn(deal) returned :to_move(choice) and choice.moves.has(move)
  }

  claim before Game.play(_, _) {
    after Game.play(_, _) returned _ { Game.turn called }
  }

  // An estimate needs a look-ahead, and a deal that has just said that it isn't over.
  claim before Game.estimate(_) {
    (old @settings).look_ahead is not none
      and last Game.turn returned :to_move(_)
      and after Game.play(_, _) returned _ { Game.turn called }
  }

  // One deal is live at a time. Only that one is used or released, and none is left at the end.
  claim before Game.deal(_, _) { live_deals() == 0 }
  claim before Game.turn(deal) { is_live(deal) }
  claim before Game.weigh(deal, _) { is_live(deal) }
  claim before Game.estimate(deal) { is_live(deal) }
  claim before Game.play(deal, _) { is_live(deal) }
  claim before Game.release(deal) { is_live(deal) }
  claim live_deals() == 0

  // The move is one that the player can really make, and the alternatives are just those moves.
  claim if succeeds { player.moves.has(result.move) }
  claim if succeeds {
    (every option in result.alternatives { player.moves.has(option.move) })
      and every move in player.moves { result.alternatives.any(option => option.move == move) }
  }

  // Every playout is made and counted once, and nothing is learned unless one ends or is estimated.
  claim if succeeds {
    Game.deal.calls.size == playouts
      and result.finished + result.estimated + result.abandoned == playouts
  }

  claim if succeeds {
    result.finished == ended_playouts() and result.estimated == estimates()
  }

  claim Game.turn returned :over(_)
    or Game.estimate returned :estimated(_)
    or @has_counts_of(old self)

  sorted_choice = in_order(player)
  start = Start.new(sorted_choice, @settings.sides)
  var tally = Tally {}
  for done in 0..playouts {
    invariant tally.finished + tally.estimated + tally.abandoned == done
    invariant live_deals() == 0 and Game.deal.calls.size == done
    invariant ended_playouts() == tally.finished and estimates() == tally.estimated
    invariant tally.finished + tally.estimated > 0 or @has_counts_of(old self)
    invariant every script: Script {
      if game_follows(script) {
        identical(
          @blind_rest(script, sorted_choice, start, playouts, done, tally),
          (old self).blind_search(script, sorted_choice, playouts),
        )
      }
    }

    tally = tally.plus(@try_deal(view, start))
  }

  @decide(sorted_choice, tally)
}

// Follows a move that was really made, by any side, and keeps what was learned about the play after
// it. This begins a turn. Returns false if the move was new to the tree, which then starts again.
export fn Searcher.advance(edit self, side: Int, move: Move) -> Bool fails Problem uses nothing {
  claim fails == not 0 <= side < (old @settings).sides
  claim if fails { identical(self, old self) }

  // The settings and the random numbers are kept.
  claim identical(self, Searcher { ..old self, tree: @tree, scales: @scales, detours: @detours })

  // No earlier playout is left in the counts that the new turn's moves are tried and ranked by.
  claim if succeeds { @tree.is_root_untried() }

  // A tree that starts again has forgotten all that it had learned.
  claim if succeeds and not result {
    identical(@tree, Tree.new())
      and identical(@detours, Detours.new())
      and every scale in @scales { identical(scale, Scale.new()) }
  }

  if not 0 <= side < @settings.sides { fail :unknown_side }
  @detours = Detours.new()  // They name nodes, which are about to be renumbered.
  was_known = @tree.advance(side, move)

  // A large stake in a dropped line would make the moves that are left all look alike.
  @scales = @tree.scales(@settings.sides)
  was_known
}

// Returns how many nodes the tree has, including its root.
export fn Searcher.size(self) -> Size { @tree.size() }

export fn explain(problem: Problem) -> Str { problem.message }

fn Searcher.decide(self, player: Choice, tally: Tally) -> Decision fails Problem {
  alternatives = @alternatives(player)
  if alternatives[0].visits == 0 { fail :nothing_finished }
  Tally { finished, estimated, abandoned } = tally
  Decision { move: alternatives[0].move, alternatives, finished, estimated, abandoned }
}

// Returns what's known about each of a side's moves at the root, from best to worst. Those that
// haven't been counted this turn come last, with what was kept from earlier turns.
fn Searcher.alternatives(self, choice: Choice) -> List<Statistics> {
  claim every option in result { choice.moves.has(option.move) }
  claim every move in choice.moves { result.any(option => option.move == move) }

  options = choice.moves.map(move => @tree.statistics(tree.root, choice.side, move))
  counted = options.filter(option => option.visits > 0)
  waiting = options.filter(option => option.visits == 0)
  kept = waiting.map(option => @tree.kept_statistics(choice.side, option.move))
  policy.ranked(counted, @scales[choice.side]) + policy.ranked(kept, @scales[choice.side])
}
