// Chooses moves in games with hidden cards, by Monte Carlo tree search over imagined deals.
part blind, splitting

import random
import ./detours { Detours }
import ./game { Choice, DealId, Game, Problem, ViewId }
import ./imagined { Imagined, Position, imagine, in_order }
import ./policy
import ./scale { Scale }
import ./tree { Move, Side, Statistics, Step, Tree }
import ./weights

// Only a search reaches the game, so its claims cover every call that the library makes.
claim never uses Game except [Searcher.search]

claim never uses Game except [
  imagine,
  Imagined.turn,
  Imagined.weigh,
  Imagined.estimate,
  Imagined.play,
  Imagined.release,
]

pub data Settings {
  // How many players or teams have a score of their own.
  sides: Int,
  seed: u64,

  // The weight of trying neglected moves, against scores that are scaled from 0 to 1.
  exploration: F64,

  // A playout that needs more moves than this is cut off, since some games can go on forever.
  max_moves: Int,

  // How many moves a playout makes beyond the tree before its deal is asked for an estimate. If
  // this is none, it's never asked.
  look_ahead: Int? = none,

  // Each of the player's moves is *short*, and is tried first, until it has had this many visits in
  // the current turn.
  min_visits: Int = 0,
}

pub data Decision {
  move: Move,

  // Each of the player's moves, from best to worst. The first is `move`.
  alternatives: List<Statistics>,

  // How many of this search's playouts ended in each way.
  finished: Size,
  estimated: Size,
  abandoned: Size,
}

// One player's search, which lasts from turn to turn.
pub type Searcher {
  settings: Settings,
  tree: Tree,
  scales: List<Scale>,
  detours: Detours,
  rng: random.Rng,
}

// Where every playout begins. The moves are a set, since each deal's are looked up in it.
data Start { side: Side, moves: Set<Move> }

fn Start.new(player: Choice, sides: Int) -> Start fails Problem {
  check(player, sides)
  Start { side: player.side, moves: Set.of(player.moves) }
}

// One playout, as far as it has got.
data Playout {
  rng: random.Rng,
  played: Size = 0,

  // Its steps in the tree, and where they lead, which is none once it has left the tree.
  line: List<Step> = [],
  node: tree.NodeId? = tree.root,

  // The deal has said that it has no weights. Asking at every move would slow whist by a tenth.
  is_unweighted: Bool = false,

  // These are none unless it has reached the end of the game, or been estimated.
  scores: List<F64>? = none,
  is_estimate: Bool = false,
}

type Fate = finished | estimated | abandoned

fn Playout.fate(self) -> Fate {
  if @scores is none { :abandoned } else if @is_estimate { :estimated } else { :finished }
}

// How many of a search's playouts have met each fate.
data Tally { finished: Size = 0, estimated: Size = 0, abandoned: Size = 0 }

fn Tally.plus(self, fate: Fate) -> Tally {
  match fate {
    :finished => Tally { ..self, finished: @finished + 1 }
    :estimated => Tally { ..self, estimated: @estimated + 1 }
    :abandoned => Tally { ..self, abandoned: @abandoned + 1 }
  }
}

export fn Searcher.new(settings: Settings) -> Searcher fails Problem uses nothing {
  sides = Size.of(settings.sides) else fail :bad_settings
  if sides < 1 or settings.max_moves < 1 { fail :bad_settings }
  if not (settings.exploration.is_finite() and settings.exploration > 0.0) { fail :bad_settings }
  if settings.look_ahead is some(moves) and moves < 0 { fail :bad_settings }
  if settings.min_visits < 0 { fail :bad_settings }

  scales = List.filled(sides, Scale.new())
  Searcher {
    settings,
    tree: Tree.new(),
    scales,
    detours: Detours.new(),
    rng: random.new(settings.seed),
  }
}

// Runs more playouts, each in a new deal, and recommends one of the player's real moves. If this
// fails, the playouts that had been counted stay in the tree.
export fn Searcher.search(edit self, view: ViewId, player: Choice, playouts: Size) -> Decision
    fails Problem uses Game {
  // No peeking. Two searches from the same searcher, whose games follow the same script, give the
  // same decision or problem, and leave the same searcher. Their views, their deals' ids, and the
  // order and repeats of any moves may all differ.
  claim every script: Script {
    if game_follows(script) {
      (old self).blind_search(script, in_order(player), playouts) is some(blind)
        and identical(blind.searcher, self)
        and (if succeeds { blind.outcome is :gave(same) and identical(same, result) })
        and if fails problem { blind.outcome is :failed(same) and same == problem }
    }
  }

  // The search ends even if a game would go on forever, and the next one has the same settings.
  claim terminates
  claim identical(@settings, old @settings)

  // The view isn't changed on its way back to the game.
  claim before Game.deal(asked, _) { asked == view }

  // A move is only played if the deal has just listed it, with no other move played since.
  claim before Game.play(deal, move) {
    last Game.turn(deal) returned :to_move(choice) and choice.moves.has(move)
  }

  claim before Game.play(_, _) {
    after Game.play(_, _) returned _ { Game.turn called }
  }

  // An estimate needs a look-ahead, and a deal that has just said that it isn't over.
  claim before Game.estimate(_) {
    (old @settings).look_ahead is not none
      and last Game.turn returned :to_move(_)
      and after Game.play(_, _) returned _ { Game.turn called }
  }

  // One deal is live at a time. Only that one is used or released, and none is left at the end.
  claim before Game.deal(_, _) { live_deals() == 0 }
  claim before Game.turn(deal) { is_live(deal) }
  claim before Game.weigh(deal, _) { is_live(deal) }
  claim before Game.estimate(deal) { is_live(deal) }
  claim before Game.play(deal, _) { is_live(deal) }
  claim before Game.release(deal) { is_live(deal) }
  claim live_deals() == 0

  // The move is one that the player can really make, and the alternatives are just those moves.
  claim if succeeds { player.moves.has(result.move) }
  claim if succeeds {
    (every option in result.alternatives { player.moves.has(option.move) })
      and every move in player.moves { result.alternatives.any(option => option.move == move) }
  }

  // Every playout is made and counted once, and nothing is learned unless one ends or is estimated.
  claim if succeeds {
    Game.deal.calls.size == playouts
      and result.finished + result.estimated + result.abandoned == playouts
  }

  claim if succeeds {
    result.finished == ended_playouts() and result.estimated == estimates()
  }

  claim Game.turn returned :over(_)
    or Game.estimate returned :estimated(_)
    or @has_counts_of(old self)

  first = in_order(player)
  start = Start.new(first, @settings.sides)
  var tally = Tally {}
  for done in 0..playouts {
    invariant tally.finished + tally.estimated + tally.abandoned == done
    invariant live_deals() == 0 and Game.deal.calls.size == done
    invariant ended_playouts() == tally.finished and estimates() == tally.estimated
    invariant tally.finished + tally.estimated > 0 or @has_counts_of(old self)
    invariant every script: Script {
      if game_follows(script) {
        identical(
          @blind_rest(script, first, start, playouts, done, tally),
          (old self).blind_search(script, first, playouts),
        )
      }
    }

    tally = tally.plus(@try_deal(view, start))
  }

  @decide(first, tally)
}

// Follows a move that was really made, by any side, and keeps what was learned about the play after
// it. This begins a turn. Returns false if the move was new to the tree, which then starts again.
export fn Searcher.advance(edit self, side: Int, move: Move) -> Bool fails Problem uses nothing {
  claim fails == not 0 <= side < (old @settings).sides
  claim if fails { identical(self, old self) }

  // The settings and the random numbers are kept.
  claim identical(self, Searcher { ..old self, tree: @tree, scales: @scales, detours: @detours })

  // No earlier playout is left in the counts that the new turn's moves are tried and ranked by.
  claim if succeeds { @tree.is_root_untried() }

  // A tree that starts again has forgotten all that it had learned.
  claim if succeeds and not result {
    identical(@tree, Tree.new())
      and identical(@detours, Detours.new())
      and every scale in @scales { identical(scale, Scale.new()) }
  }

  if not 0 <= side < @settings.sides { fail :unknown_side }
  @detours = Detours.new()  // They name nodes, which are about to be renumbered.
  was_known = @tree.advance(side, move)

  // A large stake in a dropped line would make the moves that are left all look alike.
  @scales = @tree.scales(@settings.sides)
  was_known
}

// Returns how many nodes the tree has, including its root.
export fn Searcher.size(self) -> Size { @tree.size() }

export fn explain(problem: Problem) -> Str { problem.message }

fn Searcher.decide(self, player: Choice, tally: Tally) -> Decision fails Problem {
  alternatives = @alternatives(player)
  if alternatives[0].visits == 0 { fail :nothing_finished }
  Tally { finished, estimated, abandoned } = tally
  Decision { move: alternatives[0].move, alternatives, finished, estimated, abandoned }
}

// Returns what's known about each of a side's moves at the root, from best to worst. Those that
// haven't been counted this turn come last, with what was kept from earlier turns.
fn Searcher.alternatives(self, choice: Choice) -> List<Statistics> {
  claim every option in result { choice.moves.has(option.move) }
  claim every move in choice.moves { result.any(option => option.move == move) }

  options = choice.moves.map(move => @tree.statistics(tree.root, choice.side, move))
  counted = options.filter(option => option.visits > 0)
  waiting = options.filter(option => option.visits == 0)
  kept = waiting.map(option => @tree.kept_statistics(choice.side, option.move))
  policy.ranked(counted, @scales[choice.side]) + policy.ranked(kept, @scales[choice.side])
}

// Plays out one new deal, and counts it unless it's abandoned.
fn Searcher.try_deal(edit self, view: ViewId, start: Start) -> Fate fails Problem {
  // A playout that's abandoned, for any reason, or that fails, changes no counts.
  claim (succeeds and result != :abandoned) or @has_counts_of(old self)
  claim if succeeds { is_only_ending(result) }
  claim if Game.play returned :abandoned { succeeds and result == :abandoned }

  claim every script: Script {
    if game_follows(script) {
      (old self).blind_deal(script, start) is some(blind)
        and identical(blind.searcher, self)
        and (if succeeds { blind.outcome is :gave(same) and same == result })
        and if fails problem { blind.outcome is :failed(same) and same == problem }
    }
  }

  (seed, fresh) = @draw()
  var deal = match imagine(view, seed) {
    :dealt(dealt) => dealt
    :abandoned => return :abandoned
    :failed => fail :game_failed
  }

  // A `cleanup` wouldn't do for this, since registering one takes memory, which may have run out.
  playout = @play_out(edit deal, start, fresh) catch problem {
    deal.release()
    fail problem
  }

  deal.release()
  @learn(playout)
  playout.fate()
}

// Returns a seed for the next deal, and a playout with random numbers of its own.
fn Searcher.draw(edit self) -> (u64, Playout) {
  var rng = random.new(@rng.next())
  seed = rng.next()
  (seed, Playout { rng })
}

// Plays a deal until it's over, estimated or abandoned. This only reads the searcher, so an
// abandoned playout leaves nothing to undo.
fn Searcher.play_out(self, edit deal: Imagined, start: Start, take playout: Playout) -> Playout
    fails Problem {
  proved require playout.scores is none
  claim if succeeds { is_only_ending(result.fate()) }

  // The move after a weighing doesn't have a weight of 0 while another has more.
  claim before Game.play(_, move) {
    after Game.weigh(_, moves) returned :weighed(given) {
      Game.play called or respects(given, moves, move)
    }
  }

  // Its scores are the game's own, and a real result is never replaced.
  claim if succeeds and result.scores is some(scores) {
    if result.is_estimate {
      last Game.estimate returned :estimated(given) and identical(given, scores)
    } else {
      last Game.turn returned :over(given) and identical(given, scores)
    }
  }

  claim every script: Script {
    if game_follows(script) {
      @blind_playout(script, old deal.position, start, playout) is some(blind)
        and (if succeeds { blind is :gave(same) and identical(same, result) })
        and if fails problem { blind is :failed(same) and same == problem }
    }
  }

  loop {
    decreases @settings.max_moves - playout.played
    invariant playout.scores is none and ended_playouts() == 0 and estimates() == 0
    invariant after Game.weigh(_, _) returned _ { Game.play called }
    invariant every script: Script {
      if game_follows(script) {
        identical(
          @blind_playout(script, deal.position, start, playout),
          @blind_playout(script, old deal.position, start, old playout),
        )
      }
    }

    choice = match deal.turn() {
      :to_move(listed) => @allowed(playout, start, listed)
      :over(scores) => return @ended(playout, scores, is_estimate: false)
      :failed => fail :game_failed
    }

    if @wants_estimate(playout) {
      match deal.estimate() {
        :estimated(scores) => return @ended(playout, scores, is_estimate: true)
        :declined => {}
        :failed => fail :game_failed
      }
    }

    if playout.played >= @settings.max_moves { return playout }
    move = @next_move(deal, edit playout, choice)
    match deal.play(move) {
      :played => {}
      :abandoned => return playout
      :failed => fail :game_failed
    }
  }
}

// Checks a deal's turn, and returns the moves that the playout may choose from.
fn Searcher.allowed(self, playout: Playout, start: Start, take choice: Choice) -> Choice
    fails Problem {
  // They're just the moves that this deal listed. At the root, the player has to have them too.
  claim if succeeds {
    result.side == choice.side and every move: Move {
      result.moves.has(move)
        == (choice.moves.has(move) and (playout.played > 0 or start.moves.has(move)))
    }
  }

  check(choice, @settings.sides)
  if playout.played == 0 {
    choice.moves.retain(move => start.moves.has(move))
    if choice.side != start.side or choice.moves.is_empty() { fail :deal_does_not_fit }
  }

  choice
}

fn Searcher.wants_estimate(self, playout: Playout) -> Bool {
  look_ahead = @settings.look_ahead else return false
  playout.played >= @settings.max_moves
    or (playout.node is none and playout.played - playout.line.size >= look_ahead)
}

fn Searcher.next_move(self, deal: Imagined, edit playout: Playout, take choice: Choice) -> Move
    fails Problem {
  // The deal is asked for weights just when the playout is beyond the tree, unless it has none.
  claim Game.weigh.calls.size == Int((old playout).node is none and not (old playout).is_unweighted)
  claim playout.is_unweighted == (old playout).is_unweighted or Game.weigh returned :unweighted
  claim if succeeds { choice.moves.has(result) }
  claim if succeeds {
    every Game.weigh(_, moves) returned answer {
      moves == choice.moves and if answer is :weighed(given) { respects(given, moves, result) }
    }
  }

  if playout.node is some(here) { return @move_in_tree(edit playout, here, choice) }
  answer = if playout.is_unweighted { :unweighted } else { deal.weigh(choice.moves) }
  playout.move_beyond_tree(choice.moves, answer)
}

// Takes a step from a node. If that move is new to the tree, the playout is then beyond it.
fn Searcher.move_in_tree(
  self,
  edit playout: Playout,
  here: tree.NodeId,
  take choice: Choice,
) -> Move {
  // The step notes as legal just the moves that were allowed.
  claim playout.line.last() is some(step)
    and playout.line == (old playout).line + [step]
    and (step.side, step.move) == (choice.side, result)
    and step.legal == choice.moves

  // A playout's first move is the shortest, if there's any short move to take.
  claim if (old playout).played == 0 and @settings.min_visits > 0 {
    every move in choice.moves {
      if @is_short_and_open(choice.side, move) { @is_shortest(choice, result) }
    }
  }

  // The minimum decides no other move.
  claim Searcher.move_to_try returned result
    or ((old playout).played == 0 and @is_short_and_open(choice.side, result))

  // With no minimum, nothing is short, so there's no need to look up each move twice.
  may_be_short = playout.played == 0 and @settings.min_visits > 0
  short: Move? = if may_be_short { @shortest_move(choice) } else { none }
  move = short else @move_to_try(here, choice, edit playout.rng)
  playout.played += 1
  playout.node = @tree.child(here, choice.side, move)
  playout.line.push(Step { side: choice.side, legal: choice.moves, move })
  move
}

fn Playout.move_beyond_tree(edit self, moves: [Move], answer: Game.weigh) -> Move fails Problem {
  claim if succeeds and answer is :weighed(given) { respects(given, moves, result) }

  @played += 1
  @is_unweighted = answer is :unweighted
  match answer {
    :weighed(given) => moves[weights.draw(moves.size, given, edit @rng)]
    :unweighted => moves[@rng.below(moves.size)]
    :failed => fail :game_failed
  }
}

fn Searcher.ended(self, take playout: Playout, take scores: List<F64>, is_estimate: Bool) -> Playout
    fails Problem {
  claim if succeeds {
    result.is_estimate == is_estimate and result.scores is some(kept) and identical(kept, scores)
  }

  if playout.played == 0 { fail :deal_does_not_fit }
  if scores.size != @settings.sides or scores.any(x => not x.is_finite()) { fail :bad_scores }
  playout.scores = scores
  playout.is_estimate = is_estimate
  playout
}

// Counts a playout that has scores, or steers around one that was abandoned.
fn Searcher.learn(edit self, playout: Playout) {
  scores = playout.scores else {
    @detours.note_abandoned(@tree, playout.line)
    return
  }

  @detours.note_counted(@tree, playout.line)
  @tree.record(playout.line, scores, playout.is_estimate)
  for side, score in scores { @scales[side].include(score) }
}

// Returns the short move with the fewest visits, of those at the root that this deal allows and
// that aren't being avoided.
fn Searcher.shortest_move(self, choice: Choice) -> Move? {
  claim if result is some(move) { @is_shortest(choice, move) }
  claim if result is none {
    every move in choice.moves { not @is_short_and_open(choice.side, move) }
  }

  var options = choice.moves.map(move => @tree.statistics(tree.root, choice.side, move))
  options.retain(option => not @detours.avoids(tree.root, choice.side, option.move))
  fewest = try options.min_by(option => (option.visits, option.move))
  if fewest.visits < @settings.min_visits { fewest.move } else { none }
}

fn Searcher.move_to_try(self, node: tree.NodeId, choice: Choice, edit rng: random.Rng) -> Move {
  claim choice.moves.has(result)

  var options = choice.moves.map(move => @tree.statistics(node, choice.side, move))
  @detours.steer(node, choice.side, edit options)
  policy.move_to_try(options, @scales[choice.side], @settings.exploration, edit rng)
}

fn check(choice: Choice, sides: Int) fails Problem {
  if not 0 <= choice.side < sides { fail :unknown_side }
  if choice.moves.is_empty() { fail :no_moves }
}

spec fn Searcher.has_counts_of(self, other: Searcher) -> Bool {
  identical(@tree, other.tree) and identical(@scales, other.scales)
}

spec fn Searcher.visits(self, side: Side, move: Move) -> Size {
  @tree.statistics(tree.root, side, move).visits
}

// The move is short, and isn't being avoided.
spec fn Searcher.is_short_and_open(self, side: Side, move: Move) -> Bool {
  @visits(side, move) < @settings.min_visits and not @detours.avoids(tree.root, side, move)
}

// Any other move that's short and open has more visits, or as many and a higher code.
spec fn Searcher.is_shortest(self, choice: Choice, move: Move) -> Bool {
  choice.moves.has(move) and @is_short_and_open(choice.side, move) and every other in choice.moves {
    if @is_short_and_open(choice.side, other) {
      (@visits(choice.side, move), move) <= (@visits(choice.side, other), other)
    }
  }
}

spec fn respects(given: [F64], moves: [Move], move: Move) -> Bool {
  given.size == moves.size and any at in 0..moves.size {
    moves[at] == move and (given[at] > 0.0 or every weight in given { weight == 0.0 })
  }
}

spec fn ended_playouts() -> Int { Game.turn.calls.count(call => call.result is :over(_)) }

spec fn estimates() -> Int {
  Game.estimate.calls.count(call => call.result is :estimated(_))
}

// The game has ended one playout in this way, and given no other scores.
spec fn is_only_ending(fate: Fate) -> Bool {
  ended_playouts() == Int(fate == :finished) and estimates() == Int(fate == :estimated)
}

// How many deals the game has handed out in this call, less the releases.
spec fn live_deals() -> Int {
  Game.deal.calls.count(call => call.result is :dealt(_)) - Game.release.calls.size
}

spec fn is_live(deal: DealId) -> Bool {
  live_deals() == 1 and last Game.deal returned :dealt(latest) and latest == deal
}
