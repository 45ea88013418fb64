// Compares whole searches with a plain model, which learns from what the game saw of each playout.
// It uses only the library's exports.
import ./game { Choice, Game }
import ./nopeek { Searcher, Settings }
import ./random_game {
  Call, Calls, Extras, Player, Playout, RandomGame, Turn, all_moves, max_moves, settings_for, sides,
}
import ./tree { Move, Side, Statistics }

with Game = RandomGame.new()

type Path = List<(Side, Move)>

data Counts {
  visits: Size = 0,
  estimated: Size = 0,
  available: Size = 0,
  scores: List<F64> = [],

  // This is a first move, and no playout of this turn that began with it has been counted.
  is_from_earlier_turn: Bool = false,
}

type Model {
  exploration: F64,
  look_ahead: Int?,
  min_visits: Int,
  counts: Map<Path, Counts> = Map(),
  avoided: Set<Path> = Set(),
  every_score: List<(Side, F64)> = [],

  // The path of each of this turn's playouts, and whether it was counted.
  history: List<(Path, Bool)> = [],

  // How many playouts the other first moves get before the avoided ones may have another chance.
  playouts_before_retry: Size = 0,
}

fn Model.scaled_mean(self, side: Side, counts: Counts) -> F64 {
  scores = @every_score.filter(score => score.0 == side).map(score => score.1)
  (lowest, highest) = (scores.min() else 0.0, scores.max() else 0.0)
  if lowest == highest { return 0.0 }
  (counts.scores.sum() / F64(counts.visits) - lowest) / (highest - lowest)
}

// Returns the counts that decide what's tried.
fn Model.current(self, path: Path) -> Counts? {
  counts = try @counts.get(path)
  if counts.is_from_earlier_turn { none } else { counts }
}

// This is the move's scaled mean, plus a bonus for having been neglected.
fn Model.priority_to_try(self, path: Path, side: Side, move: Move) -> F64 {
  line = path + [(side, move)]
  if @avoided.has(line) { return -1.0 }
  counts = @current(line) else return F64.infinity()
  doubt = (F64(counts.available).ln() / F64(counts.visits)).sqrt()
  @scaled_mean(side, counts) + @exploration * doubt
}

// Returns the short move that a playout has to begin with, if there's one.
fn Model.shortest_move(self, turn: Turn) -> Move? {
  for visits in 0..@min_visits {
    for move in all_moves {
      line: Path = [(turn.side, move)]
      counts = @current(line) else Counts {}
      if counts.visits == visits and turn.listed.has(move) and not @avoided.has(line) {
        return move
      }
    }
  }

  none
}

fn Model.expect_best_try(self, path: Path, turn: Turn) {
  if path.is_empty() and @shortest_move(turn) is some(move) {
    expect turn.move == move
    return
  }

  // If every move is being avoided, then none is.
  is_trapped = turn.listed.all(move => @avoided.has(path + [(turn.side, move)]))
  model = if is_trapped { Model { ..self, avoided: Set() } } else { self }
  tried = model.priority_to_try(path, turn.side, turn.move)
  expect turn.listed.has(turn.move)
  expect turn.listed.all(move => model.priority_to_try(path, turn.side, move) <= tried + 1e-9)
}

// In these two, `edge` is how many moves it took to get beyond the tree, if the playout did.
fn expect_weights_followed(playout: Playout, edge: Size?) {
  for made, turn in playout.turns {
    is_beyond = edge is some(moves) and made >= moves
    expect turn.listed.has(turn.move)
    expect turn.weights.size == if is_beyond and playout.has_weights { turn.listed.size } else { 0 }
    for at, weight in turn.weights {
      if turn.listed[at] == turn.move { expect weight > 0.0 or turn.weights.max() == 0.0 }
    }
  }
}

fn Model.expect_asked_in_time(self, playout: Playout, edge: Size?) {
  var due = List<Size>()
  for made in 1..=playout.turns.size {
    look_ahead = @look_ahead else break
    if made == playout.turns.size and playout.ending is some(:over | :given_up) { break }
    if made == max_moves or (edge is some(moves) and made - moves >= look_ahead) { due.push(made) }
  }

  expect playout.asked_after == due
  expect playout.turns.size == max_moves or playout.ending is not none
}

fn Model.learn(edit self, playout: Playout, players_moves: [Move]) {
  var turns = playout.turns, path = Path(), in_tree = List<(Path, Turn)>()
  turns[0].listed.retain(move => players_moves.has(move))
  for turn in turns {
    @expect_best_try(path, turn)
    in_tree.push((path, turn))
    path.push((turn.side, turn.move))
    if not @counts.has(path) { break }
  }

  edge: Size? = if @counts.has(path) { none } else { path.size }
  expect_weights_followed(playout, edge)
  @expect_asked_in_time(playout, edge)

  @history.push((path, playout.scores is not none))
  scores = playout.scores else {
    @abandon(path, turns)
    return
  }

  @playouts_before_retry = max(@playouts_before_retry - 1, 0)
  for side, score in scores { @every_score.push((side, score)) }
  for (before, turn) in in_tree {
    if not before.is_empty() or @playouts_before_retry == 0 { @reopen(before) }
    edit made = @counts.get_or_insert(before + [(turn.side, turn.move)], Counts {})
    if made.is_from_earlier_turn { made = Counts {} }
    made.visits += 1
    made.estimated += Int(playout.ending == :estimated)
    made.scores.push(scores[turn.side])
    for move in turn.listed {
      edit counts = @counts.get(before + [(turn.side, move)]) else continue
      if not counts.is_from_earlier_turn { counts.available += 1 }
    }
  }
}

fn Model.reopen(edit self, before: Path) {
  @avoided.retain(line => line[..line.size - 1] != before)
}

fn Model.is_dead_end(self, path: Path) -> Bool {
  counts = @current(path) else return true
  var in_a_row = 0, earlier_streaks = List<Int>()
  for (line, was_counted) in @history {
    if line.first_items(path.size) != path { continue }
    if was_counted { earlier_streaks.push(replace(edit in_a_row, 0)) } else { in_a_row += 1 }
  }

  in_a_row > counts.visits
    and (path.size == 1 or earlier_streaks.all(streak => in_a_row > 10 * streak))
}

// Steering compares plain means. An exact tie matters there, so this rounds as the library's does.
fn Model.running_mean(self, path: Path) -> F64 {
  counts = @counts.get(path) else return -F64.infinity()
  var mean = 0.0
  for at, score in counts.scores { mean += score / F64(at + 1) - mean / F64(at + 1) }
  mean
}

fn Model.abandon(edit self, take path: Path, turns: [Turn]) {
  first: Path = path[..1]
  if @avoided.has(first) {
    @reopen([])
    @playouts_before_retry = 0
  } else if @is_dead_end(first) {
    @avoided.add(first)
    @playouts_before_retry += 1
  } else {
    @playouts_before_retry = max(@playouts_before_retry - 1, 0)
  }

  while path.size > 1 and @is_dead_end(path) {
    before: Path = path[..path.size - 1]
    turn = turns[before.size]
    var lines = turn.listed.map(move => before + [(turn.side, move)])
    if turn.side != turns[0].side and turns[0].listed.size > 1 {
      lines.retain(line => @running_mean(line) >= @running_mean(path))
    }

    if lines.any(line => line != path and not @avoided.has(line)) {
      @avoided.add(path)
      return
    }

    @reopen(before)
    path = before
  }
}

fn Model.advance(edit self, edit searcher: Searcher, step: (Side, Move)) {
  expect searcher.advance(step.0, step.1) == @counts.has([step])
  var kept = Map<Path, Counts>()
  for path, counts in @counts {
    if path.size > 1 and path[0] == step {
      kept[path[1..]] = Counts { ..counts, is_from_earlier_turn: path.size == 2 }
    }
  }

  @counts = kept
  @avoided.clear()
  @history.clear()
  @playouts_before_retry = 0
  @every_score.clear()
  for path, counts in @counts {
    for score in counts.scores { @every_score.push((path[path.size - 1].0, score)) }
  }
}

// This is the move's scaled mean, less a deduction for having few visits.
fn Model.priority_to_recommend(self, side: Side, move: Move) -> F64 {
  counts = @counts.get([(side, move)]) else return -F64.infinity()
  cautious_mean = @scaled_mean(side, counts) - 1.0 / F64(counts.visits).sqrt()

  // That's from -1 to 1, so this puts a move after all that have been counted this turn.
  if counts.is_from_earlier_turn { cautious_mean - 3.0 } else { cautious_mean }
}

// Searches, and checks the answer against the model's counts.
fn Model.search(edit self, edit searcher: Searcher, player: Choice, playouts: Size) {
  earlier = Game.playouts.size
  decision: nopeek.Decision? = searcher.search(0, player, playouts) catch :nothing_finished { none }
  made = Game.playouts[earlier..]
  for playout in made { @learn(playout, player.moves) }

  is_known = player.moves.any(move => @counts.has([(player.side, move)]))
  expect (decision is not none) == is_known
  answer = decision else return
  finished = made.count(playout => playout.ending == :over)
  estimated = made.count(playout => playout.ending == :estimated)
  expect (answer.finished, answer.estimated) == (finished, estimated)
  expect answer.abandoned == playouts - finished - estimated
  expect answer.move == answer.alternatives[0].move
  expect answer.alternatives.map(option => option.move).sorted() == player.moves
  @expect_alternatives(player.side, answer.alternatives)
}

fn Model.expect_alternatives(self, side: Side, alternatives: [Statistics]) {
  for at, option in alternatives {
    counts = @counts.get([(side, option.move)]) else Counts {}
    expect (option.visits, option.available) == (counts.visits, counts.available)
    expect option.estimated == counts.estimated
    expect (option.mean_score - counts.scores.sum() / F64(max(counts.visits, 1))).abs() < 1e-9
    for better in alternatives[..at] {
      expect @priority_to_recommend(side, better.move) + 1e-9
        >= @priority_to_recommend(side, option.move)
      if (better.visits, better.mean_score) == (option.visits, option.mean_score)
          and (@current([(side, better.move)]) is none)
            == (@current([(side, option.move)]) is none) {
        expect better.move < option.move
      }
    }
  }
}

// Reads the counts at every node, by advancing to it in copies of the searcher and the model.
fn Model.expect_whole_tree(edit self, searcher: Searcher) {
  for side in 0..sides {
    var reader = copy searcher
    @search(edit reader, Choice { side, moves: all_moves }, 0)
    for move in all_moves {
      if not @counts.has([(side, move)]) { continue }
      var next = copy searcher, model = copy self
      model.advance(edit next, (side, move))
      model.expect_whole_tree(next)
    }
  }
}

fn expect_agreement(seed: u64, calls: [Call], extras: Extras = Extras {}) {
  settings = settings_for(seed, extras)
  Game.offer_weights(extras.has_weights)
  var searcher = Searcher.new(settings)
  Settings { exploration, look_ahead, min_visits, .. } = settings
  var model = Model { exploration, look_ahead, min_visits }
  for call in calls {
    match call {
      :search(player, playouts) => {
        Game.seat(player)
        choice = Choice { side: player.side, moves: player.moves() }
        model.search(edit searcher, choice, playouts)
      }
      :advance(side, move) => model.advance(edit searcher, (side, move))
      :follow_last_playout => model.advance(edit searcher, Game.likely_step())
    }

    expect searcher.size() == model.counts.size + 1
    model.expect_whole_tree(searcher)
  }
}

test "searches try, count and rank moves as a plain model does" (seed: u64, calls: Calls) {
  expect_agreement(seed, calls)
}

test "searches weigh and estimate as a plain model does" (seed: u64, calls: Calls, extras: Extras) {
  expect_agreement(seed, calls, Extras { ..extras, min_visits: 0 })
}

test "searches make up a minimum of visits as a plain model does" (
  seed: u64,
  calls: Calls,
  extras: Extras,
) {
  expect_agreement(seed, calls, extras)
}

test "a minimum agrees with the model over several turns, as moves stop being short" (seed: u64) {
  player = Player { side: 0, move: 0, others: [true; 4] }
  next = Player { ..player, side: 1 }
  calls: List<Call> = [
    :search(player, 30),
    :search(player, 30),
    :follow_last_playout,
    :search(next, 30),
  ]
  expect_agreement(seed, calls, Extras { min_visits: 5 })
}

type FewPlayouts = Int where 0 <= it <= 5

test "a turn agrees with the model while only some of the kept moves have been counted" (
  seed: u64,
  extras: Extras,
  next: Player,
  playouts: [FewPlayouts; 3],
) {
  forced = Player { side: (next.side + 2) % sides, move: 0, others: [false; 4] }
  earlier: List<Call> = [:search(forced, 30), :follow_last_playout]
  expect_agreement(seed, earlier + playouts.map(few => Call.search(next, few)), extras)
}

test "detours agree with the model when most playouts are abandoned" {
  player = Player { side: 0, move: 0, others: [each(false, true); 4] }
  Game.give_up_often()
  expect_agreement(u64(each(0..6)), List<Call>.filled(10, :search(player, 30)))
}

test "a well-grown tree agrees with the model, at each look-ahead" {
  player = Player { side: 0, move: 0, others: [false; 4] }
  extras = Extras { has_weights: true, look_ahead: each(0..=max_moves) }
  calls = List<Call>.filled(6, :search(player, 30)) + [:follow_last_playout]
  expect_agreement(3, calls, extras)
}

test "playouts that were abandoned last turn don't count toward a detour in this one" {
  zero = Player { side: 0, move: 0, others: [false; 4] }
  one = Player { ..zero, move: 1 }
  other = Player { side: 1, move: 0, others: [false, false, true, true] }
  earlier: List<Call> = [:search(one, 24), :search(zero, 2), :search(one, 3), :follow_last_playout]
  expect_agreement(23, earlier + [:search(zero, 12), :search(other, 3)])
}

test "rounding in the kept means doesn't decide how moves are ranked" {
  player = Player { side: 0, move: -1, others: [false, true, true, false] }
  expect_agreement(10513685941955157156, [:search(player, 24)])
}
