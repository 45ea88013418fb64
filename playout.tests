// Tests how a playout ends: at the move limit, abandoned, or with a game's mistake.
import ./fake_game { decide, fake, mixed_game, think, usual }

test "a game may last exactly max_moves" with Game = fake(["a1 b1 = 1 0"]) {
  expect decide([1], Settings { ..usual, max_moves: 2 }).finished == 300
  expect decide([1], Settings { ..usual, max_moves: 1 }) fails :nothing_finished
}

test "abandoned playouts change no counts" {
  var searcher = Searcher.new(Settings { ..usual, max_moves: 3 })
  before = with Game = mixed_game() { think(edit searcher, [1, 2]) }
  earlier = searcher.tree
  with Game = fake([each("", "a1 b1 = ?, a2 b7 = ?", "a1 b2 a1 b1 = 1 0")]) {
    expect think(edit searcher, [1, 2], 20) == Decision { ..before, finished: 0, abandoned: 20 }
    expect searcher.tree == earlier and Game.live.is_empty()
  }
}

// Expects a search to report a problem with its first deal, to release that, and to learn nothing.
fn expect_stopped_by(problem: Problem, deal: Str, settings: Settings = usual) {
  with Game = fake([deal]) {
    var searcher = Searcher.new(settings), reported: Problem? = none
    _ = think(edit searcher, [1]) catch e { reported = e }
    expect reported == problem and searcher.size() == 1
    expect Game.dealt == 1 and Game.live.is_empty()
  }
}

test "a game's mistake is reported, and its deal is released" {
  (deal, problem) = each(
    ("a1 c1 = 0 0", Problem.unknown_side),
    ("b1 = 0 0", Problem.deal_does_not_fit),
    ("a2 = 0 0", Problem.deal_does_not_fit),
    ("= 0 0", Problem.deal_does_not_fit),
    ("a1 = 0", Problem.bad_scores),
    ("a1 = 0 0 0", Problem.bad_scores),
    ("a1 = 0 infinite", Problem.bad_scores),
    ("a1 b1 = !", Problem.game_failed),
  )

  expect_stopped_by(problem, deal)
}

test "a score that isn't finite is refused, for any side" with Game = fake(["a1 = 0 0"]) {
  bad = each(F64.infinity(), -F64.infinity(), 0.0 / 0.0)
  Game.turn.answer_next(:to_move(Choice { side: 0, moves: [1] }))
  Game.turn.answer_next(:over(each([bad, 0.0], [0.0, bad])))
  expect decide([1]) fails :bad_scores
}

test "a failed or empty answer ends the search" with Game = mixed_game() {
  expect decide([]) fails :no_moves
  Game.turn.answer_next(:to_move(Choice { side: 0, moves: [] }))
  expect decide([1]) fails :no_moves
  Game.turn.answer_next(:failed)
  expect decide([1]) fails :game_failed
  Game.deal.answer_next(:failed)
  expect decide([1]) fails :game_failed
  expect Game.live.is_empty()
}

test "an unknown side is refused, from the view or from a deal" with Game = fake(["a1 = 0 0"]) {
  var searcher = Searcher.new(usual)
  stranger = Choice { side: each(Int.min_value(), -1, 2, Int.max_value()), moves: [1] }
  expect searcher.search(0, stranger, 1) fails :unknown_side
  Game.turn.answer_next(:to_move(stranger))
  expect think(edit searcher, [1]) fails :unknown_side
  expect Game.dealt == 1 and Game.live.is_empty()
}

test "a bad weight or a failure to weigh ends the search, and the deal is released" {
  (answer, problem) = each(
    (Game.weigh.weighed([-1.0]), Problem.bad_weights),
    (Game.weigh.weighed([]), Problem.bad_weights),
    (Game.weigh.failed, Problem.game_failed),
  )

  Game.weigh.answer_next(answer)
  expect_stopped_by(problem, "a1 b1 = 1 0")
}

test "a bad estimate or a failure to estimate ends the search, and the deal is released" {
  (answer, problem) = each(
    (Game.estimate.estimated([0.0, 0.0 / 0.0]), Problem.bad_scores),
    (Game.estimate.estimated([0.0]), Problem.bad_scores),
    (Game.estimate.failed, Problem.game_failed),
  )

  Game.estimate.answer_next(answer)
  expect_stopped_by(problem, "a1 b1 = 1 0", Settings { ..usual, look_ahead: 0 })
}

test "an estimate doesn't hide a deal that has no moves" with Game = fake(["a1 b1 = 1 0"]) {
  Game.turn.answer_next(:to_move(Choice { side: 0, moves: [1] }))
  Game.turn.answer_next(:to_move(Choice { side: 1, moves: [] }))
  expect decide([1], Settings { ..usual, look_ahead: 0 }) fails :no_moves
  expect Game.estimate never called
}
