// Tests which moves a playout makes beyond the tree, and with a minimum of visits.
import ./fake_game {
  by_code, fake, moves_played, repeated, the_choice, think, usual, visits, with_minimum,
}

test "past the tree, any legal move may be played" with Game = fake(["a1 b1 = 1 0, a1 b2 = 2 0"]) {
  var scores = Set<Int>()
  for seed in 0..20 {
    var searcher = Searcher.new(Settings { ..usual, seed: u64(seed) })
    scores.add(
      think(edit searcher, [1], 1).alternatives[0].mean_score.to_int() else panic("a score")
    )
  }

  expect scores == Set.of([1, 2])
}

test "past the tree, each legal move is about as likely as the others"
    with Game = fake(["a1 b1 = 0 0, a1 b2 = 0 0, a1 b3 = 0 0, a1 b4 = 0 0, a1 b5 = 0 0"]) {
  var replies = Map<Move, Int>()
  for seed in 0..500 {
    var searcher = Searcher.new(Settings { ..usual, seed: u64(seed) })
    _ = think(edit searcher, [1], 1)
    reply = Game.play.calls.last() else panic("a move")
    replies.increment(reply.args.move)
  }

  // Each is played 100 times, give or take 9.
  expect replies.size == 5 and replies.all((_, count) => 70 <= count <= 130)
}

test "a deal is only asked for weights beyond the tree, and not again if it has none"
    with Game = fake(["a1 b2 a3 b4 = 1 0"]) {
  var searcher = Searcher.new(usual)
  Game.weigh.answer_next(:weighed([1.0]))
  _ = think(edit searcher, [1], 4)
  expect Game.weigh.calls.map(call => call.args.moves[0]) == [2, 3, 3, 4]
}

test "short moves take turns, however they're listed" (seed: u64) {
  moves: List<Move> = if each(false, true) { [3, 1, 2, 2] } else { [1, 2, 3] }
  with Game = fake([moves.map(move => "a{move} = {15 - 5 * move}").join(", ")]) {
    var searcher = with_minimum(4, seed)
    decision = think(edit searcher, moves, 12)
    expect moves_played() == repeated([1, 2, 3], 4)
    expect visits(decision) == [4, 4, 4] and decision.move == 1
    expect by_code(decision).map(option => option.available) == [12, 11, 10]
  }
}

test "a search that can't reach the minimum adds no playouts, and still answers" (seed: u64)
    with Game = fake([the_choice]) {
  var searcher = with_minimum(each(4, Int.max_value()), seed)
  decision = think(edit searcher, [1, 2, 3], 5)
  expect Game.deal.calls.size == 5 and visits(decision) == [2, 2, 1] and decision.move == 1
}

test "playouts that the minimum doesn't need go to the best move" (seed: u64)
    with Game = fake([the_choice]) {
  var whole = with_minimum(50, seed), parts = with_minimum(50, seed), plain = with_minimum(0, seed)
  decision = think(edit whole, [1, 2, 3], 1000)
  expect visits(decision) == [900, 50, 50]
  _ = think(edit parts, [1, 2, 3], 70)
  expect think(edit parts, [1, 2, 3], 930).alternatives == decision.alternatives
  expect visits(think(edit plain, [1, 2, 3], 1000)) == [985, 11, 4]
}

test "estimated visits count toward the minimum" (seed: u64)
    with Game = fake(["a1 = ~ 10, a2 = ~ 5, a3 = ~ 0"]) {
  settings = Settings { ..usual, sides: 1, seed, exploration: 0.01, look_ahead: 0, min_visits: 4 }
  var searcher = Searcher.new(settings)
  decision = think(edit searcher, [1, 2, 3], 20)
  expect visits(decision) == [12, 4, 4]
  expect decision.alternatives.all(option => option.estimated == option.visits)
}

test "a short move waits for a deal that allows it, and holds up no other" (seed: u64) {
  var searcher = with_minimum(4, seed, exploration: 0.01)
  with Game = fake(["a1 = 10, a3 = 0, a7 = 99"]) {
    decision = think(edit searcher, [1, 2, 3], 20)
    expect visits(decision) == [16, 0, 4] and decision.finished == 20
  }

  with Game = fake([the_choice]) {
    expect visits(think(edit searcher, [1, 2, 3], 4)) == [16, 4, 4]
  }
}

test "a short move that's being avoided is passed over" (seed: u64)
    with Game = fake(["a1 = 10, a2 = ?, a3 = 0"]) {
  var searcher = with_minimum(4, seed)
  decision = think(edit searcher, [1, 2, 3], 16)
  expect moves_played() == repeated([1, 2, 3, 2], 4)
  expect (decision.finished, decision.abandoned) == (8, 8)
  expect visits(decision) == [4, 0, 4] and decision.move == 1

  // Move 2 is now the only short one, so each detour goes to the best move.
  expect visits(think(edit searcher, [1, 2, 3], 8)) == [8, 0, 4]
  expect moves_played()[16..] == repeated([1, 2], 4)
}

test "when every move is being avoided, the minimum plays no part" {
  var third_moves = Set<Move>()
  for seed in 0..20 {
    with Game = fake(["a1 = ?, a2 = ?"]) {
      var searcher = with_minimum(4, u64(seed))
      expect think(edit searcher, [1, 2], 3) fails :nothing_finished
      played = moves_played()
      expect played[3 * seed..3 * seed + 2] == [1, 2]
      third_moves.add(played[3 * seed + 2])
    }
  }

  expect third_moves == Set.of([1, 2])
}
