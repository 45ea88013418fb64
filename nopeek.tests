// Tests what a search recommends, its seed and settings, and then trees that are reused.
import ./fake_game {
  decide, fake, mixed_game, moves_played, repeated, the_choice, think, usual, visits, with_minimum,
}

test "the opponent is expected to find its best reply"
    with Game = fake(["a1 b1 = 9 0, a1 b2 = 9 0, a1 b3 = 9 0, a1 b4 = 0 9, a2 b1 = 5 4"]) {
  decision = decide([1, 2])
  expect decision.move == 2 and decision.alternatives.map(option => option.move) == [2, 1]
  expect (decision.finished, decision.abandoned) == (300, 0)
  expect decision.alternatives.sum(option => option.visits) == 300
  expect Game.dealt == 300 and Game.live.is_empty()
}

test "the player can't count on knowing the deal at its next turn"
    with Game =
      fake(["a1 a1 = 10 0, a1 a2 = 0 0, a2 = 7 0", "a1 a1 = 0 0, a1 a2 = 10 0, a2 = 7 0"]) {
  expect decide([1, 2]).move == 2
}

test "a reply only counts in the deals that allow it" {
  safe = "a1 b1 = 10 0, a2 = 6 4"
  risky = "a1 b1 = 10 0, a1 b2 = 0 10, a2 = 6 4"
  with Game = fake([safe, safe, safe, safe, risky]) { expect decide([1, 2]).move == 1 }
  with Game = fake([safe, risky, risky, risky, risky]) { expect decide([1, 2]).move == 2 }
}

test "each of three sides plays for its own score"
    with Game = fake([
      "a1 b1 = 9 5 0, a1 b2 = 0 1 9, a2 = 6 0 0",
      "a1 c1 = 0 9 1, a1 c2 = 9 0 5, a2 = 6 0 0",
    ]) {
  expect decide([1, 2], Settings { ..usual, sides: 3 }).move == 1
}

test "only the player's real moves are tried or recommended"
    with Game = fake(["a1 = 1 0, a2 = 2 0, a3 = 9 0"]) {
  decision = decide([4, 2, 1, 2])
  expect decision.alternatives.map(option => option.move) == [2, 1, 4]
  expect decision.alternatives[2].visits == 0 and Game.play(_, 3) never called
}

test "an exact tie goes to the lower code" with Game = fake(["a-4 = 1 0, a2 = 1 0, a7 = 1 0"]) {
  decision = decide(each([-4, 2, 7, 8, 9], [9, 8, 7, 2, -4], [2, 9, -4, 8, 7]))
  expect decision.alternatives.map(option => (option.move, option.visits))
    == [(-4, 100), (2, 100), (7, 100), (8, 0), (9, 0)]
  expect decision.move == -4
}

test "the size of one side's points changes nothing" {
  small = with Game = fake(["a1 b1 = 9 0, a1 b2 = 0 1, a2 = 5 0"]) { decide([1, 2]) }
  large = with Game = fake(["a1 b1 = 9 -512, a1 b2 = 0 512, a2 = 5 -512"]) { decide([1, 2]) }
  expect small == large
}

// At the root, side b has 3 from one playout of move 1, and 2 from 25 of move 2. The deduction for
// few visits is 1 and 0.2 of the scale, so move 2 is better unless the scale is narrower than 1.25.
fn Searcher.learn_lucky_and_sound(edit self, score_of_a: Str) {
  player = Choice { side: 1, moves: [1, 2] }
  with Game = fake(["b1 = {score_of_a} 3"]) { _ = @search(0, player, 1) }
  with Game = fake(["b2 = 0 2"]) { _ = @search(0, player, 25) }
}

fn Searcher.best_for_b(edit self) -> Move {
  with Game = fake([]) { @search(0, Choice { side: 1, moves: [1, 2] }, 0).move }
}

test "a side's moves are ranked on its own scale" {
  var searcher = Searcher.new(usual)
  searcher.learn_lucky_and_sound(each("0", "1", "-500"))
  expect searcher.best_for_b() == 1

  // A third move widens b's scale, and leaves a's alone.
  with Game = fake(["b3 = 0 0"]) { _ = searcher.search(0, Choice { side: 1, moves: [3] }, 1) }
  expect searcher.best_for_b() == 2
}

test "the answer depends on the seed, and not on the order of moves or on pauses" (seed: u64) {
  settings = Settings { ..usual, seed }
  var whole = Searcher.new(settings), parts = Searcher.new(settings)
  with Game = mixed_game() { _ = think(edit whole, [1, 2], 60) }
  with Game = mixed_game() {
    Game.lists_backward = true
    for _ in 0..2 { _ = think(edit parts, [2, 1], 30) }
  }

  expect whole.tree == parts.tree
}

test "another seed imagines other deals" with Game = mixed_game() {
  expect decide([1, 2]) != decide([1, 2], Settings { ..usual, seed: 2 })
}

// A saved game has to replay after an upgrade. cpp/tests/wrapper.cpp expects these seeds too.
test "a seed gives the same deals in every run" with Game = fake(["a1 = 0 0"]) {
  var searcher = Searcher.new(Settings { ..usual, seed: 42 })
  _ = think(edit searcher, [1], 3)
  expect Game.deal.calls.map(call => call.args.seed)
    == [0x8ee445d14631c453, 0x9f62288718cc63b6, 0x677934ebdad555c5]
}

test "more exploration gives a poor move more visits" with Game = fake(["a1 = 1 0, a2 = 0 1"]) {
  bold = decide([1, 2], Settings { ..usual, exploration: 3.0 })
  expect bold.alternatives[1].visits > 2 * decide([1, 2]).alternatives[1].visits
}

test "bad settings are refused" {
  expect Searcher.new(Settings { ..usual, sides: each(0, -1, Int.max_value()) }) fails :bad_settings
  expect Searcher.new(Settings { ..usual, max_moves: 0 }) fails :bad_settings
  expect Searcher.new(Settings { ..usual, look_ahead: -1 }) fails :bad_settings
  expect Searcher.new(Settings { ..usual, min_visits: -1 }) fails :bad_settings
  for exploration in [0.0, -1.0, F64.infinity(), 0.0 / 0.0] {
    expect Searcher.new(Settings { ..usual, exploration }) fails :bad_settings
  }
}

// The rest are of reused trees.

test "the tree is reused after real moves, but not for a move that the player lacks" {
  var searcher = Searcher.new(usual)
  with Game = fake(["a1 b1 a5 = 9 0, a1 b1 a6 = 4 0, a1 b1 a7 = 1 0, a2 = 0 0"]) {
    expect think(edit searcher, [1, 2]).move == 1
  }

  expect searcher.advance(2, 1) fails :unknown_side
  expect searcher.advance(0, 1) and searcher.advance(1, 1) and searcher.size() == 4
  with Game = fake(["a6 = 4 0, a7 = 1 0"]) {
    inherited = think(edit searcher, [6, 7], 0)
    expect inherited.move == 6 and think(edit searcher, [5, 6, 7], 0).move == 5
    decision = think(edit searcher, [6, 7], 10)
    expect decision.move == 6
    expect decision.alternatives.sum(x => x.visits) == 10

    // The move is known, but not for this side.
    expect not searcher.advance(1, 6) and searcher.size() == 1
    expect think(edit searcher, [6, 7], 0) fails :nothing_finished
  }
}

test "kept visits are shown until a move is counted, but don't count toward the minimum" (
  seed: u64,
) {
  var searcher = with_minimum(20, seed, exploration: 0.01)
  with Game = fake(["a9 a1 = 10, a9 a2 = 5, a9 a3 = 0"]) { _ = think(edit searcher, [9], 101) }
  expect searcher.advance(0, 9)

  with Game = fake([the_choice]) {
    expect visits(think(edit searcher, [1, 2, 3], 0)) == [98, 1, 1]
    decision = think(edit searcher, [1, 2, 3], 1)
    expect visits(decision) == [1, 1, 1] and decision.move == 1
    expect visits(think(edit searcher, [1, 2, 3], 59)) == [20, 20, 20]
    expect moves_played().last_items(60) == repeated([1, 2, 3], 20)
    expect visits(think(edit searcher, [1, 2, 3], 10)) == [30, 20, 20]
  }
}

test "what was learned about later play adds up from turn to turn" (seed: u64) {
  var searcher = with_minimum(20, seed, exploration: 0.01)
  with Game = fake(["a8 a9 a1 = 10, a8 a9 a2 = 5, a8 a9 a3 = 0"]) {
    _ = think(edit searcher, [8], 102)
  }

  expect searcher.advance(0, 8)

  with Game = fake(["a9 a1 = 10, a9 a2 = 5, a9 a3 = 0"]) {
    expect visits(think(edit searcher, [9], 10)) == [10]
    expect searcher.advance(0, 9)
    expect visits(think(edit searcher, [1, 2, 3], 0)) == [108, 1, 1]
  }
}

test "a search in which every playout is abandoned leaves the kept statistics as they were" {
  var searcher = Searcher.new(usual)
  with Game = fake(["a9 a1 b1 = 1 0, a9 a2 b1 = 0 1"]) { _ = think(edit searcher, [9]) }
  expect searcher.advance(0, 9)
  before = with Game = fake(["a1 b1 = 1 0, a2 b1 = 0 1"]) {
    think(edit searcher, [1, 2], each(0, 1))
  }

  with Game = fake([each("", "a1 = ?, a2 = ?", "a1 b1 = ?, a2 b1 = ?")]) {
    expect think(edit searcher, [1, 2], 20) == Decision { ..before, finished: 0, abandoned: 20 }
  }
}

test "a move that was abandoned last turn isn't avoided in this one" {
  var searcher = Searcher.new(usual)
  with Game = fake(["a1 = ?"]) { expect think(edit searcher, [1], 1) fails :nothing_finished }
  expect searcher.detours.avoids(tree.root, 0, 1)
  _ = searcher.advance(0, 1)
  expect not searcher.detours.avoids(tree.root, 0, 1)
}

test "after advancing, a side's scale covers the lines that were kept" {
  var searcher = Searcher.new(usual)
  with Game = fake(["a1 a1 b1 = 3 0"]) { _ = think(edit searcher, [1], 3) }
  move = each(1, 9)
  expect searcher.advance(0, move) == (move == 1)

  // It's only the score from before the advance that can make b's scale wide.
  searcher.learn_lucky_and_sound("0")
  expect searcher.best_for_b() == if move == 1 { 2 } else { 1 }
}

test "a stake that was turned down doesn't spoil the next turn" {
  var searcher = Searcher.new(usual)
  with Game = fake(["a8 = 5 5, a9 = -500 500"]) { _ = think(edit searcher, [8, 9], 2) }
  _ = searcher.advance(0, each(8, 7))

  with Game = fake(["a1 b1 = 10 0, a1 b2 = 0 10, a2 = 3 7"]) {
    expect decide([1, 2]).move == 2
    expect think(edit searcher, [1, 2], 3000).move == 2
  }
}

// A playout that sides a and b began with these moves, in turn. It has no scores if it was
// abandoned.
type Bit = Int where 0 <= it <= 1
type Bits = List<Bit> where 1 <= it.size <= 3
data Lesson { moves: Bits, scores: [i8; 2]? }

fn taught(lessons: [Lesson]) -> Searcher {
  var searcher = Searcher.new(usual)
  for lesson in lessons {
    line = List.filled_by(lesson.moves.size, at => {
      Step { side: at % 2, legal: [0, 1], move: lesson.moves[at] }
    })

    fate: Fate = match lesson.scores {
      some(both) => :finished(both.map(score => F64(score)))
      none => :abandoned
    }

    searcher.learn(Playout { rng: random.new(0), line, fate })
  }

  searcher
}

test "advancing leaves no trace of playouts that began with another move" (
  lessons: List<Lesson>,
  move: Bit,
) {
  var all = taught(lessons), kept = taught(lessons.filter(lesson => lesson.moves[0] == move))
  expect all.advance(0, move) == kept.advance(0, move)
  expect (all.tree, all.scales, all.detours) == (kept.tree, kept.scales, kept.detours)
}
