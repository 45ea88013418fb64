import ./game { Choice, Game, Problem }
import ./nopeek { Decision, Searcher }
import ./random_game { Calls, Guidance, Player, Playout, RandomGame, jumbled, settings_for }

type Answer = decided(Decision) | refused(Problem) | advanced(Bool)

// Makes the calls on a game with these hidden cards. Returns the answers, and all that the game was
// asked to deal and to play.
fn run(seed: u64, calls: Calls, guidance: Guidance, secret: u64) -> (List<Answer>, List<Playout>) {
  var searcher = Searcher.new(settings_for(seed, guidance)), answers = List<Answer>()
  with Game = RandomGame.new(secret) {
    Game.guide(guidance)
    for call in calls {
      answers.push(match call {
        :search(player, playouts) => {
          Game.seat(player)
          choice = Choice { side: player.side, moves: jumbled(player.moves(), secret) }
          Answer.decided(searcher.search(secret, choice, playouts)) catch e { :refused(e) }
        }
        :advance(side, move) => :advanced(searcher.advance(side, move))
        :follow_last_playout => {
          (side, move) = Game.likely_step()
          :advanced(searcher.advance(side, move))
        }
      })
    }

    (answers, Game.playouts)
  }
}

test "hidden cards that show in ids, order and repeats change nothing" (
  seed: u64,
  calls: Calls,
  guidance: Guidance,
  real: u64,
  other: u64,
) {
  expect run(seed, calls, guidance, real) == run(seed, calls, guidance, other)
}

type Split = Int where 0 <= it <= 30

// Leaves out the numbers of playouts, which are for one search alone.
fn Answer.verdict(self) -> Answer {
  :decided(decision) = self else return self
  :decided(Decision { ..decision, finished: 0, estimated: 0, abandoned: 0 })
}

test "two searches equal one, with weights, estimates and a minimum" (
  seed: u64,
  player: Player,
  guidance: Guidance,
  first: Split,
) {
  (answers, in_parts) =
    run(seed, [:search(player, first), :search(player, 30 - first)], guidance, 0)
  (answer, whole) = run(seed, [:search(player, 30)], guidance, 0)
  expect in_parts == whole
  expect answers[1].verdict() == answer[0].verdict()
}
