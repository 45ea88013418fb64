import ./game { Choice, Game, Problem }
import ./nopeek { Decision, Searcher }
import ./random_game { Calls, Guidance, Player, Playout, RandomGame, jumbled, settings_for }

type Answer = decided(Decision) | refused(Problem) | advanced(Bool)

// Makes the calls on a game with these hidden cards. Returns the answers, and all that the game was
// asked to deal and to play.
fn run(seed: u64, calls: Calls, guidance: Guidance, secret: u64) -> (List<Answer>, List<Playout>) {
  var searcher = Searcher.new(settings_for(seed, guidance)), answers = List<Answer>()
  with Game = RandomGame.new(secret) {
    Game.guide(guidance)
    for call in calls {
      answers.push(match call {
        :search(player, playouts) => {
          Game.seat(player)
          choice = Choice { side: player.side, moves: jumbled(player.moves(), secret) }
          Answer.decided(searcher.search(secret, choice, playouts)) catch e { :refused(e) }
        }
        :advance(side, move) => :advanced(searcher.advance(side, move))
        :follow_last_playout => {
          (side, move) = Game.likely_step()
          :advanced(searcher.advance(side, move))
        }
      })
    }

    (answers, Game.playouts)
  }
}

test "hidden cards that show in ids, order and repeats change nothing" (
  seed: u64,
  calls: Calls,
  guidance: Guidance,
  real: u64,
  other: u64,
) {
  expect run(seed, calls, guidance, real) == run(seed, calls, guidance, other)
}

test "two searches equal one, with weights and estimates" (
  seed: u64,
  player: Player,
  guidance: Guidance,
) {
  (_, in_parts) = run(seed, [:search(player, 15), :search(player, 15)], guidance, 0)
  (_, whole) = run(seed, [:search(player, 30)], guidance, 0)
  expect in_parts == whole
}
