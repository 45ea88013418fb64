// Runs calls on the random game and notes what happens, for the tests that compare two runs.
import ./game { Choice, Game, Problem }
import ./nopeek { Decision, Searcher }
import ./random_game { Calls, Extras, Player, Playout, RandomGame, jumbled, settings_for }

pub type Answer = decided(Decision) | refused(Problem) | advanced(Bool)

// Makes the calls on a game with these hidden cards. Returns the answers, and all that the game was
// asked to deal and to play.
pub fn run(seed: u64, calls: Calls, extras: Extras, secret: u64) -> (List<Answer>, List<Playout>) {
  var searcher = Searcher.new(settings_for(seed, extras)), answers = List<Answer>()
  with Game = RandomGame.new(secret) {
    Game.offer_weights(extras.has_weights)
    for call in calls {
      answers.push(match call {
        :search(player, playouts) => {
          Game.seat(player)
          choice = Choice { side: player.side, moves: jumbled(player.moves(), secret) }
          Answer.decided(searcher.search(secret, choice, playouts)) catch e { :refused(e) }
        }
        :advance(side, move) => :advanced(searcher.advance(side, move))
        :follow_last_playout => {
          (side, move) = Game.likely_step()
          :advanced(searcher.advance(side, move))
        }
      })
    }

    (answers, Game.playouts)
  }
}
