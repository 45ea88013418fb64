// What the proof of no peeking needs. `Searcher.search` claims to end as `blind_search` does, which
// is never given the view, an id, or the order of any moves. That calls the search's own deciding
// functions, so it shows what a move can depend on, and says nothing about how good the move is.
part of nopeek

spec type DealAnswer = dealt | abandoned | failed

// What a game answers for one view. Any game that doesn't peek has a script, which is the same
// whatever the real hidden cards are. An answer that's left out is `failed`.
spec data Script {
  deals: SpecMap<u64, DealAnswer>,
  turns: SpecMap<Position, Game.turn>,
  weights: SpecMap<(Position, [Move]), Game.weigh>,
  estimates: SpecMap<Position, Game.estimate>,
  plays: SpecMap<Position, Game.play>,
}

spec fn Script.deal(self, seed: u64) -> DealAnswer { @deals.get(seed) else :failed }
spec fn Script.turn(self, position: Position) -> Game.turn { @turns.get(position) else :failed }
spec fn Script.play(self, position: Position) -> Game.play { @plays.get(position) else :failed }

spec fn Script.weigh(self, position: Position, moves: [Move]) -> Game.weigh {
  @weights.get((position, moves)) else :failed
}

spec fn Script.estimate(self, position: Position) -> Game.estimate {
  @estimates.get(position) else :failed
}

spec fn without_id(answer: Game.deal) -> DealAnswer {
  match answer {
    :dealt(_) => :dealt
    :abandoned => :abandoned
    :failed => :failed
  }
}

// Each answer so far is the script's. This leaves the game free to choose any ids, and to list its
// moves in any order.
spec fn game_follows(script: Script) -> Bool {
  (every Game.deal(_, seed) returned answer { without_id(answer) == script.deal(seed) })
    and (every Imagined.turn(deal) returned answer {
      identical(answer, script.turn(deal.position))
    })
    and (every Imagined.weigh(deal, moves) returned answer {
      identical(answer, script.weigh(deal.position, moves))
    })
    and (every Imagined.estimate(deal) returned answer {
      identical(answer, script.estimate(deal.position))
    })
    and every Imagined.play(deal, _) returned answer { answer == script.play(deal.position) }
}

type Outcome<T> = gave(T) | failed(Problem)

// The searcher that a call leaves, and how that call ends.
spec data Run<T> { searcher: Searcher, outcome: Outcome<T> }

// Each of these is none if the search would panic.
spec fn Searcher.blind_search(
  self,
  script: Script,
  player: Choice,
  playouts: Size,
) -> Run<Decision>? {
  match try after_starting(player, @settings.sides) {
    :gave(start) => @blind_rest(script, player, start, playouts, 0, Tally {})
    :failed(problem) => Run { searcher: self, outcome: :failed(problem) }
  }
}

spec fn Searcher.blind_rest(
  self,
  script: Script,
  player: Choice,
  start: Start,
  playouts: Size,
  done: Size,
  tally: Tally,
) -> Run<Decision>? {
  require done <= playouts
  decreases playouts - done

  if done == playouts {
    return Run { searcher: self, outcome: try @after_deciding(player, tally) }
  }

  run = try @blind_deal(script, start)
  match run.outcome {
    :gave(fate) => run.searcher.blind_rest(
      script,
      player,
      start,
      playouts,
      done + 1,
      try after_tallying(tally, fate),
    )
    :failed(problem) => Run { searcher: run.searcher, outcome: :failed(problem) }
  }
}

spec fn Searcher.blind_deal(self, script: Script, start: Start) -> Run<Fate>? {
  opaque

  (searcher, seed, fresh) = try @after_drawing()
  match script.deal(seed) {
    :dealt => match try searcher.blind_playout(script, Position { seed, moves: [] }, start, fresh) {
      :gave(playout) => Run {
        searcher: try searcher.after_learning(playout),
        outcome: :gave(playout.fate),
      }
      :failed(problem) => Run { searcher, outcome: :failed(problem) }
    }
    :abandoned => Run { searcher, outcome: :gave(:abandoned) }
    :failed => Run { searcher, outcome: :failed(:game_failed) }
  }
}

spec fn Searcher.blind_playout(
  self,
  script: Script,
  position: Position,
  start: Start,
  playout: Playout,
) -> Outcome<Playout>? {
  decreases @settings.max_moves - playout.played

  listed = match script.turn(position) {
    :to_move(choice) => choice
    :over(scores) => return @after_ending(playout, :finished(scores))
    :failed => return :failed(:game_failed)
  }

  choice = match try @after_checking(playout, start, listed) {
    :gave(allowed) => allowed
    :failed(problem) => return :failed(problem)
  }

  if @wants_estimate(playout) {
    match script.estimate(position) {
      :estimated(scores) => return @after_ending(playout, :estimated(scores))
      :declined => {}
      :failed => return :failed(:game_failed)
    }
  }

  if playout.played >= @settings.max_moves { return :gave(playout) }
  answer = if playout.is_unweighted { :unweighted } else { script.weigh(position, choice.moves) }
  match try @after_choosing(playout, choice, answer) {
    :gave((next, move)) => match script.play(position.after_move(move)) {
      :played => @blind_playout(script, position.after_move(move), start, next)
      :abandoned => :gave(next)
      :failed => :failed(:game_failed)
    }
    :failed(problem) => :failed(problem)
  }
}

// A spec function can't call code that edits a value or may panic, so each `after_` function does
// that for it, on a copy. To a proof, its result is none if the code panics.

fn after_starting(player: Choice, sides: Int) -> Outcome<Start>? {
  start = Start.new(player, sides) catch problem { return :failed(problem) }
  :gave(start)
}

fn after_tallying(tally: Tally, fate: Fate) -> Tally? { tally.plus(fate) }

fn Searcher.after_deciding(self, player: Choice, tally: Tally) -> Outcome<Decision>? {
  decision = @decide(player, tally) catch problem { return :failed(problem) }
  :gave(decision)
}

fn Searcher.after_drawing(take self) -> (Searcher, u64, Playout)? {
  (seed, playout) = @draw()
  (self, seed, playout)
}

fn Searcher.after_checking(
  self,
  playout: Playout,
  start: Start,
  listed: Choice,
) -> Outcome<Choice>? {
  choice = @allowed(playout, start, listed) catch problem { return :failed(problem) }
  :gave(choice)
}

fn Searcher.after_choosing(
  self,
  take playout: Playout,
  choice: Choice,
  answer: Game.weigh,
) -> Outcome<(Playout, Move)>? {
  move = match playout.node {
    some(here) => @move_in_tree(edit playout, here, choice)
    none => playout.move_beyond_tree(choice.moves, answer) catch problem { return :failed(problem) }
  }

  :gave((playout, move))
}

fn Searcher.after_ending(self, playout: Playout, fate: Fate) -> Outcome<Playout>? {
  ended = @ended(playout, fate) catch problem { return :failed(problem) }
  :gave(ended)
}

fn Searcher.after_learning(take self, playout: Playout) -> Searcher? {
  @learn(playout)
  self
}
