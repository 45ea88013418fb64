// Runs one playout, from asking for its deal to learning from how it ended.
part of nopeek

// Where every playout begins. The moves are a set, since each deal's are looked up in it.
data Start { side: Side, moves: Set<Move> }

fn Start.new(player: Choice, sides: Int) -> Start fails Problem {
  check(player, sides)
  Start { side: player.side, moves: Set.of(player.moves) }
}

// How a playout ends, with each side's score.
type Fate = finished(List<F64>) | estimated(List<F64>) | abandoned

// One playout, as far as it has got.
data Playout {
  rng: random.Rng,
  played: Size = 0,

  // Its steps in the tree, and where they lead, which is none once it has left the tree.
  line: List<Step> = [],
  node: tree.NodeId? = tree.root,

  // The deal has said that it has no weights. Asking at every move would slow whist by a tenth.
  is_unweighted: Bool = false,

  // It counts as abandoned until its deal gives scores.
  fate: Fate = :abandoned,
}

// Plays out one new deal, and counts it unless it's abandoned.
fn Searcher.try_deal(edit self, view: ViewId, start: Start) -> Fate fails Problem {
  // A playout that's abandoned, for any reason, or that fails, changes no counts.
  claim (succeeds and result is not :abandoned) or @has_counts_of(old self)
  claim if succeeds { is_only_ending(result) }
  claim if Game.play returned :abandoned { succeeds and result is :abandoned }

  claim every script: Script {
    if game_follows(script) {
      (old self).blind_deal(script, start) is some(blind)
        and identical(blind.searcher, self)
        and (if succeeds { blind.outcome is :gave(same) and identical(same, result) })
        and if fails problem { blind.outcome is :failed(same) and same == problem }
    }
  }

  (seed, fresh) = @draw()
  var deal = match imagine(view, seed) {
    :dealt(dealt) => dealt
    :abandoned => return :abandoned
    :failed => fail :game_failed
  }

  // A `cleanup` wouldn't do for this, since registering one takes memory, which may have run out.
  playout = @play_out(edit deal, start, fresh) catch problem {
    deal.release()
    fail problem
  }

  deal.release()
  @learn(playout)
  playout.fate
}

// Returns a seed for the next deal, and a playout with random numbers of its own.
fn Searcher.draw(edit self) -> (u64, Playout) {
  var rng = random.new(@rng.next())
  seed = rng.next()
  (seed, Playout { rng })
}

// Plays a deal until it's over, estimated or abandoned. This only reads the searcher, so an
// abandoned playout leaves nothing to undo.
fn Searcher.play_out(self, edit deal: Imagined, start: Start, take playout: Playout) -> Playout
    fails Problem {
  proved require playout.fate is :abandoned
  claim if succeeds { is_only_ending(result.fate) }

  // The move after a weighing doesn't have a weight of 0 while another has more.
  claim before Game.play(_, move) {
    after Game.weigh(_, moves) returned :weighed(given) {
      Game.play called or respects(given, moves, move)
    }
  }

  // Its scores are the game's own, and a real result is never replaced.
  claim if succeeds {
    match result.fate {
      :finished(scores) => last Game.turn returned :over(given) and identical(given, scores)
      :estimated(scores) =>
        last Game.estimate returned :estimated(given) and identical(given, scores)
      :abandoned => true
    }
  }

  claim every script: Script {
    if game_follows(script) {
      @blind_playout(script, old deal.position, start, playout) is some(blind)
        and (if succeeds { blind is :gave(same) and identical(same, result) })
        and if fails problem { blind is :failed(same) and same == problem }
    }
  }

  loop {
    decreases @settings.max_moves - playout.played
    invariant playout.fate is :abandoned and ended_playouts() == 0 and estimates() == 0
    invariant after Game.weigh(_, _) returned _ { Game.play called }
    invariant every script: Script {
      if game_follows(script) {
        identical(
          @blind_playout(script, deal.position, start, playout),
          @blind_playout(script, old deal.position, start, old playout),
        )
      }
    }

    choice = match deal.turn() {
      :to_move(listed) => @allowed(playout, start, listed)
      :over(scores) => return @ended(playout, :finished(scores))
      :failed => fail :game_failed
    }

    if @wants_estimate(playout) {
      match deal.estimate() {
        :estimated(scores) => return @ended(playout, :estimated(scores))
        :declined => {}
        :failed => fail :game_failed
      }
    }

    if playout.played >= @settings.max_moves { return playout }
    move = @next_move(deal, edit playout, choice)
    match deal.play(move) {
      :played => {}
      :abandoned => return playout
      :failed => fail :game_failed
    }
  }
}

// Checks a deal's turn, and returns the moves that the playout may choose from.
fn Searcher.allowed(self, playout: Playout, start: Start, take choice: Choice) -> Choice
    fails Problem {
  // They're just the moves that this deal listed. At the root, the player has to have them too.
  claim if succeeds {
    result.side == choice.side and every move: Move {
      result.moves.has(move)
        == (choice.moves.has(move) and (playout.played > 0 or start.moves.has(move)))
    }
  }

  check(choice, @settings.sides)
  if playout.played == 0 {
    choice.moves.retain(move => start.moves.has(move))
    if choice.side != start.side or choice.moves.is_empty() { fail :deal_does_not_fit }
  }

  choice
}

fn Searcher.wants_estimate(self, playout: Playout) -> Bool {
  look_ahead = @settings.look_ahead else return false
  playout.played >= @settings.max_moves
    or (playout.node is none and playout.played - playout.line.size >= look_ahead)
}

// Checks the scores that a deal has given, and makes them the playout's fate.
fn Searcher.ended(self, take playout: Playout, take fate: Fate) -> Playout fails Problem {
  claim if succeeds { identical(result.fate, fate) }

  if playout.played == 0 { fail :deal_does_not_fit }
  if fate is :finished(scores) | :estimated(scores) {
    if scores.size != @settings.sides or scores.any(x => not x.is_finite()) { fail :bad_scores }
  }

  playout.fate = fate
  playout
}

// Counts a playout that has scores, or steers around one that was abandoned.
fn Searcher.learn(edit self, playout: Playout) {
  match playout.fate {
    :finished(scores) | :estimated(scores) => {
      @detours.note_counted(@tree, playout.line)
      @tree.record(playout.line, scores, is_estimate: playout.fate is :estimated(_))
      for side, score in scores { @scales[side].include(score) }
    }
    :abandoned => @detours.note_abandoned(@tree, playout.line)
  }
}

fn check(choice: Choice, sides: Int) fails Problem {
  if not 0 <= choice.side < sides { fail :unknown_side }
  if choice.moves.is_empty() { fail :no_moves }
}
