// The proof that a search can be split in two. It's about `blind_search`, which is how
// `Searcher.search` claims to end for any game that doesn't peek.
part of nopeek

// Two searches leave the same searcher as one with all of their playouts, and give the same move
// and alternatives, or the same problem. The first makes `split` of the playouts, and may have had
// nothing to recommend yet.
pub proof fn splitting_changes_nothing(
  searcher: Searcher,
  script: Script,
  player: Choice,
  split: Size,
  playouts: Size,
) {
  require split <= playouts

  claim if searcher.blind_search(script, player, split) is some(one)
      and one.outcome is :gave(_) | :failed(:nothing_finished)
      and one.searcher.blind_search(script, player, playouts - split) is some(two)
      and searcher.blind_search(script, player, playouts) is some(whole) {
    ends_alike(two, whole)
  }

  if after_starting(player, searcher.settings.sides) is some(:gave(start)) {
    rest_splits(searcher, script, player, start, split, playouts, 0, Tally {})
  }
}

// This leaves out the numbers of playouts, which are for one search alone.
spec fn ends_alike(one: Run<Decision>, other: Run<Decision>) -> Bool {
  identical(one.searcher, other.searcher) and match (one.outcome, other.outcome) {
    (:gave(a), :gave(b)) => a.move == b.move and identical(a.alternatives, b.alternatives)
    (:failed(a), :failed(b)) => a == b
    else => false
  }
}

// Until the first search ends, it makes the same playouts as the whole one.
proof fn rest_splits(
  searcher: Searcher,
  script: Script,
  player: Choice,
  start: Start,
  split: Size,
  playouts: Size,
  done: Size,
  tally: Tally,
) {
  require done <= split <= playouts, tally.total() == done
  decreases split - done

  claim if searcher.blind_rest(script, player, start, split, done, tally) is some(one)
      and one.outcome is :gave(_) | :failed(:nothing_finished) {
    one.searcher.settings.sides == searcher.settings.sides
      and if one.searcher.blind_rest(script, player, start, playouts - split, 0, Tally {})
            is some(two)
          and searcher.blind_rest(script, player, start, playouts, done, tally) is some(whole) {
            ends_alike(two, whole)
          }
  }

  how_a_deal_ends(searcher, script, start)
  if done == split {
    only_the_rest_matters(searcher, script, player, start, split, playouts, done, Tally {}, tally)
  } else if searcher.blind_deal(script, start) is some(run)
      and run.outcome is :gave(fate)
      and after_tallying(tally, fate) is some(next) {
    rest_splits(run.searcher, script, player, start, split, playouts, done + 1, next)
  }
}

// From then on, the second search and the whole one differ only in what they've tallied.
proof fn only_the_rest_matters(
  searcher: Searcher,
  script: Script,
  player: Choice,
  start: Start,
  split: Size,
  playouts: Size,
  done: Size,
  own: Tally,
  tally: Tally,
) {
  require split <= done <= playouts, own.total() == done - split, tally.total() == done
  decreases playouts - done

  claim if searcher.blind_rest(script, player, start, playouts - split, done - split, own)
        is some(two)
      and searcher.blind_rest(script, player, start, playouts, done, tally) is some(whole) {
    ends_alike(two, whole)
  }

  if done < playouts
      and searcher.blind_deal(script, start) is some(run)
      and run.outcome is :gave(fate)
      and after_tallying(own, fate) is some(next_own)
      and after_tallying(tally, fate) is some(next) {
    only_the_rest_matters(
      run.searcher,
      script,
      player,
      start,
      split,
      playouts,
      done + 1,
      next_own,
      next,
    )
  }
}

spec fn Tally.total(self) -> Int { @finished + @estimated + @abandoned }

// A playout keeps the settings, and never fails with `nothing_finished`. So a search that fails in
// that way has made all of its playouts.
proof fn how_a_deal_ends(searcher: Searcher, script: Script, start: Start) {
  claim if searcher.blind_deal(script, start) is some(run) {
    identical(run.searcher.settings, searcher.settings)
      and run.outcome is not :failed(:nothing_finished)
  } by {
    if searcher.after_drawing() is some((drawn, seed, fresh)) {
      how_a_playout_ends(drawn, script, Position { seed, moves: [] }, start, fresh)
    }
  }
}

proof fn how_a_playout_ends(
  searcher: Searcher,
  script: Script,
  position: Position,
  start: Start,
  playout: Playout,
) {
  decreases searcher.settings.max_moves - playout.played
  claim searcher.blind_playout(script, position, start, playout)
    is not some(:failed(:nothing_finished))

  if script.turn(position) is :to_move(listed)
      and searcher.after_checking(playout, start, listed) is some(:gave(choice))
      and playout.played < searcher.settings.max_moves {
    answer = if playout.is_unweighted { :unweighted } else { script.weigh(position, choice.moves) }
    if searcher.after_choosing(playout, choice, answer) is some(:gave((next, move))) {
      how_a_playout_ends(searcher, script, position.after_move(move), start, next)
    }
  }
}
