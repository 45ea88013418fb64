// An abandoned playout changes no counts, so the counts would send the next one the same way. One
// move that's always abandoned would then use up the whole search. These are the moves to steer
// around for a while.
import ./tree { Move, NodeId, Side, Step, Tree, root }

// A move at one point of the game, whether or not it's in the tree yet.
type Branch = (NodeId, Side, Move)

// How many of a move's playouts in a row have been abandoned, and the most that ever were before
// one was counted.
type Streak { length: Size = 0, longest_ended: Size = 0 }

// A move's second streak is this many times as long as its first about one time in ten, however
// seldom it finishes. For later ones, that's far rarer.
const streak_margin = 10

pub type Detours {
  avoided: Map<NodeId, Set<(Side, Move)>> = Map(),
  streaks: Map<Branch, Streak> = Map(),

  // Each first move that's avoided owes the others a playout, and none of them gets another chance
  // until that's paid. So however many there are, they take about half of a search.
  owed_playouts: Size = 0,
}

pub fn Detours.new() -> Detours { Detours {} }

pub fn Detours.avoids(self, node: NodeId, side: Side, move: Move) -> Bool {
  not @avoided.is_empty() and @avoided.get(node) is some(moves) and moves.has((side, move))
}

// Avoids an abandoned line's first move, and the last of its later moves that has a way around, if
// they look like dead ends. The first doesn't wait for the later ones, which may be countless.
pub fn Detours.note_abandoned(edit self, counts: Tree, line: [Step]) {
  var node = root, nodes = List<NodeId>()
  for step in line {
    nodes.push(node)
    @streaks.get_or_insert((node, step.side, step.move), Streak {}).length += 1
    node = counts.child(node, step.side, step.move) else break
  }

  @steer_first_move(counts, line[0])
  for at in reverse 1..nodes.size {
    if not @is_dead_end(counts, nodes[at], line[at]) { break }

    // Passing over another side's best reply could hide a trap from a player who has a choice.
    could_hide_trap = line[at].side != line[0].side and line[0].legal.size > 1
    if @has_way_around(counts, nodes[at], line[at], must_be_as_good: could_hide_trap) {
      @avoid(nodes[at], line[at])
      break
    }

    @reopen(nodes[at])
  }
}

// Ends the streaks and detours along a line that has been counted. Those on other lines stay, or a
// move that has to share the search would never get past the dead ends after it.
pub fn Detours.note_counted(edit self, counts: Tree, line: [Step]) {
  if @avoided.is_empty() and @streaks.is_empty() { return }
  if @owed_playouts > 0 { @owed_playouts -= 1 }

  var node = root
  for step in line {
    if node != root or @owed_playouts == 0 { @reopen(node) }
    if edit @streaks.get((node, step.side, step.move)) is some(streak) {
      streak = Streak { length: 0, longest_ended: max(streak.longest_ended, streak.length) }
    }

    node = counts.child(node, step.side, step.move) else break
  }
}

fn Detours.steer_first_move(edit self, counts: Tree, step: Step) {
  if @avoids(root, step.side, step.move) {
    // It was only played because there was no way around.
    @reopen(root)
    @owed_playouts = 0
  } else if @is_dead_end(counts, root, step) {
    @avoid(root, step)
    @owed_playouts += 1
  } else if @owed_playouts > 0 {
    @owed_playouts -= 1
  }
}

fn Detours.avoid(edit self, node: NodeId, step: Step) {
  @avoided.get_or_insert(node, Set()).add((step.side, step.move))
}

// Gives every move at a node another chance.
fn Detours.reopen(edit self, node: NodeId) { @avoided.swap_remove(node) }

// A move looks like a dead end once it has been abandoned more times in a row than it has visits.
// A detour at a later move is counted for every move before it, so there the streak also has to be
// much longer than any that the move has come back from.
fn Detours.is_dead_end(self, counts: Tree, node: NodeId, step: Step) -> Bool {
  streak = @streaks[(node, step.side, step.move)]
  streak.length > counts.statistics(node, step.side, step.move).visits
    and (node == root or streak.length > streak_margin * streak.longest_ended)
}

// Returns whether another move is open. Any is as good as one that has never been counted.
fn Detours.has_way_around(
  self,
  counts: Tree,
  node: NodeId,
  step: Step,
  must_be_as_good: Bool,
) -> Bool {
  made = counts.statistics(node, step.side, step.move)
  step.legal.any(move => {
    if move == step.move or @avoids(node, step.side, move) { return false }
    if not must_be_as_good or made.visits == 0 { return true }
    other = counts.statistics(node, step.side, move)
    other.visits > 0 and other.mean_score >= made.mean_score
  })
}
