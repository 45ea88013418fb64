// An abandoned playout changes no counts, so the counts would send the next one the same way. One
// move that's always abandoned would then use up the whole search. These are the moves to steer
// around for a while. There's one rule for the player's first move, and another for later moves.
import ./tree { Move, NodeId, Side, Statistics, Step, Tree, root }

// One of the moves at a node, whether or not it's in the tree yet.
type Branch = (Side, Move)

// How many of a move's playouts in a row have been abandoned, and the most that ever were before
// one was counted.
type Streak { length: Size = 0, longest_ended: Size = 0 }

// What this turn's abandoned playouts have shown about the moves at one node.
type Fork { streaks: Map<Branch, Streak> = Map(), avoided: Set<Branch> = Set() }

pub type Detours {
  // A node has a fork once an abandoned line has gone through it. Every step in the tree looks for
  // one, so they're indexed by node, where a Map would slow a search by a few percent.
  forks: List<Box<Fork>?> = [],

  // The avoided first moves wait for this many playouts, which is one more for each that's avoided.
  // So however many there are, they take about half of a search.
  playouts_before_retry: Size = 0,
}

pub fn Detours.new() -> Detours { Detours {} }

pub fn Detours.avoids(self, node: NodeId, side: Side, move: Move) -> Bool {
  @fork(node) is some(fork) and fork.avoids(side, move)
}

// Leaves out the options that are being avoided at a node. If they all are, there's no way around,
// so it leaves out none.
pub fn Detours.steer(self, node: NodeId, side: Side, edit options: List<Statistics>) {
  claim every option in options { (old options).any(before => before.move == option.move) }

  fork = @fork(node) else return
  if fork.avoided.is_empty() { return }  // That's usual, and saves going through the options.
  if options.all(option => fork.avoids(side, option.move)) { return }
  options.retain(option => not fork.avoids(side, option.move))
}

// The first move is judged without waiting for the lines after it, which may be countless.
pub fn Detours.note_abandoned(edit self, counts: Tree, line: [Step]) {
  nodes = counts.nodes_along(line)
  for at, node in nodes { @fork_or_new(node).lengthen_streak(line[at]) }
  @steer_first_move(counts, line[0])
  @steer_later_moves(counts, line, nodes)
}

// Ends the streaks and detours along a line that has been counted. Those on other lines stay, or a
// move that has to share the search would never get past the dead ends after it.
pub fn Detours.note_counted(edit self, counts: Tree, line: [Step]) {
  edit first = @fork(root) else return  // No playout has been abandoned this turn.
  first.end_streak(line[0])
  if @playouts_before_retry > 0 { @playouts_before_retry -= 1 }
  if @playouts_before_retry == 0 { first.reopen() }

  var node = root
  for at in 1..line.size {
    node = counts.child(node, line[at - 1].side, line[at - 1].move) else return
    edit later = @fork(node) else return  // No abandoned line has come this far, or any farther.
    later.end_streak(line[at])
    later.reopen()
  }
}

// The rule for the first move. It's avoided once it has been abandoned more times in a row than it
// has visits.
fn Detours.steer_first_move(edit self, counts: Tree, step: Step) {
  edit fork = @fork_or_new(root)
  if fork.avoids(step.side, step.move) {
    // It was only played because there was no way around.
    fork.reopen()
    @playouts_before_retry = 0
  } else if fork.streak(step).length > counts.statistics(root, step.side, step.move).visits {
    fork.avoid(step)
    @playouts_before_retry += 1
  } else if @playouts_before_retry > 0 {
    @playouts_before_retry -= 1
  }
}

// The rule for later moves. It goes back through the dead ends that a line finishes with, and
// avoids the last one that has a way around.
fn Detours.steer_later_moves(edit self, counts: Tree, line: [Step], nodes: [NodeId]) {
  for at in reverse 1..nodes.size {
    node = nodes[at]
    step = line[at]
    made = counts.statistics(node, step.side, step.move)
    edit fork = @fork_or_new(node)
    if not is_later_dead_end(fork.streak(step), made) { return }

    has_way_around = if could_hide_trap(line[0], step, made) {
      step.legal.any(move => {
        fork.is_way_around(step, move)
          and is_as_good(counts.statistics(node, step.side, move), made)
      })
    } else {
      step.legal.any(move => fork.is_way_around(step, move))
    }

    if has_way_around {
      fork.avoid(step)
      return
    }

    fork.reopen()
  }
}

// This tells a later move that has stopped finishing from one that only seldom finishes, which
// shouldn't be avoided. However seldom that is, its second streak is this many times as long as its
// first about one time in ten. For the streaks after those, it's far rarer.
const streak_margin = 10

// A detour at a later move is counted for every move before it. So as well as outnumbering the
// move's visits, its streak has to be much longer than any that it has come back from.
fn is_later_dead_end(streak: Streak, made: Statistics) -> Bool {
  streak.length > made.visits and streak.length > streak_margin * streak.longest_ended
}

// Passing over another side's counted reply for a worse one could hide a trap from a player who has
// a choice.
fn could_hide_trap(first: Step, reply: Step, made: Statistics) -> Bool {
  reply.side != first.side and made.visits > 0 and first.legal.size > 1
}

fn is_as_good(other: Statistics, made: Statistics) -> Bool {
  other.visits > 0 and other.mean_score >= made.mean_score
}

fn Detours.fork(self, node: NodeId) -> edit Fork? { (try try @forks.get(node)).value }

fn Detours.fork_or_new(edit self, node: NodeId) -> edit Fork {
  @forks.grow_to(node + 1, none)
  if @forks[node] is none { @forks[node] = Box.of(Fork {}) }
  @fork(node) else panic("the fork has been added")
}

fn Fork.streak(self, step: Step) -> Streak { @streaks[(step.side, step.move)] }

fn Fork.lengthen_streak(edit self, step: Step) {
  @streaks.get_or_insert((step.side, step.move), Streak {}).length += 1
}

fn Fork.end_streak(edit self, step: Step) {
  edit streak = @streaks.get((step.side, step.move)) else return
  streak = Streak { length: 0, longest_ended: max(streak.longest_ended, streak.length) }
}

fn Fork.avoids(self, side: Side, move: Move) -> Bool { @avoided.has((side, move)) }

fn Fork.avoid(edit self, step: Step) { @avoided.add((step.side, step.move)) }

// Gives every move another chance.
fn Fork.reopen(edit self) { @avoided.clear() }

fn Fork.is_way_around(self, step: Step, move: Move) -> Bool {
  move != step.move and not @avoids(step.side, move)
}
