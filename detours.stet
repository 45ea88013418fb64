// An abandoned playout changes no counts, so the counts would send the next one the same way. One
// move that's always abandoned would then use up the whole search. These are the moves to steer
// around until a playout is counted.
import ./tree { Move, NodeId, Side, Step, Tree }

// A move at one point of the game, whether or not it's in the tree yet.
type Branch = (NodeId, Side, Move)

pub type Detours {
  avoided: Set<Branch> = Set(),

  // How many playouts in a row have been abandoned after reaching each node.
  streaks: Map<NodeId, Int> = Map(),
}

pub fn Detours.new() -> Detours { Detours {} }

pub fn Detours.avoids(self, node: NodeId, side: Side, move: Move) -> Bool {
  not @avoided.is_empty() and @avoided.has((node, side, move))
}

// Avoids the last step of an abandoned line that wasn't avoided already, if it looks like a dead
// end. If they all were, then there was no way around, and every move gets another chance.
pub fn Detours.note_abandoned(edit self, counts: Tree, line: [Step]) {
  var node = tree.root, last_open: Branch? = none
  for step in line {
    if not @avoids(node, step.side, step.move) { last_open = (node, step.side, step.move) }
    node = counts.child(node, step.side, step.move) else break
    @streaks.increment(node)
  }

  match last_open {
    some(branch) => if @is_dead_end(counts, branch) { @avoided.add(branch) }
    none => @avoided.clear()
  }
}

// Gives every move another chance, and ends the streaks along a line that has been counted.
pub fn Detours.note_counted(edit self, counts: Tree, line: [Step]) {
  @avoided.clear()
  if @streaks.is_empty() { return }

  var node = tree.root
  for step in line {
    node = counts.child(node, step.side, step.move) else break
    @streaks.swap_remove(node)
  }
}

// A detour makes a side play a worse move, which is then counted for every move before it. So a
// move is only avoided once it has been abandoned more times in a row than it has visits.
fn Detours.is_dead_end(self, counts: Tree, branch: Branch) -> Bool {
  (node, side, move) = branch
  child = counts.child(node, side, move) else return true
  @streaks[child] > counts.statistics(node, side, move).visits
}
