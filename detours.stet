// An abandoned playout changes no counts, so the counts would send the next one the same way. One
// move that's always abandoned would then use up the whole search. These are the moves to steer
// around for a while.
import ./tree { Move, NodeId, Side, Step, Tree, root }

pub type Detours {
  avoided: Map<NodeId, Set<(Side, Move)>> = Map(),

  // How many playouts in a row have been abandoned after reaching each node.
  streaks: Map<NodeId, Int> = Map(),

  // Each first move that's avoided owes the others a playout, and none of them gets another chance
  // until that's paid. So however many there are, they take about half of a search.
  owed_playouts: Size = 0,
}

pub fn Detours.new() -> Detours { Detours {} }

pub fn Detours.avoids(self, node: NodeId, side: Side, move: Move) -> Bool {
  not @avoided.is_empty() and @avoided.get(node) is some(moves) and moves.has((side, move))
}

// Avoids an abandoned line's first move, and the last of its later moves that has a way around, if
// they look like dead ends. The first doesn't wait for the later ones, which may be countless.
pub fn Detours.note_abandoned(edit self, counts: Tree, line: [Step]) {
  var node = root, nodes = List<NodeId>()
  for step in line {
    nodes.push(node)
    node = counts.child(node, step.side, step.move) else break
    @streaks.increment(node)
  }

  @steer_first_move(counts, line[0])
  for at in reverse 1..nodes.size {
    if not @is_dead_end(counts, nodes[at], line[at]) { break }
    if @has_way_around(nodes[at], line[at]) {
      @avoid(nodes[at], line[at])
      break
    }

    @reopen(nodes[at])
  }
}

// Ends the streaks and detours along a line that has been counted. Those on other lines stay, or a
// move that has to share the search would never get past the dead ends after it.
pub fn Detours.note_counted(edit self, counts: Tree, line: [Step]) {
  if @avoided.is_empty() and @streaks.is_empty() { return }
  if @owed_playouts > 0 { @owed_playouts -= 1 }

  var node = root
  for step in line {
    if node != root or @owed_playouts == 0 { @reopen(node) }
    node = counts.child(node, step.side, step.move) else break
    @streaks.swap_remove(node)
  }
}

fn Detours.steer_first_move(edit self, counts: Tree, step: Step) {
  if @avoids(root, step.side, step.move) {
    // It was only played because there was no way around.
    @reopen(root)
    @owed_playouts = 0
  } else if @is_dead_end(counts, root, step) {
    @avoid(root, step)
    @owed_playouts += 1
  } else if @owed_playouts > 0 {
    @owed_playouts -= 1
  }
}

fn Detours.avoid(edit self, node: NodeId, step: Step) {
  @avoided.get_or_insert(node, Set()).add((step.side, step.move))
}

// Gives every move at a node another chance.
fn Detours.reopen(edit self, node: NodeId) { @avoided.swap_remove(node) }

// A detour makes a side play a worse move, which is then counted for every move before it. So a
// move is only avoided once it has been abandoned more times in a row than it has visits.
fn Detours.is_dead_end(self, counts: Tree, node: NodeId, step: Step) -> Bool {
  child = counts.child(node, step.side, step.move) else return true
  @streaks[child] > counts.statistics(node, step.side, step.move).visits
}

fn Detours.has_way_around(self, node: NodeId, step: Step) -> Bool {
  step.legal.any(move => move != step.move and not @avoids(node, step.side, move))
}
