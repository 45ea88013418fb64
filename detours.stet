// An abandoned playout changes no counts, so the counts would send the next one the same way. One
// move that's always abandoned would then use up the whole search. These are the moves to steer
// around until a playout finishes.
import ./tree { Move, NodeId, Side, Step, Tree }

pub type Detours { avoided: Set<(NodeId, Side, Move)> = Set() }

pub fn Detours.new() -> Detours { Detours {} }

pub fn Detours.avoids(self, node: NodeId, side: Side, move: Move) -> Bool {
  not @avoided.is_empty() and @avoided.has((node, side, move))
}

// Avoids the last step of an abandoned line that wasn't avoided already. If they all were, then
// there was no way around, and every move gets another chance.
pub fn Detours.add(edit self, counts: Tree, line: [Step]) {
  var node = tree.root, last_open: (NodeId, Side, Move)? = none
  for step in line {
    if not @avoids(node, step.side, step.move) { last_open = (node, step.side, step.move) }
    node = counts.child(node, step.side, step.move) else break
  }

  if last_open is some(step) { @avoided.add(step) } else { @clear() }
}

pub fn Detours.clear(edit self) { @avoided.clear() }
