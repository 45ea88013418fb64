// What counted playouts have taught about each line of play. Those are the ones that finished or
// were estimated. There's one tree for all deals, so a node stands for a sequence of moves, and a
// move in it may be legal in only some of them.
import ./scale { Scale }

// The game's own code for a move, which means the same thing in every deal.
pub type Move = Int

// A player or a team, numbered from 0. Each side gets a score of its own.
pub type Side = Size

// A position in `Tree.nodes`.
pub type NodeId = Size

pub const root: NodeId = 0

// What's known about one move at one point of the game.
pub data Statistics {
  move: Move,

  // How many counted playouts made the move, and how many of those were estimated.
  visits: Size,
  estimated: Size = 0,

  // How many counted playouts could have made it, from the first one that did.
  available: Size,

  // The mean final score of the side that made it, or 0 if it has no visits.
  mean_score: F64,
}

// One decision in a playout. `legal` has no repeats, and includes `move`.
pub data Step { side: Side, legal: List<Move>, move: Move }

// Who moves next may depend on the deal, so an edge is found by its side as well as its move.
type Edge { side: Side, statistics: Statistics, scores: Scale, child: NodeId }

// Most nodes have only a few edges, which are quickest to scan. But every deal may add one, so any
// past this many are found through an index.
const scanned_edges = 16

type EdgeIndex = Map<(Side, Move), Size>

// The edges are in the order that they were added.
type Node { edges: List<Edge> = [], index: Box<EdgeIndex>? = none }

pub type Tree {
  // These are in one list, so that nothing recurses, however long a game is.
  nodes: List<Node> = [Node {}],

  // The statistics that earlier turns left for the root's moves. Their deals may have known less
  // than this turn's do, so the root itself has only this turn's. This is a Node just for its
  // lookup, and its edges' children and scores aren't used.
  old_statistics: Node = Node {},
}

pub fn Tree.new() -> Tree { Tree {} }

// Returns how many nodes there are, including the root.
pub fn Tree.size(self) -> Size { @nodes.size }

// Returns the node that a move leads to, or none if no counted playout has made it.
pub fn Tree.child(self, node: NodeId, side: Side, move: Move) -> NodeId? {
  @nodes[node].edges[try @nodes[node].find(side, move)].child
}

// Returns the node that each step of a line is taken from, as far as the tree goes.
pub fn Tree.nodes_along(self, line: [Step]) -> List<NodeId> {
  var node = root, nodes = List<NodeId>()
  nodes.reserve(line.size)
  for step in line {
    nodes.push(node)
    node = @child(node, step.side, step.move) else break
  }

  nodes
}

pub fn Tree.statistics(self, node: NodeId, side: Side, move: Move) -> Statistics {
  claim result.move == move

  @nodes[node].statistics(side, move)
}

// Returns what earlier turns learned about a move at the root.
pub fn Tree.kept_statistics(self, side: Side, move: Move) -> Statistics {
  claim result.move == move

  @old_statistics.statistics(side, move)
}

// Returns a scale for each side, of the scores that were counted for its moves.
pub fn Tree.scales(self, sides: Size) -> List<Scale> {
  var scales = List.filled(sides, Scale.new())
  for node in @nodes {
    for edge in node.edges { scales[edge.side].include_all(edge.scores) }
  }

  scales
}

// Counts a playout, given its first steps from the root and each side's final score.
pub fn Tree.record(edit self, line: [Step], scores: [F64], is_estimate: Bool) {
  var node = root
  for step in line {
    child = @child(node, step.side, step.move) else @add_child(node, step.side, step.move)
    @nodes[node].count(step, scores[step.side], is_estimate)
    node = child
  }
}

// Begins a turn at the node after this move, and drops every other line. If no counted playout has
// made the move, this empties the tree and returns false.
pub fn Tree.advance(edit self, side: Side, move: Move) -> Bool {
  claim result or identical(self, Tree.new())
  claim @is_root_untried()

  new_root = @child(root, side, move) else {
    self = Tree.new()
    return false
  }

  // The survivors are also the queue of those whose children haven't been moved yet.
  var survivors: List<Node> = [replace(edit @nodes[new_root], Node {})], parent = 0
  while parent < survivors.size {
    for at in 0..survivors[parent].edges.size {
      child = replace(edit survivors[parent].edges[at].child, survivors.size)
      survivors.push(replace(edit @nodes[child], Node {}))
    }

    parent += 1
  }

  @old_statistics = survivors[root]
  for edit edge in survivors[root].edges { edge.statistics = untried(edge.statistics.move) }
  @nodes = survivors
  true
}

pub spec fn Tree.is_root_untried(self) -> Bool {
  @nodes.size > 0 and every edge in @nodes[root].edges {
    identical(edge.statistics, Statistics {
      move: edge.statistics.move,
      visits: 0,
      estimated: 0,
      available: 0,
      mean_score: 0.0,
    })
  }
}

fn Tree.add_child(edit self, node: NodeId, side: Side, move: Move) -> NodeId {
  child = @nodes.size
  @nodes.push(Node {})
  @nodes[node].add(Edge { side, statistics: untried(move), scores: Scale.new(), child })
  child
}

fn untried(move: Move) -> Statistics {
  Statistics { move, visits: 0, available: 0, mean_score: 0.0 }
}

fn Node.add(edit self, edge: Edge) {
  if @edges.size == scanned_edges { @index = Box.of(EdgeIndex()) }
  if edit @index is some(index) { index.value[(edge.side, edge.statistics.move)] = @edges.size }
  @edges.push(edge)
}

fn Node.find(self, side: Side, move: Move) -> Size? {
  if @edges.first_items(scanned_edges).find_where(edge => edge.is_for(side, move)) is some(at) {
    return at
  }

  at = try (try @index).value.get((side, move))
  if not @edges[at].is_for(side, move) { panic("the index agrees with the edges") }
  at
}

fn Node.statistics(self, side: Side, move: Move) -> Statistics {
  at = @find(side, move) else return untried(move)
  @edges[at].statistics
}

fn Edge.is_for(self, side: Side, move: Move) -> Bool { @side == side and @statistics.move == move }

fn Node.count(edit self, step: Step, score: F64, is_estimate: Bool) {
  // A move's counts are left alone by a playout in which it wasn't legal.
  claim @edges.size == (old @edges).size
  claim every at, edge in old @edges {
    (edge.side == step.side and step.legal.has(edge.statistics.move)) or identical(@edges[at], edge)
  }

  for move in step.legal {
    at = @find(step.side, move) else continue
    edit edge = @edges[at]
    if move == step.move {
      edge.statistics.add_visit(score, is_estimate)
      edge.scores.include(score)
    }

    // A move that was kept at the root has an edge before its first visit of the turn.
    if edge.statistics.visits > 0 { edge.statistics.available += 1 }
  }
}

fn Statistics.add_visit(edit self, score: F64, is_estimate: Bool) {
  @visits += 1
  @estimated += Int(is_estimate)

  // Dividing first keeps the mean finite for any finite scores, which a total wouldn't be.
  @mean_score += score / F64(@visits) - @mean_score / F64(@visits)
}
