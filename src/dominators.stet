// Finds immediate dominators in many small graphs, without allocating for each one.
import graph { Graph }

pub data Edge { source: u32, target: u32 }

pub type Dominators {
  // The order in which nodes were first reached, from 1. It's 0 for a node that can't be.
  ranks: List<u32> = [],
  parents: List<u32> = [],
}

pub fn Dominators.new() -> Dominators { Dominators {} }

// It's none for the root, and for a node that can't be reached.
pub inline fn Dominators.immediate(self, node: u32) -> u32? {
  if @ranks[node] > 1 { @parents[node] } else { none }
}

// Raising each target to the common ancestor of its sources usually settles in two passes, if the
// edges are in program order. It can be quadratic, so after `patience` steps for each edge, the
// graph goes to Lengauer and Tarjan's algorithm instead.
pub fn Dominators.find(edit self, node_count: Size, root: u32, edges: [Edge], patience: Size = 10) {
  @ranks.clear()
  @ranks.grow_to(node_count, 0)
  @parents.grow_to(node_count, 0)
  if not settle(edit @ranks, edit @parents, root, edges, patience * edges.size) {
    @find_in_any_graph(node_count, root, edges)
  }
}

fn settle(edit ranks: [u32], edit parents: [u32], root: u32, edges: [Edge], budget: Int) -> Bool {
  var reached: u32 = 1, steps_left = budget, has_changed = true
  ranks[root] = 1
  while has_changed {
    has_changed = false
    for Edge { source, target } in edges {
      if ranks[source] == 0 or target == root { continue }
      if ranks[target] == 0 {
        reached += 1
        (ranks[target], parents[target], has_changed) = (reached, source, true)
        continue
      }

      var one = source, other = parents[target]
      while one != other {
        if ranks[one] > ranks[other] { one = parents[one] } else { other = parents[other] }
        steps_left -= 1
      }

      if one != parents[target] { (parents[target], has_changed) = (one, true) }
      steps_left -= 1
      if steps_left < 0 { return false }
    }

    steps_left -= edges.size
    if steps_left < 0 and has_changed { return false }
  }

  true
}

fn Dominators.find_in_any_graph(edit self, node_count: Size, root: u32, edges: [Edge]) {
  pairs = edges.map(edge => (Int(edge.source), Int(edge.target)))
  whole = Graph.from_edges(node_count, pairs) else panic("a function has under 2^30 edges")
  tree = whole.dominators(root)
  for node in 0..node_count {
    parent = tree.immediate_dominator(node) else continue
    (@ranks[node], @parents[node]) = (2, u32(parent))
  }
}
