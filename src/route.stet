// The order in which the verifier takes a function's blocks. Like any hint, it isn't trusted.
//
// The verifier keeps a list of references for each block that's waiting for its turn, or for an
// edge. So this goes first to the block that dominates the fewest others, which finishes a loop's
// body or an early exit before it starts on the rest of the function.
import ./bytecode { BlockId }
import ./hints { Hints }

// One of these is reused for many functions.
pub type Route {
  // The blocks that an edge has come to, each with the size of its region.
  waiting: Heap<(u32, BlockId)> = Heap(),
  edges_left: List<u32> = [],
}

pub fn Route.new() -> Route { Route {} }

pub fn Route.begin(edit self, hints: Hints) {
  @edges_left.clear()
  for node in hints.lowerer.flow.nodes { @edges_left.push(node.edges_in) }
  @waiting.clear()
  @waiting.push((0, 0), is_smaller)
}

pub inline fn Route.next(edit self) -> BlockId? { @waiting.pop(is_smaller)?.1 }

pub inline fn Route.awaits_edges(self, block: BlockId) -> Bool { @edges_left[block] > 0 }

// Follows a block's edges, and reports each target that has now had its last one.
pub inline fn Route.leave(edit self, block: BlockId, hints: Hints, on_last_edge: fn(BlockId)) {
  nodes = hints.lowerer.flow.nodes
  for target in [nodes[block].first_target, nodes[block].second_target] {
    if target == 0 { continue }
    if @edges_left[target] == nodes[target].edges_in {
      @waiting.push((nodes[target].region.size, target), is_smaller)
    }

    @edges_left[target] -= 1
    if @edges_left[target] == 0 { on_last_edge(target) }
  }
}

inline fn is_smaller(one: (u32, BlockId), other: (u32, BlockId)) -> Bool { one.0 < other.0 }
