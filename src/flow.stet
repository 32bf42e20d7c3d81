// Puts a function's blocks in order, and finds its loops and which blocks dominate which.
import ./bytecode { Block, BlockId }
import ./dominators { Dominators, Edge }

// A position in the reverse postorder of the blocks that can be reached, so definitions come before
// their uses. Nothing jumps to the first block, so as a target, 0 means none.
pub type Place = u32

pub const unreached = Place.max_value()

// A run of the dominator tree's preorder: a block, and then the others that it dominates.
pub data Region { start: u32, size: u32 }

pub inline fn Region.has(self, point: u32) -> Bool { point -% @start < @size }

pub data Node {
  // A branch whose sides go to the same block has only a first target.
  first_target: BlockId,
  second_target: BlockId,
  place: Place = unreached,
  // Blocks that can reach each other share a number, from 1. It's 0 for a block on no cycle.
  cycle: u32 = 0,
  edges_in: u32 = 0,
  // A block is a loop's head if an edge comes to it from a later place, or from its own. The loop's
  // top is the last place that dominates all of it: the head, unless there's another way in.
  loop_top: Place? = none,
  region: Region = Region { start: 0, size: 1 },
  // For Tarjan's search: when it came here, and the earliest open block that this one can reach.
  visited_at: u32 = 0,
  lowest: u32 = 0,
}

const closed = u32.max_value()

// One of these is reused for many functions.
pub type Flow {
  // There's one for each block, whether or not it can be reached.
  pub readonly nodes: List<Node> = [],
  pub readonly order: List<BlockId> = [],
  cycle_count: u32 = 0,
  path: List<BlockId> = [],
  open: List<BlockId> = [],
  edges: List<Edge> = [],
  dominators: Dominators = Dominators.new(),
}

pub fn Flow.new() -> Flow { Flow {} }

// Returns false, and finds nothing, if a target is the first block or doesn't exist.
pub fn Flow.trace(edit self, blocks: [Block]) -> Bool {
  @nodes.clear()
  for block in blocks {
    (first, second) = match block.exit {
      :jump(target, _) => (target, target)
      :branch(_, if_nonzero, if_zero) => (if_nonzero, if_zero)
      :return(_) => {
        @nodes.push(Node { first_target: 0, second_target: 0 })
        continue
      }
    }

    if min(first, second) == 0 or max(first, second) >= blocks.size { return false }
    @nodes.push(Node {
      first_target: first,
      second_target: if second == first { 0 } else { second },
    })
  }

  @search()
  @order.reverse()
  for place, block in @order { @nodes[block].place = u32(place) }
  @find_regions()
  true
}

// Lists the blocks in postorder, and numbers the cycles.
fn Flow.search(edit self) {
  @order.clear()
  @cycle_count = 0
  var time: u32 = 0, next: BlockId = 0
  loop {
    time += 1
    (@nodes[next].visited_at, @nodes[next].lowest) = (time, time)
    @path.push(next)
    @open.push(next)

    // The first block has been visited, so a missing target is never chosen.
    loop {
      block = @path.last() else return
      node = @nodes[block]
      next = if @nodes[node.first_target].visited_at == 0 {
        node.first_target
      } else {
        node.second_target
      }

      if @nodes[next].visited_at == 0 { break }
      @path.pop()
      @finish(block)
    }
  }
}

inline fn Flow.finish(edit self, block: BlockId) {
  @order.push(block)
  node = @nodes[block]
  var lowest = closed
  for target in [node.first_target, node.second_target] {
    if target != 0 { lowest = min(lowest, @nodes[target].lowest) }
  }

  if lowest < node.visited_at {
    @nodes[block].lowest = lowest
    return
  }

  is_cycle = lowest == node.visited_at
  @cycle_count += u32(is_cycle)
  while @open.pop() is some(member) {
    @nodes[member].lowest = closed
    @nodes[member].cycle = if is_cycle { @cycle_count } else { 0 }
    if member == block { break }
  }
}

fn Flow.find_regions(edit self) {
  @edges.clear()
  for source in @order {
    node = @nodes[source]
    for target in [node.first_target, node.second_target] {
      if target == 0 { continue }
      @edges.push(Edge { source, target })
      @nodes[target].edges_in += 1
    }
  }

  @dominators.find(@nodes.size, 0, @edges)

  // A region first starts at an offset into its parent's, and then at its real position.
  for block in reverse @order {
    parent = @dominators.immediate(block) else continue
    @nodes[block].region.start = @nodes[parent].region.size
    @nodes[parent].region.size += @nodes[block].region.size
  }

  for block in @order {
    parent = @dominators.immediate(block) else continue
    @nodes[block].region.start += @nodes[parent].region.start
  }

  if @cycle_count == 0 { return }
  for Edge { source, target } in @edges {
    if @nodes[target].place > @nodes[source].place { continue }
    head = @nodes[target]
    @nodes[target].loop_top = if head.region.has(@nodes[source].region.start) {
      head.loop_top else head.place
    } else {
      @nodes[@dominators.immediate(target) else panic("an edge comes to it")].place
    }
  }
}
