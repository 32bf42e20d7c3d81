// Finds the values whose stretches may differ on the edges to a loop's head.
//
// A held value only starts a new stretch where it's retained or given away. So this searches the
// blocks that can run between the loop's top and an edge back to its head.
import ./bytecode { Value }
import ./flow { Place }
import ./timeline { Timeline }

// The edges to each place are a linked list, which 0 ends.
data Edge { source: Place, previous: u32 }

// One of these is reused for many functions.
pub type LoopSearch {
  // What the last search found, with repeats.
  pub readonly touched: List<Value> = [],
  edges: List<Edge> = [],
  last_edges: List<u32> = [],
  // For each place, the last head whose search came to it.
  seen_for: List<Place> = [],
  pending: List<Place> = [],
}

pub fn LoopSearch.new() -> LoopSearch { LoopSearch {} }

pub fn LoopSearch.begin(edit self, timeline: Timeline) {
  @edges.clear()
  @edges.push(Edge { source: 0, previous: 0 })
  @last_edges.clear()
  @last_edges.grow_to(timeline.spans.size, 0)
  @seen_for.clear()
  @seen_for.grow_to(timeline.spans.size, 0)
  for source in 0..u32(timeline.spans.size) {
    for target in timeline.targets(source) {
      if target == 0 { continue }
      @edges.push(Edge { source, previous: @last_edges[target] })
      @last_edges[target] = u32(@edges.size - 1)
    }
  }
}

// Lists the values that those blocks retain or pass on. It stops and returns false if they have
// more steps, arguments and edges than the budget. Call it at most once for each head.
pub fn LoopSearch.search(
  edit self,
  timeline: Timeline,
  head: Place,
  top: Place,
  budget: Int,
) -> Bool {
  @seen_for[head] = head
  @touched.clear()
  @pending.clear()
  var place = head, cost = 0
  loop {
    (steps, arguments) = (timeline.steps_at(place), timeline.arguments_at(place))
    cost += steps.size + arguments.size + timeline.spans[place].edges_in
    if cost > budget { return false }

    for argument in arguments { @touched.push(argument.value) }
    for step in steps {
      if step is :retain(value, _) { @touched.push(value) }
    }

    var next = @last_edges[place]
    while next != 0 {
      Edge { source, previous } = @edges[next]
      if source > top and replace(edit @seen_for[source], head) != head { @pending.push(source) }
      next = previous
    }

    place = @pending.pop() else return true
  }
}
