// Finds the values whose stretches may differ on the edges to a loop's head.
//
// A held value only starts a new stretch where it's retained or given away. So this searches the
// blocks that can run between the loop's top and an edge back to its head.
import ./bytecode { Value }
import ./flow { Place }
import ./holdings { Holdings }
import ./timeline { Timeline }

// The edges to each place are a linked list, which 0 ends.
data Edge { source: Place, previous: u32 }

// One of these is reused for many functions.
pub type LoopSearch {
  // What the last call of `find` found, with repeats.
  pub readonly touched: List<Value> = [],
  edges: List<Edge> = [],
  last_edges: List<u32> = [],
  // For each place, the last head whose search came to it.
  seen_for: List<Place> = [],
  pending: List<Place> = [],
  // For each value, the last place that touches it. It's empty until it's needed.
  last_touches: List<Place> = [],
}

pub fn LoopSearch.new() -> LoopSearch { LoopSearch {} }

pub fn LoopSearch.begin(edit self, timeline: Timeline) {
  @last_touches.clear()
  @edges.clear()
  @edges.push(Edge { source: 0, previous: 0 })
  @last_edges.clear()
  @last_edges.grow_to(timeline.spans.size, 0)
  @seen_for.clear()
  @seen_for.grow_to(timeline.spans.size, 0)
  for source in 0..u32(timeline.spans.size) {
    for target in timeline.targets(source) {
      if target == 0 { continue }
      @edges.push(Edge { source, previous: @last_edges[target] })
      @last_edges[target] = u32(@edges.size - 1)
    }
  }
}

// A merge takes about as long as searching this much of a loop. Without the limit, loops that are
// deep inside one another would be searched again and again, even if little is held.
const search_per_holding = 64

// Lists at least the held values that the loop touches. Call it at most once for each head.
pub fn LoopSearch.find(edit self, timeline: Timeline, head: Place, top: Place, holdings: Holdings) {
  if @search(timeline, head, top, search_per_holding * Int(holdings.size)) { return }

  // Take every block from the loop's first on as part of it.
  if @last_touches.is_empty() { @find_last_touches(timeline) }
  @touched.clear()
  for slot in 0..holdings.size {
    value = holdings.at(slot).value
    if @last_touches[value] >= min(top + 1, head) { @touched.push(value) }
  }
}

fn LoopSearch.find_last_touches(edit self, timeline: Timeline) {
  @last_touches.grow_to(timeline.caller, 0)
  for place in 0..u32(timeline.spans.size) {
    each_touched(timeline, place, value => @last_touches[value] = place)
  }
}

inline fn each_touched(timeline: Timeline, place: Place, visit: fn(Value)) {
  if timeline.find_at(place) is some(find) { visit(find.value) }  // It may be retained late.
  for argument in timeline.arguments_at(place) { visit(argument.value) }
  for step in timeline.steps_at(place) {
    if step is :retain(value, _) { visit(value) }
  }
}

// Returns false if the loop has more steps, arguments and edges than the budget.
fn LoopSearch.search(edit self, timeline: Timeline, head: Place, top: Place, budget: Int) -> Bool {
  @seen_for[head] = head
  @touched.clear()
  @pending.clear()
  var place = head, cost = 0
  loop {
    (steps, arguments) = (timeline.steps_at(place), timeline.arguments_at(place))
    cost += steps.size + arguments.size + timeline.spans[place].edges_in
    if cost > budget { return false }

    each_touched(timeline, place, value => @touched.push(value))
    var next = @last_edges[place]
    while next != 0 {
      Edge { source, previous } = @edges[next]
      if source > top and replace(edit @seen_for[source], head) != head { @pending.push(source) }
      next = previous
    }

    place = @pending.pop() else return true
  }
}
