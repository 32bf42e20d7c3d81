// Cuts the time for which a function holds each value into *stretches*, and finds which of them a
// use depends on.
//
// A stretch starts where a count leaves 0, after a reference is given away, or where paths join.
// How many references are held in it doesn't matter, since one is as good as many.
import graph { Graph }
import /src/bytecode { BlockId, Value }
import ./owners { Holding, Owners }
import ./shape { Shape }
import ./timeline { Event, Timeline }

pub type Stretch = u32

// A place where one stretch of a value may end and another begin. None means a count of 0.
pub data Boundary {
  value: Value,
  block: BlockId,
  position: u32,
  cause: Cause,
  before: Stretch?,
  after: Stretch?,
}

pub type Cause = first_retain | late_retain | last_release | give | edge_to(BlockId)

// A use of a value, which either its keeper's stretch or its own could serve. None as the keeper
// means that the caller does.
pub data Use { own: Stretch?, keeper: Stretch? }

pub data Stretches {
  // An edge from each stretch to those that can follow it.
  flow: Graph,
  // These are in the timeline's order.
  boundaries: List<Boundary>,
  uses: List<Use>,
}

// With ties, the stretches at the two ends of an edge follow each other, so it needs no release.
pub fn stretches_of(timeline: Timeline, shape: Shape, has_ties: Bool = false) -> Stretches {
  var cutter = Cutter.new(timeline, shape), owners = Owners.new(timeline)
  for step in timeline.steps {
    cutter.position = step.position
    cutter.observe(step.event, owners)
    owners.advance(step.event)
  }

  var edges = List<(Int, Int)>()
  for boundary in cutter.boundaries {
    if boundary.cause is :late_retain { continue }  // What follows doesn't need what came before.
    if boundary.before is some(before) and boundary.after is some(after) {
      edges.push((before, after))
      if has_ties and boundary.cause is :edge_to(_) { edges.push((after, before)) }
    }
  }

  flow = Graph.from_edges(cutter.count, edges) else panic("a function has under 2^30 boundaries")
  Stretches { flow, boundaries: cutter.boundaries, uses: cutter.uses }
}

type Cutter {
  caller: Value,
  edges_into: List<u32>,
  block: BlockId = 0,
  position: u32 = 0,
  count: u32 = 0,
  // Each value's stretch. It's stale while the value's count is 0.
  current: List<Stretch>,
  // From `entry_starts[block]` on, `entries` has a stretch for each of `owners.holdings_at(block)`.
  entry_starts: List<Size>,
  entries: List<Stretch> = [],
  boundaries: List<Boundary> = [],
  uses: List<Use> = [],
}

fn Cutter.new(timeline: Timeline, shape: Shape) -> Cutter {
  var edges_into = List.filled(shape.flow.node_count, u32(0))
  for block in shape.order {
    for target in shape.flow.successors(block) { edges_into[target] += 1 }
  }

  Cutter {
    caller: timeline.caller,
    edges_into,
    current: List.filled(timeline.caller, 0),
    entry_starts: List.filled(shape.flow.node_count, 0),
  }
}

// The owners are as they stand before the event.
fn Cutter.observe(edit self, event: Event, owners: Owners) {
  if owners.retained_late_at(event) is some(value) {
    @use(value, owners)
    after = @new_stretch()
    @uses.push(Use { own: after, keeper: after })
    @cut(value, :late_retain, replace(edit @current[value], after), after)
  }

  match event {
    :enter(block) => @enter(block, owners)
    :own(value) => @current[value] = @new_stretch()
    :read(value) => @use(value, owners)
    :retain(value) => if owners.count(value) == 0 {
      @use(value, owners)
      @current[value] = @new_stretch()
      @cut(value, :first_retain, none, @current[value])
    }
    :release(value) => if owners.count(value) == 1 {
      @cut(value, :last_release, @current[value], none)
    }
    :give(value) => {
      after: Stretch? = if owners.count(value) > 1 { @new_stretch() } else { none }
      @cut(value, :give, @current[value], after)
      if after is some(stretch) { @current[value] = stretch }
    }
    :leave_for(target) => @leave_for(target, owners)
    :lend(_, _)
      | :lend_throughout(_)
      | :store
      | :in_looping_call(_)
      | :pass(_, _, _)
      | :finish => {}
  }
}

fn Cutter.enter(edit self, block: BlockId, owners: Owners) {
  @block = block
  holdings = owners.holdings_at(block) else panic("an edge to a block comes before it")
  for index, holding in holdings {
    @current[holding.value] = @entries[@entry_starts[block] + index]
  }
}

fn Cutter.leave_for(edit self, target: BlockId, owners: Owners) {
  if owners.holdings_at(target) is some(holdings) {
    for index, Holding { value, .. } in holdings {
      @cut(value, :edge_to(target), @current[value], @entries[@entry_starts[target] + index])
    }

    return
  }

  @entry_starts[target] = @entries.size
  for value in owners.holders {
    var stretch = @current[value]
    if @edges_into[target] > 1 {
      stretch = @new_stretch()
      @cut(value, :edge_to(target), @current[value], stretch)
    }

    @entries.push(stretch)
  }
}

fn Cutter.use(edit self, value: Value, owners: Owners) {
  keeper = owners.keeper(value) else panic("a checked function only uses what's alive")
  @uses.push(Use {
    own: if owners.count(value) > 0 { @current[value] } else { none },
    keeper: if keeper != @caller { @current[keeper] } else { none },
  })
}

fn Cutter.cut(edit self, value: Value, cause: Cause, before: Stretch?, after: Stretch?) {
  @boundaries.push(Boundary { value, block: @block, position: @position, cause, before, after })
}

fn Cutter.new_stretch(edit self) -> Stretch {
  @count += 1
  @count - 1
}
