// Walks a function, and cuts it into stretches. Each holding's tag is its stretch.
//
// A value that's held across a join usually brings the same stretch on every edge, and then keeps
// it. So the work follows the values that a branch or a loop changes, and not all that are held.
import ./boundaries { Boundary }
import ./bytecode { Value }
import ./flow { Place }
import ./holdings { Holding, Holdings, Settled, Slot, Snapshot }
import ./loops { LoopSearch }
import ./owners { Owners }
import ./problems { Fault }
import ./signatures { Signatures }
import ./stretches { Stretch, Stretches, unheld }
import ./timeline { Argument, Position, Timeline }
import ./transfers { TransferFinder }
import ./walk { Observer, walk }

// The savings to give up, in a function that would gain too many updates.
pub data Restraints {
  // The values whose stretches merge at joins. The others' are tied, which changes no answer for
  // these.
  merged: Sample = all_values,
  // If it takes more merges and differences than this, the sample is emptied partway through.
  patience: Int = Int.max_value(),
}

// This many of every 2^32 values, spread evenly among them.
pub type Sample = Int

pub const all_values: Sample = 1 << 32
pub const no_values: Sample = 0

inline fn is_in(sample: Sample, value: Value) -> Bool { value *% 0x9e37_79b9 < sample }

// The slot is where the value is in the holdings at the join.
pub data Merge { stretch: Stretch, value: Value, place: Place, slot: Slot }

// `side` is 1 for a branch's second target, and otherwise 0.
pub data Arrival { source: Place, side: u32 }

data Join {
  // Its edges are numbered in the order that they're followed, and are in `arrivals` from here on.
  first_arrival: u32,
  arrived: u32 = 0,
  // The holdings on the latest edge after the first.
  latest: Snapshot? = none,
  // Its differences are a linked list, in the order of their edges.
  first_difference: u32 = 0,
  last_difference: u32 = 0,
  first_merge: u32 = 0,
  merge_end: u32 = 0,
}

// On this edge to a join, the value's stretch isn't the one that it had on the edge before.
data Difference { value: Value, edge: u32, stretch: Stretch, next: u32 = 0 }

// One of these is reused for many functions. Its public fields describe the last of them.
pub type Cutter {
  pub readonly stretches: Stretches = Stretches.new(),
  pub readonly merges: List<Merge> = [],
  pub readonly boundaries: List<Boundary> = [],
  // Where each place's boundaries start, and then where the last one's end.
  boundary_starts: List<Size> = [],
  pub readonly restraints: Restraints = Restraints {},
  tied: Settled = Settled.new(),
  place: Place = 0,
  transfers: TransferFinder = TransferFinder.new(),
  joins: List<Join> = [],
  arrivals: List<Arrival> = [],
  differences: List<Difference> = [],
  loops: LoopSearch = LoopSearch.new(),
}

pub fn Cutter.new() -> Cutter { Cutter {} }

// The function's counts have to be right.
pub fn Cutter.cut(
  edit self,
  edit owners: Owners,
  timeline: Timeline,
  signatures: Signatures,
  restraints: Restraints,
) {
  (@restraints, @tied) = (restraints, Settled.new())
  @stretches.reset()
  @merges.clear()
  @boundaries.clear()
  @boundary_starts.clear()
  @joins.clear()
  @differences.clear()
  @differences.push(Difference { value: 0, edge: 0, stretch: unheld })

  var edge_count: u32 = 0
  for span in timeline.spans {
    @joins.push(Join { first_arrival: edge_count })
    edge_count += span.edges_in
  }

  @arrivals.grow_to(edge_count, Arrival { source: 0, side: 0 })
  @transfers.begin_function(timeline.caller)
  @loops.begin(timeline)
  walk(edit owners, edit self, timeline, signatures) catch _ { panic("the counts were checked") }
  @boundary_starts.push(@boundaries.size)
  @stretches.decide()
}

pub inline fn Cutter.boundaries_at(self, place: Place) -> [Boundary] {
  @boundaries[@boundary_starts[place]..@boundary_starts[place + 1]]
}

pub inline fn Cutter.arrival(self, place: Place, edge: Size) -> Arrival {
  @arrivals[@joins[place].first_arrival + edge]
}

// Visits each merge's runs of edges that need a release.
pub inline fn Cutter.each_edge_release(self, timeline: Timeline, visit: fn(Merge, u32, u32)) {
  for merge in @merges {
    // What follows a dropped stretch is dropped, so an edge never needs a retain.
    if @stretches.is_held(merge.stretch) { continue }
    edge_count = timeline.spans[merge.place].edges_in
    @stretches.each_held_run(merge.stretch, edge_count, (start, end) => visit(merge, start, end))
  }
}

Cutter is Observer {
  inline fn enter(edit self, edit holdings: Holdings, timeline: Timeline, place: Place) {
    @place = place
    @boundary_starts.push(@boundaries.size)
    if timeline.spans[place].edges_in > 1 { @enter_join(edit holdings, timeline) }
  }

  inline fn own(edit self) -> u32 { @stretches.start(saves_retain: false) }

  inline fn use(edit self, owners: Owners, value: Value, position: Position) fails Fault {
    keeper = owners.keeper(value) else fail owners.fault(position, :may_be_freed(value))
    @stretches.use(stretch_of(owners.holdings, value), stretch_of(owners.holdings, keeper))
  }

  inline fn first_retain(edit self, value: Value, position: Position) -> u32 {
    after = @stretches.start(saves_retain: true)
    @boundaries.push(Boundary { value, position, before: unheld, after, gives: false })
    after
  }

  inline fn last_release(edit self, holding: Holding, position: Position) {
    Holding { value, tag, .. } = holding
    @boundaries.push(Boundary { value, position, before: tag, after: unheld, gives: false })
  }

  fn retain_late(edit self, holding: Holding, position: Position) -> u32 {
    Holding { value, tag, .. } = holding
    after = @stretches.start(saves_retain: true)
    @stretches.use(after, after)
    @boundaries.push(Boundary { value, position, before: tag, after, gives: false })
    after
  }

  inline fn preview_gives(edit self, arguments: [Argument], uses_reference: pure fn(u32) -> Bool) {
    @transfers.begin_instruction(arguments, uses_reference)
  }

  inline fn give(edit self, holding: Holding, position: Position) -> u32 {
    Holding { value, count, tag: before } = holding
    after = if count > 1 { @stretches.after_give(before) } else { unheld }
    may_become_transfer = @transfers.count_give(holding)
    @boundaries.push(Boundary { value, position, before, after, gives: true, may_become_transfer })
    after
  }

  inline fn leave_for(edit self, edit owners: Owners, timeline: Timeline, target: Place, side: u32)
      fails Fault {
    if timeline.spans[target].edges_in > 1 { @arrive(edit owners, timeline, target, side) }
  }
}

inline fn stretch_of(holdings: Holdings, value: Value) -> Stretch {
  if holdings.slot_of(value) is some(slot) { holdings.at(slot).tag } else { unheld }
}

simd fn Cutter.arrive(
  edit self,
  edit owners: Owners,
  timeline: Timeline,
  target: Place,
  side: u32,
) {
  edit join = @joins[target]
  edge = join.arrived
  join.arrived += 1
  @arrivals[join.first_arrival + edge] = Arrival { source: @place, side }
  first = owners.entries[target] else return

  if @merges.size + @differences.size > @restraints.patience { @restraints.merged = no_values }

  (is_back, has_ties) = (target <= @place, @restraints.merged != all_values)
  if is_back {
    for merge in @merges[join.first_merge..join.merge_end] {
      @stretches.connect(merge.stretch, edge, stretch_of(owners.holdings, merge.value))
    }

    if not has_ties { return }
  }

  before = join.latest else first
  if has_ties {
    owners.holdings.each_unsettled(before, edit @tied, (Holding { value, tag, .. }, stretch) => {
      is_tied = not is_in(@restraints.merged, value)
      if is_tied {
        @stretches.tie(tag, stretch)
      } else if not is_back {
        join.add(edit @differences, Difference { value, edge, stretch })
      }

      is_tied
    })
  } else {
    owners.holdings.each_changed(before, :tag, Holding { value, tag, .. } => {
      stretch = stretch_of(owners.holdings, value)
      if stretch != tag {
        join.add(edit @differences, Difference { value, edge, stretch })
      }
    })
  }

  if join.arrived == timeline.spans[target].edges_in { return }
  if join.latest is some(latest) {
    owners.holdings.save_over(latest)
  } else {
    join.latest = owners.holdings.save()
  }
}

inline fn Join.add(edit self, edit differences: List<Difference>, difference: Difference) {
  differences.push(difference)
  added = u32(differences.size - 1)
  last = replace(edit @last_difference, added)
  if last == 0 { @first_difference = added } else { differences[last].next = added }
}

// The holdings are those of the first edge.
fn Cutter.enter_join(edit self, edit holdings: Holdings, timeline: Timeline) {
  first_merge = u32(@merges.size)
  var at = @joins[@place].first_difference
  while at != 0 {
    Difference { value, edge, stretch, next } = @differences[at]
    slot = holdings.slot_of(value) else panic("it's held on every edge")
    merge = @merge_at(edit holdings, slot, first_merge)
    @stretches.connect(merge, edge, stretch)
    at = next
  }

  // The edges back to a loop's head haven't been followed yet, so whatever they may change is
  // merged. A merge that they turn out not to need changes no answer.
  if timeline.spans[@place].loop_top is some(top) {
    @loops.find(timeline, @place, top, holdings)
    for index in 0..@loops.touched.size {
      value = @loops.touched[index]
      if not is_in(@restraints.merged, value) { continue }
      slot = holdings.slot_of(value) else continue
      _ = @merge_at(edit holdings, slot, first_merge)
    }
  }

  (@joins[@place].first_merge, @joins[@place].merge_end) = (first_merge, u32(@merges.size))
}

// Gives a holding a merge at this join, unless it has one.
inline fn Cutter.merge_at(
  edit self,
  edit holdings: Holdings,
  slot: Slot,
  first_merge: u32,
) -> Stretch {
  Holding { value, tag, .. } = holdings.at(slot)
  if @merges.get(first_merge) is some(first) and tag >= first.stretch { return tag }

  stretch = @stretches.merge(tag)
  @merges.push(Merge { stretch, value, place: @place, slot })
  holdings.set_tag(slot, stretch)
  stretch
}
