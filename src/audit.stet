// Finds the new loans to a function's blocks that turn out not to last.
//
// What a search found needn't be lent to the end. A walk retains it just before it loses its
// keeper, and its loan only has to last until that late retain.
import ./bytecode { Value }
import ./flow { Place }
import ./holdings { Holding, Holdings }
import ./owners { Owners }
import ./payments { Debtors }
import ./problems { Fault }
import ./signatures { Signatures }
import ./timeline { Argument, Input, Position, Timeline, no_input }
import ./walk { Observer, walk }

// The tag of a holding that no longer needs its loan.
const retained_late: u32 = 1

// One of these is reused for many functions.
pub type Auditor { without_searches: Audit<0> = Audit<0> {}, with_searches: Audit<1> = Audit<1> {} }

// `searches` is 1 for functions in which a search's cursor is borrowed, and 0 for the others. It's
// part of the type so that their walks are built with no code for searches. One function can take
// thousands of walks, and even testing a flag in each block slows them.
type Audit<searches> {
  // For each value that's newly borrowed and hasn't failed yet, its position in the inputs.
  suspects: List<u32> = [],
  // For each input, whether it has been passed something that its lender doesn't keep alive.
  was_passed_badly: List<Bool> = [],
  failed: List<u32> = [],
  // Until there's one, no edge needs its tags compared.
  has_late_retain: Bool = false,
  debtors: Debtors = Debtors.new(),
}

pub fn Auditor.new() -> Auditor { Auditor {} }

// Returns the newly borrowed inputs that would need a reference of their own, as they're found. If
// there are none, it returns those whose loans could add an update to a run.
pub fn Auditor.failed_loans(
  edit self,
  edit owners: Owners,
  timeline: Timeline,
  signatures: Signatures,
) -> List<u32> {
  // A caller's loan lasts for the whole call, so only a block's can fail.
  if not timeline.has_block_input(:newly_borrowed) { return [] }

  if timeline.finds.any(it => it is some(find) and timeline.is_borrowed(find)) {
    @with_searches.run(edit owners, timeline, signatures)
  } else {
    @without_searches.run(edit owners, timeline, signatures)
  }
}

fn Audit.run(
  edit self,
  edit owners: Owners,
  timeline: Timeline,
  signatures: Signatures,
) -> List<u32> {
  @suspects.clear()
  @suspects.grow_to(Int(timeline.caller) + 1, no_input)
  @was_passed_badly.clear()
  @was_passed_badly.grow_to(timeline.inputs.size, false)
  for index, input in timeline.inputs {
    if input.passing == :newly_borrowed { @suspects[input.value] = u32(index) }
  }

  (@has_late_retain, @debtors) = (false, Debtors.new())
  walk(edit owners, edit self, timeline, signatures) catch _ { panic("the counts were checked") }
  if @failed.is_empty() {
    for value in @debtors.unpaid_values(edit owners, timeline, signatures) { @blame(value) }
  }

  @failed.take()
}

Audit<searches> is Observer {
  follows_searches = searches == 1

  inline fn enter(edit self, edit _holdings: Holdings, timeline: Timeline, place: Place) {
    if searches == 1 { @debtors.enter(timeline, place) }
  }

  inline fn use(edit self, owners: Owners, value: Value, _position: Position) fails Fault {
    @blame_keeper(owners, value)
  }

  inline fn later_retain(edit self, owners: Owners, value: Value, _position: Position) fails Fault {
    @blame_keeper(owners, value)
  }

  fn retain_late(edit self, holding: Holding, _position: Position) -> u32 {
    @has_late_retain = true
    @debtors.charge(holding.value)
    retained_late
  }

  inline fn give(edit self, holding: Holding, _position: Position) -> u32 {
    if searches == 1 and holding.count == 1 { @debtors.charge(holding.value) }
    holding.tag
  }

  inline fn pass(edit self, owners: Owners, argument: Argument, input: Input) fails Fault {
    if owners.is_lent_by(argument.value, input.lender) { return }
    @was_passed_badly[argument.receiver] = true
    @blame(input.value)
  }

  // Leaving out a loan that has already failed lets one walk find a whole chain of them.
  inline fn is_lent(self, input: Size) -> Bool { not @was_passed_badly[input] }

  inline fn leave_for(
    edit self,
    edit owners: Owners,
    _timeline: Timeline,
    target: Place,
    _side: u32,
  ) fails Fault {
    if searches == 1 and @has_late_retain { @blame_uneven_retains(owners, target) }
  }
}

// It does nothing unless the value is a suspect.
inline fn Audit.blame(edit self, value: Value) {
  if @suspects[value] != no_input { @failed.push(replace(edit @suspects[value], no_input)) }
}

// If a use depends on a suspect's own reference, then its loan has ended.
inline fn Audit.blame_keeper(edit self, owners: Owners, value: Value) {
  keeper = owners.keeper(value) else value
  if @suspects[keeper] == no_input { return }
  if searches == 0 or not is_retained_late(owners.holdings, keeper) { @blame(keeper) }
}

// A cursor can't have its own reference on just some of the edges to a join.
fn Audit.blame_uneven_retains(edit self, owners: Owners, target: Place) {
  snapshot = owners.entries[target] else return
  owners.holdings.each_changed(snapshot, :tag, Holding { value, tag, .. } => {
    if is_retained_late(owners.holdings, value) != (tag == retained_late) { @blame(value) }
  })
}

inline fn is_retained_late(holdings: Holdings, value: Value) -> Bool {
  holdings.slot_of(value) is some(slot) and holdings.at(slot).tag == retained_late
}
