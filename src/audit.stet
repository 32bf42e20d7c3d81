// Finds the new loans to a function's blocks that turn out not to last.
import ./bytecode { Value }
import ./flow { Place }
import ./holdings { Holding, Holdings }
import ./owners { Owners }
import ./payments { unpaid_values }
import ./problems { Fault }
import ./signatures { Signatures }
import ./timeline { Argument, Input, Position, Timeline }
import ./walk { Observer, walk }

const no_input = u32.max_value()

// One of these is reused for many functions.
pub type Auditor {
  // For each value that's newly borrowed and hasn't failed yet, its position in the inputs.
  suspects: List<u32> = [],
  // For each input, whether it has been passed something that its lender doesn't keep alive.
  was_passed_badly: List<Bool> = [],
  failed: List<u32> = [],
}

pub fn Auditor.new() -> Auditor { Auditor {} }

// Returns the newly borrowed inputs that would need a reference of their own, as they're found. If
// there are none, it returns those whose loans could add an update to a run.
pub fn Auditor.failed_loans(
  edit self,
  edit owners: Owners,
  timeline: Timeline,
  signatures: Signatures,
) -> List<u32> {
  // A caller's loan lasts for the whole call, so only a block's can fail.
  if not timeline.has_block_input(:newly_borrowed) { return [] }

  @suspects.clear()
  @suspects.grow_to(Int(timeline.caller) + 1, no_input)
  @was_passed_badly.clear()
  @was_passed_badly.grow_to(timeline.inputs.size, false)
  for index, input in timeline.inputs {
    if input.passing == :newly_borrowed { @suspects[input.value] = u32(index) }
  }

  if timeline.finds.any(it => it is some(find) and timeline.is_borrowed(find)) {
    var searches = SearchAuditor { loans: replace(edit self, Auditor {}) }
    return searches.failed_loans(edit owners, timeline, signatures)
  }

  walk(edit owners, edit self, timeline, signatures) catch _ { panic("the counts were checked") }
  @failed.take()
}

Auditor is Observer {
  inline fn use(edit self, owners: Owners, value: Value, _position: Position) fails Fault {
    @blame(owners.keeper(value) else value)
  }

  inline fn later_retain(edit self, owners: Owners, value: Value, _position: Position) fails Fault {
    @blame(owners.keeper(value) else value)
  }

  inline fn pass(edit self, owners: Owners, argument: Argument, input: Input) fails Fault {
    if owners.is_lent_by(argument.value, input.lender) { return }
    @was_passed_badly[argument.receiver] = true
    @blame(input.value)
  }

  // Leaving out a loan that has already failed lets one walk find a whole chain of them.
  inline fn is_lent(self, input: Size) -> Bool { not @was_passed_badly[input] }
}

inline fn Auditor.blame(edit self, value: Value) {
  if @suspects[value] != no_input { @failed.push(replace(edit @suspects[value], no_input)) }
}

// The audit of a function in which a search's cursor is borrowed. Its extra work would slow the
// audit of all the others.
type SearchAuditor {
  loans: Auditor,
  // The cursors that leave their loops with a reference which none of their releases pays for.
  debtors: List<Value> = [],
  // The block's find, unless the block releases it.
  unreleased: Value? = none,
}

// The tag of a holding that no longer needs its loan.
const retained_late: u32 = 1

fn SearchAuditor.failed_loans(
  edit self,
  edit owners: Owners,
  timeline: Timeline,
  signatures: Signatures,
) -> List<u32> {
  walk(edit owners, edit self, timeline, signatures) catch _ { panic("the counts were checked") }
  if @loans.failed.is_empty() and not @debtors.is_empty() {
    for value in unpaid_values(edit owners, timeline, signatures, @debtors) { @loans.blame(value) }
  }

  @loans.failed.take()
}

SearchAuditor is Observer {
  inline fn enter(edit self, edit _holdings: Holdings, timeline: Timeline, place: Place) {
    @unreleased = none
    found = timeline.find_at(place)?.value else return
    if not timeline.steps_at(place).any(step => step is :release(value, _) and value == found) {
      @unreleased = found
    }
  }

  inline fn use(edit self, owners: Owners, value: Value, _position: Position) fails Fault {
    @blame_keeper(owners, value)
  }

  inline fn later_retain(edit self, owners: Owners, value: Value, _position: Position) fails Fault {
    @blame_keeper(owners, value)
  }

  fn retain_late(edit self, holding: Holding, _position: Position) -> u32 {
    @charge(holding.value)
    retained_late
  }

  inline fn give(edit self, holding: Holding, _position: Position) -> u32 {
    if holding.count == 1 { @charge(holding.value) }
    holding.tag
  }

  inline fn pass(edit self, owners: Owners, argument: Argument, input: Input) fails Fault {
    @loans.pass(owners, argument, input)
  }

  inline fn is_lent(self, input: Size) -> Bool { @loans.is_lent(input) }

  // A cursor can't have its own reference on just some of the edges to a join.
  inline fn leave_for(
    edit self,
    edit owners: Owners,
    _timeline: Timeline,
    target: Place,
    _side: u32,
  ) fails Fault {
    snapshot = owners.entries[target] else return
    owners.holdings.each_changed(snapshot, :tag, Holding { value, tag, .. } => {
      if is_retained_late(owners.holdings, value) != (tag == retained_late) { @loans.blame(value) }
    })
  }
}

inline fn is_retained_late(holdings: Holdings, value: Value) -> Bool {
  holdings.slot_of(value) is some(slot) and holdings.at(slot).tag == retained_late
}

inline fn SearchAuditor.charge(edit self, value: Value) {
  if @unreleased == value and @loans.suspects[value] != no_input { @debtors.push(value) }
}

inline fn SearchAuditor.blame_keeper(edit self, owners: Owners, value: Value) {
  keeper = owners.keeper(value) else value
  if not is_retained_late(owners.holdings, keeper) { @loans.blame(keeper) }
}
