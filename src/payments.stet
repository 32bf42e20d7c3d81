// Finds the searches whose runs could gain updates if their cursors were borrowed.
//
// Borrowing a block's parameter adds two updates, which one of its own releases usually pays for.
// A cursor that leaves its loop with its reference has no such release. It's *paid for* instead if
// each way into the loop gives it a reference whose retain is now canceled. That payment lasts
// through any number of turns, since a turn that goes round again releases the cursor.
import graph { Graph }
import ./bytecode { Value }
import ./flow { Place }
import ./holdings { Holding, Holdings }
import ./owners { Owners }
import ./problems { Fault }
import ./signatures { Signatures }
import ./timeline { Argument, Position, Timeline }
import ./walk { Observer, walk }

// The borrowed cursors that leave their loops with a reference which none of their releases pays
// for. The audit gathers them as it walks a function.
pub type Debtors {
  cursors: List<Value> = [],
  // The current block's find, if that's a borrowed cursor which the block doesn't release.
  unreleased: Value? = none,
}

pub fn Debtors.new() -> Debtors { Debtors {} }

pub inline fn Debtors.enter(edit self, timeline: Timeline, place: Place) {
  @unreleased = none
  find = timeline.find_at(place) else return
  if not timeline.is_borrowed(find) or timeline.inputs[find.cursor].value != find.value { return }
  if not timeline.steps_at(place).any(step => step is :release(value, _) and value == find.value) {
    @unreleased = find.value
  }
}

// Call this when a value is retained late, or its last reference is given away.
pub inline fn Debtors.charge(edit self, value: Value) {
  if @unreleased == value { @cursors.push(value) }
}

// Returns the debtors that aren't paid for, along with the unpaid values that are moved into them.
// All the function's loans have to last.
pub fn Debtors.unpaid_values(
  self,
  edit owners: Owners,
  timeline: Timeline,
  signatures: Signatures,
) -> List<Value> {
  if @cursors.is_empty() { return [] }

  count = Int(timeline.caller) + 1
  var accountant = Accountant { is_keeper: List.filled(count, false) }
  walk(edit owners, edit accountant, timeline, signatures) catch _ {
    panic("the counts were checked")
  }

  // An owned parameter's reference came with no retain, and a keeper's retain may have to stay.
  owned = timeline.inputs_at(0).filter(input => input.passing != :borrowed)
  var starts = accountant.given_nil + owned.map(input => Int(input.value))
  var edges = List<(Int, Int)>()
  for Move { from, to, follows_release } in accountant.moves {
    if accountant.is_keeper[from] {
      starts.push(to)
    } else if not follows_release {
      edges.push((from, to))
    }
  }

  moves = Graph.from_edges(count, edges) else panic("a function has under 2^30 arguments")

  // allow(slow-guard): The search visits each start anyway.
  is_unpaid = moves.reached(starts)
  failed = @cursors.filter(value => is_unpaid[value]).map(value => Int(value))

  // allow(slow-guard): The search visits each start anyway.
  moves.reversed().reachable(failed).filter(value => is_unpaid[value]).sorted()
}

// A jump passes a value's last reference to a parameter. If its block also releases that value,
// there's a pair to cancel, wherever the reference came from.
data Move { from: Value, to: Value, follows_release: Bool }

type Accountant {
  // For each value, whether some use depends on its reference.
  is_keeper: List<Bool>,
  moves: List<Move> = [],
  given_nil: List<Int> = [],
  place: Place = 0,
}

Accountant is Observer {
  fn enter(edit self, edit _holdings: Holdings, _timeline: Timeline, place: Place) {
    @place = place
  }

  fn use(edit self, owners: Owners, value: Value, _position: Position) fails Fault {
    @is_keeper[owners.keeper(value) else panic("the loans were audited")] = true
  }

  fn retain_late(edit self, holding: Holding, _position: Position) -> u32 {
    @is_keeper[holding.value] = true
    0
  }

  fn leave_for(edit self, edit owners: Owners, timeline: Timeline, target: Place, _side: u32)
      fails Fault {
    is_next_turn = target <= @place and timeline.spans[target].loop_top == target
    if not is_next_turn and not timeline.inputs_at(target).is_empty() {
      @add_jump(owners.holdings, timeline, target)
    }
  }
}

// The holdings are those that are left after the jump.
fn Accountant.add_jump(edit self, holdings: Holdings, timeline: Timeline, target: Place) {
  var heirs = Map<Value, Value>(), filled = Set<Value>(), released = Set<Value>()
  for Argument { value, receiver } in timeline.jump_arguments(timeline.spans[@place]) {
    input = timeline.inputs[receiver]
    _ = filled.add(input.value)
    if input.passing == :borrowed or holdings.has(value) { continue }

    // Of several parameters, only one gets the last reference, and it needn't be a cursor.
    if not (input.is_cursor and heirs.has(value)) { heirs[value] = input.value }
  }

  for step in timeline.steps_at(@place) {
    if step is :release(value, _) { _ = released.add(value) }
  }

  for from, to in heirs {
    @moves.push(Move { from, to, follows_release: released.has(from) })
  }

  for input in timeline.inputs_at(target) {
    if not filled.has(input.value) { @given_nil.push(input.value) }
  }
}
