// The verifier's record of references and loans. Each method is proved to take one step of the
// rules, or else to fail.
import ./bytecode { BlockId, Value }
import ./loans { Link, ListId, Loans, no_loans }
import ./model/chains { chain_continues, is_kept_by, leads_back, longer_list_keeps }
import ./model/rules { Loan, Sort, State, is_kept, reaches, sort_of }

// The function wasn't shown to follow the rules.
pub data Refused {}

// What a block starts with. It's only kept until the block and the edges to it have been checked.
type Entry = unreached | open(held: List<Value>, loans: ListId) | closed

// One of these is reused for many functions.
pub type Ledger {
  pub readonly sorts: List<Sort> = [],
  // The rules' state here, and at the start of each block that has been reached.
  pub readonly state: ProofOnly<State> = proof_only(State { held: [], loans: [] }),
  pub readonly starts: ProofOnly<List<State?>> = proof_only([]),
  // It's sorted, so that the paths to a block have equal lists.
  held: List<Value> = [],
  list: ListId = no_loans,
  loans: Loans = Loans.new(),
  entries: List<Entry> = [],
  // Whether each value has been defined. No state can mention one that hasn't.
  is_seen: List<Bool> = [],
  // Old lists of references, so that an edge needn't allocate one.
  spares: List<List<Value>> = [],
}
  claim stands_for(@held, @list, @loans.lists, @state)
  claim @starts.size == @entries.size
    and every id, entry in @entries { entry_stands_for(entry, @loans.lists, @starts[id]) }
  claim has_only_seen(@state, @is_seen)
  claim every start in @starts {
    if start is some(state) { has_only_seen(state, @is_seen) }
  }
  claim every id in 1..@loans.links.size {
    is_kept_by(@sorts, @loans.lists[id], @loans.links[id].keeper, @loans.links[id].loan.value)
  }

spec fn stands_for(held: [Value], list: ListId, lists: [List<Loan>], state: State) -> Bool {
  is_permutation(held, state.held) and list < lists.size and lists[list] == state.loans
}

spec fn entry_stands_for(entry: Entry, lists: [List<Loan>], start: State?) -> Bool {
  match entry {
    :unreached => start is none
    :open(held, list) => start is some(state) and stands_for(held, list, lists, state)
    :closed => start is not none
  }
}

spec fn has_only_seen(state: State, is_seen: [Bool]) -> Bool {
  (every value in state.held { is_seen.get(value) else true }) and every loan in state.loans {
    (is_seen.get(loan.value) else true) and (is_seen.get(loan.lender) else true)
  }
}

pub fn Ledger.new() -> Ledger { Ledger {} }

// Starts on a function, of which only the first block has been reached. It takes the sorts, and
// leaves the previous ones in their place, so that their memory can be used again.
pub fn Ledger.begin(edit self, edit sorts: List<Sort>, block_count: Size) {
  require block_count > 0
  claim @starts.size == block_count and @starts[0] == State { held: [], loans: [] }

  swap(edit @sorts, edit sorts)
  @is_seen.clear()
  @is_seen.grow_to(@sorts.size, false)
  @loans.reset(@sorts.size)
  @held.clear()
  @list = no_loans
  @entries.clear()
  @entries.grow_to(block_count, :unreached)
  @entries[0] = :open(copy_of([], edit @spares), no_loans)
  @state = proof_only(State { held: [], loans: [] })
  @starts =
    proof_only(range_list(0, block_count).map(id => if id == 0 { some(@state) } else { none }))
}

pub inline fn Ledger.sort(self, value: Value) -> Sort { @sorts.get(value) else :number }

pub inline fn Ledger.is_fresh(self, value: Value) -> Bool {
  claim if result { not @state.mentions(value) }

  not (@is_seen.get(value) else true)
}

pub inline fn Ledger.define(edit self, value: Value, sort: Sort) fails Refused {
  claim if succeeds { @state.defined(@sorts, value, sort) == @state }

  if @sort(value) != sort { fail Refused {} }
  if sort == :number { return }
  if not @is_fresh(value) { fail Refused {} }
  @is_seen[value] = true
}

pub inline fn Ledger.own(edit self, value: Value) fails Refused {
  claim if succeeds { (old @state).owned(@sorts, value) == @state }

  @define(value, :counted)
  @hold(value)
}

pub inline fn Ledger.hold(edit self, value: Value) fails Refused {
  claim if succeeds { (old @state).holding(value) == @state }

  if @is_fresh(value) { fail Refused {} }
  if (@held.last() else 0) <= value {
    @held.push(value)
  } else {
    @held.insert(slot_for(@held, value), value)
  }

  @state = proof_only(@state.holding(value))
}

pub inline fn Ledger.give(edit self, value: Value) fails Refused {
  claim if succeeds { (old @state).given(@sorts, value) == @state }

  if @sort(value) is :number | :nil { return }
  slot = slot_for(@held, value)
  if @held.get(slot) != value { fail Refused {} }
  _ = @held.remove(slot)
  @state = proof_only(@state.given(@sorts, value) else @state)
}

inline fn slot_for(held: [Value], value: Value) -> Size {
  held.partition_point(other => other < value)
}

pub fn Ledger.lend(edit self, value: Value, lender: Value, block: BlockId) fails Refused {
  claim if succeeds { (old @state).lent(@sorts, value, lender) == @state }

  if @is_fresh(lender) { fail Refused {} }
  @define(value, :counted)
  (loan, keeper) = (Loan { value, lender }, @keeper(lender) else lender)
  @list = @loans.add(Link { loan, block, keeper, previous: @list })
  @state = proof_only(State { ..@state, loans: @state.loans + [loan] })
}

pub inline fn Ledger.end_loans(edit self) {
  claim @state == State { ..old @state, loans: [] }

  @list = no_loans
  @state = proof_only(State { ..@state, loans: [] })
}

pub inline fn Ledger.use(self, value: Value) fails Refused {
  claim if succeeds { is_kept(@sorts, @state.loans, @state.held, value) }

  if @needs_no_lender(value) { return }
  keeper = @keeper(value) else fail Refused {}
  proof chain_continues(@sorts, @state.loans, @state.held, keeper, value)
}

inline fn Ledger.needs_no_lender(self, value: Value) -> Bool {
  claim if result { sort_of(@sorts, value) != :counted or @state.held.has(value) }

  @sort(value) != :counted or @held.get(slot_for(@held, value)) == value
}

// The keeper that a loan was made with usually still serves, which saves following a long chain.
fn Ledger.keeper(self, value: Value) -> Value? {
  claim if result is some(keeper) {
    is_kept_by(@sorts, @state.loans, keeper, value)
      and (sort_of(@sorts, keeper) != :counted or @state.held.has(keeper))
  }

  var at = value, list = @list
  while @loans.find(list, at) is some(id) {
    invariant list < @loans.links.size
      and leads_back(@sorts, @loans.lists[list], at, @state.loans, value)
    decreases list

    link = @loans.links[id]
    proof longer_list_keeps(@sorts, @loans.lists[id], @loans.lists[list], at)
    if @needs_no_lender(link.keeper) { return link.keeper }
    if @needs_no_lender(at) { break }
    (at, list) = (link.loan.lender, link.previous)
  }

  prove is_kept_by(@sorts, @loans.lists[list], at, at)
  if @needs_no_lender(at) { at } else { none }
}

// Whether the value will live as long as the lender does, if nothing is stored.
pub fn Ledger.is_lent_by(self, value: Value, lender: Value) -> Bool {
  claim if result { is_kept(@sorts, @state.loans, [lender], value) }

  var at = value, list = @list
  while at != lender and @sort(at) == :counted {
    invariant list < @loans.links.size
      and leads_back(@sorts, @loans.lists[list], at, @state.loans, value)
    decreases list

    id = @loans.find(list, at) else return false
    proof longer_list_keeps(@sorts, @loans.lists[id], @loans.lists[list], at)
    (at, list) = (@loans.links[id].loan.lender, @loans.links[id].previous)
  }

  prove is_kept_by(@sorts, @loans.lists[list], lender, at)
  true
}

pub inline fn Ledger.holds_nothing(self) -> Bool {
  claim if result { @state.held.is_empty() }

  @held.is_empty()
}

pub inline fn Ledger.is_reached(self, block: Size) -> Bool {
  claim block < @starts.size and result == (@starts[block] is not none)

  @entries[block] is not :unreached
}

// Moves to the start of a block. If more edges will come to it, call `close` after the last.
pub fn Ledger.enter(edit self, block: BlockId, awaits_edges: Bool) fails Refused {
  claim if succeeds { block < @starts.size and @starts[block] == @state }

  if not @is_reached(block) { fail Refused {} }
  :open(held, list) = replace(edit @entries[block], :closed) else fail Refused {}
  @spares.push(replace(edit @held, held))
  @list = list
  if awaits_edges { @entries[block] = :open(copy_of(@held, edit @spares), list) }
  @state = proof_only(@starts[block] else @state)
}

// Forgets what a block starts with, so any further edge to it is refused.
pub fn Ledger.close(edit self, block: BlockId) {
  if not @is_reached(block) { return }
  if replace(edit @entries[block], :closed) is :open(held, _) { @spares.push(held) }
}

// Follows an edge. The first one to a block decides what it starts with: all the references, and
// the loans from those blocks whose loans are said to last. Each later edge has to bring as much.
pub inline fn Ledger.leave_for(edit self, target: BlockId, do_loans_last: pure fn(BlockId) -> Bool)
    fails Refused {
  claim if succeeds {
    reaches(@state, target, @starts) and is_filled_in(old @starts, @starts)
  }

  if target == 0 { fail Refused {} }
  if @entries[target] is :open(held, list) {
    if held != @held or @loans.shortened(@list, id => id <= list) != list { fail Refused {} }
    return
  }

  if @entries[target] is :closed { fail Refused {} }
  list = @loans.shortened(@list, id => do_loans_last(@loans.links[id].block))
  @entries[target] = :open(copy_of(@held, edit @spares), list)
  @starts = proof_only(@starts.with_item_at(target, State { ..@state, loans: @loans.lists[list] }))
}

inline fn copy_of(held: [Value], edit spares: List<List<Value>>) -> List<Value> {
  var list = spares.pop() else []
  list.clear()
  list.extend(held)
  list
}

// No block's start has changed, though more blocks may have one.
pub spec fn is_filled_in(before: [State?], after: [State?]) -> Bool {
  after.size == before.size and every id, start in before { start is none or after[id] == start }
}
