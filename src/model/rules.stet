// The ownership rules, as README.md gives them. Each step returns none if it breaks one.
import ../bytecode { Block, BlockId, Exit, Function, Instruction, Parameter, Value }
import ../signatures { Passing, Signatures, passing_of }
import ./machine { owned_flags }

pub type Sort =
  | number
  | nil
  // A borrowed parameter of the function, which its caller keeps alive for the whole call.
  | kept_by_caller
  | counted

// What's the same throughout one function. A value past the end of `sorts` counts as a number.
pub spec data Setting { signatures: Signatures, sorts: List<Sort>, may_store: Bool }

// Until the next store, the value lives as long as its lender does.
pub data Loan { value: Value, lender: Value }

// What's known at one point. A value is in `held` once for each reference to it.
pub spec data State { held: List<Value>, loans: List<Loan> }

// The reason why a function is right: a state for the start of each block that can be reached,
// before its parameters arrive.
pub spec data Evidence { sorts: List<Sort>, starts: List<State?> }

pub spec fn follows_the_rules(function: Function, id: Int, signatures: Signatures) -> Bool {
  opaque

  if function.extern is some(extern) {
    return promise_of(signatures, id) is some(promise)
      and keeps_promise(function, promise)
      and promise.may_store != extern.no_store
      and function.blocks.is_empty()
  }

  any evidence: Evidence { is_shown_by(evidence, function, id, signatures) }
}

pub spec fn is_shown_by(
  evidence: Evidence,
  function: Function,
  id: Int,
  signatures: Signatures,
) -> Bool {
  promise = promise_of(signatures, id) else return false
  setting = Setting { signatures, sorts: evidence.sorts, may_store: promise.may_store }
  keeps_promise(function, promise)
    and evidence.starts.size > 0
    and evidence.starts[0] == State { held: [], loans: [] }
    and all_blocks_pass(setting, function, evidence.starts)
}

// What a function's callers are told about it.
pub spec data Promise { passing: List<Passing>, returns_object: Bool, may_store: Bool }

pub spec fn promise_of(signatures: Signatures, id: Int) -> Promise? {
  signature = try signatures.functions.get(id)
  if signature.first + signature.count > signatures.passing.size { return none }
  Promise {
    passing: signatures.passing[signature.first..signature.first + signature.count],
    returns_object: signature.result == :object,
    may_store: try signatures.may_store.get(id),
  }
}

pub spec fn keeps_promise(function: Function, promise: Promise) -> Bool {
  declared = function.extern?.parameters else function.blocks.first()?.parameters
  parameters = declared else return false
  promise.returns_object == (function.result == :object)
    and promise.passing.size == parameters.size
    and every index, parameter in parameters {
      promise.passing[index] == passing_of(parameter.convention)
    }
}

pub spec fn all_blocks_pass(setting: Setting, function: Function, starts: [State?]) -> Bool {
  opaque

  starts.size == function.blocks.size
    and every id, start in starts { start is none or block_passes(setting, function, id, starts) }
}

pub spec fn block_passes(setting: Setting, function: Function, id: Int, starts: [State?]) -> Bool {
  opaque

  0 <= id < min(starts.size, function.blocks.size)
    and starts[id] is some(start)
    and start.after_block(setting, function, id) is some(last)
    and reaches_targets(last, function.blocks[id].exit, starts)
}

pub spec fn reaches_targets(state: State, exit: Exit, starts: [State?]) -> Bool {
  match exit {
    :jump(target, _) => reaches(state, target, starts)
    :branch(_, first, second) => reaches(state, first, starts) and reaches(state, second, starts)
    :return(_) => state.held.is_empty()
  }
}

pub spec fn reaches(state: State, target: BlockId, starts: [State?]) -> Bool {
  0 < target < starts.size and starts[target] is some(start) and state.covers(start)
}

// Every path brings the same references, and at least the loans that the block relies on.
pub spec fn State.covers(self, start: State) -> Bool {
  opaque

  is_permutation(@held, start.held) and every loan in start.loans { @loans.has(loan) }
}

pub spec fn State.after_block(self, setting: Setting, function: Function, id: Int) -> State? {
  opaque

  block = try function.blocks.get(id)
  if not are_lenders_outside(block.parameters) { return none }
  entered = try @received(setting.sorts, block.parameters, id == 0, block.parameters.size)
  entered.after_rest(setting, function, block, 0)
}

pub spec fn State.after_rest(
  self,
  setting: Setting,
  function: Function,
  block: Block,
  position: Int,
) -> State? {
  decreases block.instructions.size - position

  instruction =
    block.instructions.get(position) else return @after_exit(setting.sorts, function, block.exit)
  (try @after(setting, instruction)).after_rest(setting, function, block, position + 1)
}

pub spec fn State.after(self, setting: Setting, instruction: Instruction) -> State? {
  opaque

  sorts = setting.sorts
  match instruction {
    :constant(to, _) | :compute(to, _, _, _) => @defined(sorts, to, :number)
    :nil(to) => @defined(sorts, to, :nil)
    :is_nil(to, object) => (try @used(sorts, object)).defined(sorts, to, :number)
    :load(to, field) => (try @used(sorts, field.object)).defined(sorts, to, :number)
    :get(to, field) => (try @used(sorts, field.object)).lent(sorts, to, field.object)
    :new(to, fields) =>
      (try @all_given(sorts, fields, all_flags(fields.size), fields.size)).owned(sorts, to)
    :set(field, value) => {
      state = try @used(sorts, field.object)
      if sort_of(sorts, value) == :number {
        state
      } else {
        (try state.given(sorts, value)).stored(setting)
      }
    }
    :call(to, callee, arguments) => {
      promise = try promise_of(setting.signatures, callee)
      state = try @during_call(setting, promise, arguments)
      if promise.returns_object {
        state.owned(sorts, to)
      } else {
        state.defined(sorts, to, :number)
      }
    }
    :retain(object) => {
      state = try @used(sorts, object)
      if has_count(sorts, object) { state.holding(object) } else { state }
    }
    :release(object) => @given(sorts, object)
  }
}

// A borrowed argument has to outlast whatever the callee releases or overwrites.
pub spec fn State.during_call(
  self,
  setting: Setting,
  promise: Promise,
  arguments: [Value],
) -> State? {
  if arguments.size != promise.passing.size { return none }
  takes = taken_flags(promise.passing)
  given = try @all_given(setting.sorts, arguments, takes, arguments.size)
  state = if promise.may_store { try given.stored(setting) } else { given }
  are_fit = every index, value in arguments {
    state.can_pass(setting.sorts, value, promise.passing[index])
  }

  if are_fit { state } else { none }
}

pub spec fn State.can_pass(self, sorts: [Sort], value: Value, passing: Passing) -> Bool {
  match passing {
    :number => sort_of(sorts, value) == :number
    :owned => true
    :borrowed | :newly_borrowed => is_kept(sorts, @loans, @held, value)
  }
}

pub spec fn State.after_exit(self, sorts: [Sort], function: Function, exit: Exit) -> State? {
  opaque

  match exit {
    :jump(target, arguments) =>
      @sent(sorts, arguments, (try function.blocks.get(target)).parameters)
    :branch(_, first, second) => {
      (one, other) = (try function.blocks.get(first), try function.blocks.get(second))
      if one.parameters.is_empty() and other.parameters.is_empty() { self } else { none }
    }
    :return(value) => if function.result == :object or sort_of(sorts, value) == :number {
      @given(sorts, value)
    } else {
      none
    }
  }
}

pub spec fn State.sent(self, sorts: [Sort], arguments: [Value], parameters: [Parameter]) -> State? {
  are_fit = arguments.size == parameters.size
    and every index, value in arguments { can_send(sorts, @loans, value, parameters[index]) }

  if are_fit {
    @all_given(sorts, arguments, owned_flags(parameters), arguments.size)
  } else {
    none
  }
}

pub spec fn can_send(sorts: [Sort], loans: [Loan], value: Value, parameter: Parameter) -> Bool {
  if lender_of(parameter) is some(lender) { return is_kept(sorts, loans, [lender], value) }
  parameter.convention == :owned or sort_of(sorts, value) == :number
}

// A made-up value. Like any number, it can't be freed, so a loan from it lasts until the next
// store.
pub const caller = Value.max_value()

pub inline fn lender_of(parameter: Parameter) -> Value? {
  match parameter.convention {
    :number | :owned => none
    :borrowed => caller
    :borrowed_from(lender) => lender
  }
}

pub spec fn are_lenders_outside(parameters: [Parameter]) -> Bool {
  every borrower in parameters {
    every other in parameters { lender_of(borrower) != other.value }
  }
}

// The first `count` parameters arrive.
pub spec fn State.received(
  self,
  sorts: [Sort],
  parameters: [Parameter],
  is_entry: Bool,
  count: Int,
) -> State? {
  if not (0 < count <= parameters.size) { return self }
  (try @received(sorts, parameters, is_entry, count - 1)).received_one(
    sorts,
    parameters[count - 1],
    is_entry,
  )
}

pub spec fn State.received_one(
  self,
  sorts: [Sort],
  parameter: Parameter,
  is_entry: Bool,
) -> State? {
  value = parameter.value
  if lender_of(parameter) is some(lender) {
    if is_entry { @defined(sorts, value, :kept_by_caller) } else { @lent(sorts, value, lender) }
  } else if parameter.convention == :owned {
    @owned(sorts, value)
  } else {
    @defined(sorts, value, :number)
  }
}

pub spec fn all_flags(count: Int) -> [Bool] { range_list(0, count).map(_ => true) }

pub spec fn taken_flags(passing: [Passing]) -> [Bool] { passing.map(each => each == :owned) }

// Of the first `count` values, those that are flagged are given away.
pub spec fn State.all_given(
  self,
  sorts: [Sort],
  values: [Value],
  flags: [Bool],
  count: Int,
) -> State? {
  claim if result is some(state) { state.loans == @loans }

  if not (0 < count <= min(values.size, flags.size)) { return self }
  state = try @all_given(sorts, values, flags, count - 1)
  if flags[count - 1] { state.given(sorts, values[count - 1]) } else { state }
}

pub spec fn State.given(self, sorts: [Sort], value: Value) -> State? {
  if has_count(sorts, value) {
    State { ..self, held: @held.without(try @held.find(value)) }
  } else {
    self
  }
}

pub spec fn State.used(self, sorts: [Sort], value: Value) -> State? {
  if is_kept(sorts, @loans, @held, value) { self } else { none }
}

pub spec fn State.stored(self, setting: Setting) -> State? {
  if setting.may_store { State { ..self, loans: [] } } else { none }
}

pub spec fn State.owned(self, sorts: [Sort], value: Value) -> State? {
  (try @defined(sorts, value, :counted)).holding(value)
}

pub spec fn State.holding(self, value: Value) -> State { State { ..self, held: @held + [value] } }

pub spec fn State.lent(self, sorts: [Sort], value: Value, lender: Value) -> State? {
  if value == lender or @defined(sorts, value, :counted) is none { return none }
  State { ..self, loans: @loans + [Loan { value, lender }] }
}

// In a loop a value is defined again, so nothing may still be known about the object that it was.
pub spec fn State.defined(self, sorts: [Sort], value: Value, sort: Sort) -> State? {
  if sort_of(sorts, value) == sort and (sort == :number or not @mentions(value)) {
    self
  } else {
    none
  }
}

pub spec fn State.mentions(self, value: Value) -> Bool {
  @held.has(value) or any loan in @loans { loan.value == value or loan.lender == value }
}

pub spec fn sort_of(sorts: [Sort], value: Value) -> Sort { sorts.get(value) else :number }

pub spec fn has_count(sorts: [Sort], value: Value) -> Bool {
  sort_of(sorts, value) is :kept_by_caller | :counted
}

// A chain of loans leads from the value to one of the keepers, or to a value that needs none.
pub spec fn is_kept(sorts: [Sort], loans: [Loan], keepers: [Value], value: Value) -> Bool {
  if sort_of(sorts, value) != :counted or keepers.has(value) { return true }
  loan = loans.last() else return false
  earlier = loans[..loans.size - 1]
  is_kept(sorts, earlier, keepers, value)
    or (loan.value == value and is_kept(sorts, earlier, keepers, loan.lender))
}
