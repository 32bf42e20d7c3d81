// Checks a finished function against the ownership rules, straight from its bytecode. It's proved
// to accept only a function that follows them. Unlike the checker, it doesn't say what's wrong.
import ./bytecode { BlockId, Exit, Field, Function, FunctionId, Instruction, Parameter, Value }
import ./hints { Hints }
import ./ledger { Ledger, Refused, is_filled_in }
import ./model/machine { owned_flags }
import ./model/rules {
  Evidence, Setting, Sort, State, all_flags, are_lenders_outside, block_passes, can_send,
  follows_the_rules, is_shown_by, keeps_promise, lender_of, promise_of, reaches_targets,
  taken_flags,
}
import ./route { Route }
import ./signatures { Signatures, passing_of }

// One of these is reused for many functions.
pub type Verifier {
  ledger: Ledger = Ledger.new(),
  route: Route = Route.new(),
  sorts: List<Sort> = [],
  is_done: List<Bool> = [],
}

pub fn Verifier.new() -> Verifier { Verifier {} }

pub fn Verifier.verify(
  edit self,
  function: Function,
  id: FunctionId,
  signatures: Signatures,
  hints: Hints,
) fails Refused {
  claim if succeeds { follows_the_rules(function, id, signatures) }

  check_signature(function, id, signatures)
  if function.extern is some(extern) {
    if signatures.may_store[id] == extern.no_store or not function.blocks.is_empty() {
      fail Refused {}
    }

    return
  }

  hints.list_sorts(function, edit @sorts)
  @ledger.begin(edit @sorts, function.blocks.size)
  @route.begin(hints)
  @is_done.clear()
  @is_done.grow_to(function.blocks.size, false)

  calls = Calls { signatures, may_store: signatures.may_store[id] }
  spec setting = calls.setting(@ledger.sorts)
  spec first_starts = @ledger.starts
  while @route.next() is some(block) {
    invariant is_filled_in(first_starts, @ledger.starts) and setting == calls.setting(@ledger.sorts)
    invariant every other, is_done in @is_done {
      not is_done or block_passes(setting, function, other, @ledger.starts)
    }

    spec before = @ledger.starts
    check_block(edit @ledger, calls, function, block, @route.awaits_edges(block), hints)
    @is_done[block] = true
    proof blocks_still_pass(setting, function, before, @ledger.starts)
    @route.leave(block, hints, target => if @is_done[target] { @ledger.close(target) })
  }

  for block, is_done in @is_done {
    invariant every other in 0..block { @ledger.starts[other] is none or @is_done[other] }

    if @ledger.is_reached(block) and not is_done { fail Refused {} }
  }

  prove is_shown_by(
    Evidence { sorts: @ledger.sorts, starts: @ledger.starts },
    function,
    id,
    signatures,
  )
}

proof fn blocks_still_pass(
  setting: Setting,
  function: Function,
  before: [State?],
  after: [State?],
) {
  require is_filled_in(before, after)
  claim every id in 0..before.size {
    if block_passes(setting, function, id, before) { block_passes(setting, function, id, after) }
  }
}

// What the function's callees do, and whether its own callers expect it to store.
data Calls { signatures: read Signatures, may_store: Bool }

spec fn Calls.setting(self, sorts: [Sort]) -> Setting {
  Setting { signatures: @signatures, sorts, may_store: @may_store }
}

fn check_signature(function: Function, id: FunctionId, signatures: Signatures) fails Refused {
  claim if succeeds {
    promise_of(signatures, id) is some(promise) and keeps_promise(function, promise)
  }

  (parameters, expected) = (function.parameters(), signatures.parameters(id))
  if id >= signatures.may_store.size
      or signatures.functions[id].result != function.result
      or parameters.size != expected.size {
    fail Refused {}
  }

  for index, parameter in parameters {
    if passing_of(parameter.convention) != expected[index] { fail Refused {} }
  }
}

simd fn check_block(
  edit ledger: Ledger,
  calls: Calls,
  function: Function,
  id: BlockId,
  awaits_edges: Bool,
  hints: Hints,
) fails Refused {
  spec setting = calls.setting(old ledger.sorts)
  claim ledger.sorts == old ledger.sorts
  claim if succeeds {
    block_passes(setting, function, id, ledger.starts)
      and is_filled_in(old ledger.starts, ledger.starts)
  }

  block = function.blocks[id]
  ledger.enter(id, awaits_edges)
  receive(edit ledger, block.parameters, id)
  spec entered = ledger.state
  for position, instruction in block.instructions {
    invariant ledger.state.after_rest(setting, function, block, position)
      == entered.after_rest(setting, function, block, 0)

    check_instruction(edit ledger, calls, instruction, id)
  }

  check_exit(edit ledger, function, block.exit)
  follow_edges(edit ledger, block.exit, hints)
}

inline fn receive(edit ledger: Ledger, parameters: [Parameter], block: BlockId) fails Refused {
  claim if succeeds {
    are_lenders_outside(parameters)
      and (old ledger.state).received(ledger.sorts, parameters, block == 0, parameters.size)
        == ledger.state
  }

  if not parameters.all(parameter => is_newer_than_lender(ledger, parameter)) { fail Refused {} }
  for index, parameter in parameters {
    invariant (old ledger.state).received(ledger.sorts, parameters, block == 0, index)
      == ledger.state

    if lender_of(parameter) is some(lender) {
      if block == 0 {
        ledger.define(parameter.value, :kept_by_caller)
      } else {
        ledger.lend(parameter.value, lender, block)
      }
    } else if parameter.convention == :owned {
      ledger.own(parameter.value)
    } else {
      ledger.define(parameter.value, :number)
    }
  }
}

inline fn is_newer_than_lender(ledger: Ledger, parameter: Parameter) -> Bool {
  ledger.is_fresh(parameter.value)
    and not (lender_of(parameter) is some(lender) and ledger.is_fresh(lender))
}

inline fn check_instruction(
  edit ledger: Ledger,
  calls: Calls,
  instruction: Instruction,
  block: BlockId,
) fails Refused {
  claim if succeeds {
    (old ledger.state).after(calls.setting(ledger.sorts), instruction) == ledger.state
  }

  match instruction {
    :constant(to, _) | :compute(to, _, _, _) => ledger.define(to, :number)
    :nil(to) => ledger.define(to, :nil)
    :is_nil(to, object) | :load(to, Field { object, .. }) => {
      ledger.use(object)
      ledger.define(to, :number)
    }
    :get(to, field) => {
      ledger.use(field.object)
      ledger.lend(to, field.object, block)
    }
    :new(to, fields) => {
      give_all(edit ledger, fields)
      ledger.own(to)
    }
    :set(field, value) => {
      ledger.use(field.object)
      if ledger.sort(value) == :number { return }
      ledger.give(value)
      store(edit ledger, calls)
    }
    :call(to, callee, arguments) => {
      check_call(edit ledger, calls, callee, arguments)
      if calls.signatures.functions[callee].result == :object {
        ledger.own(to)
      } else {
        ledger.define(to, :number)
      }
    }
    :retain(object) => {
      ledger.use(object)
      if ledger.sort(object) is :kept_by_caller | :counted { ledger.hold(object) }
    }
    :release(object) => ledger.give(object)
  }
}

inline fn give_all(edit ledger: Ledger, values: [Value]) fails Refused {
  spec flags = all_flags(values.size)
  claim if succeeds {
    (old ledger.state).all_given(ledger.sorts, values, flags, values.size) == ledger.state
  }

  for index, value in values {
    invariant (old ledger.state).all_given(ledger.sorts, values, flags, index) == ledger.state

    ledger.give(value)
  }
}

inline fn store(edit ledger: Ledger, calls: Calls) fails Refused {
  if not calls.may_store { fail Refused {} }
  ledger.end_loans()
}

inline fn check_call(edit ledger: Ledger, calls: Calls, callee: FunctionId, arguments: [Value])
    fails Refused {
  claim if succeeds {
    promise_of(calls.signatures, callee) is some(promise)
      and (old ledger.state).during_call(calls.setting(ledger.sorts), promise, arguments)
        == ledger.state
  }

  passing = calls.signatures.parameters(callee)
  if arguments.size != passing.size { fail Refused {} }
  for index, value in arguments {
    invariant (old ledger.state).all_given(ledger.sorts, arguments, taken_flags(passing), index)
      == ledger.state

    if passing[index] == :owned { ledger.give(value) }
  }

  if calls.signatures.may_store[callee] { store(edit ledger, calls) }
  for index, value in arguments {
    match passing[index] {
      :number => if ledger.sort(value) != :number { fail Refused {} }
      :owned => {}
      :borrowed | :newly_borrowed => ledger.use(value)
    }
  }
}

inline fn check_exit(edit ledger: Ledger, function: Function, exit: Exit) fails Refused {
  claim if succeeds {
    (old ledger.state).after_exit(ledger.sorts, function, exit) == ledger.state
  }

  match exit {
    :jump(target, arguments) =>
      check_jump(edit ledger, arguments, function.blocks[target].parameters)
    :branch(_, first, second) => if function.blocks[first].parameters.size
          + function.blocks[second].parameters.size
        > 0 {
      fail Refused {}
    }
    :return(value) => {
      if function.result == :number and ledger.sort(value) != :number { fail Refused {} }
      ledger.give(value)
    }
  }
}

inline fn check_jump(edit ledger: Ledger, arguments: [Value], parameters: [Parameter])
    fails Refused {
  claim if succeeds {
    (old ledger.state).sent(ledger.sorts, arguments, parameters) == ledger.state
  }

  if arguments.size != parameters.size { fail Refused {} }
  for index, value in arguments {
    invariant (old ledger.state).all_given(ledger.sorts, arguments, owned_flags(parameters), index)
      == ledger.state
    invariant every done in 0..index {
      can_send(ledger.sorts, ledger.state.loans, arguments[done], parameters[done])
    }

    if lender_of(parameters[index]) is some(lender) {
      if not ledger.is_lent_by(value, lender) { fail Refused {} }
    } else if parameters[index].convention == :owned {
      ledger.give(value)
    } else if ledger.sort(value) != :number {
      fail Refused {}
    }
  }
}

inline fn follow_edges(edit ledger: Ledger, exit: Exit, hints: Hints) fails Refused {
  claim if succeeds {
    reaches_targets(ledger.state, exit, ledger.starts)
      and is_filled_in(old ledger.starts, ledger.starts)
  }

  match exit {
    :jump(target, _) => follow_edge(edit ledger, target, hints)
    :branch(_, first, second) => {
      follow_edge(edit ledger, first, hints)
      follow_edge(edit ledger, second, hints)
    }
    :return(_) => if not ledger.holds_nothing() { fail Refused {} }
  }
}

fn follow_edge(edit ledger: Ledger, target: BlockId, hints: Hints) fails Refused {
  ledger.leave_for(target, source => hints.do_loans_last(source, target))
}
