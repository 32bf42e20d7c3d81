// Proves that a module which follows the rules is memory safe, by following each run through its
// calls and jumps.
import ../bytecode { BlockId, Extern, Function, Module, Value }
import ../signatures { Signatures }
import ./heap { Heap, Word, is_unstored }
import ./heap_laws { kept_is_usable, same_references_balance }
import ./machine {
  Choice, Frame, HostCall, Outcome, chosen, ends_well, first_frame, is_exchange, is_memory_safe,
  keeps_conventions, latest, owned_flags, run, run_call, run_extern,
}
import ./rules {
  Evidence, Promise, Setting, State, all_blocks_pass, follows_the_rules, is_shown_by, keeps_promise,
  lender_of, promise_of, reaches, reaches_targets, taken_flags,
}
import ./steps {
  Context, chain_keeps, context_of, definition_is_sound, give_is_sound, gives_are_sound,
  instruction_is_sound, lasts_for_call, loans_last, owning_is_sound, receiving_is_sound,
  use_is_safe,
}

pub spec fn all_follow_the_rules(
  functions: [Function],
  first_id: Int,
  signatures: Signatures,
) -> Bool {
  opaque

  every index, function in functions { follows_the_rules(function, first_id + index, signatures) }
}

// The signatures can come from anywhere, since each function is held to its own.
pub proof fn rules_are_sound(module: Module, signatures: Signatures) {
  require all_follow_the_rules(module.functions, 0, signatures)
  claim is_memory_safe(module)

  prove every id, function in module.functions {
    every call: HostCall {
      if keeps_conventions(call, function.blocks.first()?.parameters else []) {
        ends_well(run_call(module, function, call), call.kept)
      }
    }
  } by {
    host_call_is_sound(module, signatures, id, call)
  }
}

proof fn host_call_is_sound(module: Module, signatures: Signatures, id: Int, call: HostCall) {
  require all_follow_the_rules(module.functions, 0, signatures), 0 <= id < module.functions.size
  require keeps_conventions(call, module.functions[id].blocks.first()?.parameters else [])
  claim ends_well(run_call(module, module.functions[id], call), call.kept)

  if module.functions[id].extern is not none { return }
  promise = promise_of(signatures, id) else return
  call_is_sound(module, signatures, id, promise, call)
}

spec fn takes(promise: Promise) -> [Bool] { taken_flags(promise.passing) }

// To its callee, a function is a host. But it may also lend what it only keeps through fields.
spec fn is_fair(call: HostCall, promise: Promise) -> Bool {
  words = call.arguments
  words.size == promise.passing.size
    and call.heap.is_balanced(call.kept + chosen(words, takes(promise), words.size))
    and every index in 0..words.size { is_fair_argument(call, promise, index) }
}

spec fn is_fair_argument(call: HostCall, promise: Promise, index: Int) -> Bool {
  word = call.arguments.get(index) else return false
  match promise.passing.get(index) else :owned {
    :number => word == :number
    :owned => true
    :borrowed | :newly_borrowed => lasts_for_call(call.heap, call.kept, promise.may_store, word)
  }
}

spec fn ends_as_promised(outcome: Outcome, promise: Promise, kept: [Word], before: Heap) -> Bool {
  :returned(word, after, _) = outcome else return ends_well(outcome, kept)
  ends_well(outcome, kept)
    and (promise.returns_object or word == :number)
    and (promise.may_store or is_unstored(before, after))
}

proof fn extern_is_sound(function: Function, extern: Extern, promise: Promise, call: HostCall) {
  require function.extern == extern, keeps_promise(function, promise)
  require promise.may_store != extern.no_store, is_fair(call, promise)

  spec outcome = run_extern(extern, function.result, call.arguments, call.heap, call.choices)
  claim ends_as_promised(outcome, promise, call.kept, call.heap)

  some(:reply(word, after)) = call.choices.first() else return
  prove takes(promise) == owned_flags(extern.parameters)
  taken = chosen(call.arguments, takes(promise), call.arguments.size)
  if not is_exchange(call.heap, taken, after, word) { return }
  if extern.no_store and not is_unstored(call.heap, after) { return }

  prove after.is_balanced(call.kept + [word])
  prove every index, argument in call.arguments {
    if promise.passing[index] != :owned { after.is_usable(argument) }
  } by {
    prove is_fair_argument(call, promise, index)
    if argument is :object(_) { kept_is_usable(after, call.kept + [word], argument) }
  }
}

// This lemma and those below call each other, as `run` calls itself, with less fuel each time
// round.
proof fn call_is_sound(
  module: Module,
  signatures: Signatures,
  id: Int,
  promise: Promise,
  call: HostCall,
) {
  require all_follow_the_rules(module.functions, 0, signatures), 0 <= id < module.functions.size
  require promise_of(signatures, id) == promise, is_fair(call, promise)
  require module.functions[id].extern is none

  spec function = module.functions[id]
  spec ends_right =
    ends_as_promised(run_call(module, function, call), promise, call.kept, call.heap)
  claim ends_right

  decreases (max(call.fuel, 0), 3)

  prove every evidence: Evidence {
    if is_shown_by(evidence, function, id, signatures) { ends_right }
  } by {
    setting = Setting { signatures, sorts: evidence.sorts, may_store: promise.may_store }
    start_is_sound(
      Activation { module, function, promise, setting, starts: evidence.starts, outer: call.kept },
      call,
    )
  }
}

// A call in progress, with the evidence for its function.
spec data Activation {
  module: Module,
  function: Function,
  promise: Promise,
  setting: Setting,
  starts: List<State?>,
  outer: List<Word>,
}

spec fn Activation.is_checked(self) -> Bool {
  all_follow_the_rules(@module.functions, 0, @setting.signatures)
    and @function.extern is none
    and keeps_promise(@function, @promise)
    and @setting.may_store == @promise.may_store
    and all_blocks_pass(@setting, @function, @starts)
}

spec fn Activation.context(self) -> Context { context_of(@setting, @outer) }

// Where a call has got to.
spec data Point { at: Int, position: Int, state: State, frame: Frame }

spec fn Activation.is_on_track(self, point: Point) -> Bool {
  @context().describes(point.state, point.frame, [])
    and @passes_from(point.at, point.position, point.state)
}

spec fn Activation.passes_from(self, at: Int, position: Int, state: State) -> Bool {
  block = @function.blocks.get(at) else return false
  state.after_rest(@setting, @function, block, position) is some(last)
    and reaches_targets(last, block.exit, @starts)
}

spec fn Activation.ends_right(
  self,
  at: Int,
  position: Int,
  frame: Frame,
  choices: [Choice],
  fuel: Int,
) -> Bool {
  outcome = run(@module, @function, at, position, frame, choices, fuel)
  ends_as_promised(outcome, @promise, @outer, frame.heap)
}

proof fn start_is_sound(active: Activation, call: HostCall) {
  spec empty = State { held: [], loans: [] }

  require active.is_checked(), is_fair(call, active.promise), active.outer == call.kept
  require active.starts.size > 0 and active.starts[0] == empty

  claim ends_as_promised(
    run_call(active.module, active.function, call),
    active.promise,
    call.kept,
    call.heap,
  )

  decreases (max(call.fuel, 0), 2)

  (context, parameters) = (active.context(), active.function.blocks[0].parameters)
  prove takes(active.promise) == owned_flags(parameters)
  bare = Frame { bindings: [], heap: call.heap }
  receiving_is_sound(context, empty, bare, [], parameters, call.arguments, true, parameters.size)
  state = empty.received(context.sorts, parameters, true, parameters.size) else return
  frame = first_frame(active.function, call.arguments, call.heap)
  run_is_sound(active, Point { at: 0, position: 0, state, frame }, call.choices, call.fuel)
}

proof fn run_is_sound(active: Activation, point: Point, choices: [Choice], fuel: Int) {
  require active.is_checked(), active.is_on_track(point)
  claim active.ends_right(point.at, point.position, point.frame, choices, fuel)
  decreases (max(fuel, 0), 1)

  if fuel <= 0 { return }
  instruction = active.function.blocks[point.at].instructions.get(point.position) else {
    exit_is_sound(active, point, choices, fuel)
    return
  }

  next = point.state.after(active.setting, instruction) else return
  if instruction is :call(to, callee, arguments) {
    inner_call_is_sound(active, point, to, callee, arguments, next, choices, fuel)
    return
  }

  instruction_is_sound(active.setting, active.outer, point.state, point.frame, instruction, next)
  if point.frame.executed(instruction) returns frame {
    run_is_sound(
      active,
      Point { at: point.at, position: point.position + 1, state: next, frame },
      choices,
      fuel - 1,
    )
  }
}

proof fn inner_call_is_sound(
  active: Activation,
  point: Point,
  to: Value,
  callee: u32,
  arguments: [Value],
  next: State,
  choices: [Choice],
  fuel: Int,
) {
  require active.is_checked(), active.is_on_track(point), fuel > 0
  require active.function.blocks[point.at].instructions.get(point.position)
    == :call(to, callee, arguments)
  require point.state.after(active.setting, :call(to, callee, arguments)) == next
  claim active.ends_right(point.at, point.position, point.frame, choices, fuel)
  decreases (max(fuel, 0), 0)

  (context, frame, signatures) = (active.context(), point.frame, active.setting.signatures)
  promise = promise_of(signatures, callee) else return
  during = point.state.during_call(active.setting, promise, arguments) else return
  call = HostCall {
    arguments: frame.words(arguments),
    kept: context.roots(during, frame),
    heap: frame.heap,
    choices,
    fuel: fuel - 1,
  }

  arguments_are_fair(active.setting, active.outer, point, promise, arguments, during, call)
  function = active.module.functions.get(callee) else return
  outcome = if function.extern is some(extern) {
    extern_is_sound(function, extern, promise, call)
    run_extern(extern, function.result, call.arguments, call.heap, choices)
  } else {
    call_is_sound(active.module, signatures, callee, promise, call)
    run_call(active.module, function, call)
  }

  :returned(word, heap, rest) = outcome else return
  loans_last(context, during.loans, frame, heap)
  if promise.returns_object {
    owning_is_sound(context, during, frame.on(heap), [], to, word)
  } else {
    same_references_balance(heap, call.kept + [word], call.kept)
    definition_is_sound(context, during, frame.on(heap), [], to, word)
  }

  after = Point {
    at: point.at,
    position: point.position + 1,
    state: next,
    frame: frame.on(heap).bound(to, word),
  }

  run_is_sound(active, after, rest, fuel - 1)
}

proof fn arguments_are_fair(
  setting: Setting,
  outer: [Word],
  point: Point,
  promise: Promise,
  arguments: [Value],
  during: State,
  call: HostCall,
) {
  spec context = context_of(setting, outer)
  spec frame = point.frame

  require context.describes(point.state, frame, []),
    point.state.during_call(setting, promise, arguments) == during
  require call.arguments == frame.words(arguments),
    call.kept == context.roots(during, frame),
    call.heap == frame.heap

  claim frame.can_use(arguments) and is_fair(call, promise)

  gives_are_sound(context, point.state, frame, arguments, takes(promise), arguments.size)
  moving = chosen(call.arguments, takes(promise), arguments.size)
  prove every index, value in arguments {
    if promise.passing[index] != :owned {
      frame.heap.is_usable(frame.word(value)) and is_fair_argument(call, promise, index)
    }
  } by {
    chain_keeps(context, during.loans, frame, during.held, frame.words(during.held), value)
    use_is_safe(context, during, frame, moving, value)
  }
}

proof fn exit_is_sound(active: Activation, point: Point, choices: [Choice], fuel: Int) {
  require active.is_checked(), active.is_on_track(point), fuel > 0
  require active.function.blocks[point.at].instructions.get(point.position) is none
  claim active.ends_right(point.at, point.position, point.frame, choices, fuel)
  decreases (max(fuel, 0), 0)

  (context, frame, exit) = (active.context(), point.frame, active.function.blocks[point.at].exit)
  last = point.state.after_exit(context.sorts, active.function, exit) else return
  match exit {
    :jump(target, arguments) => {
      parameters = active.function.blocks[target].parameters
      gives_are_sound(
        context,
        point.state,
        frame,
        arguments,
        owned_flags(parameters),
        arguments.size,
      )
      prove every index, value in arguments {
        context.can_receive(frame, parameters[index], frame.word(value), false)
      } by {
        if lender_of(parameters[index]) is some(lender) {
          chain_keeps(context, point.state.loans, frame, [lender], [frame.word(lender)], value)
        }
      }

      edge_is_sound(active, last, frame, target, frame.words(arguments), choices, fuel - 1)
    }
    :branch(_, if_nonzero, if_zero) => {
      some(:side(is_nonzero)) = choices.first() else return
      edge_is_sound(
        active,
        last,
        frame,
        if is_nonzero { if_nonzero } else { if_zero },
        [],
        choices[1..],
        fuel - 1,
      )
    }
    // Nothing else is held, so the result's reference is all that's left of the call.
    :return(value) => give_is_sound(context, point.state, frame, [], value)
  }
}

proof fn edge_is_sound(
  active: Activation,
  last: State,
  frame: Frame,
  target: BlockId,
  words: [Word],
  choices: [Choice],
  fuel: Int,
) {
  require active.is_checked(),
    target < active.function.blocks.size,
    reaches(last, target, active.starts)

  spec context = active.context()
  spec parameters = active.function.blocks[target].parameters
  spec moving = chosen(words, owned_flags(parameters), words.size)
  spec entered = frame.all_bound(parameters, words, words.size)

  require words.size == parameters.size, context.describes(last, frame, moving)
  require every index, word in words { context.can_receive(frame, parameters[index], word, false) }

  claim active.ends_right(target, 0, entered, choices, fuel)

  decreases (max(fuel, 0), 2)

  start = active.starts[target] else return
  permutation_map(last.held, start.held, value => latest(frame.bindings, value))
  same_references_balance(
    frame.heap,
    context.roots(last, frame) + moving,
    context.roots(start, frame) + moving,
  )
  receiving_is_sound(context, start, frame, [], parameters, words, false, words.size)
  state = start.received(context.sorts, parameters, false, words.size) else return
  run_is_sound(active, Point { at: target, position: 0, state, frame: entered }, choices, fuel)
}
