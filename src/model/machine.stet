// What the bytecode does to memory. It knows nothing of loans, and only the host and the externs
// read a convention. `is_memory_safe` says what "no early free and no leak" means.
import ../bytecode { Extern, Function, Instruction, Kind, Module, Parameter, Value }
import ./heap { Heap, Object, Word, is_unstored }

// A host calls a function, on any heap, and keeps some references of its own.
pub spec data HostCall {
  arguments: List<Word>,
  kept: List<Word>,
  heap: Heap,
  choices: List<Choice>,
  // How long the run may be, so that each moment of an endless one is covered too.
  fuel: Int,
}

// Which way a branch goes, or what an extern returns and the heap that it leaves. So every path is
// covered, whatever the numbers are and whatever the externs do.
pub spec type Choice = side(is_nonzero: Bool) | reply(word: Word, heap: Heap)

pub spec fn is_memory_safe(module: Module) -> Bool {
  opaque

  every function in module.functions {
    every call: HostCall {
      if keeps_conventions(call, function.blocks.first()?.parameters else []) {
        ends_well(run_call(module, function, call), call.kept)
      }
    }
  }
}

// The host hands over a reference to each owned argument, and keeps one to each borrowed one.
pub spec fn keeps_conventions(call: HostCall, parameters: [Parameter]) -> Bool {
  call.arguments.size == parameters.size
    and call.heap.is_balanced(
      call.kept + chosen(call.arguments, owned_flags(parameters), parameters.size)
    )
    and every index, word in call.arguments {
      match parameters[index].convention {
        :number => word == :number
        :owned => true
        :borrowed | :borrowed_from(_) => word == :nil or call.kept.has(word)
      }
    }
}

pub spec fn owned_flags(parameters: [Parameter]) -> [Bool] {
  parameters.map(parameter => parameter.convention == :owned)
}

// Those of the first `count` words whose flags are set.
pub spec fn chosen(words: [Word], flags: [Bool], count: Int) -> [Word] {
  if not (0 < count <= min(words.size, flags.size)) { return [] }
  chosen(words, flags, count - 1) + if flags[count - 1] { [words[count - 1]] } else { [] }
}

// No freed object is touched. If the call returns, the only references left are the host's own,
// the externs', one to the result, and those in fields.
pub spec fn ends_well(outcome: Outcome, kept: [Word]) -> Bool {
  match outcome {
    :returned(word, heap, _) => heap.is_balanced(kept + [word])
    :stopped(why) => why != :used_after_free
  }
}

pub spec type Outcome = returned(word: Word, heap: Heap, choices: List<Choice>) | stopped(Stop)

pub type Stop =
  | used_after_free
  // The fuel or the choices ran out.
  | out_of_fuel
  // A function or a block doesn't exist.
  | malformed
  // Fields have no declared types, so it's up to the compiler not to do this.
  | number_set_over_object
  | extern_broke_declaration

pub spec fn run_call(module: Module, function: Function, call: HostCall) -> Outcome {
  frame = first_frame(function, call.arguments, call.heap)
  run(module, function, 0, 0, frame, call.choices, call.fuel)
}

// Runs the rest of a call, from a position in a block.
pub spec fn run(
  module: Module,
  function: Function,
  at: Int,
  position: Int,
  frame: Frame,
  choices: [Choice],
  fuel: Int,
) -> Outcome {
  decreases fuel

  if fuel <= 0 { return :stopped(:out_of_fuel) }
  block = function.blocks.get(at) else return :stopped(:malformed)
  if block.instructions.get(position) is some(instruction) {
    if not frame.can_use(operands(instruction)) { return :stopped(:used_after_free) }
    :call(to, id, arguments) = instruction else {
      next = frame.executed(instruction) catch why { return :stopped(why) }
      return run(module, function, at, position + 1, next, choices, fuel - 1)
    }

    callee = module.functions.get(id) else return :stopped(:malformed)
    inner = first_frame(callee, frame.words(arguments), frame.heap)
    outcome = if callee.extern is some(extern) {
      run_extern(extern, callee.result, frame.words(arguments), frame.heap, choices)
    } else {
      run(module, callee, 0, 0, inner, choices, fuel - 1)
    }

    :returned(word, heap, rest) = outcome else return outcome
    return run(module, function, at, position + 1, frame.on(heap).bound(to, word), rest, fuel - 1)
  }

  match block.exit {
    :jump(target, arguments) => {
      next = function.blocks.get(target) else return :stopped(:malformed)
      entered = frame.all_bound(next.parameters, frame.words(arguments), arguments.size)
      run(module, function, target, 0, entered, choices, fuel - 1)
    }
    :branch(_, if_nonzero, if_zero) => {
      some(:side(is_nonzero)) = choices.first() else return :stopped(:out_of_fuel)
      target = if is_nonzero { if_nonzero } else { if_zero }
      run(module, function, target, 0, frame, choices[1..], fuel - 1)
    }
    :return(value) => {
      if not frame.can_use([value]) { return :stopped(:used_after_free) }
      :returned(frame.word(value), frame.heap, choices)
    }
  }
}

// An extern may read what it borrows until it returns, whatever it has dropped or stored by then.
pub spec fn run_extern(
  extern: Extern,
  kind: Kind,
  arguments: [Word],
  heap: Heap,
  choices: [Choice],
) -> Outcome {
  some(:reply(word, after)) = choices.first() else return :stopped(:out_of_fuel)
  takes = owned_flags(extern.parameters)
  keeps_declaration = is_exchange(heap, chosen(arguments, takes, arguments.size), after, word)
    and (kind == :object or word == :number)
    and (not extern.no_store or is_unstored(heap, after))

  if not keeps_declaration { return :stopped(:extern_broke_declaration) }
  do_loans_last = every index, argument in arguments {
    takes.get(index) == true or after.is_usable(argument)
  }

  if do_loans_last { :returned(word, after, choices[1..]) } else { :stopped(:used_after_free) }
}

// The callers have lost the references that were taken, and gained the one that's given. Any other
// change to a count goes with a change to a field, or to what the externs keep.
pub spec fn is_exchange(before: Heap, taken: [Word], after: Heap, given: Word) -> Bool {
  every word: Word {
    if word is :object(_) {
      after.roots_holding(word)
        == before.roots_holding(word) - taken.count_of(word) + Int(word == given)
    }
  }
}

// The values that mustn't have been freed when the instruction starts.
pub spec fn operands(instruction: Instruction) -> [Value] {
  match instruction {
    :constant(_, _) | :compute(_, _, _, _) | :nil(_) => []
    :is_nil(_, object) | :retain(object) | :release(object) => [object]
    :load(_, field) | :get(_, field) => [field.object]
    :set(field, value) => [field.object, value]
    :new(_, values) | :call(_, _, values) => values
  }
}

// One call's values, and the heap. A value that hasn't been defined reads as a number.
pub spec data Frame { bindings: List<Binding>, heap: Heap }
pub spec data Binding { value: Value, word: Word }

pub spec fn first_frame(function: Function, arguments: [Word], heap: Heap) -> Frame {
  parameters = function.blocks.first()?.parameters else []
  Frame { bindings: [], heap }.all_bound(parameters, arguments, arguments.size)
}

// Runs any instruction but a call.
pub spec fn Frame.executed(self, instruction: Instruction) -> Frame fails Stop {
  match instruction {
    :constant(to, _) | :compute(to, _, _, _) | :is_nil(to, _) | :load(to, _) => @bound(to, :number)
    :nil(to) => @bound(to, :nil)
    :new(to, fields) =>
      @on(@heap.with_object(@words(fields))).bound(to, :object(@heap.objects.size))
    :get(to, field) => @bound(to, @heap.fields(@word(field.object)).get(field.index) else :nil)
    :set(field, value) => @on(stored(@heap, @word(field.object), field.index, @word(value)))
    :retain(object) => @on(@heap.with_count(@word(object), @heap.count(@word(object)) + 1))
    :release(object) => @on(@heap.released([@word(object)]) else fail :used_after_free)
    :call(_, _, _) => fail :malformed
  }
}

// A field that doesn't exist, such as one of nil's, drops what's written to it.
pub spec fn stored(heap: Heap, parent: Word, index: Int, word: Word) -> Heap fails Stop {
  fields = heap.fields(parent)
  previous = fields.get(index) else return heap.released([word]) else fail :used_after_free
  if word == :number {
    if previous is :object(_) { fail :number_set_over_object }
    return heap
  }

  contents = Object { count: heap.count(parent), fields: fields.with_item_at(index, word) }
  heap.with_contents(parent, contents).released([previous]) else fail :used_after_free
}

pub spec fn Frame.word(self, value: Value) -> Word { latest(@bindings, value) }

pub spec fn latest(bindings: [Binding], value: Value) -> Word {
  last = bindings.last() else return :number
  if last.value == value { last.word } else { latest(bindings[..bindings.size - 1], value) }
}

pub spec fn Frame.words(self, values: [Value]) -> [Word] { words_in(@bindings, values) }

spec fn words_in(bindings: [Binding], values: [Value]) -> [Word] {
  values.map(value => latest(bindings, value))
}

pub spec fn Frame.can_use(self, values: [Value]) -> Bool {
  every value in values { @heap.is_usable(@word(value)) }
}

pub spec fn Frame.on(self, heap: Heap) -> Frame { Frame { ..self, heap } }

pub spec fn Frame.bound(self, value: Value, word: Word) -> Frame {
  opaque

  claim result.heap == @heap
  claim every other: Value {
    result.word(other) == if other == value { word } else { @word(other) }
  }

  Frame { ..self, bindings: @bindings + [Binding { value, word }] }
}

// Gives the first `count` parameters their words.
pub spec fn Frame.all_bound(self, parameters: [Parameter], words: [Word], count: Int) -> Frame {
  claim result.heap == @heap

  if not (0 < count <= min(parameters.size, words.size)) { return self }
  @all_bound(parameters, words, count - 1).bound(parameters[count - 1].value, words[count - 1])
}
