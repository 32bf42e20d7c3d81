// Flattens a function into the events that matter to ownership. This is the one place that says
// what each instruction reads, takes and lends, and in what order.
import ./analysis { Analysis }
import /src/bytecode { BlockId, Exit, Function, FunctionId, Instruction, Module, Parameter, Value }
import ./looping { Call }
import ./searches { Find }
import ./shape { Shape }

// A position in a timeline's steps. No store happens at time 0, so that also stands for "no store".
pub type Time = u32

pub type Event =
  | enter(BlockId)
  // The value is defined, and comes with a reference.
  | own(Value)
  // The value is defined, and its lender keeps it alive until the next store.
  | lend(value: Value, lender: Value)
  // The value is defined, and stays alive until the function returns.
  | lend_throughout(Value)
  // The value has to be alive.
  | read(Value)
  | retain(Value)
  | release(Value)
  // An instruction takes one of the function's references.
  | give(Value)
  | store
  // The looping call at this position in the function's has taken its owned arguments.
  | in_looping_call(Size)
  // A jump passes an argument to a borrowed parameter.
  | pass(argument: Value, parameter: Value, lender: Value)
  | leave_for(BlockId)
  | finish

// The position is that of the instruction in its block.
pub data Step { event: Event, position: u32 }

pub data Timeline {
  // The steps of the blocks that can be reached, in reverse postorder.
  steps: List<Step>,
  // For each block, a time that's later than a value's definition exactly when a store can run
  // between that definition and the block's start.
  last_store_before: List<Time>,
  // For each block, what a search whose cursor is borrowed may go on to return.
  found: List<Value?>,
  // A made-up value, numbered after the real ones, that stands for the caller as a lender.
  caller: Value,
}

// The function is the module's function `id`, or a draft of it with the same control flow.
pub fn timeline_of(
  module: Module,
  analysis: Analysis,
  id: FunctionId,
  function: Function,
) -> Timeline {
  shape = analysis.shapes[id]
  caller = u32(function.value_names.size)
  var recorder = Recorder { shape, caller, looping_calls: analysis.looping_calls[id] }
  var spans = List.filled(function.blocks.size, Span { start: 0, last_store: 0 })
  for block_id in shape.order {
    block = function.blocks[block_id]
    start = u32(recorder.steps.size)
    recorder.position = 0
    recorder.last_store = 0
    recorder.add(:enter(block_id))
    for parameter in block.parameters { recorder.parameter(parameter, is_entry: block_id == 0) }
    for instruction in block.instructions {
      recorder.instruction(module, analysis, instruction)
      recorder.position += 1
    }

    recorder.exit(function, block.exit)
    spans[block_id] = Span { start, last_store: recorder.last_store }
  }

  found = analysis.searches[id].finds.map(find => {
    Find { value, cursor } = try find
    owned = Parameter { value: cursor, convention: :owned }
    if function.blocks[shape.homes[cursor]].parameters.has(owned) { none } else { some(value) }
  })

  Timeline { steps: recorder.steps, last_store_before: spread_stores(shape, spans), found, caller }
}

data Span { start: Time, last_store: Time }

// A path from a store to a block skips a value's definition only if it stays later than that
// definition. So each path counts as its earliest time, and each block wants its latest path.
// Going from the last block to the first finds that path first, so each block is settled once.
fn spread_stores(shape: Shape, spans: [Span]) -> List<Time> {
  var before = List.filled(spans.size, u32(0)), pending = List<BlockId>()
  for source in reverse shape.order {
    time = max(spans[source].last_store, before[source])
    if time > 0 { pending.push(source) }
    while pending.pop() is some(block) {
      for target in shape.flow.successors(block) {
        if before[target] > 0 { continue }
        before[target] = min(time, spans[target].start)
        if spans[target].start > time { pending.push(target) }  // An earlier one gets its own turn.
      }
    }
  }

  before
}

type Recorder {
  shape: read Shape,
  caller: Value,
  looping_calls: [Call],
  steps: List<Step> = [],
  position: u32 = 0,
  last_store: Time = 0,
}

fn Recorder.parameter(edit self, parameter: Parameter, is_entry: Bool) {
  value = parameter.value
  match parameter.convention {
    :number => {}
    :owned => @add(:own(value))
    :borrowed => @add(if is_entry { :lend_throughout(value) } else { :lend(value, @caller) })
    :borrowed_from(lender) => @add(:lend(value, lender))
  }
}

fn Recorder.instruction(edit self, module: Module, analysis: Analysis, instruction: Instruction) {
  match instruction {
    :constant(_, _) | :compute(_, _, _, _) => {}
    :nil(value) => @add(:lend_throughout(value))
    :is_nil(_, object) => @read(object)
    :load(_, field) => @read(field.object)
    :get(value, field) => {
      @read(field.object)
      @add(:lend(value, field.object))
    }
    :new(value, fields) => {
      for field in fields { @read(field) }
      for field in fields { @give(field) }
      @add(:own(value))
    }
    :set(field, value) => {
      @read(field.object)
      @read(value)
      @give(value)
      if @shape.kinds[value] == :object { @store() }
    }
    :call(value, callee, arguments) => {
      @call(value, arguments, module.functions[callee].parameters(), analysis.may_store[callee])
      if @shape.is_counted[value] { @add(:own(value)) }
    }
    :retain(object) => if @shape.is_counted[object] { @add(:retain(object)) }
    :release(object) => if @shape.is_counted[object] { @add(:release(object)) }
  }
}

fn Recorder.call(
  edit self,
  result: Value,
  arguments: [Value],
  parameters: [Parameter],
  may_store: Bool,
) {
  @give_owned(arguments, parameters)
  if may_store { @store() }
  if @looping_calls.find_where(call => call.result == result) is some(number) {
    @add(:in_looping_call(number))
  }

  // These come last, since a borrowed argument has to outlast whatever the callee frees.
  for index, argument in arguments {
    if parameters[index].convention is :borrowed { @read(argument) }
  }
}

fn Recorder.exit(edit self, function: Function, exit: Exit) {
  match exit {
    :jump(target, arguments) => {
      parameters = function.blocks[target].parameters
      for index, parameter in parameters {
        match parameter.convention {
          :number | :owned => {}
          :borrowed => @add(:pass(arguments[index], parameter.value, @caller))
          :borrowed_from(lender) => @add(:pass(arguments[index], parameter.value, lender))
        }
      }

      @give_owned(arguments, parameters)
      @add(:leave_for(target))
    }
    :branch(_, if_nonzero, if_zero) => {
      @add(:leave_for(if_nonzero))
      if if_zero != if_nonzero { @add(:leave_for(if_zero)) }
    }
    :return(value) => {
      @read(value)
      @give(value)
      @add(:finish)
    }
  }
}

fn Recorder.give_owned(edit self, arguments: [Value], parameters: [Parameter]) {
  for index, argument in arguments {
    if parameters[index].convention is :owned { @read(argument) }
  }

  for index, argument in arguments {
    if parameters[index].convention is :owned { @give(argument) }
  }
}

fn Recorder.read(edit self, value: Value) {
  if @shape.is_counted[value] { @add(:read(value)) }
}

fn Recorder.give(edit self, value: Value) {
  if @shape.is_counted[value] { @add(:give(value)) }
}

fn Recorder.store(edit self) {
  @last_store = u32(@steps.size)
  @add(:store)
}

fn Recorder.add(edit self, event: Event) { @steps.push(Step { event, position: @position }) }
