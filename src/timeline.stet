// A function cut down to what matters to ownership. It's a fraction of the bytecode's size, and
// stays the same while the pass changes its mind about which parameters are borrowed.
import ./bytecode { BlockId, FunctionId, Value }
import ./flow { Place }
import ./signatures { Passing }
import ./tally { Updates }

// An instruction's position in its block.
pub type Position = u32

pub const at_exit = Position.max_value()

// A step's time is its position in `steps` plus 1, so that 0 can stand for "no store".
pub type Time = u32

// Numbers have no steps, and nil is only ever a lender.
pub type Step =
  | read(object: Value, position: Position)
  | retain(object: Value, position: Position)
  | release(object: Value, position: Position)
  // It was a retain or a release after a looping call, which now sees to the object itself.
  | moved(object: Value)
  // The value is defined, and its lender keeps it alive until the next store.
  | lend(value: Value, lender: Value)
  | nil(value: Value)
  // It holds a position in `calls`. A `new`, `set` or `return` counts as a call with no callee.
  | call(index: u32, position: Position)
  // Each block ends with one of these. A jump's arguments run to the end of its block's.
  | jump(target: Place, first_argument: u32)
  | branch(first: Place, second: Place)
  | finish

pub const no_callee = FunctionId.max_value()
pub const no_result = Value.max_value()
pub const no_input = u32.max_value()

pub data Call {
  callee: FunctionId,
  // An object that the function then owns.
  result: Value,
  // The arguments are this range of the timeline's.
  start: u32,
  end: u32,
  time: Time,
  // For a real call, `spread_stores` fills this in.
  may_store: Bool,
  // Its block returns its result, with only updates between.
  is_tail: Bool = false,
  // `mark_looping_calls` fills this in.
  is_looping: Bool = false,
}

// A call's receiver is a `ParameterId`, and a jump's is a position in `inputs`.
pub data Argument { value: Value, receiver: u32 }

// A parameter of a block. An owned one's lender is the one that it would have if it were borrowed.
// A *cursor* is one that was owned, and that its loop moves from field to field.
pub data Input { value: Value, passing: Passing, lender: Value, is_cursor: Bool = false }

// What a search may go on to return: a cursor, or a field that it was moving to. `cursor` is a
// position in `inputs`.
pub data Find { value: Value, cursor: u32 }

// A block that can be reached. Its steps and arguments start where the previous span's end.
pub data Span {
  block: BlockId,
  step_end: u32,
  argument_end: u32,
  input_start: u32,
  input_end: u32,
  // It's later than a value's definition exactly when a store can run between that definition and
  // the block's start.
  last_store_before: Time = 0,
  edges_in: u32,
  // It's none unless the block is a loop's head.
  loop_top: Place?,
}

pub data Timeline {
  // There's one for each `Place`.
  spans: List<Span> = [],
  steps: List<Step> = [],
  calls: List<Call> = [],
  arguments: List<Argument> = [],
  // The function's own parameters come first. Those of a block that can't be reached count as
  // numbers.
  inputs: List<Input> = [],
  // There's one for each `Place`, unless the function has no search.
  finds: List<Find?> = [],
  // A made-up value, numbered after the real ones, that stands for the caller as a lender.
  caller: Value = 0,
  has_store: Bool = false,
  has_looping_call: Bool = false,
  updates: Updates = Updates {},
}

// This is also the time at which the block's parameters are defined.
pub inline fn Timeline.step_start(self, place: Place) -> u32 {
  if place == 0 { 0 } else { @spans[place - 1].step_end }
}

pub inline fn Timeline.steps_at(self, place: Place) -> [Step] {
  @steps[@step_start(place)..@spans[place].step_end]
}

pub inline fn Timeline.arguments_at(self, place: Place) -> [Argument] {
  start = if place == 0 { 0 } else { @spans[place - 1].argument_end }
  @arguments[start..@spans[place].argument_end]
}

pub inline fn Timeline.targets(self, place: Place) -> [Place; 2] {
  match @steps[@spans[place].step_end - 1] {
    :jump(target, _) => [target, 0]
    :branch(first, second) => [first, second]
    else => [0, 0]
  }
}

pub inline fn Timeline.jump_arguments(self, span: Span) -> [Argument] {
  start = if @steps[span.step_end - 1] is :jump(_, first) { first } else { span.argument_end }
  @arguments[start..span.argument_end]
}

pub inline fn Timeline.inputs_at(self, place: Place) -> [Input] {
  @inputs[@spans[place].input_start..@spans[place].input_end]
}

// It leaves out the function's own parameters.
pub inline fn Timeline.has_block_input(self, passing: Passing) -> Bool {
  @inputs[@spans[0].input_end..].any(input => input.passing == passing)
}

pub fn Timeline.can_return(self) -> Bool {
  @spans.find_last_where(span => @steps[span.step_end - 1] is :finish) is not none
}

// It's none unless the block returns an object other than nil.
pub inline fn Timeline.returned_by(self, span: Span) -> Value? {
  [.., :call(number, _), :finish] = @steps[..span.step_end] else return none
  @arguments[@calls[number].start..@calls[number].end].first()?.value
}

pub inline fn Timeline.find_at(self, place: Place) -> Find? {
  if @finds.is_empty() { none } else { @finds[place] }
}

pub inline fn Timeline.is_borrowed(self, find: Find) -> Bool {
  @inputs[find.cursor].passing != :owned
}
