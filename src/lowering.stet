// Turns a function into a timeline. On the way it checks all that doesn't depend on counts:
// positions are in range, kinds match, and each value is defined once and before its uses. The
// other stages index freely because of it.
import ./bytecode {
  Block, BlockId, Exit, Extern, Field, Function, Instruction, Kind, Parameter, Value,
}
import ./dominators { Edge }
import ./flow { Flow, Region, unreached }
import ./prefetch { prefetch_code }
import ./problems { Fault, Problem }
import ./signatures { Signatures, passing_of, sink }
import ./tally { Updates }
import ./timeline { Argument, Call, Input, Position, Span, Timeline, at_exit, no_callee, no_result }

pub type Sort = number | nil | counted

// The scope is the region of the block that defines the value. It's empty until then.
data Definition { scope: Region, sort: Sort }

const missing = Definition { scope: Region { start: 0, size: 0 }, sort: :number }

// One of these is reused for many functions. Its public fields describe the last of them.
pub type Lowerer {
  pub timeline: Timeline = Timeline {},
  pub readonly flow: Flow = Flow.new(),
  // An edge from each object to those that are read from it, and from the caller to each that's
  // made or returned by a call.
  pub readonly origins: List<Edge> = [],
  // For each place, where its origins end.
  pub readonly origin_ends: List<Size> = [],
  definitions: List<Definition> = [],
  // For each block, where its parameters start in the timeline's inputs.
  input_starts: List<u32> = [],
  block: BlockId = 0,
  here: Region = missing.scope,
}

pub fn Lowerer.new() -> Lowerer { Lowerer {} }

// The region of the block that defines a value.
pub inline fn Lowerer.scope_of(self, value: Value) -> Region { @definitions[value].scope }

pub inline fn Lowerer.sort_of(self, value: Value) -> Sort { @definitions[value].sort }

// Visiting the blocks in reverse postorder takes only one pass, but it leaves out those that can't
// be reached, and may not meet the first fault first.
pub fn Lowerer.lower(edit self, function: Function, signatures: Signatures) fails Fault {
  if function.extern is some(extern) {
    @lower_extern(function, extern)
    return
  }

  is_all_reached = @flow.trace(function.blocks) and @flow.order.size == function.blocks.size
  if not is_all_reached { @check_in_written_order(function, signatures) }

  @begin(function)
  for index in 0..@flow.order.size {
    @add_block(function, signatures, @flow.order[index]) catch fault {
      @check_in_written_order(function, signatures)
      fail fault
    }
  }

  if is_all_reached { return }
  for id, block in function.blocks {
    if @flow.nodes[id].place != unreached { continue }
    start = @input_starts[id]
    for edit input in @timeline.inputs[start..start + block.parameters.size] {
      input.passing = :number
    }
  }
}

// An extern gets the timeline of a function that has no inputs and returns at once, so that the
// stages which follow timelines find nothing to do. It has no flow.
fn Lowerer.lower_extern(edit self, function: Function, extern: Extern) fails Fault {
  @begin(function)
  (@block, @here) = (0, Region { start: 0, size: 1 })
  for parameter in extern.parameters {
    @define(parameter.value, sort_of(parameter.convention.kind()), 0)
    if parameter.convention is :borrowed_from(_) { fail @fault(0, :bad_lender(parameter.value)) }
  }

  @timeline.has_store = not extern.no_store
  @timeline.steps.push(:finish)
  @timeline.spans.push(Span {
    block: 0,
    step_end: 1,
    argument_end: 0,
    input_start: 0,
    input_end: 0,
    edges_in: 0,
    loop_top: none,
  })
}

fn Lowerer.begin(edit self, function: Function) {
  @definitions.clear()
  @definitions.grow_to(function.value_names.size, missing)
  @origins.clear()
  @origin_ends.clear()
  @input_starts.clear()

  edit timeline = @timeline
  timeline.spans.clear()
  timeline.steps.clear()
  timeline.calls.clear()
  timeline.arguments.clear()
  timeline.inputs.clear()
  timeline.finds.clear()
  caller = u32(function.value_names.size)
  (timeline.caller, timeline.has_store, timeline.updates) = (caller, false, Updates {})

  for block in function.blocks {
    @input_starts.push(u32(timeline.inputs.size))
    prefetch_code(block)
    for Parameter { value, convention } in block.parameters {
      lender = if convention is :borrowed_from(named) { named } else { caller }
      timeline.inputs.push(Input { value, passing: passing_of(convention), lender })
    }
  }
}

// Checks every definition and target, and then every use.
fn Lowerer.check_in_written_order(edit self, function: Function, signatures: Signatures)
    fails Fault {
  @begin(function)
  for id, block in function.blocks {
    @block = u32(id)
    @here = Region { start: 0, size: 1 }
    @check_definitions(function, signatures, block)
  }

  for id, block in function.blocks {
    each_defined(block, value => @definitions[value].scope = region_of(@flow, u32(id)))
  }

  for id, block in function.blocks {
    each_defined(block, value => @definitions[value].scope = missing.scope)
    @add_block(function, signatures, u32(id))
  }
}

fn each_defined(block: Block, visit: fn(Value)) {
  for parameter in block.parameters { visit(parameter.value) }
  for instruction in block.instructions {
    if instruction.result() is some(value) { visit(value) }
  }
}

// A block that can't be reached gets a region of its own, past all the others.
inline fn region_of(flow: Flow, block: BlockId) -> Region {
  if flow.nodes[block].place != unreached { return flow.nodes[block].region }
  Region { start: u32(flow.order.size) + block, size: 1 }
}

fn Lowerer.check_definitions(edit self, function: Function, signatures: Signatures, block: Block)
    fails Fault {
  for parameter in block.parameters {
    @define(parameter.value, sort_of(parameter.convention.kind()), 0)
  }

  for index, instruction in block.instructions {
    position = u32(index)
    match instruction {
      :constant(value, _) | :compute(value, ..) | :is_nil(value, _) | :load(value, _) =>
        @define(value, :number, position)
      :nil(value) => @define(value, :nil, position)
      :new(value, _) | :get(value, _) => @define(value, :counted, position)
      :call(value, callee, _) => {
        signature =
          signatures.functions.get(callee) else fail @fault(position, :no_such_function(callee))

        @define(value, sort_of(signature.result), position)
      }
      :set(_, _) | :retain(_) | :release(_) => {}
    }
  }

  targets = match block.exit {
    :jump(target, _) => [target, target]
    :branch(_, if_nonzero, if_zero) => [if_nonzero, if_zero]
    :return(_) => return
  }

  for target in targets {
    if target >= function.blocks.size { fail @fault(at_exit, :no_such_block(target)) }
    if target == 0 { fail @fault(at_exit, :jump_to_entry) }
  }
}

inline fn sort_of(kind: Kind) -> Sort {
  if kind == :number { :number } else { :counted }
}

fn Lowerer.add_block(edit self, function: Function, signatures: Signatures, id: BlockId)
    fails Fault {
  block = function.blocks[id]
  (@block, @here) = (id, region_of(@flow, id))
  for parameter in block.parameters {
    @define(parameter.value, sort_of(parameter.convention.kind()), 0)
  }

  for parameter in block.parameters {
    :borrowed_from(lender) = parameter.convention else continue
    if @use(lender, 0) == :number or @scope_of(lender) == @here {
      fail @fault(0, :bad_lender(parameter.value))
    }
  }

  before = @timeline.updates.retains + @timeline.updates.releases
  for position, instruction in block.instructions {
    @add_instruction(signatures, instruction, u32(position))
  }

  if ends_in_tail_call(block) { @timeline.calls[@timeline.calls.size - 1].is_tail = true }
  @add_exit(function, block.exit)

  @origin_ends.push(@origins.size)
  node = @flow.nodes[id]
  edit timeline = @timeline
  updates = timeline.updates.retains + timeline.updates.releases - before
  if node.cycle != 0 { timeline.updates.in_loops += updates }
  timeline.spans.push(Span {
    block: id,
    step_end: u32(timeline.steps.size),
    argument_end: u32(timeline.arguments.size),
    input_start: @input_starts[id],
    input_end: @input_starts[id] + u32(block.parameters.size),
    edges_in: node.edges_in,
    loop_top: node.loop_top,
  })
}

inline fn ends_in_tail_call(block: Block) -> Bool {
  :return(returned) = block.exit else return false
  last = block.instructions.last_where(it => it is not (:retain(_) | :release(_)))
  last is some(:call(result, _, _)) and result == returned
}

inline fn Lowerer.add_instruction(
  edit self,
  signatures: Signatures,
  instruction: Instruction,
  position: Position,
) fails Fault {
  match instruction {
    :constant(result, _) => @define(result, :number, position)
    :compute(result, _, left, right) => {
      _ = @use_as(left, :number, position)
      _ = @use_as(right, :number, position)
      @define(result, :number, position)
    }
    :nil(result) => {
      @define(result, :nil, position)
      @timeline.steps.push(:nil(result))
    }
    :is_nil(result, object) | :load(result, Field { object, .. }) => {
      @read(object, position)
      @define(result, :number, position)
    }
    :get(result, Field { object, .. }) => {
      @read(object, position)
      @define(result, :counted, position)
      @timeline.steps.push(:lend(result, object))
      @origins.push(Edge { source: object, target: result })
    }
    :new(result, fields) => {
      start = @timeline.arguments.size
      for value in fields { @add_argument(value, @use(value, position), sink) }
      @define(result, :counted, position)
      @add_call(no_callee, result, start, position)
    }
    :set(field, value) => {
      @read(field.object, position)
      sort = @use(value, position)
      if sort == :number { return }
      @give_up(value, sort, position)
      @timeline.calls[@timeline.calls.size - 1].may_store = true
      @timeline.has_store = true
    }
    :call(result, callee, arguments) => {
      signature =
        signatures.functions.get(callee) else fail @fault(position, :no_such_function(callee))

      if arguments.size != signature.count { fail @fault(position, :wrong_argument_count) }
      start = @timeline.arguments.size
      for index, value in arguments {
        receiver = signature.first + u32(index)
        kind: Kind = if signatures.passing[receiver] == :number { :number } else { :object }
        @add_argument(value, @use_as(value, kind, position), receiver)
      }

      @define(result, sort_of(signature.result), position)
      @add_call(
        callee,
        if signature.result == :object { result } else { no_result },
        start,
        position,
      )
    }
    :retain(object) => {
      @timeline.updates.retains += 1
      if @use_as(object, :object, position) == :counted {
        @timeline.steps.push(:retain(object, position))
      }
    }
    :release(object) => {
      @timeline.updates.releases += 1
      if @use_as(object, :object, position) == :counted {
        @timeline.steps.push(:release(object, position))
      }
    }
  }
}

inline fn Lowerer.add_exit(edit self, function: Function, exit: Exit) fails Fault {
  match exit {
    :jump(target, arguments) => {
      parameters = function.blocks[target].parameters
      if arguments.size != parameters.size { fail @fault(at_exit, :wrong_argument_count) }
      @timeline.steps.push(:jump(@flow.nodes[target].place, u32(@timeline.arguments.size)))
      for index, value in arguments {
        sort = @use_as(value, parameters[index].convention.kind(), at_exit)
        @add_argument(value, sort, @input_starts[target] + u32(index))
      }
    }
    :branch(condition, first, second) => {
      _ = @use_as(condition, :number, at_exit)
      if function.blocks[first].parameters.size + function.blocks[second].parameters.size > 0 {
        fail @fault(at_exit, :wrong_argument_count)
      }

      other = if second == first { 0 } else { @flow.nodes[second].place }
      @timeline.steps.push(:branch(@flow.nodes[first].place, other))
    }
    :return(value) => {
      @give_up(value, @use_as(value, function.result, at_exit), at_exit)
      @timeline.steps.push(:finish)
    }
  }
}

inline fn Lowerer.read(edit self, object: Value, position: Position) fails Fault {
  if @use_as(object, :object, position) == :counted {
    @timeline.steps.push(:read(object, position))
  }
}

inline fn Lowerer.give_up(edit self, value: Value, sort: Sort, position: Position) {
  start = @timeline.arguments.size
  @add_argument(value, sort, sink)
  @add_call(no_callee, no_result, start, position)
}

inline fn Lowerer.add_argument(edit self, value: Value, sort: Sort, receiver: u32) {
  // Taking it back off saves a branch that's hard to predict.
  @timeline.arguments.push(Argument { value, receiver })
  @timeline.arguments.truncate(@timeline.arguments.size - Int(sort != :counted))
}

inline fn Lowerer.add_call(edit self, callee: u32, result: Value, start: Size, position: Position) {
  edit timeline = @timeline
  timeline.steps.push(:call(u32(timeline.calls.size), position))
  (end, time) = (u32(timeline.arguments.size), u32(timeline.steps.size))
  timeline.calls.push(Call { callee, result, start: u32(start), end, time, may_store: false })
  if result != no_result {
    @origins.push(Edge { source: timeline.caller, target: result })
  }
}

inline fn Lowerer.define(edit self, value: Value, sort: Sort, position: Position) fails Fault {
  if value >= @definitions.size { fail @fault(position, :no_such_value(value)) }
  if @definitions[value].scope.size > 0 { fail @fault(position, :defined_twice(value)) }
  @definitions[value] = Definition { scope: @here, sort }
}

inline fn Lowerer.use(self, value: Value, position: Position) -> Sort fails Fault {
  if value >= @definitions.size { fail @fault(position, :no_such_value(value)) }
  Definition { scope, sort } = @definitions[value]
  if not scope.has(@here.start) {
    // No path leads to a block that can't be reached, so any value that's defined is in scope
    // there.
    if scope.size == 0 or @here.start < @flow.order.size {
      fail @fault(position, :undefined(value))
    }
  }

  sort
}

inline fn Lowerer.use_as(self, value: Value, kind: Kind, position: Position) -> Sort fails Fault {
  sort = @use(value, position)
  if (sort == :number) != (kind == :number) { fail @fault(position, :wrong_kind(value)) }
  sort
}

inline fn Lowerer.fault(self, position: Position, problem: Problem) -> Fault {
  Fault { block: @block, position, problem }
}
