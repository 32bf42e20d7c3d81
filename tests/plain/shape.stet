// Checks all that doesn't depend on counts: positions are in range, kinds match, and each value is
// defined once and before its uses. The other stages index freely because of it.
import graph { Dominators, Graph }
import /src/bytecode {
  BlockId, Exit, Function, FunctionId, Instruction, Kind, Module, Parameter, Value,
}
import /src/problems { Invalid, Problem, Site, invalid }

// What's known of a function however its retains and releases are placed.
pub data Shape {
  // For each value, whether it's an object other than a nil constant.
  is_counted: List<Bool>,
  kinds: List<Kind>,
  // The block that defines each value.
  homes: List<BlockId>,
  // An edge from each block to those that can run next.
  flow: Graph,
  // The blocks that can be reached, in reverse postorder, so definitions come before uses.
  order: List<BlockId>,
}

pub fn shapes_of(module: Module) -> List<Shape> fails Invalid {
  // This comes first, since checking a call reads the callee's first block.
  for id, function in module.functions {
    site = Site { function: u32(id), block: 0, position: 0 }
    if not function.is_extern() {
      if function.blocks.is_empty() { fail invalid(module, site, :no_blocks) }
    } else if function.is_exported or not function.blocks.is_empty() {
      fail invalid(module, site, :bad_extern)
    }
  }

  var shapes = List<Shape>()
  for id in 0..module.functions.size { shapes.push(shape_of(module, u32(id))) }
  shapes
}

pub fn control_flow(function: Function) -> Graph {
  Graph.of(function.blocks, (edit flow, block) => {
    match block.exit {
      :jump(target, _) => flow.add(target)
      :branch(_, if_nonzero, if_zero) => flow.add_all([if_nonzero, if_zero])
      :return(_) => {}
    }
  })
}

fn shape_of(module: Module, id: FunctionId) -> Shape {
  function = module.functions[id]
  var survey = Survey {
    module,
    function,
    site: Site { function: id, block: 0, position: 0 },
    definitions: List.filled(function.value_names.size, none),
  }

  if function.is_extern() {
    survey.check_extern()
    return Shape { is_counted: [], kinds: [], homes: [], flow: Graph.new(), order: [] }
  }

  survey.collect_definitions()
  flow = control_flow(function)
  survey.check_uses(flow.dominators(0))

  var order = flow.postorder([0])
  order.reverse()
  Shape {
    is_counted: survey.definitions.map(
      found => found is some(it) and it.kind == :object and not it.is_nil
    ),
    // Only a spare name has none.
    kinds: survey.definitions.map(found => found?.kind else :number),
    homes: survey.definitions.map(found => found?.block else 0),
    flow,
    order,
  }
}

// In its own block, the value can be used from position `ready_at` on.
data Definition { kind: Kind, is_nil: Bool, block: BlockId, ready_at: Size }

type Survey {
  module: read Module,
  function: read Function,
  site: Site,
  definitions: List<Definition?>,
}

fn Survey.refusal(self, problem: Problem) -> Invalid { invalid(@module, @site, problem) }

fn Survey.check_extern(edit self) {
  function = @function
  for Parameter { value, convention } in function.parameters() {
    @define(value, Definition { kind: convention.kind(), is_nil: false, block: 0, ready_at: 0 })
    if convention is :borrowed_from(_) { fail @refusal(:bad_lender(value)) }
  }
}

// This also checks the targets of jumps, so that the graph of blocks can be built next.
fn Survey.collect_definitions(edit self) {
  function = @function
  for id, block in function.blocks {
    @site = Site { ..@site, block: u32(id), position: 0 }
    for parameter in block.parameters {
      kind = parameter.convention.kind()
      @define(parameter.value, Definition { kind, is_nil: false, block: u32(id), ready_at: 0 })
    }

    for position, instruction in block.instructions {
      @site.position = position
      value = instruction.result() else continue
      kind = @result_kind(instruction)
      @define(value, Definition {
        kind,
        is_nil: instruction is :nil(_),
        block: u32(id),
        ready_at: position + 1,
      })
    }

    @site.position = block.instructions.size
    match block.exit {
      :jump(target, _) => @check_target(target)
      :branch(_, if_nonzero, if_zero) => for target in [if_nonzero, if_zero] {
        @check_target(target)
      }
      :return(_) => {}
    }
  }
}

fn Survey.define(edit self, value: Value, definition: Definition) {
  if value >= @definitions.size { fail @refusal(:no_such_value(value)) }
  if @definitions[value] is not none { fail @refusal(:defined_twice(value)) }
  @definitions[value] = definition
}

fn Survey.result_kind(self, instruction: Instruction) -> Kind {
  match instruction {
    :constant(_, _) | :compute(_, _, _, _) | :is_nil(_, _) | :load(_, _) => :number
    :nil(_) | :new(_, _) | :get(_, _) => :object
    :call(_, callee, _) =>
      @module.functions.get(callee)?.result else fail @refusal(:no_such_function(callee))
    :set(_, _) | :retain(_) | :release(_) => panic("this instruction has no result")
  }
}

fn Survey.check_target(self, target: BlockId) {
  if target >= @function.blocks.size { fail @refusal(:no_such_block(target)) }
  if target == 0 { fail @refusal(:jump_to_entry) }
}

fn Survey.check_uses(edit self, dominators: Dominators) {
  function = @function
  for id, block in function.blocks {
    @site = Site { ..@site, block: u32(id), position: 0 }
    for parameter in block.parameters { @check_lender(dominators, parameter) }
    for position, instruction in block.instructions {
      @site.position = position
      @check_instruction(dominators, instruction)
    }

    @site.position = block.instructions.size
    @check_exit(dominators, block.exit)
  }
}

fn Survey.check_lender(self, dominators: Dominators, parameter: Parameter) {
  :borrowed_from(lender) = parameter.convention else return
  definition = @definition_in_scope(dominators, lender)
  if definition.kind != :object or definition.block == @site.block {
    fail @refusal(:bad_lender(parameter.value))
  }
}

fn Survey.check_instruction(self, dominators: Dominators, instruction: Instruction) {
  match instruction {
    :constant(_, _) | :nil(_) => {}
    :compute(_, _, left, right) => for value in [left, right] {
      @check_use(dominators, value, :number)
    }
    :is_nil(_, object) | :retain(object) | :release(object) =>
      @check_use(dominators, object, :object)
    :new(_, fields) => for value in fields { _ = @definition_in_scope(dominators, value) }
    :load(_, field) | :get(_, field) => @check_use(dominators, field.object, :object)
    :set(field, value) => {
      @check_use(dominators, field.object, :object)
      _ = @definition_in_scope(dominators, value)
    }
    :call(_, callee, arguments) =>
      @check_arguments(dominators, arguments, @module.functions[callee].parameters())
  }
}

fn Survey.check_exit(self, dominators: Dominators, exit: Exit) {
  match exit {
    :jump(target, arguments) =>
      @check_arguments(dominators, arguments, @function.blocks[target].parameters)
    :branch(condition, if_nonzero, if_zero) => {
      @check_use(dominators, condition, :number)
      for target in [if_nonzero, if_zero] {
        @check_arguments(dominators, [], @function.blocks[target].parameters)
      }
    }
    :return(value) => @check_use(dominators, value, @function.result)
  }
}

fn Survey.check_arguments(
  self,
  dominators: Dominators,
  arguments: [Value],
  parameters: [Parameter],
) {
  if arguments.size != parameters.size { fail @refusal(:wrong_argument_count) }
  for index, argument in arguments {
    @check_use(dominators, argument, parameters[index].convention.kind())
  }
}

fn Survey.check_use(self, dominators: Dominators, value: Value, kind: Kind) {
  if @definition_in_scope(dominators, value).kind != kind { fail @refusal(:wrong_kind(value)) }
}

// No path leads to a block that can't be reached, so any value that's defined is in scope there.
fn Survey.definition_in_scope(self, dominators: Dominators, value: Value) -> Definition {
  if value >= @definitions.size { fail @refusal(:no_such_value(value)) }
  definition = @definitions[value] else fail @refusal(:undefined(value))
  is_in_scope = if definition.block == @site.block {
    definition.ready_at <= @site.position
  } else {
    dominators.dominates(definition.block, @site.block) or not dominators.dominates(0, @site.block)
  }

  if not is_in_scope { fail @refusal(:undefined(value)) }
  definition
}
