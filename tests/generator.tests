// Makes random modules whose counts are right, as a simple compiler would: a variable is retained
// when it's passed on, and released when its scope ends. Control flow is any graph, so it has
// nested loops, loops with several entries and branches that lead straight to a join.
import graph { Graph }
import random { Rng }
import /src/bytecode {
  Block, BlockId, Convention, Exit, Extern, Field, Function, Instruction, Kind, Module, Parameter,
  Value,
}
import refcount { check }
import ./machine { Options, run }

pub fn random_module(edit rng: Rng, has_tail_calls: Bool = false) -> Module {
  style = Style {
    store_chance: F64(rng.below(3)) / 2.0,
    move_chance: F64(rng.below(3)) / 2.0,
    has_tail_calls,
  }

  var signatures = List<Signature>()
  for _ in 0..=rng.below(4) { signatures.push(random_signature(edit rng)) }
  for _ in 0..max(rng.below(4) - 1, 0) {
    extern = Signature { ..random_signature(edit rng), is_extern: true }
    signatures.insert(1 + rng.below(signatures.size), extern)
  }

  var functions = List<Function>()
  for id in 0..signatures.size {
    var builder = Builder { rng: random.new(rng.next()), style, signatures, id }
    functions.push(if signatures[id].is_extern { builder.extern() } else { builder.function() })
  }

  Module { functions }
}

fn random_signature(edit rng: Rng) -> Signature {
  var conventions = List<Convention>()
  for _ in 0..=rng.below(3) {
    conventions.push([Convention.owned, :owned, :owned, :borrowed, :number][rng.below(5)])
  }

  Signature { conventions, result: Kind.all[rng.below(2)] }
}

data Style { store_chance: F64, move_chance: F64, has_tail_calls: Bool }
data Signature { conventions: List<Convention>, result: Kind, is_extern: Bool = false }
data Variable { value: Value, is_owned: Bool }

type Builder {
  rng: Rng,
  style: Style,
  signatures: [Signature],
  id: Size,
  names: List<Text> = ["zero", "nothing"],
  blocks: List<Block> = [],
  code: List<Instruction> = [:constant(zero, 0), :nil(nothing)],
  scope: List<Variable> = [Variable { value: nothing, is_owned: false }],
  // The variables below this position belong to an outer scope, so they have to stay.
  floor: Size = 0,
}

// Each function starts by defining these.
pub const zero: Value = 0
pub const nothing: Value = 1

fn Builder.function(edit self) -> Function {
  flow = @random_flow()
  dominators = flow.dominators(0)
  _ = @add_block(@signatures[@id].conventions)
  for _ in 1..flow.node_count {
    _ = @add_block(List.filled(max(@rng.below(4) - 1, 0), Convention.owned))
  }

  // A block inherits the variables that its immediate dominator ends with.
  var inherited = List.filled(flow.node_count, @scope)
  for block in reverse flow.postorder([0]) {
    targets = flow.successors(block)
    @scope = inherited[block]
    @floor = if targets.is_empty() { 0 } else { @scope.size }
    @body(block)
    for other in 0..flow.node_count {
      if dominators.immediate_dominator(other) == Int(block) { inherited[other] = @scope }
    }

    @end_block(block, @exit(targets, inherited))
  }

  is_exported = @id == 0 or @rng.chance(0.2)
  Function {
    name: "f{@id}",
    is_exported,
    result: @signatures[@id].result,
    value_names: @names,
    blocks: @blocks,
  }
}

fn Builder.extern(edit self) -> Function {
  parameters = @fresh_parameters(@signatures[@id].conventions)
  extern = Extern { parameters, no_store: @rng.chance(0.6) }
  Function { name: "f{@id}", result: @signatures[@id].result, value_names: @names, extern }
}

fn Builder.fresh_parameters(edit self, conventions: [Convention]) -> List<Parameter> {
  conventions.map(convention => Parameter { value: @fresh(), convention })
}

fn Builder.random_flow(edit self) -> Graph {
  size = 1 + @rng.below(8)
  Graph.filled_by(size, (edit flow, block) => {
    if block == size - 1 or @rng.chance(0.1) { return }
    flow.add(min(block + 1 + Int(@rng.chance(0.2)), size - 1))
    if @rng.chance(0.6) { flow.add(1 + @rng.below(size - 1)) }
  })
}

// Until it's filled in, a block jumps to itself. One that can't be reached stays that way.
fn Builder.add_block(edit self, conventions: [Convention]) -> BlockId {
  id = u32(@blocks.size)
  parameters = @fresh_parameters(conventions)
  exit = Exit.jump(id, parameters.map(parameter => parameter.value))
  @blocks.push(Block { label: if id == 0 { "entry" } else { "b{id}" }, parameters, exit })
  id
}

fn Builder.end_block(edit self, block: BlockId, take exit: Exit) {
  @blocks[block].instructions = replace(edit @code, [])
  @blocks[block].exit = exit
}

fn Builder.body(edit self, block: BlockId) {
  for parameter in @blocks[block].parameters {
    if parameter.convention is :number { continue }
    @scope.push(Variable { value: parameter.value, is_owned: parameter.convention is :owned })
  }

  for _ in 0..@rng.below(6) { @statement() }
}

fn Builder.statement(edit self) {
  match @rng.below(10) {
    0 => @define(:new(@fresh(), [zero, @pass_on(), @pass_on()]))
    1 | 2 => @scope.push(Variable { value: @retained_child(), is_owned: true })
    3 | 4 => @emit(:load(@fresh(), Field { object: @pick(), index: 0 }))
    5 => if @rng.chance(@style.store_chance) {
      value = @pass_on()
      @emit(:set(@object_field(), value))
    }
    6 | 7 => @call()
    8 => {
      value = @pick()
      @emit(:retain(value))
      @scope.push(Variable { value, is_owned: true })
    }
    else => @emit(:release(@pass_on()))
  }
}

fn Builder.call(edit self) {
  callee = @rng.below(@signatures.size)
  if callee <= @id and @rng.chance(0.9) { return }  // With more recursion, few runs would end.

  call = @call_to(callee)
  if @signatures[callee].result == :object { @define(call) } else { @emit(call) }
}

fn Builder.call_to(edit self, callee: Size) -> Instruction {
  signature = @signatures[callee]
  var arguments = List.filled(signature.conventions.size, zero)
  for index, convention in signature.conventions {
    if convention is :owned { arguments[index] = @pass_on() }
  }

  for index, convention in signature.conventions {
    if convention is :borrowed { arguments[index] = @pick() }
  }

  :call(@fresh(), u32(callee), arguments)
}

fn Builder.exit(edit self, targets: [BlockId], inherited: [List<Variable>]) -> Exit {
  match targets {
    [target] => @jump(target, inherited[target].size)
    [first, second] =>
      :branch(zero, @edge(first, inherited[first].size), @edge(second, inherited[second].size))
    else => if @style.has_tail_calls {
      :branch(zero, @ending(is_tail_call: true), @ending(is_tail_call: @rng.chance(0.2)))
    } else {
      @plain_return()
    }
  }
}

fn Builder.plain_return(edit self) -> Exit {
  value = if @signatures[@id].result == :object { @pass_on() } else { zero }
  @end_scope()
  :return(value)
}

// One side of a branch, which returns.
fn Builder.ending(edit self, is_tail_call: Bool) -> BlockId {
  (code, scope) = (replace(edit @code, []), copy @scope)
  block = @add_block([])
  @end_block(block, if is_tail_call { @tail_call() } else { @plain_return() })
  (@code, @scope) = (code, scope)
  block
}

// The scope may end before the call, if the call borrows nothing from it.
fn Builder.tail_call(edit self) -> Exit {
  chosen = @rng.below(@signatures.size)
  callee = if @signatures[chosen].result == @signatures[@id].result { chosen } else { @id }
  for _ in 0..@rng.below(3) { @statement() }
  call = @call_to(callee)
  :call(result, _, arguments) = call else panic("it's a call")
  var borrows = false
  for index, convention in @signatures[callee].conventions {
    owner = Variable { value: arguments[index], is_owned: true }
    if convention is :borrowed and @scope.has(owner) { borrows = true }
  }

  if not borrows and @rng.chance(0.5) { @end_scope() }
  @emit(call)
  if not @scope.is_empty() and @rng.chance(0.3) { @emit(:release(@pass_on())) }

  @end_scope()
  :return(result)
}

// One side of a branch. It gets a block of its own only if it has work to do.
fn Builder.edge(edit self, target: BlockId, floor: Size) -> BlockId {
  if @scope.size == floor and @blocks[target].parameters.is_empty() { return target }

  (code, scope) = (replace(edit @code, []), copy @scope)
  block = @add_block([])
  @end_block(block, @jump(target, floor))
  (@code, @scope) = (code, scope)
  block
}

fn Builder.jump(edit self, target: BlockId, floor: Size) -> Exit {
  @floor = floor
  var arguments = List<Value>()
  for _ in 0..@blocks[target].parameters.size {
    arguments.push(if @rng.chance(0.4) { @retained_child() } else { @pass_on() })
  }

  @end_scope()
  :jump(target, arguments)
}

fn Builder.end_scope(edit self) {
  for variable in reverse @scope.split_off(@floor) {
    if variable.is_owned { @emit(:release(variable.value)) }
  }
}

// Returns a value with a reference to give away.
fn Builder.pass_on(edit self) -> Value {
  at = @pick_position()
  Variable { value, is_owned } = @scope[at]
  if is_owned and at >= @floor and @rng.chance(@style.move_chance) {
    _ = @scope.remove(at)
  } else {
    @emit(:retain(value))
  }

  value
}

fn Builder.retained_child(edit self) -> Value {
  child = @fresh()
  @emit(:get(child, @object_field()))
  @emit(:retain(child))
  child
}

fn Builder.define(edit self, take instruction: Instruction) {
  value = instruction.result() else panic("it defines an object")
  @scope.push(Variable { value, is_owned: true })
  @emit(instruction)
}

fn Builder.emit(edit self, take instruction: Instruction) { @code.push(instruction) }

fn Builder.object_field(edit self) -> Field {
  Field { object: @pick(), index: u32(1 + @rng.below(2)) }
}

fn Builder.pick(edit self) -> Value {
  at = @pick_position()
  @scope[at].value
}

// Favors recent variables, as people do.
fn Builder.pick_position(edit self) -> Size {
  max(@rng.below(@scope.size), @rng.below(@scope.size))
}

fn Builder.fresh(edit self) -> Value {
  @names.push("v{@names.size}")
  u32(@names.size - 1)
}

test "the checker and the machine both accept what a simple compiler writes" (seed: u32) {
  var rng = random.new(seed)
  module = random_module(edit rng, has_tail_calls: each(false, true))
  expect check(module) succeeds
  expect run(module, Options { branch_seed: Int(seed), fuel: 300 }) succeeds
}
