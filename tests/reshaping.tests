// Gives random modules the shapes that a simple compiler's seldom have: references that are held
// across some blocks and not others, branches straight to joins, fields that are used with no
// retain, numbers among the objects, and blocks with real code that can't be reached.
import random { Rng }
import /src/bytecode { BlockId, Field, Function, Instruction, Module, Parameter, Value }
import ./gains { targets }
import ./generator { nothing, random_module, zero }
import ./mutation { ids_with_bodies, mutated, objects }
import ./plain/looping { Call }
import ./toolbox { is_accepted }

// Keeps each change that leaves the module right.
pub fn odd_module(edit rng: Rng, has_tail_calls: Bool = false) -> Module {
  var module = random_module(edit rng, has_tail_calls)
  for _ in 0..rng.below(120) {
    changed = reshaped(module, edit rng)
    if is_accepted(changed) { module = changed }
  }

  module
}

// The result may be malformed, or have wrong counts.
pub fn reshaped(take module: Module, edit rng: Rng) -> Module {
  if rng.chance(0.2) { return mutated(module, edit rng) }

  // Changes to the same few values are the ones that meet.
  ids = ids_with_bodies(module)
  edit function = module.functions[ids[favor_first(ids.size, edit rng)]]
  values = objects(function)
  if values.is_empty() { return module }
  value = values[favor_first(values.size, edit rng)]
  block = u32(rng.below(function.blocks.size))
  match rng.below(20) {
    0..=3 => hold_across(edit function, block, :retain(value), :release(value))
    4..=6 => hold_across(edit function, block, :release(value), :retain(value))
    7..=9 => cancel_pair(edit function.blocks[block].instructions, value)
    10..=15 => add_work(edit function, block, value, edit rng)
    16 | 17 => skip_empty_blocks(edit function)
    18 => add_number_parameter(edit function, block, edit rng)
    else => if rng.chance(0.3) { cut_off_side(edit function, block) }
  }

  module
}

fn favor_first(count: Size, edit rng: Rng) -> Size { rng.below(1 + rng.below(count)) }

// Puts one update before each edge to the block, and the other after it. The same goes for any edge
// that shares an end with one of those.
fn hold_across(edit function: Function, block: BlockId, before: Instruction, after: Instruction) {
  var sources = Set<Int>(), ends: List<BlockId> = [block], done = 0
  while ends.get(done) is some(end) {
    done += 1
    function.blocks[end].instructions.insert(0, after)
    for id, edit source in function.blocks {
      if not targets(source).has(end) or not sources.add(id) { continue }
      source.instructions.push(before)
      for target in targets(source) { _ = ends.push_unique(target) }
    }
  }
}

fn cancel_pair(edit code: List<Instruction>, value: Value) {
  (some(retain), some(release)) =
    (code.find(:retain(value)), code.find(:release(value))) else return
  code.remove(max(retain, release))
  code.remove(min(retain, release))
}

fn add_work(edit function: Function, block: BlockId, object: Value, edit rng: Rng) {
  (made, number) = (fresh(edit function), fresh(edit function))
  work: List<Instruction> = match rng.below(10) {
    0 => [:is_nil(number, object), :compute(made, :add, number, number)]
    1 => [:constant(number, rng.below(100)), :set(Field { object, index: 0 }, number)]
    2..=4 => [
      :get(made, Field { object, index: 1 }),
      :load(number, Field { object: made, index: 0 }),
    ]
    5 if rng.chance(0.3) => [:nil(made), :set(Field { object, index: 2 }, made)]
    else => [:retain(object), :new(made, [zero, object, nothing]), :release(made)]
  }

  edit code = function.blocks[block].instructions
  rest = code.split_off(rng.below(code.size + 1))
  code += work + rest
}

fn skip_empty_blocks(edit function: Function) {
  for id in 0..function.blocks.size {
    :branch(condition, first, second) = function.blocks[id].exit else continue
    function.blocks[id].exit =
      :branch(condition, skipped(function, first), skipped(function, second))
  }
}

fn skipped(function: Function, id: BlockId) -> BlockId {
  block = function.blocks[id]
  if block.instructions.is_empty() and block.exit is :jump(target, []) { target } else { id }
}

fn add_number_parameter(edit function: Function, block: BlockId, edit rng: Rng) {
  if block == 0 { return }
  parameter = Parameter { value: fresh(edit function), convention: :number }
  at = rng.below(function.blocks[block].parameters.size + 1)
  function.blocks[block].parameters.insert(at, parameter)
  for edit source in function.blocks {
    if edit source.exit is :jump(target, arguments) and target == block {
      arguments.insert(at, zero)
    }
  }
}

fn cut_off_side(edit function: Function, block: BlockId) {
  if edit function.blocks[block].exit is :branch(_, first, second) { first = second }
}

fn fresh(edit function: Function) -> Value {
  function.value_names.push("v{function.value_names.size}")
  u32(function.value_names.size - 1)
}

// Puts an instruction before each `return` that doesn't follow a looping call.
pub fn without_other_tail_calls(take module: Module, looping_calls: [List<Call>]) -> Module {
  for id, edit function in module.functions {
    for edit block in function.blocks {
      if block.exit is not :return(_) { continue }
      if looping_calls[id].any(call => block.instructions.any(it => it.result() == call.result)) {
        continue
      }

      block.instructions.push(:constant(u32(function.value_names.size), 0))
      function.value_names.push("unused")
    }
  }

  module
}
