// Makes small random changes to a module's ownership. Most leave its counts wrong, and the rest
// place updates as no simple compiler would.
import random { Rng }
import /src/bytecode { Convention, Exit, Field, Function, Instruction, Module, Value }

pub fn mutated(take module: Module, edit rng: Rng) -> Module {
  ids = ids_with_bodies(module)
  edit function = module.functions[ids[rng.below(ids.size)]]
  value = rng.choice(objects(function)) else return module
  match rng.below(6) {
    0 => remove_updates(edit function, value, edit rng, 1.0)
    1 => remove_updates(edit function, value, edit rng, 0.5)
    2 => add_pair(edit function, value, edit rng)
    3 => borrow_in_block(edit function, value, edit rng)
    else => move_update(edit function, edit rng)
  }

  module
}

pub fn ids_with_bodies(module: Module) -> List<Int> {
  List.filled_by(module.functions.size, id => id).filter(id => not module.functions[id].is_extern())
}

pub fn objects(function: Function) -> List<Value> {
  var values = List<Value>()
  for block in function.blocks {
    for parameter in block.parameters {
      if parameter.convention is not :number { values.push(parameter.value) }
    }

    for instruction in block.instructions {
      if instruction is :get(value, _) | :new(value, _) { values.push(value) }
    }
  }

  values
}

fn remove_updates(edit function: Function, value: Value, edit rng: Rng, chance: F64) {
  for edit block in function.blocks {
    block.instructions.retain(
      it => not ((it == :retain(value) or it == :release(value)) and rng.chance(chance))
    )
  }
}

fn add_pair(edit function: Function, value: Value, edit rng: Rng) {
  edit first = function.blocks[rng.below(function.blocks.size)].instructions
  first.insert(rng.below(first.size + 1), :retain(value))
  edit second = function.blocks[rng.below(function.blocks.size)].instructions
  second.insert(rng.below(second.size + 1), :release(value))
}

fn move_update(edit function: Function, edit rng: Rng) {
  edit code = function.blocks[rng.below(function.blocks.size)].instructions
  if code.is_empty() { return }
  at = rng.below(code.size)
  if code[at] is :retain(_) | :release(_) {
    update = code.remove(at)
    code.insert(rng.below(code.size + 1), update)
  }
}

// Keeps the counts balanced, so whether the result is right depends only on the loan.
fn borrow_in_block(edit function: Function, lender: Value, edit rng: Rng) {
  target = rng.below(function.blocks.size)
  edit block = function.blocks[target]
  if target == 0 or block.parameters.first()?.convention != :owned { return }

  block.parameters[0].convention = if rng.chance(0.3) {
    Convention.borrowed
  } else {
    :borrowed_from(lender)
  }

  block.instructions.insert(0, :retain(block.parameters[0].value))
  for edit source in function.blocks {
    if source.exit is :jump(to, arguments) and to == target {
      source.instructions.push(:release(arguments[0]))
    }
  }
}

// Changes one instruction, exit or parameter, usually so that the module's form is wrong.
pub fn malformed(take module: Module, edit rng: Rng) -> Module {
  callee = u32(rng.below(module.functions.size + 1))
  ids = ids_with_bodies(module)
  edit function = module.functions[ids[rng.below(ids.size)]]
  value = u32(rng.below(function.value_names.size + 1))
  other = u32(rng.below(function.value_names.size + 1))
  target = u32(rng.below(function.blocks.size + 1))
  field = Field { object: other, index: 1 }
  instructions: List<Instruction> = [
    :compute(value, :add, other, other),
    :get(value, field),
    :set(field, value),
    :new(value, [other]),
    :call(value, callee, [other]),
    :retain(value),
  ]

  exits: List<Exit> = [
    :jump(target, []),
    :jump(target, [value]),
    :branch(value, target, 1),
    :return(value),
  ]
  edit block = function.blocks[rng.below(function.blocks.size)]
  match rng.below(4) {
    0 => block.exit = exits[rng.below(exits.size)]
    1 if not block.parameters.is_empty() => block.parameters[0].convention = :borrowed_from(value)
    2 if not block.instructions.is_empty() =>
      block.instructions.remove(rng.below(block.instructions.size))
    else => {
      instruction = instructions[rng.below(instructions.size)]
      block.instructions.insert(rng.below(block.instructions.size + 1), instruction)
    }
  }

  module
}
