// The limit on how much code the pass adds to a function.
import ./bytecode { Function }

pub fn most_updates(given: Function) -> Int { written_updates(given) + code_size(given) }

pub fn written_updates(function: Function) -> Int {
  function.blocks.sum(block => block.instructions.count(it => it is :retain(_) | :release(_)))
}

// One for each instruction, each exit, and each argument of a call or a jump.
pub fn code_size(function: Function) -> Int {
  var size = 0
  for block in function.blocks {
    size += block.instructions.size + 1
    for instruction in block.instructions {
      if instruction is :call(_, _, arguments) { size += arguments.size }
    }

    if block.exit is :jump(_, arguments) { size += arguments.size }
  }

  size
}
