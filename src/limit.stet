// The limit on how much code the pass adds to a function.
import ./bytecode { Function }

// A function may gain as many updates as its size. That's one for each instruction, each exit, and
// each argument of a call or a jump.
pub fn most_updates(given: Function) -> Int {
  var size = 0
  for block in given.blocks {
    size += block.instructions.size + 1
    for instruction in block.instructions {
      if instruction is :call(_, _, arguments) { size += arguments.size }
    }

    if block.exit is :jump(_, arguments) { size += arguments.size }
  }

  written_updates(given) + size
}

pub fn written_updates(function: Function) -> Int {
  function.blocks.sum(block => block.instructions.count(it => it is :retain(_) | :release(_)))
}
