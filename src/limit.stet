// The limit on how much code the pass adds: a function may gain as many updates as its size.
import ./bytecode { Function }

// The size is one for each instruction, each exit, each field of a `new`, and each argument of a
// call or a jump.
pub data Extent { size: Int, updates: Int }

pub fn extent_of(function: Function) -> Extent {
  var size = 0, updates = 0
  for block in function.blocks {
    size += block.instructions.size + 1
    for instruction in block.instructions {
      updates += Int(instruction is :retain(_) | :release(_))
      size += if instruction is :new(_, values) | :call(_, _, values) { values.size } else { 0 }
    }

    if block.exit is :jump(_, arguments) { size += arguments.size }
  }

  Extent { size, updates }
}

// Whether a function that had this extent may become the given one.
pub fn Extent.allows(self, changed: Function) -> Bool {
  extent_of(changed).updates <= @updates + @size
}
