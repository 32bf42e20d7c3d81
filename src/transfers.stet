// Finds the gives that the tally may count as transfers. It has no effect on the module.
//
// A give is no transfer if its instruction already took the function's last reference. One give
// can't tell that by itself, since an instruction such as `new(x, x)` takes several.
import ./holdings { Holding }
import ./timeline { Argument }

// One of these is reused for many functions.
pub type TransferFinder {
  // For each argument of the current instruction or jump, how many more references that will use.
  uses_left: List<u32> = [],
}

pub fn TransferFinder.new() -> TransferFinder { TransferFinder {} }

pub inline fn TransferFinder.begin_function(edit self, value_count: Size) {
  @uses_left.grow_to(value_count, 0)
}

pub inline fn TransferFinder.begin_instruction(
  edit self,
  arguments: [Argument],
  uses_reference: pure fn(u32) -> Bool,
) {
  for argument in arguments { @uses_left[argument.value] = 0 }
  for argument in arguments {
    @uses_left[argument.value] += u32(uses_reference(argument.receiver))
  }
}

// Counts one of the instruction's gives, and returns whether that may become a transfer.
pub inline fn TransferFinder.count_give(edit self, holding: Holding) -> Bool {
  is_held_afterward = holding.count > @uses_left[holding.value]
  @uses_left[holding.value] -= 1
  is_held_afterward
}
