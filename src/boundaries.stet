// The points where a value goes from one stretch to another, and the updates that they need.
import ./bytecode { Value }
import ./stretches { Stretch, Stretches }
import ./timeline { Position }

// A first or late retain, a last release or a give.
pub data Boundary {
  value: Value,
  position: Position,
  before: Stretch,
  after: Stretch,
  gives: Bool,
  // It's a give that didn't take the last reference, as it was written. Only the tally needs this.
  may_become_transfer: Bool = false,
}

// Returns 1 if it needs a retain, -1 if it needs a release, and 0 if it needs neither.
pub inline fn Boundary.change(self, stretches: Stretches) -> Int {
  change_at(stretches.is_held(@before), @gives, stretches.is_held(@after))
}

fn change_at(held_before: Bool, gives: Bool, held_after: Bool) -> Int {
  require held_before or not (gives and held_after)  // What follows a dropped stretch is dropped.

  // One update is enough to balance the count.
  claim -1 <= result <= 1 and Int(held_before) + result - Int(gives) == Int(held_after)

  // No reference is released if it's missing, given away or still wanted.
  claim if result < 0 { held_before and not gives and not held_after }

  Int(held_after) + Int(gives) - Int(held_before)
}

// Whether it gives away the function's last reference now, and didn't before.
pub inline fn Boundary.is_transfer(self, stretches: Stretches) -> Bool {
  @may_become_transfer & stretches.is_held(@before) & (not stretches.is_held(@after))
}
