// What the pass did to a function.

pub data Tally {
  name: Text,
  before: Updates,
  after: Updates,
  // The positions of the function's parameters that were owned, and are now borrowed.
  borrowed: List<Size>,
  // The last uses that became transfers of ownership.
  transfers: Size,
}

// These count instructions as they're written, in the blocks that can be reached.
pub data Updates {
  retains: Size = 0,
  releases: Size = 0,
  // How many of those retains and releases are inside a loop.
  in_loops: Size = 0,
}

Tally is Shown {
  fn text(self) -> Text {
    "{@name}: retains {@before.retains} -> {@after.retains}, "
      + "releases {@before.releases} -> {@after.releases}, "
      + "in loops {@before.in_loops} -> {@after.in_loops}, "
      + "borrowed {@borrowed.size}, transfers {@transfers}"
  }
}
