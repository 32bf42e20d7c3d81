// Knows what keeps each value alive at one point of a walk.
//
// A value is alive if the function holds a reference to it, or if its lender is alive and nothing
// has been stored since the loan. Its *keeper* is the furthest value along that chain of lenders
// that holds a reference, which may be the value itself.
import ./bytecode { BlockId, Value }
import ./holdings { Holdings, Snapshot }
import ./problems { Fault, Problem }
import ./timeline { Position, Time, Timeline }

pub const after_every_store = Time.max_value()

// A loan from a lender, or along a chain of them, which a store later than `since` has ended.
data Link { lender: Value, since: Time }

// A value that isn't lent links to itself. `root` leads straight to the keeper that it had when it
// was defined, which saves walking the chain. Nothing beyond that can come back to life.
data Links { direct: Link, root: Link }

// One of these is reused for many walks.
pub type Owners {
  pub holdings: Holdings = Holdings.new(),
  // What each place starts with, which the first edge to it decides.
  pub entries: List<Snapshot?> = [],
  pub last_store: Time = 0,
  pub block: BlockId = 0,
  // The block's find, if its search's cursor is borrowed.
  pub found: Value? = none,
  pub readonly caller: Value = 0,
  // A value's links are written when it's defined, and mean nothing before that.
  links: List<Links> = [],
}

pub fn Owners.new() -> Owners { Owners {} }

pub fn Owners.reset(edit self, timeline: Timeline) {
  @caller = timeline.caller
  @holdings.reset(@caller)
  @entries.clear()
  @entries.grow_to(timeline.spans.size, none)
  @links.grow_to(Int(@caller) + 1, self_links(0))
  @define_unlent(@caller)
}

inline fn self_links(value: Value) -> Links {
  link = Link { lender: value, since: after_every_store }
  Links { direct: link, root: link }
}

pub inline fn Owners.define_unlent(edit self, value: Value) { @links[value] = self_links(value) }

pub inline fn Owners.define_lent(edit self, value: Value, lender: Value, since: Time) {
  root = if @link_to_keeper(lender) is some(above) {
    Link { lender: above.lender, since: min(since, above.since) }
  } else {
    self_links(value).root
  }

  @links[value] = Links { direct: Link { lender, since }, root }
}

// Returns none if the value may have been freed.
pub inline fn Owners.keeper(self, value: Value) -> Value? { @link_to_keeper(value)?.lender }

inline fn Owners.link_to_keeper(self, value: Value) -> Link? {
  root = @links[value].root
  if @holdings.has(root.lender) and @last_store <= root.since { return root }

  var found: Link? = none, chain = Link { lender: value, since: after_every_store }
  while @last_store <= chain.since {
    if @holdings.has(chain.lender) { found = chain }
    if chain.lender == root.lender { break }
    next = @links[chain.lender].direct
    chain = Link { lender: next.lender, since: min(chain.since, next.since) }
  }

  found
}

// Whether the value is still on loan from the keeper that it had when it was defined.
pub inline fn Owners.is_first_keeper(self, keeper: Value, value: Value) -> Bool {
  root = @links[value].root
  keeper != value and keeper == root.lender and @last_store <= root.since
}

// Whether the value will live as long as the lender does, if nothing is stored.
pub fn Owners.is_lent_by(self, value: Value, lender: Value) -> Bool {
  var at = value
  while at != lender and at != @caller {
    link = @links[at].direct
    if link.lender == at or @last_store > link.since { return false }
    at = link.lender
  }

  true
}

pub inline fn Owners.fault(self, position: Position, problem: Problem) -> Fault {
  Fault { block: @block, position, problem }
}
