// Follows a timeline, and knows at each step what keeps each value alive.
//
// A value is alive if the function holds a reference to it, or if its lender is alive and nothing
// has been stored since the loan. Its *keeper* is the furthest value along that chain of lenders
// that holds a reference, which may be the value itself.
import /src/bytecode { BlockId, Value }
import ./timeline { Event, Time, Timeline }

const after_every_store = Time.max_value()

pub data Holding { value: Value, count: u32 }

// A loan from a lender, or along a chain of them, which a store later than `since` has ended.
data Link { lender: Value, since: Time }

// A value that isn't lent links to itself. `root` leads straight to the keeper that it had when it
// was defined, which saves walking the chain. Nothing beyond that can come back to life.
data Links { direct: Link, root: Link }

data Extent { start: Size, end: Size }

pub type Owners {
  timeline: read Timeline,
  pub readonly block: BlockId = 0,
  now: Time = 0,
  last_store: Time = 0,
  links: List<Links>,
  counts: List<u32>,
  // The values whose counts aren't 0, and where each value is in that list.
  pub readonly holders: List<Value> = [],
  holder_slots: List<u32>,
  // What each block starts with is a part of `saved`, which the first edge to the block decides.
  entries: List<Extent?>,
  saved: List<Holding> = [],
}

pub fn Owners.new(timeline: Timeline) -> Owners {
  size = Int(timeline.caller) + 1
  var owners = Owners {
    timeline,
    links: List.filled_by(size, value => self_links(u32(value))),
    counts: List.filled(size, 0),
    holder_slots: List.filled(size, 0),
    entries: List.filled(timeline.last_store_before.size, none),
  }

  owners.counts[timeline.caller] = 1
  owners.entries[0] = Extent { start: 0, end: 0 }
  owners
}

fn self_links(value: Value) -> Links {
  link = Link { lender: value, since: after_every_store }
  Links { direct: link, root: link }
}

// How many references the function holds under this name.
pub fn Owners.count(self, value: Value) -> u32 { @counts[value] }

// Returns none if the value may have been freed.
pub fn Owners.keeper(self, value: Value) -> Value? { @link_to_keeper(value)?.lender }

fn Owners.link_to_keeper(self, value: Value) -> Link? {
  root = @links[value].root
  if @counts[root.lender] > 0 and @last_store <= root.since { return root }

  var found: Link? = none, chain = Link { lender: value, since: after_every_store }
  while @last_store <= chain.since {
    if @counts[chain.lender] > 0 { found = chain }
    if chain.lender == root.lender { break }
    next = @links[chain.lender].direct
    chain = Link { lender: next.lender, since: min(chain.since, next.since) }
  }

  found
}

// Whether the value will live as long as the lender does, if nothing is stored.
pub fn Owners.is_lent_by(self, value: Value, lender: Value) -> Bool {
  var at = value
  while at != lender and at != @timeline.caller {
    link = @links[at].direct
    if link.lender == at or @last_store > link.since { return false }
    at = link.lender
  }

  true
}

// What a search found, if this event takes the last reference to the keeper that it started with.
pub fn Owners.retained_late_at(self, event: Event) -> Value? {
  (:release(dying) | :give(dying)) = event else return none
  found = try @timeline.found[@block]
  is_last = @counts[dying] == 1 and @counts[found] > 0 and dying != found
  if is_last and @links[found].root.lender == dying and @keeper(found) == dying {
    found
  } else {
    none
  }
}

// What's held at the block's start, or none if no edge to it has been followed yet.
pub fn Owners.holdings_at(self, block: BlockId) -> [Holding]? {
  extent = try @entries[block]
  @saved[extent.start..extent.end]
}

// Moves past the next step's event. A release or a give has to have a reference to use up.
pub fn Owners.advance(edit self, event: Event) {
  match event {
    :enter(block) => @enter(block)
    :lend(value, lender) => @lend(value, Link { lender, since: @now })
    :lend_throughout(value) =>
      @lend(value, Link { lender: @timeline.caller, since: after_every_store })
    :own(value) | :retain(value) => @add(value, 1)
    :release(value) | :give(value) => @remove_one(value)
    :store => @last_store = @now
    :leave_for(block) => if @entries[block] is none { @save_for(block) }
    :read(_) | :in_looping_call(_) | :pass(_, _, _) | :finish => {}
  }

  @now += 1
}

// Moves past the next step as if it hadn't happened.
pub fn Owners.skip(edit self) { @now += 1 }

fn Owners.enter(edit self, block: BlockId) {
  @block = block
  for value in @holders { @counts[value] = 0 }
  @holders.clear()

  extent = @entries[block] else panic("in reverse postorder, an edge to a block comes before it")
  for at in extent.start..extent.end { @add(@saved[at].value, @saved[at].count) }
  @last_store = @timeline.last_store_before[block]
}

fn Owners.save_for(edit self, block: BlockId) {
  start = @saved.size
  for value in @holders { @saved.push(Holding { value, count: @counts[value] }) }
  @entries[block] = Extent { start, end: @saved.size }
}

fn Owners.lend(edit self, value: Value, direct: Link) {
  @links[value].direct = direct
  if @link_to_keeper(direct.lender) is some(above) {
    @links[value].root = Link { lender: above.lender, since: min(direct.since, above.since) }
  }
}

fn Owners.add(edit self, value: Value, count: u32) {
  if @counts[value] == 0 {
    @holder_slots[value] = u32(@holders.size)
    @holders.push(value)
  }

  @counts[value] += count
}

fn Owners.remove_one(edit self, value: Value) {
  @counts[value] -= 1
  if @counts[value] > 0 { return }

  slot = @holder_slots[value]
  @holder_slots[@holders[@holders.size - 1]] = slot
  _ = @holders.swap_remove(slot)
}
