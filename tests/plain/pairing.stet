// Cancels a function's needless retains and releases, and turns last uses into transfers.
//
// It decides which stretches still hold a reference, deletes every update, and writes back just
// those that the boundaries between stretches call for. So the counts balance on every path.
import /src/bytecode { Block, BlockId, Function, Instruction, Value }
import /src/limit { extent_of }
import ./owners { Owners }
import ./shape { Shape }
import ./stretches { Boundary, Stretch, Stretches, stretches_of }
import ./timeline { Timeline }

// An instruction or an exit that takes a value's last reference. Its position leaves out updates.
pub data LastUse { block: BlockId, position: Size, value: Value }

fn last_use(function: Function, block: BlockId, position: Size, value: Value) -> LastUse {
  earlier = function.blocks[block].instructions[..position]
  LastUse { block, position: earlier.count(it => it is not (:retain(_) | :release(_))), value }
}

pub fn last_uses(function: Function, timeline: Timeline) -> Set<LastUse> {
  var owners = Owners.new(timeline), found = Set<LastUse>()
  for step in timeline.steps {
    if step.event is :give(value) and owners.count(value) == 1 {
      _ = found.add(last_use(function, owners.block, step.position, value))
    }

    owners.advance(step.event)
  }

  found
}

// Returns the uses that now transfer a reference. `given` is the function before the pass.
pub fn cancel_pairs(
  edit function: Function,
  timeline: Timeline,
  shape: Shape,
  given: Function,
) -> List<LastUse> {
  var draft = function
  transfers = rewrite(edit draft, shape, stretches_of(timeline, shape))
  if not extent_of(given).allows(draft) {
    return rewrite(edit function, shape, stretches_of(timeline, shape, has_ties: true))
  }

  function = draft
  transfers
}

fn rewrite(edit function: Function, shape: Shape, stretches: Stretches) -> List<LastUse> {
  is_dropped = dropped_stretches(stretches)

  var updates = List<Update>(), transfers = List<LastUse>()
  for boundary in stretches.boundaries {
    (held_before, held_after) =
      (is_held(boundary.before, is_dropped), is_held(boundary.after, is_dropped))
    gives = boundary.cause is :give
    if gives and held_before and not held_after {
      transfers.push(last_use(function, boundary.block, boundary.position, boundary.value))
    }

    match change_at(held_before, gives, held_after) {
      1 => updates.push(Update { boundary, instruction: :retain(boundary.value) })
      -1 => updates.push(Update { boundary, instruction: :release(boundary.value) })
      else => {}
    }
  }

  replace_updates(edit function, shape, updates)
  transfers
}

data Update { boundary: Boundary, instruction: Instruction }

fn is_held(stretch: Stretch?, is_dropped: [Bool]) -> Bool {
  stretch is some(it) and not is_dropped[it]
}

// Returns 1 if a boundary needs a retain, -1 if it needs a release, and 0 if it needs neither.
fn change_at(held_before: Bool, gives: Bool, held_after: Bool) -> Int {
  require held_before or not (gives and held_after)  // What follows a dropped stretch is dropped.

  // One update is enough to balance the count.
  claim -1 <= result <= 1 and Int(held_before) + result - Int(gives) == Int(held_after)

  // No reference is released if it's missing, given away or still wanted.
  claim if result < 0 { held_before and not gives and not held_after }

  Int(held_after) + Int(gives) - Int(held_before)
}

// A stretch that no use needs is dropped if that saves a retain: the one that starts it, or the one
// that pays for the give that starts it. What follows goes with it. Other unneeded stretches stay,
// since releasing them sooner would only copy the release into more branches.
fn dropped_stretches(stretches: Stretches) -> List<Bool> {
  is_needed = stretches.flow.ancestors(used_stretches(stretches))
  var saves_retain = List.filled(is_needed.size, false)
  for boundary in stretches.boundaries {
    if boundary.cause is :first_retain | :give and boundary.after is some(after) {
      saves_retain[after] = not is_needed[after]
    }
  }

  stretches.flow.descendants(saves_retain)
}

// Each use is served by its keeper, which frees the value's own stretch. But a group of connected
// stretches that's a keeper anywhere has to be retained anyway. So it serves its own uses, and
// leaves its lender free to be transferred.
fn used_stretches(stretches: Stretches) -> List<Bool> {
  groups = stretches.flow.connected_components()
  var is_keeper = List.filled(groups.count, false)
  for use in stretches.uses {
    if use.keeper is some(keeper) { is_keeper[groups.labels[keeper]] = true }
  }

  var is_used = List.filled(stretches.flow.node_count, false)
  for use in stretches.uses {
    if use.own is some(own) and is_keeper[groups.labels[own]] {
      is_used[own] = true
    } else if use.keeper is some(keeper) {
      is_used[keeper] = true
    }
  }

  is_used
}

// The updates are in the timeline's order, so each block's are together.
fn replace_updates(edit function: Function, shape: Shape, updates: [Update]) {
  var rest = updates, labels = Set<Text>()
  for id in shape.order {
    count = rest.find_where(update => update.boundary.block != id) else rest.size
    own = rest[..count]
    rest = rest[count..]

    // A release for one side of a branch can't go before the branch, or in the join after it.
    is_branch = function.blocks[id].exit is :branch(_, _, _)
    inside = own.find_where(update => is_branch and update.boundary.cause is :edge_to(_)) else count
    rewrite_block(edit function.blocks[id], own[..inside])
    for releases in own[inside..].chunks_by(update => update.boundary.cause) {
      split_edge(edit function, edit labels, id, releases)
    }
  }
}

fn rewrite_block(edit block: Block, updates: [Update]) {
  var next = 0, position = 0, code = List<Instruction>()
  code.reserve(block.instructions.size)
  for instruction in replace(edit block.instructions, []) {
    while next < updates.size and updates[next].boundary.position == position {
      code.push(updates[next].instruction)
      next += 1
    }

    if instruction is not (:retain(_) | :release(_)) { code.push(instruction) }
    position += 1
  }

  for update in updates[next..] { code.push(update.instruction) }
  block.instructions = code
}

// Puts the releases for one side of a branch in a new block.
fn split_edge(
  edit function: Function,
  edit labels: Set<Text>,
  source: BlockId,
  releases: [Update],
) {
  :edge_to(target) = releases[0].boundary.cause else panic("these releases are on an edge")
  if labels.is_empty() { labels = Set.of(function.blocks.map(block => block.label)) }

  var label = "{function.blocks[source].label}_to_{function.blocks[target].label}"
  middle = u32(function.blocks.size)
  while not labels.add(label) { label.add("_{middle}") }

  instructions = releases.map(release => release.instruction)
  function.blocks.push(Block { label, instructions, exit: :jump(target, []) })
  if edit function.blocks[source].exit is :branch(_, if_nonzero, if_zero) {
    if if_nonzero == target { if_nonzero = middle }
    if if_zero == target { if_zero = middle }
  }
}
