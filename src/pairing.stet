// Cancels a function's needless retains and releases, and turns last uses into transfers.
//
// It decides which stretches still hold a reference, deletes every update, and writes back just
// those that the boundaries between stretches call for. So the counts balance on every path.
import ./bytecode { Block, BlockId, Function, Instruction, Value }
import ./changes { are_rewritten, does_the_same_work, is_called_alike, work_in }
import ./cutter { Arrival, Cutter, Merge }
import ./fitting { cut_to_fit }
import ./flow { Place }
import ./holdings { Slot }
import ./owners { Owners }
import ./signatures { Signatures }
import ./timeline { Position, Timeline, at_exit }

// It goes before the instruction that's at this position now.
data Update { value: Value, position: Position, is_retain: Bool }

data EdgeRelease { edge: Arrival, target: Place, slot: Slot, value: Value }

// One of these is reused for many functions.
pub type Pairer {
  cutter: Cutter = Cutter.new(),
  updates: List<Update> = [],
  edge_releases: List<EdgeRelease> = [],
}

pub fn Pairer.new() -> Pairer { Pairer {} }

// Returns the number of last uses that became transfers.
pub fn Pairer.cancel_pairs(
  edit self,
  edit owners: Owners,
  edit function: Function,
  timeline: Timeline,
  signatures: Signatures,
  most_gained: Int,
) -> Size {
  claim does_the_same_work(old function, function) and is_called_alike(old function, function)

  cut_to_fit(edit @cutter, edit owners, timeline, signatures, most_gained)
  @find_edge_releases(timeline)

  var transfers = 0, done = 0, added = List<Block>(), labels = Set<Text>()
  edit blocks = function.blocks
  spec original = blocks
  for place, span in timeline.spans {
    invariant are_partly_done(original, blocks, added)

    transfers += @find_updates(u32(place))

    // A release for one side of a branch can't go before the branch, or in the join after it.
    while @edge_releases.get(done) is some(first) and first.edge.source == place {
      invariant are_partly_done(original, blocks, added)

      rest = @edge_releases[done..]
      releases = rest[..(rest.find_where(release => release.edge != first.edge) else rest.size)]
      done += releases.size
      if blocks[span.block].exit is :branch(_, _, _) {
        target = timeline.spans[first.target].block
        split_edge(edit blocks, edit added, edit labels, span.block, target, releases)
      } else {
        for EdgeRelease { value, .. } in releases {
          @updates.push(Update { value, position: at_exit, is_retain: false })
        }
      }
    }

    replace_updates(edit blocks[span.block].instructions, @updates)
  }

  blocks.append(added)
  transfers
}

spec fn are_partly_done(original: [Block], blocks: [Block], added: [Block]) -> Bool {
  blocks.size == original.size
    and are_rewritten(original, blocks, added)
    and every id, block in original { blocks[id].parameters == block.parameters }
}

// Lists the updates inside a block, and returns its number of transfers.
inline fn Pairer.find_updates(edit self, place: Place) -> Size {
  @updates.clear()
  var transfers = 0
  for boundary in @cutter.boundaries_at(place) {
    transfers += Int(boundary.is_transfer(@cutter.stretches))
    change = boundary.change(@cutter.stretches)

    // Taking it back off saves a branch that's hard to predict.
    @updates.push(Update {
      value: boundary.value,
      position: boundary.position,
      is_retain: change > 0,
    })

    @updates.truncate(@updates.size - Int(change == 0))
  }

  transfers
}

// Lists them by edge, and on each edge in the order of the join's holdings.
fn Pairer.find_edge_releases(edit self, timeline: Timeline) {
  @edge_releases.clear()
  @cutter.each_edge_release(timeline, (Merge { value, place, slot, .. }, start, end) => {
    for number in start..end {
      edge = @cutter.arrival(place, number)
      @edge_releases.push(EdgeRelease { edge, target: place, slot, value })
    }
  })

  if @edge_releases.size > 1 {
    @edge_releases.sort_by(release => (release.edge.source, release.edge.side, release.slot))
  }
}

// This works in place. The new updates usually fit in the gaps that the old ones leave.
fn replace_updates(edit code: List<Instruction>, updates: [Update]) {
  claim work_in(code) == work_in(old code)

  var written = 0, read = 0, added = 0
  for index, update in updates {
    invariant work_in(code[..written]) + work_in(code[read..]) == work_in(old code)

    end = (update.position + added).clamp(read, code.size)
    (written, read) = (close_gaps(edit code, written, read, end), end)
    if written == read {
      if code.get(read) is some(next) and is_update(next) {
        read += 1
      } else {
        added = updates.size - index
        code.reserve_exact(added)
        code.grow_by(added, :release(0))
        code[read..].rotate_right(added)
        read += added
      }
    }

    code[written] = if update.is_retain { :retain(update.value) } else { :release(update.value) }
    written += 1
  }

  size = code.size
  code.truncate(close_gaps(edit code, written, read, size))
}

inline fn is_update(instruction: Instruction) -> Bool { instruction is :retain(_) | :release(_) }

// Moves the instructions in `start..end` that aren't updates down to `to`, and returns their end.
inline fn close_gaps(edit code: [Instruction], to: Size, start: Size, end: Size) -> Size {
  proved require to <= start <= end <= code.size
  claim to <= result <= end
  claim work_in(code[..result]) + work_in(code[end..])
    == work_in((old code)[..to]) + work_in((old code)[start..])

  var written = to
  for read in start..end {
    invariant to <= written <= read
    invariant work_in(code[..written]) + work_in(code[read..])
      == work_in((old code)[..to]) + work_in((old code)[start..])

    is_kept = not is_update(code[read])
    code.swap(written, read)
    written += Int(is_kept)
  }

  written
}

// Puts the releases for one side of a branch in a new block, which will follow those added so far.
fn split_edge(
  edit blocks: [Block],
  edit added: List<Block>,
  edit labels: Set<Text>,
  source: BlockId,
  target: BlockId,
  releases: [EdgeRelease],
) {
  // Only a label that's built the same way could clash.
  if labels.is_empty() {
    for block in blocks {
      if block.label.contains("_to_") { _ = labels.add(block.label) }
    }
  }

  var label = "{blocks[source].label}_to_{blocks[target].label}"
  middle = u32(blocks.size + added.size)
  while not labels.add(label) { label.add("_{middle}") }

  instructions = releases.map(release => Instruction.release(release.value))
  added.push(Block { label, instructions, exit: :jump(target, []) })
  if edit blocks[source].exit is :branch(_, if_nonzero, if_zero) {
    if if_nonzero == target { if_nonzero = middle }
    if if_zero == target { if_zero = middle }
  }
}
