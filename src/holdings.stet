// The references that a function holds at one point, and snapshots of them at other points.
//
// They're a list, in which a new holding goes last, and the last one fills the gap that another
// leaves. It's kept in chunks, which snapshots share. So saving, restoring or comparing one only
// looks inside the chunks that have changed, and does that with vector instructions.
import masks
import ./bytecode { Value }

// No count is 0. The tag is for whoever is walking the function.
pub data Holding { value: Value, count: u32, tag: u32 }

// Its chunks are listed in `saved_chunks`, from `start` on.
pub data Snapshot { start: u32, size: u32 }

// A position in the list, or one of the next two.
pub type Slot = u32

const not_held = Slot.max_value()
const held_throughout = not_held - 1

const chunk_size: u32 = 16
type Lanes = [u32; 16]

// A lane that's past the list's end holds the caller, with a count and a tag of 0.
data Chunk { values: Lanes, counts: Lanes, tags: Lanes }

// `copy_at` is where the same chunk is in `saved`.
data LiveChunk { chunk: Chunk, copy_at: u32 }

const unsaved = u32.max_value()

pub type Holdings {
  pub readonly size: u32 = 0,
  caller: Value = 0,
  slots: List<Slot> = [],
  live: List<LiveChunk> = [],
  // The first is an empty chunk.
  saved: List<Chunk> = [],
  saved_chunks: List<u32> = [],
}

pub fn Holdings.new() -> Holdings { Holdings {} }

// Forgets every holding and snapshot. The caller is the last value, and always counts as held.
pub fn Holdings.reset(edit self, caller: Value) {
  (@size, @caller) = (0, caller)
  @slots.clear()
  @slots.grow_to(caller, not_held)
  @slots.push(held_throughout)
  @live.clear()
  @saved.clear()
  @saved.push(Chunk { values: [caller; 16], counts: [0; 16], tags: [0; 16] })
  @saved_chunks.clear()
}

pub inline fn Holdings.has(self, value: Value) -> Bool { @slots[value] != not_held }

pub inline fn Holdings.slot_of(self, value: Value) -> Slot? {
  slot = @slots[value]
  if slot / chunk_size < @live.size { slot } else { none }
}

pub inline fn Holdings.at(self, slot: Slot) -> Holding {
  @live[slot / chunk_size].chunk.at(slot % chunk_size)
}

inline fn Chunk.at(self, lane: u32) -> Holding {
  Holding { value: @values[lane], count: @counts[lane], tag: @tags[lane] }
}

// The value mustn't be held yet.
pub inline fn Holdings.add(edit self, value: Value, tag: u32) {
  slot = @size
  if slot / chunk_size >= @live.size { @add_chunk() }
  @put(slot, Holding { value, count: 1, tag })
  @slots[value] = slot
  @size = slot + 1
}

fn Holdings.add_chunk(edit self) { @live.push(LiveChunk { chunk: @saved[0], copy_at: 0 }) }

pub inline fn Holdings.set_count(edit self, slot: Slot, count: u32) {
  edit live = @live[slot / chunk_size]
  (live.chunk.counts[slot % chunk_size], live.copy_at) = (count, unsaved)
}

pub inline fn Holdings.set_tag(edit self, slot: Slot, tag: u32) {
  edit live = @live[slot / chunk_size]
  (live.chunk.tags[slot % chunk_size], live.copy_at) = (tag, unsaved)
}

pub inline fn Holdings.remove(edit self, slot: Slot) {
  (value, last) = (@at(slot).value, @size - 1)
  if slot != last {
    moved = @at(last)
    @put(slot, moved)
    @slots[moved.value] = slot
  }

  @put(last, Holding { value: @caller, count: 0, tag: 0 })
  @slots[value] = not_held
  @size = last
}

inline fn Holdings.put(edit self, slot: Slot, holding: Holding) {
  edit live = @live[slot / chunk_size]
  lane = slot % chunk_size
  live.chunk.values[lane] = holding.value
  live.chunk.counts[lane] = holding.count
  live.chunk.tags[lane] = holding.tag
  live.copy_at = unsaved
}

pub inline fn Holdings.save(edit self) -> Snapshot {
  snapshot = Snapshot { start: u32(@saved_chunks.size), size: @size }
  for edit live in @live[..chunk_count(@size)] { @saved_chunks.push(live.save_in(edit @saved)) }
  snapshot
}

// Makes a snapshot of the same size stand for the holdings as they are now.
pub inline fn Holdings.save_over(edit self, snapshot: Snapshot) {
  require snapshot.size == @size

  edit listed = @saved_chunks[snapshot.start..snapshot.start + chunk_count(@size)]
  for index, edit live in @live[..listed.size] { listed[index] = live.save_in(edit @saved) }
}

inline fn LiveChunk.save_in(edit self, edit saved: List<Chunk>) -> u32 {
  if @copy_at == unsaved {
    @copy_at = u32(saved.size)
    saved.push(@chunk)
  }

  @copy_at
}

// The list of live chunks never shrinks, so it has room for any snapshot.
pub inline fn Holdings.restore(edit self, snapshot: Snapshot) {
  wanted = @saved_chunks[snapshot.start..snapshot.start + chunk_count(snapshot.size)]
  for index, edit live in @live[..max(wanted.size, chunk_count(@size))] {
    copy_at = wanted.get(index) else 0
    if copy_at == live.copy_at { continue }

    saved = @saved[copy_at]
    var lanes = differences(live.chunk.values, saved.values)
    while lanes != 0 {
      lane = lanes.trailing_zeros()
      lanes &= lanes - 1
      slot = u32(index * chunk_size + lane)

      // The value that leaves may already have moved to an earlier slot.
      edit leaving = @slots[live.chunk.values[lane]]
      leaving = if leaving == slot { not_held } else { leaving }
      @slots[saved.values[lane]] = slot
    }

    (live.chunk, live.copy_at) = (saved, copy_at)
  }

  @slots[@caller] = held_throughout
  @size = snapshot.size
}

pub type Aspect = count | tag

// Visits, in order, each of the snapshot's holdings whose slot or aspect isn't the same now.
pub inline fn Holdings.each_changed<E>(
  self,
  snapshot: Snapshot,
  aspect: Aspect,
  visit: fn(Holding) fails E,
) fails E {
  listed = @saved_chunks[snapshot.start..snapshot.start + chunk_count(snapshot.size)]
  for index, live in @live[..listed.size] {
    if listed[index] == live.copy_at { continue }
    each_changed_lane(@saved[listed[index]], live.chunk, aspect, visit)
  }
}

// Pairs of saved chunks whose differences need no more visits.
pub type Settled { pairs: Set<(u32, u32)> = Set() }

pub fn Settled.new() -> Settled { Settled {} }

// Visits each of the snapshot's holdings whose tag has changed, with its tag now. They all have to
// be held still. Once a visit has returned true, later calls may skip that same change.
pub inline fn Holdings.each_unsettled(
  edit self,
  snapshot: Snapshot,
  edit settled: Settled,
  visit: fn(Holding, u32) -> Bool,
) {
  for index in 0..chunk_count(snapshot.size) {
    (listed, copy_at) = (@saved_chunks[snapshot.start + index], @live[index].copy_at)
    if listed == copy_at or settled.pairs.has((listed, copy_at)) { continue }

    // If a value has moved, its tag isn't in this pair.
    var is_settled = @live[index].chunk.values == @saved[listed].values
    each_changed_lane(@saved[listed], @live[index].chunk, :tag, holding => {
      tag = @at(@slots[holding.value]).tag
      if tag != holding.tag and not visit(holding, tag) { is_settled = false }
    })

    if is_settled {
      settled.pairs.add((listed, @live[index].save_in(edit @saved)))
    }
  }
}

inline fn each_changed_lane<E>(
  saved: Chunk,
  live: Chunk,
  aspect: Aspect,
  visit: fn(Holding) fails E,
) fails E {
  var lanes = differences(live.values, saved.values) | match aspect {
    :count => differences(live.counts, saved.counts)
    :tag => differences(live.tags, saved.tags)
  }

  while lanes != 0 {
    holding = saved.at(u32(lanes.trailing_zeros()))
    lanes &= lanes - 1
    if holding.count > 0 { visit(holding) }
  }
}

pub fn Holdings.list(self) -> List<Holding> { List.filled_by(@size, slot => @at(u32(slot))) }

pub fn Holdings.listed_in(self, snapshot: Snapshot) -> List<Holding> {
  List.filled_by(snapshot.size, slot => {
    @saved[@saved_chunks[snapshot.start + slot / chunk_size]].at(u32(slot % chunk_size))
  })
}

inline fn differences(one: Lanes, other: Lanes) -> u16 {
  masks.bitmask_x16(lane => one[lane] != other[lane])
}

inline fn chunk_count(size: u32) -> Size { (Int(size) + chunk_size - 1) / chunk_size }
