// The references that a function holds at one point, and snapshots of them at other points.
//
// Snapshots share the chunks in which they agree. So saving, restoring or comparing one only looks
// inside the chunks that have changed, however many objects are held.
import ./bytecode { Value }

// The tag is for whoever is walking the function.
pub data Holding { value: Value, count: u32, tag: u32 }

// Its chunks are listed in `saved_chunks`, from `start` on.
pub data Snapshot { start: u32, size: u32 }

// A position in the list of holdings, or one of the next two.
pub type Slot = u32

const not_held = Slot.max_value()
const held_throughout = not_held - 1

const chunk_size = 16
const unsaved = u32.max_value()

pub type Holdings {
  // No count is 0. A new holding goes last, and the last one fills the gap that another leaves.
  pub readonly list: List<Holding> = [],
  slots: List<Slot> = [],
  // For each chunk of the list, where a copy of it starts in `saved`.
  chunks: List<u32> = [],
  saved: List<Holding> = [],
  saved_chunks: List<u32> = [],
}

pub fn Holdings.new() -> Holdings { Holdings {} }

// Forgets every holding and snapshot. The caller is the last value, and always counts as held.
pub fn Holdings.reset(edit self, caller: Value) {
  @list.clear()
  @saved.clear()
  @saved_chunks.clear()
  @slots.clear()
  @slots.grow_to(caller, not_held)
  @slots.push(held_throughout)
  @chunks.grow_to(caller / chunk_size + 1, unsaved)
}

pub inline fn Holdings.has(self, value: Value) -> Bool { @slots[value] != not_held }

pub inline fn Holdings.slot_of(self, value: Value) -> Slot? {
  slot = @slots[value]
  if slot < @list.size { slot } else { none }
}

// The value mustn't be held yet.
pub inline fn Holdings.add(edit self, value: Value, tag: u32) {
  @slots[value] = u32(@list.size)
  @chunks[@list.size / chunk_size] = unsaved
  @list.push(Holding { value, count: 1, tag })
}

pub inline fn Holdings.set_count(edit self, slot: Slot, count: u32) {
  @list[slot].count = count
  @chunks[slot / chunk_size] = unsaved
}

pub inline fn Holdings.set_tag(edit self, slot: Slot, tag: u32) {
  @list[slot].tag = tag
  @chunks[slot / chunk_size] = unsaved
}

pub inline fn Holdings.remove(edit self, slot: Slot) {
  last = @list.size - 1
  @slots[@list[last].value] = slot
  @slots[@list[slot].value] = not_held
  @chunks[slot / chunk_size] = unsaved
  @chunks[last / chunk_size] = unsaved
  @list.swap_remove(slot)
}

pub fn Holdings.save(edit self) -> Snapshot {
  snapshot = Snapshot { start: u32(@saved_chunks.size), size: u32(@list.size) }
  for chunk in 0..chunk_count(@list.size) {
    if @chunks[chunk] == unsaved {
      @chunks[chunk] = u32(@saved.size)
      @saved.extend(@list.chunk_up_to(chunk, chunk_size))
    }

    @saved_chunks.push(@chunks[chunk])
  }

  snapshot
}

pub fn Holdings.restore(edit self, snapshot: Snapshot) {
  wanted = @saved_chunks[snapshot.start..snapshot.start + chunk_count(snapshot.size)]
  present = chunk_count(@list.size)
  for chunk in 0..present {
    if wanted.get(chunk) == @chunks[chunk] { continue }
    for holding in @list.chunk_up_to(chunk, chunk_size) { @slots[holding.value] = not_held }
  }

  @list.grow_to(snapshot.size, Holding { value: 0, count: 0, tag: 0 })
  @list.truncate(snapshot.size)
  for chunk, start in wanted {
    if chunk < present and start == @chunks[chunk] { continue }
    @chunks[chunk] = start
    first = chunk * chunk_size
    for index, holding in @saved[start..start + min(chunk_size, snapshot.size - first)] {
      @list[first + index] = holding
      @slots[holding.value] = u32(first + index)
    }
  }
}

// Visits, in order, each of the snapshot's holdings that may not be just as it is now.
pub inline fn Holdings.each_changed<E>(self, snapshot: Snapshot, visit: fn(Holding) fails E)
    fails E {
  present = chunk_count(@list.size)
  for chunk, start in @saved_chunks[snapshot.start..snapshot.start + chunk_count(snapshot.size)] {
    if chunk < present and start == @chunks[chunk] { continue }
    size = min(chunk_size, snapshot.size - chunk * chunk_size)
    for holding in @saved[start..start + size] { visit(holding) }
  }
}

pub fn Holdings.listed_in(self, snapshot: Snapshot) -> List<Holding> {
  List.filled_by(snapshot.size, slot => {
    @saved[@saved_chunks[snapshot.start + slot / chunk_size] + slot % chunk_size]
  })
}

inline fn chunk_count(size: Size) -> Size { (size + chunk_size - 1) / chunk_size }
