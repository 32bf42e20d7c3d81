// Finds which stores can run before each block.
import ./flow { Place }
import ./signatures { Signatures }
import ./timeline { Time, Timeline, no_callee }

// A path from a store to a block skips a value's definition only if it stays later than that
// definition. So each path counts as its earliest time, and each block wants its latest path.
// Going from the last block to the first finds that path first, so each block is settled once.
pub fn spread_stores(edit timeline: Timeline, signatures: Signatures) {
  var pending = List<Place>()
  for source in reverse 0..u32(timeline.spans.size) {
    time = max(last_store(timeline, signatures, source), timeline.spans[source].last_store_before)
    if time == 0 { continue }

    var place = source
    loop {
      for target in targets(timeline, place) {
        if target == 0 or timeline.spans[target].last_store_before > 0 { continue }
        start = timeline.step_start(target)
        timeline.spans[target].last_store_before = min(time, start)
        if start > time { pending.push(target) }  // An earlier one gets its own turn.
      }

      place = pending.pop() else break
    }
  }
}

inline fn last_store(timeline: Timeline, signatures: Signatures, place: Place) -> Time {
  for index in reverse timeline.step_start(place)..timeline.spans[place].step_end {
    stores = match timeline.steps[index] {
      :store => true
      :call(number, _) => {
        callee = timeline.calls[number].callee
        callee != no_callee and signatures.functions[callee].may_store
      }
      else => false
    }

    if stores { return index + 1 }
  }

  0
}

inline fn targets(timeline: Timeline, place: Place) -> [Place; 2] {
  match timeline.steps[timeline.spans[place].step_end - 1] {
    :jump(target, _) => [target, 0]
    :branch(first, second) => [first, second]
    else => [0, 0]
  }
}
