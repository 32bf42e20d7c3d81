// Finds which stores can run before each block.
import ./flow { Place }
import ./signatures { Signatures }
import ./timeline { Timeline, no_callee }

// A path from a store to a block skips a value's definition only if it stays later than that
// definition. So each path counts as its earliest time, and each block wants its latest path.
// Going from the last block to the first finds that path first, so each block is settled once.
pub fn spread_stores(edit timeline: Timeline, signatures: Signatures) {
  for edit call in timeline.calls {
    if call.callee != no_callee { call.may_store = signatures.may_store[call.callee] }
  }

  var pending = List<Place>(), calls_left = timeline.calls.size
  for source in reverse 0..u32(timeline.spans.size) {
    var time = timeline.spans[source].last_store_before
    while calls_left > 0 and timeline.calls[calls_left - 1].time > timeline.step_start(source) {
      calls_left -= 1
      call = timeline.calls[calls_left]
      time = max(time, if call.may_store { call.time } else { 0 })
    }

    if time == 0 { continue }

    var place = source
    loop {
      for target in timeline.targets(place) {
        if target == 0 or timeline.spans[target].last_store_before > 0 { continue }
        start = timeline.step_start(target)
        timeline.spans[target].last_store_before = min(time, start)
        if start > time { pending.push(target) }  // An earlier one gets its own turn.
      }

      place = pending.pop() else break
    }
  }
}
