// Finds the *looping calls*: the tail calls whose callees lead back to their callers by tail calls
// alone. A back end turns one into a jump, but only if nothing comes between it and its `return`.
//
// One module can't tell what an extern does, so each counts as tail-calling each export.
import ./analysis { Analysis }
import ./timeline { Timeline }

// The counts have to have been checked, since a walk no longer follows those after such a call.
pub fn mark_looping_calls(edit analysis: Analysis) {
  rings = analysis.tail_callees.cycles()
  for id, edit timeline in analysis.timelines {
    ring = rings[id] else continue
    timeline.has_looping_call = true
    for number in 0..timeline.calls.size {
      call = timeline.calls[number]
      if call.is_tail and rings[call.callee] == ring { mark(edit timeline, number) }
    }
  }
}

fn mark(edit timeline: Timeline, number: Size) {
  timeline.calls[number].is_looping = true
  for edit step in timeline.steps[timeline.calls[number].time..] {
    (:retain(object, _) | :release(object, _)) = step else break
    step = :moved(object)
  }
}
