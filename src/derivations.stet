// Finds where each object of a function comes from, which decides its lenders and its searches.
//
// A *derivation* leads from each object to the values that are read or passed on from it, and from
// the caller to every other object. None leads to nil, since any lender will do for nil.
import ./dominators { Edge }
import ./lowering { Lowerer }

// Replaces the list's edges with those of the function that was just lowered.
pub fn find_derivations(edit derivations: List<Edge>, lowerer: Lowerer) {
  timeline = lowerer.timeline
  derivations.clear()
  var origins_done = 0
  for place, span in timeline.spans {
    for input in timeline.inputs_at(u32(place)) {
      if input.passing == :borrowed or (place == 0 and input.passing == :owned) {
        derivations.push(Edge { source: input.lender, target: input.value })
      }
    }

    derivations.extend(lowerer.origins[origins_done..lowerer.origin_ends[place]])
    origins_done = lowerer.origin_ends[place]
    for argument in timeline.jump_arguments(span) {
      input = timeline.inputs[argument.receiver]
      if input.passing == :owned {
        derivations.push(Edge { source: argument.value, target: input.value })
      }
    }
  }
}
