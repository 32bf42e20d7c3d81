// Finds the *searches*: the loops that move a cursor from field to field, and may return it.
import graph { Graph }
import ./bytecode { Value }
import ./dominators { Edge }
import ./flow { Place }
import ./lowering { Lowerer }
import ./timeline { Find }

// Fills in the cursors and finds of the function that was just lowered.
pub fn mark_searches(edit lowerer: Lowerer, derivations: [Edge]) {
  if not may_return_cursor(lowerer, derivations) { return }

  count = lowerer.timeline.spans.size
  cursors = mark_cursors(edit lowerer, derivations)
  var returned = List<Value?>.filled(count, none)
  for place in reverse 0..u32(count) {
    value = later_result(lowerer, place, returned, cursors) else continue
    returned[place] = value
    cursor = cursors[value] else continue
    lowerer.timeline.finds.grow_to(count, none)
    lowerer.timeline.finds[place] = Find { value, cursor }
  }
}

// Most functions return nothing that came from a loop's parameter, which is quick to find out.
fn may_return_cursor(lowerer: Lowerer, derivations: [Edge]) -> Bool {
  timeline = lowerer.timeline
  var is_from_loop = List.filled(Int(timeline.caller) + 1, false)
  for span in timeline.spans {
    end = if lowerer.flow.nodes[span.block].cycle == 0 { span.input_start } else { span.input_end }
    for input in timeline.inputs[span.input_start..end] { is_from_loop[input.value] = true }
  }

  for Edge { source, target } in derivations {
    is_from_loop[target] = is_from_loop[target] | is_from_loop[source]
  }

  timeline.spans.any(span => timeline.returned_by(span) is some(value) and is_from_loop[value])
}

// For each cursor, and each field on the way to its next turn, returns the cursor's input.
fn mark_cursors(edit lowerer: Lowerer, derivations: [Edge]) -> List<u32?> {
  edit timeline = lowerer.timeline
  count = Int(timeline.caller) + 1
  derived = Graph.from_edges(count, derivations.map(edge => (Int(edge.source), Int(edge.target))))
    else panic("a function has under 2^30 values and arguments")

  cycles = derived.cycles()
  moves = lowerer.origins.filter(edge => cycles[edge.target] is not none)

  // allow(slow-guard): The search visits each start anyway.
  is_moved = derived.reached(moves.map(edge => Int(edge.target)))
  var cursors = List<u32?>.filled(count, none)
  for span in timeline.spans {
    if lowerer.flow.nodes[span.block].cycle == 0 { continue }
    for index in span.input_start..span.input_end {
      edit input = timeline.inputs[index]
      input.is_cursor = input.passing == :owned and is_moved[input.value]
      if input.is_cursor { cursors[input.value] = index }
    }
  }

  for Edge { source, target } in moves { cursors[target] = cursors[source] }
  cursors
}

// A value in scope that the block, or one after it, returns. If there's a choice, it's a search's.
fn later_result(lowerer: Lowerer, place: Place, returned: [Value?], cursors: [u32?]) -> Value? {
  var result = lowerer.timeline.returned_by(lowerer.timeline.spans[place])
  for target in lowerer.timeline.targets(place) {
    later = returned[target] else continue
    value = before_edge(lowerer, place, target, later) else continue
    if cursors[value] is not none { return value }
    result = result else value
  }

  result
}

// What a value of the target's was in the source. A cursor isn't followed back, since its own
// search answers for it.
fn before_edge(lowerer: Lowerer, source: Place, target: Place, value: Value) -> Value? {
  timeline = lowerer.timeline
  if lowerer.scope_of(value) != lowerer.flow.nodes[timeline.spans[target].block].region {
    return value
  }

  timeline.jump_arguments(timeline.spans[source])
    .first_where(argument => {
      input = timeline.inputs[argument.receiver]
      input.value == value and input.passing == :owned and not input.is_cursor
    })?.value
}
