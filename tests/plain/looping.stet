// Finds the looping calls, and moves the releases that follow them.
import graph { Graph }
import /src/bytecode { Block, FunctionId, Module, Value }
import ./owners { Owners }
import ./shape { Shape }
import ./timeline { Step, Timeline }

pub data Call { result: Value, callee: FunctionId, arguments: List<Value> }

// Returns each function's looping calls.
pub fn looping_calls(module: Module, shapes: [Shape]) -> List<List<Call>> {
  tail_calls = List.filled_by(shapes.size, id => {
    shapes[id].order.filter_map(block => tail_call(module.functions[id].blocks[block]))
  })

  leads_to = Graph.filled_by(shapes.size, (edit edges, id) => {
    for call in tail_calls[id] { edges.add(call.callee) }
    if not module.functions[id].is_extern() { return }
    for other, function in module.functions {
      if function.is_exported { edges.add(other) }
    }
  })

  List.filled_by(shapes.size, id => {
    // allow(slow-guard): The search visits each start anyway.
    tail_calls[id].filter(call => leads_to.reached([call.callee])[id])
  })
}

fn tail_call(block: Block) -> Call? {
  last = try block.instructions.last_where(it => it is not (:retain(_) | :release(_)))
  :call(result, callee, arguments) = last else return none
  if block.exit == :return(result) { Call { result, callee, arguments } } else { none }
}

// Puts the releases that follow each looping call before it, unless it needs them to come later.
pub fn with_releases_moved(timeline: Timeline) -> Timeline {
  var moved = copy timeline, owners = Owners.new(timeline)
  for index, step in timeline.steps {
    if step.event is :in_looping_call(_) {
      rest = timeline.steps[index + 1..]
      size = rest.find_where(later => later.event is :finish) else panic("its block returns")
      for offset, replacement in reordered(step, rest[..size], owners) {
        moved.steps[index + 1 + offset] = replacement
      }
    }

    owners.advance(step.event)
  }

  moved
}

// The steps are those that are left of the call's block, and as many are returned.
fn reordered(call: Step, steps: [Step], owners: Owners) -> List<Step> {
  var updated = List<Value>(), keepers = List<Value>()
  var rest_of_call = List<Step>(), exit = List<Step>()
  for step in steps {
    if step.event is :retain(value) | :release(value) {
      _ = updated.push_unique(value)
    } else if step.position == call.position {
      rest_of_call.push(step)
      if step.event is :read(value) and owners.keeper(value) is some(keeper) {
        keepers.push(keeper)
      }
    } else {
      exit.push(step)
    }
  }

  early = releases(updated.filter(value => not keepers.has(value)), call.position, owners)
  late = releases(updated.filter(value => keepers.has(value)), call.position + 1, owners)
  var all = early + rest_of_call + late + exit
  all.grow_to(steps.size, call)  // This does nothing, but keeps the later steps' times.
  all
}

fn releases(values: [Value], position: u32, owners: Owners) -> List<Step> {
  values.flat_map(value => {
    List.filled(owners.count(value), Step { event: :release(value), position })
  })
}
