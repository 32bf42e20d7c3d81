// Finds the searches whose runs could gain updates if their cursors were borrowed.
import graph { Graph }
import /src/bytecode { BlockId, Function, Value }
import ./owners { Owners }
import ./searches { Searches }
import ./shape { Shape }
import ./timeline { Timeline }

// The function has its new conventions, but only the updates that it was written with. The timeline
// has those that make up for the conventions too.
pub fn unpaid_values(
  function: Function,
  shape: Shape,
  searches: Searches,
  timeline: Timeline,
  was_owned: fn(Value) -> Bool,
) -> List<Value> {
  record = record_of(timeline)
  scopes = shape.flow.dominators(0)
  owned = function.parameters().filter(parameter => was_owned(parameter.value))
  var starts = owned.map(parameter => Int(parameter.value))
  var edges = List<(Int, Int)>(), has_side_entry = Set<BlockId>(), seen = Set<BlockId>()
  for id in shape.order {
    _ = seen.add(id)
    for target in shape.flow.successors(id) {
      if seen.has(target) and not scopes.dominates(target, id) { _ = has_side_entry.add(target) }
    }
  }

  for id in shape.order {
    :jump(target, arguments) = function.blocks[id].exit else continue
    if scopes.dominates(target, id) and not has_side_entry.has(target) { continue }

    // The parameter that gets each argument's last reference.
    var heirs = Map<Value, Value>()
    for index, argument in arguments {
      parameter = function.blocks[target].parameters[index].value
      if not shape.is_counted[argument] { starts.push(parameter) }
      if was_owned(parameter)
          and not record.held_after[id].has(argument)
          and not (searches.is_cursor[parameter] and heirs.has(argument)) {
        heirs[argument] = parameter
      }
    }

    for argument, heir in heirs {
      if record.keepers.has(argument) {
        starts.push(heir)
      } else if not function.blocks[id].instructions.has(:release(argument)) {
        edges.push((argument, heir))
      }
    }
  }

  moves = Graph.from_edges(timeline.caller, edges) else panic("a function has under 2^30 arguments")

  // allow(slow-guard): The search visits each start anyway.
  is_unpaid = moves.reached(starts)
  var has_failed = List.filled(is_unpaid.size, false)
  for (id, value) in record.departures {
    if searches.is_cursor[value] and not function.blocks[id].instructions.has(:release(value)) {
      has_failed[value] = is_unpaid[value]
    }
  }

  is_blamed = moves.ancestors(has_failed)
  List.filled_by(is_unpaid.size, value => u32(value)).filter(it => is_blamed[it] and is_unpaid[it])
}

data Record {
  keepers: Set<Value> = Set(),
  // Where what a search found is retained late, or its last reference is given away.
  departures: List<(BlockId, Value)> = [],
  // For each block that ends in a jump or a branch.
  held_after: List<List<Value>>,
}

fn record_of(timeline: Timeline) -> Record {
  var owners = Owners.new(timeline)
  var record = Record { held_after: List.filled(timeline.found.size, []) }
  for step in timeline.steps {
    if step.event is :read(value) { record.add_use(owners, value) }
    if step.event is :retain(value) and owners.count(value) == 0 { record.add_use(owners, value) }
    if step.event is :leave_for(_) { record.held_after[owners.block] = owners.holders }
    if step.event is :give(value)
        and owners.count(value) == 1
        and timeline.found[owners.block] == value {
      record.departures.push((owners.block, value))
    }

    if owners.retained_late_at(step.event) is some(value) {
      record.add_use(owners, value)
      _ = record.keepers.add(value)
      record.departures.push((owners.block, value))
    }

    owners.advance(step.event)
  }

  record
}

fn Record.add_use(edit self, owners: Owners, value: Value) {
  _ = @keepers.add(owners.keeper(value) else panic("the loans were audited"))
}
