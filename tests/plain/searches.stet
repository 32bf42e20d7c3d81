// Finds the loops that move a cursor from field to field, and may return it.
import /src/bytecode { BlockId, Function, Value }
import ./lenders { derivations }
import ./shape { Shape }

// What a search may go on to return: its cursor, or a field that it was moving to.
pub data Find { value: Value, cursor: Value }

pub data Searches {
  // For each value, whether it's a loop's owned parameter that moves.
  is_cursor: List<Bool> = [],
  // There's one for each block.
  finds: List<Find?> = [],
}

pub fn searches_of(function: Function, shape: Shape) -> Searches {
  if function.is_extern() { return Searches {} }

  cursors = cursors_of(function, shape)
  var returned = List<Value?>.filled(function.blocks.size, none)
  for id in reverse shape.order {
    choices = possible_results(function, shape, id, returned, cursors)
    returned[id] = choices.first_where(value => cursors[value] is not none) else choices.first()
  }

  Searches {
    is_cursor: List.filled_by(cursors.size, value => cursors[value] == u32(value)),
    finds: returned.map(value => Find { value: try value, cursor: try cursors[try value] }),
  }
}

// Each cursor stands for itself, and for the fields on the way to its next turn.
fn cursors_of(function: Function, shape: Shape) -> List<Value?> {
  derived = derivations(function, shape)
  (cycles, loops) = (derived.cycles(), shape.flow.cycles())
  var moves = List<(Value, Value)>(), is_move = List.filled(derived.node_count, false)
  for id in shape.order {
    for instruction in function.blocks[id].instructions {
      if instruction is :get(value, field) and cycles[value] is not none {
        moves.push((field.object, value))
        is_move[value] = true
      }
    }
  }

  is_moved = derived.descendants(is_move)
  var cursors = List<Value?>.filled(derived.node_count, none)
  for id in shape.order.filter(id => loops[id] is not none) {
    for parameter in function.blocks[id].parameters {
      value = parameter.value
      if parameter.convention is :owned and is_moved[value] { cursors[value] = value }
    }
  }

  for (object, field) in moves { cursors[field] = cursors[object] }
  cursors
}

// What the block returns, or passes on to be returned by way of anything but another cursor.
fn possible_results(
  function: Function,
  shape: Shape,
  id: BlockId,
  returned: [Value?],
  cursors: [Value?],
) -> List<Value> {
  exit = function.blocks[id].exit
  var results = List<Value>()
  if exit is :return(value) { results.push(value) }
  for target in shape.flow.successors(id) {
    value = returned[target] else continue
    if shape.homes[value] != target { results.push(value) }
    :jump(_, arguments) = exit else continue
    for index, parameter in function.blocks[target].parameters {
      if parameter.value == value and parameter.convention is :owned and cursors[value] is none {
        results.push(arguments[index])
      }
    }
  }

  results.filter(value => shape.is_counted[value])
}
