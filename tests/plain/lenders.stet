// Chooses a lender for each owned parameter of a block, such as a loop's cursor, and finds the
// loans that turn out not to last.
import graph { Graph }
import /src/bytecode { BlockId, Convention, Function, Value }
import ./owners { Owners }
import ./shape { Shape }
import ./timeline { Timeline }

// Returns the convention that each value would have as a borrowed parameter. Its lender is the
// nearest value that all its arguments were reached through, and that's in scope at its block.
pub fn proposed_loans(function: Function, shape: Shape) -> List<Convention> {
  caller = function.value_names.size
  origins = derivations(function, shape).dominators(caller)
  scopes = shape.flow.dominators(0)

  var loans = List.filled(caller, Convention.borrowed)
  for block in shape.order {
    for parameter in function.blocks[block].parameters {
      var value = Int(parameter.value)
      while origins.immediate_dominator(value) is some(lender) and lender != caller {
        home = shape.homes[lender]
        if home != block and scopes.dominates(home, block) {
          loans[parameter.value] = :borrowed_from(u32(lender))
          break
        }

        value = lender
      }
    }
  }

  loans
}

// An edge leads from each object to the values that are read or passed on from it, and from the
// caller to every other object. Nil has no edge to it, since any lender will do for nil.
pub fn derivations(function: Function, shape: Shape) -> Graph {
  caller = function.value_names.size
  var edges = List<(Int, Int)>()
  for parameter in function.parameters() { edges.push((caller, parameter.value)) }
  for id in shape.order {
    block = function.blocks[id]
    for instruction in block.instructions {
      if instruction is :get(value, field) { edges.push((field.object, value)) }
      if instruction is :new(value, _) | :call(value, _, _) { edges.push((caller, value)) }
    }

    :jump(target, arguments) = block.exit else continue
    for index, parameter in function.blocks[target].parameters {
      match parameter.convention {
        :number => {}
        :owned => edges.push((arguments[index], parameter.value))
        :borrowed => edges.push((caller, parameter.value))
        :borrowed_from(lender) => edges.push((lender, parameter.value))
      }
    }
  }

  Graph.from_edges(caller + 1, edges) else panic("a function has under 2^30 values and arguments")
}

// Returns the values that are used at some point where no lender keeps them alive, along with the
// borrowed parameters that are passed something their lenders don't keep alive.
pub fn unprotected_values(timeline: Timeline) -> List<Value> {
  var owners = Owners.new(timeline), found = List<Value>()
  var is_found = List.filled(Int(timeline.caller) + 1, false)
  var is_after_looping_call = false

  // The values that have been retained late, now and on the first edge to each block.
  var late = List<Value>(), late_at = Map<BlockId, List<Value>>()
  for step in timeline.steps {
    if step.event is :enter(block) { late = copy late_at.get_or_insert(block, []) }
    if step.event is :enter(_) { is_after_looping_call = false }
    if step.event is :in_looping_call(_) { is_after_looping_call = true }
    saved = owners.retained_late_at(step.event)
    culprits: List<Value> = match step.event {
      :retain(_) if is_after_looping_call => []  // It's going to be canceled.
      :read(value) | :retain(value) =>
        [owners.keeper(value) else value].filter(it => not late.has(it))
      :release(value) | :give(value) if saved is not none and not late.has(value) => [value]
      :pass(argument, parameter, lender) if not owners.is_lent_by(argument, lender) => [parameter]
      :leave_for(target) => {
        first = copy late_at.get_or_insert(target, late)
        held = (owners.holdings_at(target) else []).map(holding => holding.value)
        held.filter(value => first.has(value) != late.has(value))
      }
      else => []
    }

    for value in culprits {
      if value != timeline.caller and not replace(edit is_found[value], true) { found.push(value) }
    }

    if saved is some(value) { late.push(value) }

    // Leaving out a loan that has already failed lets one walk find a whole chain of them.
    if step.event is :lend(value, _) and is_found[value] {
      owners.skip()
    } else {
      owners.advance(step.event)
    }
  }

  found
}
