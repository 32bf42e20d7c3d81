// Finds the owned parameters that only need to be borrowed, and makes them so.
//
// It keeps every count as it was, by retaining such a parameter on arrival and having the sender
// release the argument. Pairing then cancels that retain with at least one release, which pays for
// the two updates that were added.
import ./analysis { Analysis }
import ./bytecode { Convention, Function, FunctionId, Instruction, Module, Parameter, Value }
import ./candidates { Candidate, Candidates }

// Every candidate starts out borrowed, so that functions which only pass a value round among
// themselves can all borrow it.
pub fn infer_borrows(edit module: Module, analysis: Analysis) {
  candidates = Candidates.of(module)
  demands = candidates.demands(module, analysis)
  stays_owned = demands.sources.reached(demands.given_away)
  for number, candidate in candidates.list {
    if not stays_owned[number] { set_convention(edit module, candidate, :borrowed) }
  }

  for id in 0..module.functions.size {
    module.functions[id] = rebalanced(module, analysis, candidates, u32(id))
  }
}

fn set_convention(edit module: Module, candidate: Candidate, convention: Convention) {
  edit block = module.functions[candidate.function].blocks[candidate.block]
  block.parameters[candidate.index].convention = convention
}

// Returns a function with the updates that make up for the conventions that have been changed.
fn rebalanced(
  module: Module,
  analysis: Analysis,
  candidates: Candidates,
  id: FunctionId,
) -> Function {
  var function = module.functions[id]
  for block_id in analysis.shapes[id].order {
    edit block = function.blocks[block_id]
    var code = List<Instruction>()
    code.reserve(block.instructions.size + block.parameters.size)
    for parameter in block.parameters {
      if is_newly_borrowed(candidates, id, parameter) { code.push(:retain(parameter.value)) }
    }

    for instruction in block.instructions {
      code.push(instruction)
      if instruction is :call(_, callee, arguments) {
        release_arguments(
          edit code,
          candidates,
          callee,
          module.functions[callee].parameters(),
          arguments,
        )
      }
    }

    block.instructions = code
  }

  function
}

fn release_arguments(
  edit code: List<Instruction>,
  candidates: Candidates,
  receiver: FunctionId,
  parameters: [Parameter],
  arguments: [Value],
) {
  for index, parameter in parameters {
    if is_newly_borrowed(candidates, receiver, parameter) { code.push(:release(arguments[index])) }
  }
}

fn is_newly_borrowed(candidates: Candidates, function: FunctionId, parameter: Parameter) -> Bool {
  parameter.convention is not :owned and candidates.find(function, parameter.value) is not none
}
