// Chooses a lender for each owned parameter of a block, such as a loop's cursor.
import ./dominators { Dominators, Edge }
import ./lowering { Lowerer }

// One of these is reused for many functions.
pub type Proposer { dominators: Dominators = Dominators.new() }

pub fn Proposer.new() -> Proposer { Proposer {} }

// Fills in the lenders for the function that was just lowered. Each is the nearest value that all
// the parameter's arguments were reached through, and that's in scope at its block.
pub fn Proposer.propose_lenders(edit self, edit lowerer: Lowerer, derivations: [Edge]) {
  (first, caller) = (lowerer.timeline.spans[0].input_end, lowerer.timeline.caller)
  @dominators.find(Int(caller) + 1, caller, derivations)
  for index in first..lowerer.timeline.inputs.size {
    input = lowerer.timeline.inputs[index]
    if input.passing != :owned { continue }

    here = lowerer.scope_of(input.value)
    var value = input.value
    while @dominators.immediate(value) is some(lender) and lender != caller {
      scope = lowerer.scope_of(lender)
      if scope != here and scope.has(here.start) {
        lowerer.timeline.inputs[index].lender = lender
        break
      }

      value = lender
    }
  }
}
