// Chooses a lender for each owned parameter of a block, such as a loop's cursor, and finds the
// loans that turn out not to last.
import ./bytecode { Value }
import ./dominators { Dominators, Edge }
import ./lowering { Lowerer }
import ./owners { Owners }
import ./problems { Fault }
import ./signatures { Signatures }
import ./timeline { Argument, Input, Position, Timeline }
import ./walk { Observer, walk }

// One of these is reused for many functions.
pub type Proposer { edges: List<Edge> = [], dominators: Dominators = Dominators.new() }

pub fn Proposer.new() -> Proposer { Proposer {} }

// Fills in the lenders for the function that was just lowered. Each is the nearest value that all
// the parameter's arguments were reached through, and that's in scope at its block.
pub fn Proposer.propose_lenders(edit self, edit lowerer: Lowerer) {
  (first, caller) = (lowerer.timeline.spans[0].input_end, lowerer.timeline.caller)
  if not lowerer.timeline.inputs[first..].any(input => input.passing == :owned) { return }

  @find_derivations(lowerer)
  @dominators.find(Int(caller) + 1, caller, @edges)
  for index in first..lowerer.timeline.inputs.size {
    input = lowerer.timeline.inputs[index]
    if input.passing != :owned { continue }

    here = lowerer.scope_of(input.value)
    var value = input.value
    while @dominators.immediate(value) is some(lender) and lender != caller {
      scope = lowerer.scope_of(lender)
      if scope != here and scope.has(here.start) {
        lowerer.timeline.inputs[index].lender = lender
        break
      }

      value = lender
    }
  }
}

// An edge leads from each object to the values that are read or passed on from it, and from the
// caller to every other object. Nil has no edge to it, since any lender will do for nil.
fn Proposer.find_derivations(edit self, lowerer: Lowerer) {
  timeline = lowerer.timeline
  @edges.clear()
  var origins_done = 0
  for place, span in timeline.spans {
    for input in timeline.inputs_at(u32(place)) {
      if input.passing == :borrowed or (place == 0 and input.passing == :owned) {
        @edges.push(Edge { source: input.lender, target: input.value })
      }
    }

    @edges.extend(lowerer.origins[origins_done..lowerer.origin_ends[place]])
    origins_done = lowerer.origin_ends[place]
    for argument in timeline.jump_arguments(span) {
      input = timeline.inputs[argument.receiver]
      if input.passing == :owned {
        @edges.push(Edge { source: argument.value, target: input.value })
      }
    }
  }
}

const no_input = u32.max_value()

// One of these is reused for many functions.
pub type Auditor {
  // For each value that's newly borrowed and hasn't failed yet, its position in the inputs.
  suspects: List<u32> = [],
  // For each input, whether it has been passed something that its lender doesn't keep alive.
  was_passed_badly: List<Bool> = [],
  failed: List<u32> = [],
}

pub fn Auditor.new() -> Auditor { Auditor {} }

// Returns the newly borrowed inputs that would need a reference of their own, as they're found.
pub fn Auditor.failed_loans(
  edit self,
  edit owners: Owners,
  timeline: Timeline,
  signatures: Signatures,
) -> List<u32> {
  // A caller's loan lasts for the whole call, so only a block's can fail.
  first = timeline.spans[0].input_end
  if not timeline.inputs[first..].any(input => input.passing == :newly_borrowed) { return [] }

  @suspects.clear()
  @suspects.grow_to(Int(timeline.caller) + 1, no_input)
  @was_passed_badly.clear()
  @was_passed_badly.grow_to(timeline.inputs.size, false)
  for index, input in timeline.inputs {
    if input.passing == :newly_borrowed { @suspects[input.value] = u32(index) }
  }

  walk(edit owners, edit self, timeline, signatures) catch _ { panic("the counts were checked") }
  @failed.take()
}

Auditor is Observer {
  inline fn use(edit self, owners: Owners, value: Value, _position: Position) fails Fault {
    @blame(owners.keeper(value) else value)
  }

  inline fn later_retain(edit self, owners: Owners, value: Value, _position: Position) fails Fault {
    @blame(owners.keeper(value) else value)
  }

  inline fn pass(edit self, owners: Owners, argument: Argument, input: Input) fails Fault {
    if owners.is_lent_by(argument.value, input.lender) { return }
    @was_passed_badly[argument.receiver] = true
    @blame(input.value)
  }

  // Leaving out a loan that has already failed lets one walk find a whole chain of them.
  inline fn is_lent(self, input: Size) -> Bool { not @was_passed_badly[input] }
}

inline fn Auditor.blame(edit self, value: Value) {
  if @suspects[value] != no_input { @failed.push(replace(edit @suspects[value], no_input)) }
}
