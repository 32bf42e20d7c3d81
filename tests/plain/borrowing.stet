// Finds the owned parameters that only need to be borrowed, and makes them so.
//
// It keeps every count as it was, by retaining such a parameter on arrival and having the sender
// release the argument. Pairing then cancels that retain with at least one release, which pays for
// the two updates that were added.
import graph { Graph }
import ./analysis { Analysis }
import /src/bytecode { Convention, Function, FunctionId, Instruction, Module, Parameter, Value }
import ./candidates { Candidate, Candidates }
import ./lenders { proposed_loans, unprotected_values }
import ./owners { Owners }
import ./payments { unpaid_values }
import ./shape { Shape }
import ./timeline { timeline_of }

// Every candidate starts out borrowed, so that functions which only pass a value round among
// themselves can all borrow it.
pub fn infer_borrows(edit module: Module, analysis: Analysis) {
  candidates = Candidates.of(module, analysis)
  demands = candidates.demands(module, analysis)

  // allow(slow-guard): The search visits each start anyway.
  stays_owned = demands.sources.reached(demands.given_away)

  var hopeful = List<Candidate>()
  for number, candidate in candidates.list {
    if not stays_owned[number] { hopeful.push(candidate) }
  }

  for group in hopeful.chunks_by(candidate => candidate.function) {
    id = group[0].function
    assume_borrowed(edit module.functions[id], analysis.shapes[id], group)
  }

  withdraw_failed_loans(edit module, analysis, candidates, demands.sources, stays_owned)
  for id in 0..module.functions.size {
    module.functions[id] = rebalanced(module, analysis, candidates, u32(id))
  }
}

fn assume_borrowed(edit function: Function, shape: Shape, group: [Candidate]) {
  loans = if group.any(candidate => candidate.block != 0) {
    proposed_loans(function, shape)
  } else {
    []
  }

  for candidate in group {
    edit parameter = function.blocks[candidate.block].parameters[candidate.index]
    parameter.convention = if candidate.block == 0 { :borrowed } else { loans[parameter.value] }
  }
}

// A caller's loan lasts for the whole call, but a loan to a block can be cut short by a store or by
// the lender's release. Such a parameter goes back to being owned, as do those that are passed to
// it. That can end other loans, so each function that's affected is tried again.
fn withdraw_failed_loans(
  edit module: Module,
  analysis: Analysis,
  candidates: Candidates,
  sources: Graph,
  take stays_owned: List<Bool>,
) {
  count = module.functions.size
  callers = analysis.callees.reversed()
  var due = Worklist { is_waiting: List.filled(count, false) }

  // allow(slow-guard): The search visits each start anyway.
  for id in analysis.callees.postorder(List.filled_by(count, id => id)) { due.add(id) }

  everyone = List.filled_by(count, id => u32(id))
  _ = keep_for_loops(edit module, analysis, candidates, sources, edit stays_owned, everyone)

  while due.next() is some(id) {
    failed = failed_loans(module, analysis, candidates, id)
    passed = keep_owned(edit module, candidates, sources, edit stays_owned, failed)
    changed = passed.map(number => candidates.list[number].function)
    looped = keep_for_loops(edit module, analysis, candidates, sources, edit stays_owned, changed)
    for number in passed + looped.sorted() {
      Candidate { function, block, .. } = candidates.list[number]
      due.add(function)
      if block == 0 {
        for caller in callers.successors(function) { due.add(caller) }
      }
    }
  }
}

// Makes the starts owned again, with all that are passed to them, and returns those that changed.
fn keep_owned(
  edit module: Module,
  candidates: Candidates,
  sources: Graph,
  edit stays_owned: [Bool],
  starts: [Int],
) -> List<u32> {
  // allow(slow-guard): The search visits each start anyway.
  numbers = sources.mark_reached(edit stays_owned, starts, (_, _) => true)
  for number in numbers {
    Candidate { function, block, index } = candidates.list[number]
    module.functions[function].blocks[block].parameters[index].convention = :owned
  }

  numbers
}

// Does the same for each parameter whose loan would leave a release after a looping call, in these
// functions and then in those that change.
fn keep_for_loops(
  edit module: Module,
  analysis: Analysis,
  candidates: Candidates,
  sources: Graph,
  edit stays_owned: [Bool],
  take pending: List<FunctionId>,
) -> List<u32> {
  var kept = List<u32>()
  while pending.pop() is some(id) {
    starts = loans_that_need_a_release(module, analysis, candidates, id)
    for number in keep_owned(edit module, candidates, sources, edit stays_owned, starts) {
      kept.push(number)
      pending.push(candidates.list[number].function)
    }
  }

  kept
}

// Returns the newly borrowed parameters whose arguments this function would have to keep alive
// during one of its looping calls.
fn loans_that_need_a_release(
  module: Module,
  analysis: Analysis,
  candidates: Candidates,
  id: FunctionId,
) -> List<Int> {
  if analysis.looping_calls[id].is_empty() { return [] }
  timeline = timeline_of(module, analysis, id, rebalanced(module, analysis, candidates, id))
  var owners = Owners.new(timeline), found = List<Int>()
  for step in timeline.steps {
    owners.advance(step.event)
    :in_looping_call(position) = step.event else continue
    call = analysis.looping_calls[id][position]
    for index, parameter in module.functions[call.callee].parameters() {
      number = candidates.find(call.callee, parameter.value) else continue
      if parameter.convention is :borrowed
          and owners.keeper(call.arguments[index]) != timeline.caller {
        found.push(number)
      }
    }
  }

  found
}

// Returns the function's candidates that would need a reference of their own, or else those whose
// loans could add an update to a run.
fn failed_loans(
  module: Module,
  analysis: Analysis,
  candidates: Candidates,
  id: FunctionId,
) -> List<Int> {
  if module.functions[id].is_extern() { return [] }
  has_loans = module.functions[id].blocks[1..].any(block => {
    block.parameters.any(parameter => is_newly_borrowed(candidates, id, parameter))
  })

  if not has_loans { return [] }

  draft = rebalanced(module, analysis, candidates, id)
  timeline = timeline_of(module, analysis, id, draft)
  failed = numbers_of(candidates, id, unprotected_values(timeline))
  if failed.any(number => is_borrowed(module, candidates.list[number])) { return failed }

  (shape, searches) = (analysis.shapes[id], analysis.searches[id])
  unpaid = unpaid_values(module.functions[id], shape, searches, timeline, value => {
    candidates.find(id, value) is not none
  })

  numbers_of(candidates, id, unpaid)
}

fn is_borrowed(module: Module, candidate: Candidate) -> Bool {
  Candidate { function, block, index } = candidate
  module.functions[function].blocks[block].parameters[index].convention is not :owned
}

fn numbers_of(candidates: Candidates, id: FunctionId, values: [Value]) -> List<Int> {
  values.filter_map(value => candidates.find(id, value).map(number => Int(number)))
}

// A queue that has each function at most once.
type Worklist { queue: Deque<FunctionId> = Deque(), is_waiting: List<Bool> }

fn Worklist.add(edit self, id: FunctionId) {
  if not replace(edit @is_waiting[id], true) { @queue.push_back(id) }
}

fn Worklist.next(edit self) -> FunctionId? {
  id = try @queue.pop_front()
  @is_waiting[id] = false
  id
}

// Returns a function with the updates that make up for the conventions that have been changed.
fn rebalanced(
  module: Module,
  analysis: Analysis,
  candidates: Candidates,
  id: FunctionId,
) -> Function {
  var function = module.functions[id]
  for block_id in analysis.shapes[id].order {
    edit block = function.blocks[block_id]
    var code = List<Instruction>()
    code.reserve(block.instructions.size + block.parameters.size)
    for parameter in block.parameters {
      if is_newly_borrowed(candidates, id, parameter) { code.push(:retain(parameter.value)) }
    }

    for instruction in block.instructions {
      code.push(instruction)
      if instruction is :call(_, callee, arguments) {
        release_arguments(
          edit code,
          candidates,
          callee,
          module.functions[callee].parameters(),
          arguments,
        )
      }
    }

    if block.exit is :jump(target, arguments) {
      release_arguments(
        edit code,
        candidates,
        id,
        module.functions[id].blocks[target].parameters,
        arguments,
      )
    }

    block.instructions = code
  }

  function
}

fn release_arguments(
  edit code: List<Instruction>,
  candidates: Candidates,
  receiver: FunctionId,
  parameters: [Parameter],
  arguments: [Value],
) {
  for index, parameter in parameters {
    if is_newly_borrowed(candidates, receiver, parameter) { code.push(:release(arguments[index])) }
  }
}

fn is_newly_borrowed(candidates: Candidates, function: FunctionId, parameter: Parameter) -> Bool {
  parameter.convention is not :owned and candidates.find(function, parameter.value) is not none
}
