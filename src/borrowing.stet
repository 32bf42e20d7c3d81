// Finds the owned parameters that only need to be borrowed, and marks them as newly borrowed.
//
// That keeps every count as it was, by retaining such a parameter on arrival and having the sender
// release the argument. Pairing then cancels that retain with at least one release, which pays for
// the two updates that were added.
import graph { Graph }
import parallel
import ./analysis { Analysis }
import ./bytecode { Function, FunctionId }
import ./candidates { Candidate, Candidates, Demands, first_changeable }
import ./lenders { Auditor }
import ./owners { Owners }
import ./prefetch { prefetch_timeline }
import ./timeline { Timeline }

// Every candidate starts out borrowed, so that functions which only pass a value round among
// themselves can all borrow it.
pub fn infer_borrows(edit analysis: Analysis) {
  candidates = Candidates.of(analysis)
  (demands, (callers, order)) = if analysis.batches.size > 2 {
    parallel.both_complete(() => candidates.demands(analysis), () => call_order(analysis.callees))
  } else {
    (candidates.demands(analysis), call_order(analysis.callees))  // It isn't worth a thread.
  }

  // allow(slow-guard): The search visits each start anyway.
  stays_owned = demands.sources.reached(demands.given_away)

  assume_borrowed(edit analysis, candidates, stays_owned)
  withdraw_failed_loans(edit analysis, candidates, demands.sources, stays_owned, callers, order)
}

// Returns each function's callers, and the functions with callees first.
fn call_order(callees: Graph) -> (Graph, List<FunctionId>) {
  // allow(slow-guard): The search visits each start anyway.
  (callees.reversed(), callees.postorder(List.filled_by(callees.node_count, id => id)))
}

fn assume_borrowed(edit analysis: Analysis, candidates: Candidates, stays_owned: [Bool]) {
  edit signatures = analysis.signatures
  parallel.parts(edit analysis.timelines, analysis.batches, (batch, edit timelines) => {
    for offset, edit timeline in timelines {
      id = analysis.batches[batch] + offset
      for index in first_changeable(signatures, id)..timeline.inputs.size {
        if timeline.inputs[index].passing == :owned
            and not stays_owned[candidates.firsts[id] + index] {
          timeline.inputs[index].passing = :newly_borrowed
        }
      }
    }
  })

  for id, edit passing in signatures.passing {
    if passing == :owned and candidates.find(u32(id)) is some(number) and not stays_owned[number] {
      passing = :newly_borrowed
    }
  }
}

const window = 512
const most_tasks = 32

// A loan to a block can be cut short by a store or by the lender's release. Such a parameter goes
// back to being owned, as do those that are passed to it. That can end other loans, so each
// function that's affected is tried again.
//
// Which loans fail can depend on the order of those tries, so it's kept to that of a plain queue.
// The cores try a window of the queue ahead of time, and a try is only repeated in its turn if
// something that it read has changed.
fn withdraw_failed_loans(
  edit analysis: Analysis,
  candidates: Candidates,
  sources: Graph,
  take stays_owned: List<Bool>,
  callers: Graph,
  order: [FunctionId],
) {
  count = analysis.timelines.size
  var due = Worklist {
    is_waiting: List.filled(count, false),
    has_changed: List.filled(count, false),
  }

  for id in order { due.add(id) }

  var tries = List<Try>(), again = Try {}
  while not due.queue.is_empty() {
    ids = due.look_ahead(window)
    tries.grow_to(min(ids.size.ceil_div(8), most_tasks), Try {})
    share = ids.size.ceil_div(tries.size)
    tries.parallel_each((index, edit it) => {
      it.run(analysis, ids[min(index * share, ids.size)..min((index + 1) * share, ids.size)])
    })

    for index, id in ids {
      has_changed = due.pop()
      if has_changed { again.run(analysis, [id]) }
      failed = if has_changed {
        again.failed[0]
      } else {
        tries[index / share].failed[index % share]
      }

      if failed.is_empty() { continue }
      starts = failed.map(input => Int(candidates.firsts[id] + input))

      // allow(slow-guard): The search visits each start anyway.
      for number in sources.mark_reached(edit stays_owned, starts, (_, _) => true) {
        function = candidates.functions[number]
        input = number - candidates.firsts[function]
        analysis.timelines[function].inputs[input].passing = :owned
        due.add(function)
        signature = analysis.signatures.functions[function]
        if input < signature.count {
          analysis.signatures.passing[signature.first + input] = :owned
          for caller in callers.successors(function) { due.add(caller) }
        }
      }
    }
  }
}

type Try {
  owners: Owners = Owners.new(),
  auditor: Auditor = Auditor.new(),
  failed: List<List<u32>> = [],
}

fn Try.run(edit self, analysis: Analysis, ids: [FunctionId]) {
  @failed.clear()
  for index, id in ids {
    if ids.get(index + 2) is some(later) { analysis.timelines.prefetch(later) }
    if ids.get(index + 1) is some(next) { prefetch_timeline(analysis.timelines[next]) }
    @failed.push(@auditor.failed_loans(edit @owners, analysis.timelines[id], analysis.signatures))
  }
}

// A queue that has each function at most once.
type Worklist {
  queue: Deque<FunctionId> = Deque(),
  is_waiting: List<Bool>,
  // Whether the function has been added again since `look_ahead` returned it.
  has_changed: List<Bool>,
}

fn Worklist.add(edit self, id: FunctionId) {
  @has_changed[id] = true
  if not replace(edit @is_waiting[id], true) { @queue.push_back(id) }
}

fn Worklist.look_ahead(edit self, most: Size) -> List<FunctionId> {
  ids = List.filled_by(min(most, @queue.size), index => @queue[index])
  for id in ids { @has_changed[id] = false }
  ids
}

// Removes the first function, and returns whether it has changed.
fn Worklist.pop(edit self) -> Bool {
  id = @queue.pop_front() else panic("it was looked at")
  @is_waiting[id] = false
  @has_changed[id]
}

// Changes the function's parameters to agree with its timeline.
pub fn write_conventions(edit function: Function, timeline: Timeline) {
  for span in timeline.spans {
    for index, input in timeline.inputs[span.input_start..span.input_end] {
      if input.passing != :newly_borrowed { continue }
      function.blocks[span.block].parameters[index].convention = if input.lender
          == timeline.caller {
        :borrowed
      } else {
        :borrowed_from(input.lender)
      }
    }
  }
}
