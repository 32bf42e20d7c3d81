// Finds the owned parameters that only need to be borrowed, and marks them as newly borrowed.
//
// That keeps every count as it was, by retaining such a parameter on arrival and having the sender
// release the argument. Pairing then cancels that retain with at least one release, which pays for
// the two updates that were added.
import graph { Graph }
import parallel
import ./analysis { Analysis }
import ./audit { Auditor }
import ./bytecode { Function, FunctionId }
import ./candidates { Candidates, first_changeable }
import ./changes { does_the_same_work, is_called_alike }
import ./demands { Demands }
import ./owners { Owners }
import ./prefetch { prefetch_timeline }
import ./timeline { Timeline }

// Every candidate starts out borrowed, so that functions which only pass a value round among
// themselves can all borrow it.
pub fn infer_borrows(edit analysis: Analysis) {
  candidates = Candidates.of(analysis)
  (demands, (callers, order)) = if analysis.batches.size > 2 {
    parallel.both_complete(
      () => Demands.of(analysis, candidates),
      () => call_order(analysis.callees),
    )
  } else {
    (Demands.of(analysis, candidates), call_order(analysis.callees))  // It isn't worth a thread.
  }

  assume_borrowed(edit analysis, candidates, demands)
  withdraw_failed_loans(edit analysis, candidates, demands, callers, order)
}

// Returns each function's callers, and the functions with callees first.
fn call_order(callees: Graph) -> (Graph, List<FunctionId>) {
  // allow(slow-guard): The search visits each start anyway.
  (callees.reversed(), callees.postorder(List.filled_by(callees.node_count, id => id)))
}

fn assume_borrowed(edit analysis: Analysis, candidates: Candidates, demands: Demands) {
  edit signatures = analysis.signatures
  parallel.parts(edit analysis.timelines, analysis.batches, (batch, edit timelines) => {
    for offset, edit timeline in timelines {
      id = analysis.batches[batch] + offset
      for index in first_changeable(signatures, id)..timeline.inputs.size {
        if timeline.inputs[index].passing == :owned
            and not demands.stays_owned(candidates.firsts[id] + index) {
          timeline.inputs[index].passing = :newly_borrowed
        }
      }
    }
  })

  for id, edit passing in signatures.passing {
    if passing == :owned
        and candidates.find(u32(id)) is some(number)
        and not demands.stays_owned(number) {
      passing = :newly_borrowed
    }
  }
}

// A loan to a block can be cut short by a store or by the lender's release. Such a parameter goes
// back to being owned, as do those that are passed to it. That can end other loans, so each
// function that's affected is tried again.
//
// Which loans fail can depend on the order of those tries, so it's kept to that of a plain queue.
// The cores try a window of the queue ahead of time, and a try is only repeated in its turn if
// something that it read has changed.
fn withdraw_failed_loans(
  edit analysis: Analysis,
  candidates: Candidates,
  take demands: Demands,
  callers: Graph,
  order: [FunctionId],
) {
  count = analysis.timelines.size
  var due = Worklist {
    is_waiting: List.filled(count, false),
    has_changed: List.filled(count, false),
  }

  for id in order { due.add(id) }

  var tries = Tries {}, retry = Worker {}
  while not due.queue.is_empty() {
    ids = due.look_ahead(window)
    tries.run(analysis, ids)
    for index, id in ids {
      has_changed = due.pop()
      failed = if has_changed { retry.failed_loans(analysis, id) } else { tries.take(index) }
      if failed.is_empty() { continue }
      starts = failed.map(input => Int(candidates.firsts[id] + input))
      for number in demands.keep_owned(candidates, starts) {
        function = candidates.functions[number]
        input = number - candidates.firsts[function]
        analysis.timelines[function].inputs[input].passing = :owned
        due.add(function)
        signature = analysis.signatures.functions[function]
        if input < signature.count {
          analysis.signatures.passing[signature.first + input] = :owned
          for caller in callers.successors(function) { due.add(caller) }
        }
      }
    }
  }
}

const window = 512
const most_workers = 32
const least_share = 8

// The tries of one window. Each worker has a run of `share` of them.
type Tries { workers: List<Worker> = [], share: Size = 1 }

type Worker {
  owners: Owners = Owners.new(),
  auditor: Auditor = Auditor.new(),
  results: List<List<u32>> = [],
  // Neighbors in the list run on different cores, and would slow each other on a shared cache line.
  padding: [u64; 16] = [0; 16],
}

fn Tries.run(edit self, analysis: Analysis, ids: [FunctionId]) {
  share = max(ids.size.ceil_div(most_workers), least_share)
  count = ids.size.ceil_div(share)
  @share = share
  @workers.grow_to(count, Worker {})
  @workers[..count].parallel_each((number, edit worker) => {
    worker.results.clear()
    own = ids.chunk_up_to(number, share)
    for index, id in own {
      if own.get(index + 2) is some(later) { analysis.timelines.prefetch(later) }
      if own.get(index + 1) is some(next) { prefetch_timeline(analysis.timelines[next]) }
      worker.results.push(worker.failed_loans(analysis, id))
    }
  })
}

fn Tries.take(edit self, index: Size) -> List<u32> {
  @workers[index / @share].results[index % @share].take()
}

fn Worker.failed_loans(edit self, analysis: Analysis, id: FunctionId) -> List<u32> {
  @auditor.failed_loans(edit @owners, analysis.timelines[id], analysis.signatures)
}

// A queue that has each function at most once.
type Worklist {
  queue: Deque<FunctionId> = Deque(),
  is_waiting: List<Bool>,
  // Whether the function has been added again since `look_ahead` returned it.
  has_changed: List<Bool>,
}

fn Worklist.add(edit self, id: FunctionId) {
  @has_changed[id] = true
  if not replace(edit @is_waiting[id], true) { @queue.push_back(id) }
}

fn Worklist.look_ahead(edit self, most: Size) -> List<FunctionId> {
  ids = List.filled_by(min(most, @queue.size), index => @queue[index])
  for id in ids { @has_changed[id] = false }
  ids
}

// Removes the first function, and returns whether it has changed.
fn Worklist.pop(edit self) -> Bool {
  id = @queue.pop_front() else panic("it was looked at")
  @is_waiting[id] = false
  @has_changed[id]
}

// Changes the function's parameters to agree with its timeline. Whatever that says, it changes only
// owned ones, and none of an export's own, so those rules don't depend on the inference.
pub fn write_conventions(edit function: Function, timeline: Timeline) {
  claim does_the_same_work(old function, function)
  claim function.blocks.size == old function.blocks.size
  claim if function.is_exported { is_called_alike(old function, function) }

  for span in timeline.spans {
    if span.block == 0 and function.is_exported { continue }
    for index, input in timeline.inputs[span.input_start..span.input_end] {
      if input.passing != :newly_borrowed { continue }
      edit convention = function.blocks[span.block].parameters[index].convention
      if convention != :owned { continue }
      lender = input.lender
      convention = if lender == timeline.caller { :borrowed } else { :borrowed_from(lender) }
    }
  }
}
