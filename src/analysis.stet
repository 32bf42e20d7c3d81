// Checks a whole module on all cores, and keeps what the pass needs to know about it.
import graph { Graph }
import parallel
import ./batches { BatchSize, function_batches, joined }
import ./bytecode { Module }
import ./checker { check_counts }
import ./derivations { find_derivations }
import ./dominators { Edge }
import ./lenders { Proposer }
import ./lowering { Lowerer }
import ./owners { Owners }
import ./prefetch { prefetch_blocks, prefetch_timeline }
import ./problems { Invalid }
import ./searches { mark_searches }
import ./signatures { Signatures }
import ./timeline { Timeline, no_callee }

pub data Analysis {
  signatures: Signatures,
  // There's a timeline and a node for each function.
  timelines: List<Timeline>,
  callees: Graph,
  // One more node stands for all that's outside the module. Each extern tail-calls it, and it
  // tail-calls each export.
  tail_callees: Graph,
  // The bounds of the runs of functions that a core takes at a time.
  batches: List<Int>,
}

pub const default_batch_size: BatchSize = 16_384

// A fault in any function's form comes before a fault in any function's counts. Searches and
// lenders are only needed for inferring borrows, so a caller that just checks can leave them out.
pub fn analyze(
  module: Module,
  batch_size: BatchSize = default_batch_size,
  finds_searches_and_lenders: Bool = false,
) -> Analysis fails Invalid {
  claim if succeeds {
    result.batches.size > Int(module.functions.size > 0) and result.batches[0] == 0
  }

  var signatures = Signatures.of(module)
  batches = function_batches(module.functions, batch_size)
  lowered = parallel.filled_by(batches.size - 1, batch => {
    lower_batch(module, signatures, batches[batch], batches[batch + 1], finds_searches_and_lenders)
  })

  var parts = List<List<Timeline>>(), has_store = List<Bool>()
  var callees = Graph.new(), tail_callees = Graph.new()
  for batch in take lowered {
    callees.append(batch.callees)
    tail_callees.append(batch.tail_callees)
    has_store.extend(batch.has_store)
    parts.push(batch.timelines)
  }

  for id, function in module.functions {
    if function.is_exported { tail_callees.add(id) }
  }

  tail_callees.end_node()
  signatures.may_store = callees.ancestors(has_store)
  parts.parallel_each((batch, edit part) => {
    var owners = Owners.new()
    for index in 0..part.size {
      if part.get(index + 1) is some(next) { prefetch_timeline(next) }
      check_counts(edit owners, edit part[index], signatures) catch fault {
        fail fault.in_function(module, u32(batches[batch] + index))
      }
    }
  })

  Analysis { signatures, timelines: joined(parts), callees, tail_callees, batches }
}

data Batch {
  timelines: List<Timeline> = [],
  callees: Graph = Graph.new(),
  tail_callees: Graph = Graph.new(),
  has_store: List<Bool> = [],
}

fn lower_batch(
  module: Module,
  signatures: Signatures,
  from: Int,
  to: Int,
  finds_searches_and_lenders: Bool,
) -> Batch fails Invalid {
  var lowerer = Lowerer.new(), proposer = Proposer.new(), derivations = List<Edge>()
  var batch = Batch {}
  for id in from..to {
    if id + 1 < to { prefetch_blocks(module.functions[id + 1]) }
    lowerer.lower(module.functions[id], signatures) catch fault {
      fail fault.in_function(module, u32(id))
    }

    // Only a block's owned parameter needs a lender, or can be a search's cursor.
    if finds_searches_and_lenders and lowerer.timeline.has_block_input(:owned) {
      find_derivations(edit derivations, lowerer)
      if module.functions[id].result == :object { mark_searches(edit lowerer, derivations) }
      proposer.propose_lenders(edit lowerer, derivations)
    }

    batch.has_store.push(lowerer.timeline.has_store)
    batch.timelines.push(copy lowerer.timeline)
    for call in lowerer.timeline.calls {
      if call.callee != no_callee { batch.callees.add(call.callee) }
      if call.is_tail { batch.tail_callees.add(call.callee) }
    }

    if module.functions[id].is_extern() { batch.tail_callees.add(module.functions.size) }
    batch.callees.end_node()
    batch.tail_callees.end_node()
  }

  batch
}
