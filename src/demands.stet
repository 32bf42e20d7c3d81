// Decides which candidates stay owned. Three rules demand that: one for functions that can't
// return, one for gifts and one for looping calls. Each demand may lead to others.
import graph { Graph }
import parallel
import ./analysis { Analysis }
import ./candidates { Candidate, Candidates, DemandList, first_changeable }
import ./gifts { GiftRule }
import ./looping { LoopingRule, keep_for_looping_calls, looping_node_count }
import ./prefetch { prefetch_timeline }
import ./signatures { Signatures }

pub type Demands {
  // Its first nodes are the candidates. A path leads from each to those that stay owned if it does.
  graph: Graph,
  is_reached: List<Bool>,
}

pub fn Demands.of(analysis: Analysis, candidates: Candidates) -> Demands {
  lists = parallel.filled_by(
    analysis.batches.size - 1,
    batch => demands_in_batch(analysis, candidates, batch),
  )

  var starts = List<Int>(), edges = List<(Int, Int)>()
  edges.reserve_exact(lists.sum(list => list.edges.size))
  for list in lists {
    starts.extend(list.starts)
    edges.extend(list.edges)
  }

  graph = Graph.from_edges(candidates.count() + looping_node_count(candidates), edges)
    else panic("a module has under 2^29 arguments")

  // allow(slow-guard): The search visits each start anyway.
  is_reached = graph.reached(starts)
  Demands { graph, is_reached }
}

fn demands_in_batch(analysis: Analysis, candidates: Candidates, batch: Size) -> DemandList {
  signatures = analysis.signatures
  var demands = DemandList {}
  var gifts = GiftRule.new(candidates, signatures)
  var looping_calls = LoopingRule.new(candidates, signatures)
  for id in analysis.batches[batch]..analysis.batches[batch + 1] {
    if analysis.timelines.get(id + 1) is some(next) { prefetch_timeline(next) }
    timeline = analysis.timelines[id]
    if not timeline.can_return() {
      add_endless_function(edit demands, candidates, signatures, id)
    }

    gifts.add_demands(edit demands, id, timeline)
    looping_calls.add_demands(edit demands, id, timeline)
  }

  demands
}

// Its own parameters stay owned, since a caller's release would never run.
fn add_endless_function(
  edit demands: DemandList,
  candidates: Candidates,
  signatures: Signatures,
  id: Size,
) {
  for index in first_changeable(signatures, id)..signatures.functions[id].count {
    demands.add(candidates.firsts[id] + index)
  }
}

pub inline fn Demands.stays_owned(self, number: Int) -> Bool { @is_reached[number] }

// Marks the starts and all that then have to stay owned, and returns those that weren't marked yet.
// Any that a looping call brings in come last, so that it doesn't reorder the others.
pub fn Demands.keep_owned(edit self, candidates: Candidates, starts: [Int]) -> List<Candidate> {
  // allow(slow-guard): The search visits each start anyway.
  kept = @graph.mark_reached(edit @is_reached, starts, (_, to) => to < candidates.count())
  kept + keep_for_looping_calls(candidates, @graph, edit @is_reached, kept)
}
