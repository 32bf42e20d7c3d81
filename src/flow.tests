import graph { Graph }
import random { Rng }
import ./bytecode { Exit }

fn random_exit(edit rng: Rng, count: Size) -> Exit {
  if count == 1 or rng.chance(0.1) { return :return(0) }
  (first, second) = (u32(1 + rng.below(count - 1)), u32(1 + rng.below(count - 1)))
  if rng.chance(0.4) { :jump(first, []) } else { :branch(0, first, second) }
}

fn graph_of(blocks: [Block]) -> Graph {
  Graph.of(blocks, (edit edges, block) => {
    if block.exit is :jump(target, _) { edges.add(target) }
    if block.exit is :branch(_, first, second) { edges.add_all([first, second]) }
  })
}

test "the order, the cycles and the regions are those that the library finds" (seed: u32) {
  var rng = random.new(seed), flow = Flow.new()
  for _ in 0..5 {
    count = 1 + rng.below(12)
    blocks = List.filled_by(count, _ => Block { label: "", exit: random_exit(edit rng, count) })
    expect flow.trace(blocks)

    whole = graph_of(blocks)
    (cycles, dominators) = (whole.cycles(), whole.dominators(0))
    expect flow.order == whole.postorder([0]).reversed()
    for a in flow.order {
      expect (flow.nodes[a].cycle == 0) == (cycles[a] is none)
      for b in flow.order {
        expect (flow.nodes[a].cycle == flow.nodes[b].cycle) == (cycles[a] == cycles[b])
        expect flow.nodes[a].region.has(flow.nodes[b].region.start) == dominators.dominates(a, b)
      }
    }
  }
}

fn traced(exits: [Exit]) -> Flow? {
  var flow = Flow.new()
  if flow.trace(exits.map(exit => Block { label: "", exit })) { flow } else { none }
}

expect traced([:jump(each(0, 1), [])]) is none
expect traced([:jump(1, []), :jump(2, []), :jump(1, [])])?.nodes[1].loop_top == 1
expect traced([:branch(0, 1, 2), :jump(2, []), :jump(1, [])])?.nodes[1].loop_top == 0
