import random

test "both ways find the library's dominators, with the edges in any order" (seed: u32) {
  var rng = random.new(seed), finder = Dominators.new()
  for _ in 0..10 {
    count = 1 + rng.below(12)
    pairs = List.filled_by(rng.below(3 * count), _ => (rng.below(count), rng.below(count)))
    edges = pairs.map(((source, target)) => Edge { source: u32(source), target: u32(target) })
    root = rng.below(count)
    expected = (Graph.from_edges(count, pairs) else panic("it's small")).dominators(root)
    finder.find(count, u32(root), edges, patience: [0, 2, 1000][rng.below(3)])
    for node in 0..count {
      expect finder.immediate(u32(node)).map(it => Int(it)) == expected.immediate_dominator(node)
    }
  }
}
