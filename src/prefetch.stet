// A module is far larger than the cache, and is in millions of small pieces. So each pass over it
// asks for the pieces a little before it needs them. None of this changes any answer.
import ./bytecode { Block, Function }
import ./timeline { Timeline }

// Asks for one item in each cache line, up to a limit that suits a function of ordinary size.
inline fn prefetch_items<T: Any>(items: [T], per_line: Size) {
  for index in 0..min(items.size, 48 * per_line) by per_line { items.prefetch(index) }
}

pub inline fn prefetch_blocks(function: Function) { prefetch_items(function.blocks, 1) }

// A fixed count is cheaper than a loop whose end is hard to predict.
pub inline fn prefetch_code(block: Block) {
  for index in 0..8 { block.instructions.prefetch(3 * index / 2) }
}

pub inline fn prefetch_timeline(timeline: Timeline) {
  prefetch_items(timeline.spans, 2)
  prefetch_items(timeline.steps, 7)
  prefetch_items(timeline.calls, 3)
  prefetch_items(timeline.arguments, 8)
  prefetch_items(timeline.inputs, 5)
}
