// Divides a module's functions among the cores.
import ./bytecode { Function }

pub type BatchSize = Size where it > 0

// Returns the bounds of runs of items that each weigh about as much as the target, from 0 to count.
// There are many more runs than cores, so that they all finish at about the same time.
pub fn batch_bounds(count: Size, target: BatchSize, weight: fn(Size) -> Int) -> List<Int> {
  claim result.size > Int(count > 0) and result[0] == 0

  var bounds: List<Int> = [0], total = 0
  for index in 0..count {
    total += weight(index)
    if total >= target or index == count - 1 {
      bounds.push(index + 1)
      total = 0
    }
  }

  bounds
}

pub fn function_batches(functions: [Function], target: BatchSize) -> List<Int> {
  batch_bounds(functions.size, target, id => weight_of(functions[id]))
}

// A guess at a function's size that doesn't have to look inside it.
pub fn weight_of(function: Function) -> Size {
  1 + function.value_names.size + function.blocks.size
}

// Moves the items into a list for each batch. `parallel.parts` could edit them where they are, but
// it shares them out by their number, and so gives a run of large functions to one core.
pub fn split_up<T>(take items: List<T>, bounds: [Int]) -> List<List<T>> {
  // No item is lost, repeated or moved.
  claim if bounds.size > Int(old items.size > 0) and bounds[0] == 0 {
    identical(result.flat_map(part => part), old items)
  }

  // Each batch starts at its bound.
  claim result.size == max(bounds.size - 1, 0)
  claim every batch in 1..result.size {
    result[batch - 1].size == bounds[batch] - bounds[batch - 1]
  }

  var parts = List<List<T>>()
  for batch in reverse 0..bounds.size - 1 {
    invariant identical(items + parts.reversed().flat_map(part => part), old items)
    invariant batch >= bounds.size - 1 or items.size == bounds[batch]
    invariant every back in 1..parts.size {
      parts[back].size == bounds[bounds.size - 1 - back] - bounds[bounds.size - 2 - back]
    }

    parts.push(items.split_off(bounds[batch]))
  }

  parts.reverse()
  parts
}

pub fn joined<T>(take parts: List<List<T>>) -> List<T> {
  var items = List<T>()
  items.reserve_exact(parts.sum(part => part.size))
  for part in take parts { items.append(part) }
  items
}
