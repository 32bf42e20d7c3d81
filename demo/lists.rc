// What a simple compiler writes: every variable is retained when it's passed on, and released when
// its scope ends. A cell holds a number, an item and the next cell.

// Returns a new list of the items that weigh less than the limit.
export fn lighter(list: owned, limit: number) -> object {
  empty = nil
  retain list
  jump head(list, empty)
head(cell: owned, kept: owned):
  is_end = is_nil cell
  branch is_end, done, weigh
weigh:
  item = get cell.1
  retain item
  retain item
  grams = call weight(item)
  is_light = less grams, limit
  branch is_light, keep, skip
keep:
  retain item
  retain kept
  longer = new(grams, item, kept)
  release kept
  jump advance(longer)
skip:
  jump advance(kept)
advance(so_far: owned):
  release item
  next = get cell.2
  retain next
  release cell
  jump head(next, so_far)
done:
  release cell
  release list
  return kept
}

fn weight(item: owned) -> number {
  grams = load item.0
  release item
  return grams
}
