// What each change does to a heap's balance, and to which objects keep which alive.
import ./heap { Heap, Object, Word, is_unstored }

// The word can be reached from the holders. In other words, it's in every set that has them, and
// has its own members' fields. The usable words of some other heap stand for that set.
pub spec fn keeps(heap: Heap, holders: [Word], word: Word) -> Bool {
  opaque

  every set: Heap {
    if is_closed(heap, holders, set) { set.is_usable(word) }
  }
}

spec fn is_closed(heap: Heap, holders: [Word], set: Heap) -> Bool {
  (every holder in holders { set.is_usable(holder) }) and every member: Word {
    if set.is_usable(member) {
      every field in heap.fields(member) { set.is_usable(field) }
    }
  }
}

pub proof fn kept_is_usable(heap: Heap, roots: [Word], word: Word) {
  require heap.is_balanced(roots), roots.has(word) or keeps(heap, roots, word)
  claim heap.is_usable(word)

  // In a balanced heap, the objects that haven't been freed are one of the sets that `keeps`
  // covers.
  prove is_closed(heap, roots, heap)
}

// The same objects, as many times each.
pub spec fn are_same_references(one: [Word], other: [Word]) -> Bool {
  every word: Word {
    if word is :object(_) { one.count_of(word) == other.count_of(word) }
  }
}

pub proof fn same_references_balance(heap: Heap, one: [Word], other: [Word]) {
  require heap.is_balanced(one), are_same_references(one, other)
  claim heap.is_balanced(other)
}

pub proof fn retain_balances(heap: Heap, roots: [Word], word: Word) {
  require heap.is_balanced(roots), heap.is_usable(word)

  spec after = heap.with_count(word, heap.count(word) + 1)
  claim after.is_balanced(roots + [word]) and is_unstored(heap, after)
}

pub proof fn new_balances(heap: Heap, roots: [Word], fields: [Word]) {
  require heap.is_balanced(roots + fields)
  claim heap.with_object(fields).is_balanced(roots + [Word.object(heap.objects.size)])
}

pub proof fn store_balances(heap: Heap, roots: [Word], parent: Word, index: Int, word: Word) {
  require heap.is_balanced(roots + [word]), heap.is_usable(parent)
  require 0 <= index < heap.fields(parent).size

  spec fields = heap.fields(parent)
  spec contents = Object { count: heap.count(parent), fields: fields.with_item_at(index, word) }
  claim heap.with_contents(parent, contents).is_balanced(roots + [fields[index]])
}

pub proof fn release_balances(heap: Heap, roots: [Word], words: [Word]) {
  require heap.is_balanced(roots + words)
  claim heap.released(words) is some(after)
    and after.is_balanced(roots)
    and is_unstored(heap, after)
  decreases (heap.total(), words.size)

  word = words.first() else return
  if word is not :object(_) {
    release_balances(heap, roots, words[1..])
    return
  }

  kept_is_usable(heap, roots + words, word)
  orphans = if heap.count(word) == 1 { heap.fields(word) } else { [] }
  release_balances(heap.with_count(word, heap.count(word) - 1), roots, words[1..] + orphans)
}
