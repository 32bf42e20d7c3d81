// A model of objects with real counts. Memory is never reused, so a count of 0 means freed.

// A number's value can't matter to memory, so the model leaves it out.
pub spec type Word = number | nil | object(address: Int)

pub spec data Object { count: Int, fields: List<Word> }
pub spec data Heap { objects: List<Object>, kept_by_externs: List<Word> }

pub spec fn Heap.count(self, word: Word) -> Int {
  if word is :object(at) and 0 <= at < @objects.size { @objects[at].count } else { 0 }
}

pub spec fn Heap.fields(self, word: Word) -> [Word] {
  if word is :object(at) and 0 <= at < @objects.size { @objects[at].fields } else { [] }
}

pub spec fn Heap.is_usable(self, word: Word) -> Bool { word is not :object(_) or @count(word) > 0 }

// Each object's count is exactly its number of owners: the roots, the externs, and the fields of
// objects that haven't been freed. So a count that's too high, which is a leak, is ruled out too.
pub spec fn Heap.is_balanced(self, roots: [Word]) -> Bool {
  opaque

  every word: Word {
    if word is :object(_) { @roots_holding(word) == roots.count_of(word) }
  }
}

// The part of an object's count that belongs to no field and no extern.
pub spec fn Heap.roots_holding(self, word: Word) -> Int {
  @count(word) - @fields_holding(word) - @kept_by_externs.count_of(word)
}

pub spec fn Heap.fields_holding(self, word: Word) -> Int {
  claim result >= 0

  @objects.sum(object => if object.count > 0 { object.fields.count_of(word) } else { 0 })
}

// No field has been overwritten.
pub spec fn is_unstored(before: Heap, after: Heap) -> Bool {
  after.objects.size >= before.objects.size
    and every at, object in before.objects { after.objects[at].fields == object.fields }
}

pub spec fn Heap.with_object(self, fields: [Word]) -> Heap {
  Heap { ..self, objects: @objects + [Object { count: 1, fields }] }
}

pub spec fn Heap.with_count(self, word: Word, count: Int) -> Heap {
  @with_contents(word, Object { count, fields: @fields(word) })
}

pub spec fn Heap.with_contents(self, word: Word, contents: Object) -> Heap {
  if word is :object(at) and 0 <= at < @objects.size {
    Heap { ..self, objects: @objects.with_item_at(at, contents) }
  } else {
    self
  }
}

// Releases each word, and the fields of each object that this frees. It returns none if one of
// them has been freed already.
pub spec fn Heap.released(self, words: [Word]) -> Heap? {
  decreases (@total(), words.size)

  word = words.first() else return self
  if word is not :object(_) { return @released(words[1..]) }
  if @count(word) <= 0 { return none }

  orphans = if @count(word) == 1 { @fields(word) } else { [] }
  @with_count(word, @count(word) - 1).released(words[1..] + orphans)
}

pub spec fn Heap.total(self) -> Int {
  claim result >= 0

  @objects.sum(object => max(object.count, 0))
}
