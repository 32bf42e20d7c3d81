// Numbers the names in a text, in the order that they're first seen.
import ./lexer { Word, scrambled }

pub type Names {
  // Where each name was first seen.
  pub readonly words: List<Word> = [],
  // A hash table that's at most a quarter full. A slot holds a name's number plus 1, or else 0.
  slots: List<u32> = [0, 0, 0, 0],
}

pub fn Names.new() -> Names { Names {} }

// Forgets every name. The table grows by itself if more than the expected number follow.
pub fn Names.reset(edit self, expected: Size) {
  @words.clear()
  @slots.clear()
  @slots.grow_to(4 << expected.bit_width(), 0)
}

// Returns the number of a word in the text, which is a new one if the name is new.
pub inline fn Names.number(edit self, text: Str, word: Word) -> u32 {
  slot = @slot_for(text, word, text)
  if @slots[slot] != 0 { return @slots[slot] - 1 }

  number = u32(@words.size)
  @words.push(word)
  @slots[slot] = number + 1
  if 4 * @words.size > @slots.size { @grow(text) }
  number
}

// Looks up a word from another text.
pub inline fn Names.find(self, text: Str, word: Word, other_text: Str) -> u32? {
  found = @slots[@slot_for(text, word, other_text)]
  if found == 0 { none } else { found - 1 }
}

pub inline fn Names.prefetch(self, word: Word) {
  @words.prefetch(Int(@slots[@first_slot(word)]) - 1)
}

inline fn Names.first_slot(self, word: Word) -> Int {
  Int.wrap(scrambled(word.head +% (word.tail *% 0x4f6c_dd1d))) & (@slots.size - 1)
}

inline fn Names.slot_for(self, text: Str, word: Word, word_text: Str) -> Int {
  var slot = @first_slot(word)
  while @slots[slot] != 0 {
    known = @words[@slots[slot] - 1]
    if known.head == word.head and known.tail == word.tail {
      if not word.is_long() or is_same_spelling(text, known, word_text, word) { break }
    }

    slot = (slot + 1) & (@slots.size - 1)
  }

  slot
}

fn is_same_spelling(text: Str, word: Word, other_text: Str, other: Word) -> Bool {
  word.spelling(text) == other.spelling(other_text)
}

fn Names.grow(edit self, text: Str) {
  @slots = List.filled(2 * @slots.size, 0)
  for number in 0..@words.size {
    slot = @slot_for(text, @words[number], text)
    @slots[slot] = u32(number + 1)
  }
}
