// The names that the printer writes, kept side by side so that they're quick to copy.
import ./lexer { word_at, word_characters }
import ./names { Names }

// A name this short is copied with whatever follows it, which takes one move of a fixed size.
const short_size = 32
const padding = " ".repeat(short_size)

data Span { start: Size, size: Size }

// One of these is reused for many lists of names.
pub type Spellings {
  // A space follows each name, and the padding follows them all.
  text: Text = "",
  spans: List<Span> = [],
  kept: Names = Names.new(),
}

pub fn Spellings.new() -> Spellings { Spellings {} }

// Spells each name as it is.
pub inline fn Spellings.set(edit self, count: Size, name: fn(Size) -> Str) {
  @text.clear()
  @spans.clear()
  for position in 0..count {
    spelling = name(position)
    @spans.push(Span { start: @text.size, size: spelling.size })
    @text.add(spelling)
    @text.push(' ')
  }

  @text.add(padding)
}

// Renames all but the first of each plain name, which is one that the lexer reads as a single word.
pub inline fn Spellings.make_distinct(edit self) {
  @kept.reset(@spans.size)
  var others = List<Size>()
  for position, Span { start, size } in @spans {
    (word, next_number) = (word_at(@text.bytes, start), @kept.words.size)
    is_plain = size > 0 and word.size == size
    if not is_plain or @kept.number(@text, word) != next_number { others.push(position) }
  }

  if others.is_empty() { return }
  for position in others { @rename(position) }
  @text.add(padding)
}

// Two new names can't clash, since each ends with its own position.
fn Spellings.rename(edit self, position: Size) {
  (given, start) = (@spans[position], @text.size)
  for character in @text[given.start..given.start + given.size].char_list() {
    @text.push(
      if u8.of(Int(character)) is some(byte) and word_characters.has(byte) { byte } else { '_' }
    )
  }

  loop {
    @text.add("_{position}")
    if @kept.find(@text, word_at(@text.bytes, start), @text) is none { break }
  }

  @spans[position] = Span { start, size: @text.size - start }
  @text.push(' ')
}

pub inline fn write_name(edit out: List<u8>, spellings: Spellings, index: u32) {
  Span { start, size } = spellings.spans.get(index) else {
    out.extend("?{index}")
    return
  }

  end = out.size + size
  if size <= short_size {
    out.extend(spellings.text.bytes[start..start + short_size])
    out.truncate(end)
  } else {
    out.extend(spellings.text.bytes[start..start + size])
  }
}
