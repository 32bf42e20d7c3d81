// Splits text into words and marks, which whitespace and `//` comments may separate.
import masks

// Counting lines takes a pass over the text, so that's left until the first mistake is known.
pub data Mistake { offset: Size, message: Text }

// A run of letters, digits and underscores, which may be empty. `head` and `tail` hold its first 16
// bytes, padded with zeros. In a longer word, `tail` is a hash of all that follows the head, with
// the top bit set, which no ASCII has.
pub data Word { start: Int, size: Int, head: u64, tail: u64 }

const packed_size = 16
const long_mark: u64 = 1 << 63

pub inline fn Word.is_long(self) -> Bool { @tail & long_mark != 0 }

pub inline fn Word.spelling(self, text: Str) -> Str { text[@start..@start + @size] }

// Here and below, a literal of at most 8 bytes compiles to one comparison.
pub inline fn Word.spells(self, literal: Str) -> Bool {
  @head == packed(literal) and @size == literal.size
}

inline fn packed(literal: Str) -> u64 {
  var bits: u64 = 0
  for index in 0..literal.size { bits |= u64(literal.bytes[index]) << (8 * index) }
  bits
}

// Its methods are all inline, so that a lexer in a local variable stays in registers. Any spacing
// is accepted, but the printer's is read fastest.
pub data Lexer { text: Str, at: Size }

inline fn Lexer.next_bytes(self) -> u64 {
  if @at + 8 <= @text.size { return @text.bytes.load_le64(@at) }
  last_bytes(@text.bytes, @at)
}

fn last_bytes(text: [u8], at: Size) -> u64 { text[at..].load_le64_padded() }

// Consumes these very bytes if they come next.
pub inline fn Lexer.eat_usual(edit self, literal: Str) -> Bool {
  if @next_bytes() & low_bytes(literal.size) != packed(literal) { return false }
  @at += literal.size
  true
}

pub inline fn Lexer.skip_usual(edit self, whitespace: Str) { _ = @eat_usual(whitespace) }

// Consumes a keyword and its space, if a name follows at once.
pub inline fn Lexer.eat_before_name(edit self, literal: Str) -> Bool {
  if not @eat_usual(literal) { return false }
  if @text.get(@at) is some(byte) and word_characters.has(byte) { return true }
  @at -= literal.size
  false
}

pub inline fn Lexer.skip_to_token(edit self) { @at = next_token(@text.bytes, @at) }

fn next_token(text: [u8], from: Size) -> Size {
  var at = from
  while at < text.size {
    match text[at] {
      ' ' | '\n' | '\t' | '\r' | 0x0c => at += 1
      '/' if text.get(at + 1) == '/' => at += text[at..].find_or_end('\n')
      else => break
    }
  }

  at
}

// Moves to the next token, and returns its first byte, or 0 at the end of the text.
pub inline fn Lexer.peek(edit self) -> u8 {
  if @text.get(@at) is some(byte) and byte > ' ' and byte != '/' { return byte }
  @skip_to_token()
  @text.get(@at) else 0
}

pub inline fn Lexer.is_at_end(edit self) -> Bool {
  @skip_to_token()
  @at == @text.size
}

pub inline fn Lexer.eat(edit self, mark: u8) -> Bool {
  if @peek() != mark { return false }
  @at += 1
  true
}

pub inline fn Lexer.eat_after_space(edit self, mark: u8) -> Bool {
  @skip_usual(" ")
  @eat(mark)
}

pub inline fn Lexer.expect_mark(edit self, mark: u8) fails Mistake {
  if not @eat(mark) { fail missing_mark(@at, mark) }
}

pub inline fn Lexer.expect_comma(edit self) fails Mistake {
  if not @eat_usual(", ") { @expect_mark(',') }
}

fn missing_mark(offset: Size, mark: u8) -> Mistake {
  Mistake { offset, message: "expected `{Char(mark)}`" }
}

pub inline fn Lexer.expect_arrow(edit self) fails Mistake {
  if @peek() != '-' or @text.get(@at + 1) != '>' { fail mistake(@at, "expected `->`") }
  @at += 2
}

pub fn mistake(offset: Size, message: Str) -> Mistake { Mistake { offset, message } }

pub inline fn Lexer.word(edit self) -> Word {
  word = short_word_at(@text.bytes, @at) else next_word(@text.bytes, @at)
  @at = word.start + word.size
  word
}

pub inline fn Lexer.name(edit self) -> Word fails Mistake {
  word = @word()
  if word.size == 0 { fail mistake(@at, "expected a name") }
  word
}

// The lexer has to be at a token.
pub inline fn Lexer.eat_keyword(edit self, literal: Str) -> Bool {
  if @next_bytes() & low_bytes(literal.size) != packed(literal) { return false }
  after = @text.get(@at + literal.size) else 0
  if after != ' ' and word_characters.has(after) { return false }
  @at += literal.size
  if after == ' ' { @at += 1 }
  true
}

// The sums move the letters, and then the digits, to the lowest signed bytes, since vectors only
// compare those in one step.
inline fn ends_word(byte: u8) -> Bool {
  letter = i8.wrap((byte | 0x20) +% (128 - 'a'))
  digit = i8.wrap(byte +% (128 - '0'))
  (letter > -128 + 25) & (digit > -128 + 9) & (byte != '_')
}

// For each size of word, the bytes of its head and its tail that it fills.
const filled_bytes = List.filled_by(packed_size, size => (low_bytes(size), low_bytes(size - 8)))

inline fn low_bytes(count: Int) -> u64 {
  if count >= 8 { u64.max_value() } else { (u64(1) << (8 * max(count, 0))) - 1 }
}

inline fn short_word_at(text: [u8], start: Size) -> Word? {
  if start + packed_size > text.size { return none }
  row = text[start..start + packed_size]
  size = masks.bitmask_x16(lane => ends_word(row[lane])).trailing_zeros()
  if not (0 < size < packed_size) { return none }

  (head, tail) = filled_bytes[size]
  Word { start, size, head: row.load_le64(0) & head, tail: row.load_le64(8) & tail }
}

pub const word_characters = ascii_set_where(byte => not ends_word(byte))

fn next_word(text: [u8], from: Size) -> Word { word_at(text, next_token(text, from)) }

pub inline fn word_at(text: [u8], start: Size) -> Word {
  short_word_at(text, start) else any_word_at(text, start)
}

fn any_word_at(text: [u8], start: Size) -> Word {
  bytes = text[start..text.skip(start, word_characters)]
  var tail = bytes[min(8, bytes.size)..].load_le64_padded()
  for at in packed_size..bytes.size by 8 {
    tail = scrambled(tail) +% bytes.load_le64(min(at, bytes.size - 8))
    tail |= long_mark
  }

  Word { start, size: bytes.size, head: bytes.load_le64_padded(), tail }
}

pub inline fn scrambled(bits: u64) -> u64 {
  factor: u64 = 0x9e37_79b9_7f4a_7c15
  (bits *% factor) ^ bits.mul_high(factor)
}

// Reads digits, and returns none if there aren't any or they don't fit in 32 bits.
pub inline fn Lexer.small_number(edit self) -> u32? {
  start = @at
  var number = 0
  while @text.get(@at) is some(byte) and byte.is_digit() {
    number = 10 * number + Int(byte - '0')
    if number > u32.max_value() { return none }
    @at += 1
  }

  if @at == start { none } else { u32(number) }
}

const number_characters = ascii_set("-0123456789")

pub inline fn Lexer.number(edit self) -> Int? {
  start = @at
  if @small_number() is some(number) and @text.get(@at) != '-' { return number }
  @at = @text.bytes.skip(start, number_characters)
  @text.bytes[start..@at].to_int()
}
