// Finds where each function's text starts and what it's called, so that the functions can then be
// parsed in any order.
import parallel
import ./batches { BatchSize }
import ./lexer { Lexer, Mistake, Word, mistake }
import ./names { Names }

// In a text that has a mistake, this is only right as far as the first function that has one.
pub type Outline {
  // The functions' starts, and then the last one's end.
  pub readonly bounds: List<Size>,
  // The names, side by side so that looking one up stays in the cache.
  spellings: Text,
  names: Names,
}

pub fn Outline.of(text: Str, piece_size: BatchSize) -> Outline {
  var cuts: List<Size> = [0]
  for from in piece_size..text.size by piece_size {
    if text.bytes[from..min(from + piece_size, text.size)].find('\n') is some(at) {
      cuts.push(from + at)
    }
  }

  cuts.push(text.size)
  pieces = parallel.filled_by(cuts.size - 1, piece => survey(text, cuts[piece], cuts[piece + 1]))

  var outline = Outline { bounds: [], spellings: "", names: Names.new() }
  outline.names.reset(pieces.sum(piece => piece.starts.size))
  for piece in pieces {
    outline.bounds.extend(piece.starts)
    offset = outline.spellings.size
    outline.spellings.add(piece.spellings)
    for word in piece.words {
      _ = outline.names.number(outline.spellings, Word { ..word, start: offset + word.start })
    }
  }

  outline.bounds.push(text.size)
  outline
}

// Returns the position of the first function with this name.
pub inline fn Outline.find(self, text: Str, name: Word) -> u32? {
  @names.find(@spellings, name, text)
}

pub inline fn Outline.prefetch(self, name: Word) { @names.prefetch(name) }

// The functions that start in some whole lines of the text. The words are in `spellings`.
data Piece { starts: List<Size> = [], spellings: Text = "", words: List<Word> = [] }

const brace_or_slash = ascii_set("}/")

// Outside a comment, a closing brace can only end a function.
fn survey(text: Str, start: Size, end: Size) -> Piece {
  var piece = Piece {}, at = start
  if start == 0 and not piece.add_function(text, 0) { return piece }
  while text.bytes[at..end].find_in(brace_or_slash) is some(distance) {
    at += distance + 1
    if text.bytes[at - 1] == '/' {
      at += text.bytes[at..end].find_or_end('\n')
    } else if not piece.add_function(text, at) {
      break
    }
  }

  piece
}

// Returns false at the end of the text, or at a mistake, which the parser will report.
fn Piece.add_function(edit self, text: Str, start: Size) -> Bool {
  var lexer = Lexer { text, at: start }
  if lexer.is_at_end() { return false }

  @starts.push(start)
  heading = read_heading(edit lexer) catch _ { return false }
  @words.push(Word { ..heading.name, start: @spellings.size })
  @spellings.add(heading.name.spelling(text))
  true
}

pub data Heading { is_exported: Bool, name: Word }

pub inline fn read_heading(edit lexer: Lexer) -> Heading fails Mistake {
  lexer.skip_to_token()
  is_exported = lexer.eat_keyword("export")
  lexer.skip_to_token()
  if not lexer.eat_keyword("fn") { fail mistake(lexer.at, "expected fn") }
  Heading { is_exported, name: lexer.name() }
}
