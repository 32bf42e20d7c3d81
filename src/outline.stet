// Finds where each function's text starts and what it's called, so that the functions can then be
// parsed in any order.
import parallel
import ./batches { BatchSize }
import ./lexer { Lexer, Mistake, Word, mistake }
import ./names { Names }

// In a text that has a mistake, this is only right as far as the first function that has one.
pub type Outline {
  // The functions' starts, and then the last one's end.
  pub readonly bounds: List<Size>,
  // The names, side by side so that looking one up stays in the cache.
  spellings: Text,
  names: Names,
}

pub fn Outline.of(text: Str, piece_size: BatchSize) -> Outline {
  var cuts: List<Size> = [0]
  for from in piece_size..text.size by piece_size {
    if text.bytes[from..min(from + piece_size, text.size)].find('\n') is some(at) {
      cuts.push(from + at)
    }
  }

  cuts.push(text.size)
  pieces = parallel.filled_by(cuts.size - 1, piece => survey(text, cuts[piece], cuts[piece + 1]))

  var outline = Outline { bounds: [], spellings: "", names: Names.new() }
  outline.names.reset(pieces.sum(piece => piece.starts.size))
  for piece in pieces {
    outline.bounds.extend(piece.starts)
    offset = outline.spellings.size
    outline.spellings.add(piece.spellings)
    for word in piece.words {
      _ = outline.names.number(outline.spellings, Word { ..word, start: offset + word.start })
    }
  }

  outline.bounds.push(text.size)
  outline
}

// Returns the position of the first function with this name.
pub inline fn Outline.find(self, text: Str, name: Word) -> u32? {
  @names.find(@spellings, name, text)
}

pub inline fn Outline.prefetch(self, name: Word) { @names.prefetch(name) }

// The functions that follow the closing braces in some whole lines of the text. The words are in
// `spellings`.
data Piece { starts: List<Size> = [], spellings: Text = "", words: List<Word> = [] }

const brace_or_slash = ascii_set("}/")

// Outside a comment, a closing brace can only end a function.
fn survey(text: Str, start: Size, end: Size) -> Piece {
  var piece = Piece {}, at = start
  if start == 0 and not piece.add_functions(text, 0) { return piece }
  while text.bytes[at..end].find_in(brace_or_slash) is some(distance) {
    at += distance + 1
    if text.bytes[at - 1] == '/' {
      at += text.bytes[at..end].find_or_end('\n')
    } else if not piece.add_functions(text, at) {
      break
    }
  }

  piece
}

// Adds any externs that start here, since no brace ends them, and then one function with a body.
// Returns false at the end of the text, or at a mistake, which the parser will report.
fn Piece.add_functions(edit self, text: Str, from: Size) -> Bool {
  var lexer = Lexer { text, at: from }
  loop {
    start = lexer.at
    if lexer.is_at_end() { return false }

    @starts.push(start)
    heading = read_heading(edit lexer) catch _ { return false }
    @words.push(Word { ..heading.name, start: @spellings.size })
    @spellings.add(heading.name.spelling(text))
    if not heading.is_extern { return true }
    skip_declaration(edit lexer) catch _ { return false }
  }
}

// Skips what follows an extern's name. It accepts all that the parser does, and more.
fn skip_declaration(edit lexer: Lexer) fails Mistake {
  lexer.expect_mark('(')
  while lexer.word().size > 0 or lexer.eat(':') or lexer.eat(',') {}
  lexer.expect_mark(')')
  lexer.expect_arrow()
  _ = lexer.word()
  _ = eat_no_store(edit lexer)
}

pub data Heading { is_exported: Bool, is_extern: Bool, name: Word }

pub inline fn read_heading(edit lexer: Lexer) -> Heading fails Mistake {
  lexer.skip_to_token()
  is_exported = lexer.eat_keyword("export")
  is_extern = not is_exported and lexer.eat_keyword("extern")
  lexer.skip_to_token()
  if not lexer.eat_keyword("fn") { fail mistake(lexer.at, "expected fn") }
  Heading { is_exported, is_extern, name: lexer.name() }
}

pub inline fn eat_no_store(edit lexer: Lexer) -> Bool {
  lexer.skip_to_token()
  lexer.eat_keyword("no_store")
}
