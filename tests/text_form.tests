// Compares the parser and the printer with their plain versions.
import random { Rng }
import refcount { Module, ParseError }
import /bench/program { Plan, whole_program }
import /src/parser
import /src/printer
import ./generator { random_module }
import ./plain/parser as plain_parser
import ./plain/printer as plain_printer

type Outcome = parsed(Module) | refused(ParseError)

fn outcome(read_text: fn() -> Module fails ParseError) -> Outcome {
  :parsed(read_text() catch error { return :refused(error) })
}

fn expect_same_parse(text: Str) {
  expected = outcome(() => plain_parser.parse(text))
  expect outcome(() => parser.parse(text)) == expected
  expect outcome(() => parser.parse(text, batch_size: 40)) == expected
}

fn expect_same_print(module: Module) { expect printer.print(module) == plain_printer.print(module) }

const lists: Str = embed "../demo/lists.rc"

const spacing = "| |\n|\t\r|\u{c}|\u{b}|\u{0}|é|/|//|// } fn é\n"
const marks = "}|\{|(|)|,|:|.|=|-|->|0|4294967295|99999999999999999999"
const words = "fn|export|f0|entry|retain|release|return|jump|constant|constants|borrowed|from"
const long_words = "sixteen_letters_|a_name_that_runs_past_thirty_two_bytes"
const extern_words = "extern|no_store| no_store|extern fn g() -> number "

const scraps =
  "{spacing}|{marks}|{words}|{long_words}|{extern_words}".split('|').map(scrap => copy scrap)

// Replaces a few bytes, or all that follow them, with a scrap.
fn damaged(text: Str, edit rng: Rng) -> Text {
  before = text.first_bytes(rng.below(text.size + 1))
  rest = text[before.size..]
  kept = if rng.chance(0.05) { 0 } else { max(rest.size - rng.below(3) * rng.below(4), 0) }
  "{before}{scraps[rng.below(scraps.size)]}{rest.last_bytes(kept)}"
}

// Gives the names any length, and changes what separates the tokens.
fn respelled(text: Str, edit rng: Rng) -> Text {
  padding = "_".repeat(rng.below(40))
  gap = ["  ", "\t", " \r\n", " // } é\n"][rng.below(4)]
  var changed = text.replace("v1", "v{padding}1").replace("f1", "f{padding}1")
  if rng.chance(0.3) { changed = changed.replace(" = ", "=").replace(", ", ",") }
  if rng.chance(0.3) {
    changed = changed.replace("\n  ", " ").replace("}\n\n", "}").replace("\n\n", " ")
  }

  for mark in ["}", ",", "(", ")", ":", "."] {
    if rng.chance(0.3) { changed = changed.replace(mark, "{gap}{mark}{gap}") }
  }

  changed
}

test "a module is read and written as the plain versions do it" (seed: u32) {
  set_time_limit(120s)
  var rng = random.new(seed)
  text = respelled(plain_printer.print(random_module(edit rng)), edit rng)
  expect_same_parse(text)
  expect_same_print(parser.parse(text))
}

test "damaged text gets the plain parser's answer or complaint" (seed: u32) {
  set_time_limit(120s)
  var rng = random.new(seed)
  text = if rng.chance(0.3) { copy lists } else { plain_printer.print(random_module(edit rng)) }
  for _ in 0..10 {
    once = damaged(text, edit rng)
    expect_same_parse(once)
    expect_same_parse(damaged(once, edit rng))
  }
}

test "a text can be cut off anywhere" {
  set_time_limit(120s)
  for end in 0..=lists.size { expect_same_parse(lists[..end]) }
}

test "a small version of the benchmark's program is read and written alike" {
  set_time_limit(120s)
  text = whole_program(Plan {
    small_functions: 40,
    large_functions: 1,
    large_size: 1000,
    start_up_objects: 40,
  })

  expect_same_parse(text)
  expect_same_print(parser.parse(text))
}

test "any text at all is parsed alike" (text: Text) { expect_same_parse(text) }

test "any module at all is printed alike" (module: Module) { expect_same_print(module) }
