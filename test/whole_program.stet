// Runs the benchmark's whole program through the package and through its plain version, and
// compares every answer. Unlike the other tests, this has several cores at work together.
import refcount { Optimized }
import /bench/program { Plan, whole_program }
import /tests/gains { function_that_gains }
import /tests/plain/optimizer as plain_optimizer
import /tests/plain/parser as plain_parser
import /tests/plain/printer as plain_printer

fn main() -> u8 {
  text = whole_program(Plan { seed: Env.args().first()?.to_int() else 1 })
  module = refcount.parse(text)
  if module != plain_parser.parse(text) { return differs("parse") }

  optimized = refcount.optimize(module)
  (expected, tallies) = plain_optimizer.optimize(module)
  if optimized != Optimized { module: expected, tallies } { return differs("optimize") }
  if refcount.print(optimized.module) != plain_printer.print(optimized.module) {
    return differs("print")
  }

  if function_that_gains(module, optimized.module) is some(name) {
    Log.line("a run of {name} gains updates")
    return 1
  }

  0
}

fn differs(call: Str) -> u8 {
  Log.line("{call} differs from its plain version")
  1
}
