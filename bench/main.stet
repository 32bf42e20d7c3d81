// Times the package on a large program.
//
//     bench > program.rc          writes the program
//     bench program.rc > out.rc   parses, optimizes and prints it, and logs how long each took
import io
import refcount
import ./program { Plan, whole_program }

fn main() {
  [file] = Env.args() else {
    Console.print(whole_program(Plan {}))
    return
  }

  text = io.read_text("{file}")
  start = Clock.monotonic()
  module = refcount.parse(text)
  parsed_at = Clock.monotonic()
  optimized = refcount.optimize(module)
  optimized_at = Clock.monotonic()
  printed = refcount.print(optimized.module)
  printed_at = Clock.monotonic()

  Console.print(printed)
  for tally in optimized.tallies { Console.print("// {tally}") }
  (parsing, optimizing, printing) =
    (parsed_at - start, optimized_at - parsed_at, printed_at - optimized_at)

  Log.line("parse {parsing.ms()} ms, optimize {optimizing.ms()} ms, print {printing.ms()} ms")
}
