// Optimizes the module in the file that's named, or else lists.rc, and prints it with its tallies.
import io
import refcount

const sample: Str = embed "lists.rc"

fn main() -> u8 {
  text: Text = match Env.args() {
    [] => sample
    [file] => io.read_text("{file}")
    else => {
      Log.line("usage: demo [FILE]")
      return 2
    }
  }

  optimized = refcount.optimize(refcount.parse(text))
  Console.print("{refcount.print(optimized.module)}\n")
  for tally in optimized.tallies { Console.print("// {tally}") }
  0
}
