// Functions that never return. A caller's release after a call to one would never run.
import random
import refcount { Block, Function, Module }
import ./generator { random_module }
import ./machine { Options, run }
import ./toolbox { checked_optimize, expect_rewrite }

fn server(ending: Str) -> Text {
  """
    export fn main(k: number) -> number \{ c = new(k)  r = call serve(c)  return r }
    fn serve(c: owned) -> number \{ n = load c.0  release c  jump spin  spin: {ending} }
    """
}

test "a function that can't reach a return keeps its parameter owned, and so do its callers" {
  text = server(each("jump spin", "jump spin  out: return n"))
    + "fn start(c: owned) -> number \{ r = call serve(c)  return r }"

  expect expect_rewrite(text, text).all(tally => tally.borrowed.is_empty())
}

test "one that can reach a return borrows it" {
  text = server("branch n, spin, out  out: return n")
  _ = expect_rewrite(
    text,
    text.replace("owned", "borrowed").replace("release c", "").replace("(c)", "(c)  release c"),
  )
}

test "so does one whose return only comes after a call that never ends" {
  text = """
    fn start(c: owned) -> number \{ n = load c.0  release c  r = call spin(n)  return r }
    fn spin(n: number) -> number \{ jump again  again: jump again }
    """

  _ = expect_rewrite(text, text.replace("owned", "borrowed").replace("release c", ""))
}

test "a function that can't reach a return still borrows its loop's cursor" {
  tallies = expect_rewrite(
    """
      fn serve(list: owned) -> number \{
        retain list  jump head(list)
        head(c: owned): next = get c.2  retain next  release c  jump head(next)
      }
      """,
    """
      fn serve(list: owned) -> number \{
        jump head(list)
        head(c: borrowed from list): next = get c.2  jump head(next)
      }
      """,
  )

  expect "{tallies[0]}"
    == "serve: retains 2 -> 0, releases 1 -> 0, in loops 2 -> 0, borrowed 0, transfers 0"
}

// A private function that does the same work, and then loops forever where it would have returned.
fn endless(take function: Function) -> Function {
  spin = u32(function.blocks.size)
  for edit block in function.blocks {
    :return(value) = block.exit else continue
    if function.result == :object { block.instructions.push(:release(value)) }
    block.exit = :jump(spin, [])
  }

  function.blocks.push(Block { label: "spin", exit: :jump(spin, []) })
  Function { ..function, name: "serve", is_exported: false }
}

// Adds an endless version of the first function, and then an export that only calls it.
fn with_server(take module: Module) -> Module {
  first = copy module.functions[0]
  (serve, result) = (u32(module.functions.size), u32(first.value_names.size))
  entry = Block {
    label: "entry",
    parameters: first.parameters(),
    instructions: [:call(result, serve, first.parameters().map(parameter => parameter.value))],
    exit: :return(result),
  }

  var main = Function { ..first, name: "main", blocks: [entry] }
  main.value_names.push("result")
  module.functions += [endless(first), main]
  module
}

fn expect_as_much_freed(seed: u32) {
  var rng = random.new(seed)
  before = with_server(random_module(edit rng))
  after = checked_optimize(before).module
  for path in 0..8 {
    options = Options { start: before.functions.size - 1, size: 4, branch_seed: path, fuel: 300 }
    expect run(after, options).never_freed == run(before, options).never_freed
  }
}

test "a server that never returns frees as much as it did before the pass" (seed: u32) {
  set_time_limit(120s)
  expect_as_much_freed(seed)
}

test "so does one whose externs call back" { expect_as_much_freed(each(48, 2_600_734_783)) }
