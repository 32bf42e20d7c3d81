// Functions that never return. A caller's release after a call to one would never run.
import random
import refcount { Block, Function, Module }
import ./generator { random_module }
import ./machine { Options, run }
import ./rules { checked_optimize, expect_rewrite }

fn server(ending: Str) -> Text {
  """
    export fn main(k: number) -> number \{ c = new(k)  r = call serve(c)  return r }
    fn serve(c: owned) -> number \{ n = load c.0  release c  jump spin  spin: {ending} }
    """
}

test "a function that can't reach a return keeps its parameter owned, and so do its callers" {
  text = server(each("jump spin", "jump spin  out: return n"))
    + "fn start(c: owned) -> number \{ r = call serve(c)  return r }"

  expect expect_rewrite(text, text).all(tally => tally.borrowed.is_empty())
}

test "one that can reach a return borrows it" {
  text = server("branch n, spin, out  out: return n")
  _ = expect_rewrite(
    text,
    text.replace("owned", "borrowed").replace("release c", "").replace("(c)", "(c)  release c"),
  )
}

// A private function that does the same work, and then loops forever where it would have returned.
fn endless(take function: Function) -> Function {
  spin = u32(function.blocks.size)
  for edit block in function.blocks {
    :return(value) = block.exit else continue
    if function.result == :object { block.instructions.push(:release(value)) }
    block.exit = :jump(spin, [])
  }

  function.blocks.push(Block { label: "spin", exit: :jump(spin, []) })
  Function { ..function, name: "serve", is_exported: false }
}

// Has the first function only pass its arguments to an endless version of itself. Calls to it go to
// a copy that still returns.
fn as_server(take module: Module) -> Module {
  (first, moved_to) = (copy module.functions[0], u32(module.functions.size))
  module.functions += [Function { ..first, name: "moved" }, endless(first)]
  for edit function in module.functions {
    for edit block in function.blocks {
      for edit instruction in block.instructions {
        if edit instruction is :call(_, callee, _) and callee == 0 { callee = moved_to }
      }
    }
  }

  edit main = module.functions[0]
  (result, parameters) = (u32(main.value_names.size), copy main.parameters())
  main.value_names.push("result")
  main.blocks = [
    Block {
      label: "entry",
      instructions: [:call(result, moved_to + 1, parameters.map(parameter => parameter.value))],
      parameters,
      exit: :return(result),
    },
  ]

  module
}

test "a server that never returns frees as much as it did before the pass" (seed: u32) {
  set_time_limit(120s)
  var rng = random.new(seed)
  before = as_server(random_module(edit rng))
  after = checked_optimize(before).module
  has_callback = before.functions.any(function => function.extern?.no_store == false)
  for path in 0..8 {
    options = Options { size: 4, branch_seed: path, fuel: 300 }
    (was_left, left) = (run(before, options).never_freed, run(after, options).never_freed)

    // A callback never returns either, and a transfer may free what its caller still held.
    if has_callback and (was_left, left) is (some(most), some(count)) {
      expect count <= most
    } else {
      expect left == was_left
    }
  }
}
