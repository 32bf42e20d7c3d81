// Functions that are declared with no body.
import random
import refcount {
  Extern, Function, Invalid, Module, Parameter, Updates, check, optimize, parse, print,
}
import ./plain/looping { Call }
import ./reshaping { odd_module, without_other_tail_calls }

fn built_module(no_store: Bool = false) -> Module {
  var module = parse("{weigh} {peek}")
  extern = Extern { parameters: [Parameter { value: 0, convention: :borrowed }], no_store }
  module.functions[0] = Function { name: "weigh", result: :number, value_names: ["x"], extern }
  module
}

test "a built extern keeps its position and has a tally of zeros, and its mark saves a pair" {
  (no_store, left) = each((true, 0), (false, 1))
  module = built_module(no_store)
  optimized = optimize(module)
  expect optimized.module.functions[0] == module.functions[0]
  expect optimized.tallies.map(tally => "{tally}") == [
    "weigh: retains 0 -> 0, releases 0 -> 0, in loops 0 -> 0, borrowed 0, transfers 0",
    "peek: retains 1 -> {left}, releases 1 -> {left}, in loops 0 -> 0, borrowed 0, transfers 0",
  ]
}

test "a function with no blocks that isn't an extern is refused" {
  var module = built_module()
  module.functions[0].extern = none
  expect check(module) fails Invalid { message: "fn weigh: it has no blocks", .. }
}

test "an extern that's exported or has blocks is refused" {
  var module = built_module()
  if each(true, false) {
    module.functions[0].is_exported = true
  } else {
    module.functions[0].blocks = module.functions[1].blocks
  }

  expect check(module) fails Invalid { problem: :bad_extern, .. }
}

test "an extern's parameters have to be well formed" {
  (added, complaint) = each(
    (Parameter { value: 0, convention: :number }, "x is defined twice"),
    (Parameter { value: 2, convention: :number }, "there's no value 2"),
    (
      Parameter { value: 1, convention: :borrowed_from(0) },
      "the lender of y isn't an object that's defined before this block",
    ),
  )

  var module = built_module()
  edit function = module.functions[0]
  function.value_names.push("y")
  function.extern = Extern { parameters: [function.parameters()[0], added] }
  expect check(module) fails Invalid { message, .. } and message == "fn weigh: {complaint}"
}

pub const keep = "extern fn keep(x: owned, slot: number) -> number"
pub const weigh = "extern fn weigh(x: borrowed) -> number no_store"
pub const peek = """
  export fn peek(p: borrowed) -> number \{
    y = get p.1  retain y  n = call weigh(y)  release y  return n
  }
  """

test "a field needs a pair around a call only if the extern might store" {
  expect optimize(parse("{peek} {weigh}")).tallies[0].after == Updates {}

  unmarked = "{peek} {weigh}".replace("no_store", "")
  expect optimize(parse(unmarked)).module == parse(unmarked)
  expect check(parse(unmarked.replace("retain y", "").replace("release y", ""))) fails Invalid {
    message: "fn peek, block entry, position 1: y may have been freed",
    ..,
  }
}

test "what an extern takes is transferred, and what it borrows is borrowed" {
  optimized = optimize(parse("""
    {keep}
    fn give(x: owned, k: number) -> number \{ retain x  n = call keep(x, k)  release x  return n }
    fn look(x: owned) -> number \{ n = call weigh(x)  release x  return n }
    {weigh}
    """))

  (give, look) = (optimized.tallies[1], optimized.tallies[2])
  expect give.after == Updates {} and give.transfers == 1 and give.borrowed.is_empty()
  expect look.after == Updates {} and look.borrowed == [0]

  text = print(optimized.module)
  expect text.starts_with("{keep}\n") and text.ends_with("\n{weigh}")
}

// Gives each extern a body that never returns, and so needs no updates, and exports it.
fn with_faked_bodies(module: Module) -> Text {
  lines = print(module).lines().map(line => {
    heading = line.strip_prefix("extern") else return copy line
    store = if line.ends_with("no_store") { "" } else { "z = nil  set z.1, z" }
    "export {heading.trim_suffix("no_store")} \{ {store}  jump again  again: jump again }"
  })

  print(parse(lines.join("\n")))
}

test "but for tail calls, an extern's callers are optimized just as an export's are" (seed: u32) {
  set_time_limit(120s)
  var rng = random.new(seed)
  odd = odd_module(edit rng)
  module = parse(print(without_other_tail_calls(odd, odd.functions.map(_ => List<Call>()))))
  (real, faked) = (optimize(module), optimize(parse(with_faked_bodies(module))))
  expect with_faked_bodies(real.module) == print(faked.module)
  expect real.tallies == faked.tallies
}
