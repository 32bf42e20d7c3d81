// Functions that are declared with no body.
import refcount { Extern, Function, Invalid, Module, Parameter, check, optimize, parse }

// The extern takes the place of a function with a faked body.
fn built_module(no_store: Bool = false) -> Module {
  var module = parse("""
    fn weigh(x: borrowed) -> number \{ n = constant 0  return n }
    export fn peek(p: borrowed) -> number \{
      y = get p.1  retain y  n = call weigh(y)  release y  return n
    }
    """)

  extern = Extern { parameters: [Parameter { value: 0, convention: :borrowed }], no_store }
  module.functions[0] = Function { name: "weigh", result: :number, value_names: ["x"], extern }
  module
}

test "a built extern keeps its position and has a tally of zeros, and its mark saves a pair" {
  (no_store, left) = each((true, 0), (false, 1))
  module = built_module(no_store)
  optimized = optimize(module)
  expect optimized.module.functions[0] == module.functions[0]
  expect optimized.tallies.map(tally => "{tally}") == [
    "weigh: retains 0 -> 0, releases 0 -> 0, in loops 0 -> 0, borrowed 0, transfers 0",
    "peek: retains 1 -> {left}, releases 1 -> {left}, in loops 0 -> 0, borrowed 0, transfers 0",
  ]
}

test "a function with no blocks that isn't an extern is refused" {
  var module = built_module()
  module.functions[0].extern = none
  expect check(module) fails Invalid { message: "fn weigh: it has no blocks", .. }
}

test "an extern that's exported or has blocks is refused" {
  var module = built_module()
  if each(true, false) {
    module.functions[0].is_exported = true
  } else {
    module.functions[0].blocks = module.functions[1].blocks
  }

  expect check(module) fails Invalid { problem: :bad_extern, .. }
}

test "an extern's parameters have to be well formed" {
  (added, complaint) = each(
    (Parameter { value: 0, convention: :number }, "x is defined twice"),
    (Parameter { value: 2, convention: :number }, "there's no value 2"),
    (
      Parameter { value: 1, convention: :borrowed_from(0) },
      "the lender of y isn't an object that's defined before this block",
    ),
  )

  var module = built_module()
  edit weigh = module.functions[0]
  weigh.value_names.push("y")
  weigh.extern = Extern { parameters: [weigh.parameters()[0], added] }
  expect check(module) fails Invalid { message, .. } and message == "fn weigh: {complaint}"
}
