import random
import refcount { Invalid, Module, check, interface, optimize, parse }
import ./externs { keep, weigh }
import ./plain/analysis { analyze }
import ./reshaping { odd_module, reshaped }

test "an interface has just the exports, and marks those that can't store" {
  module = parse("""
    {weigh}
    export fn a(x: borrowed, n: number) -> number \{
      set x.0, n  m = call a(x, n)  k = call weigh(x)  return k
    }
    export fn b(x: owned) -> object \{ return x  dead: set x.1, x  return x }
    fn clear(x: owned) -> number \{ z = nil  set x.1, z  n = load x.0  release x  return n }
    export fn c(x: owned) -> number \{ n = call clear(x)  return n }
    {keep}
    export fn d(x: owned, n: number) -> number \{ m = call keep(x, n)  return m }
    """)

  expect interface(each(module, optimize(module).module)) == parse("""
    extern fn a(x: borrowed, n: number) -> number no_store
    extern fn b(x: owned) -> object no_store
    extern fn c(x: owned) -> number
    extern fn d(x: owned, n: number) -> number
    """)
}

fn expect_right_interface(module: Module) {
  check(module) catch refusal {
    expect interface(module) fails Invalid(error) and error == refusal
    return
  }

  declared = interface(module)
  check(declared)
  expect interface(optimize(module).module) == declared

  var marks = List<Bool?>()
  for id, may_store in analyze(module).may_store {
    if module.functions[id].is_exported { marks.push(not may_store) }
  }

  expect declared.functions.map(function => function.extern?.no_store) == marks
}

test "an interface has the plain marks, outlasts the pass, and fails as check does" (seed: u32) {
  set_time_limit(120s)
  var rng = random.new(seed)
  module = odd_module(edit rng)
  expect_right_interface(module)
  for _ in 0..3 { expect_right_interface(reshaped(module, edit rng)) }
}

test "that goes for any module at all" (module: Module) { expect_right_interface(module) }
