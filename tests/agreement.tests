// Compares the checker and the pass with their plain versions. Every answer has to be the same.
import random { Rng }
import refcount { Invalid, Module, Optimized, check, optimize, parse }
import /bench/program { Plan, whole_program }
import /src/analysis { analyze }
import /src/optimizer
import ./plain/checker as plain_checker
import ./plain/optimizer as plain_optimizer
import ./crowding { crowded_module }
import ./generator { random_module }
import ./mutation { malformed, mutated }
import ./numbering { numbered }
import ./reshaping { odd_module, reshaped }
import ./verification { is_verified }

fn refusal(attempt: fn() fails Invalid) -> Invalid? {
  attempt() catch error { return error }
  none
}

// Returns whether the module is accepted.
fn expect_agreement(module: Module) -> Bool {
  expected = refusal(() => _ = plain_checker.check(module))
  expect refusal(() => check(module)) == expected
  expect refusal(() => _ = analyze(module, batch_size: 1)) == expected
  expect is_verified(module) == (expected is none)
  if expected is not none {
    expect refusal(() => _ = optimize(module)) == expected
    return false
  }

  (plain_module, plain_tallies) = plain_optimizer.optimize(module)
  expect optimize(module) == Optimized { module: plain_module, tallies: plain_tallies }
  var changed = module
  expect optimizer.optimize(edit changed, batch_size: 1) == plain_tallies
  expect changed == plain_module
  true
}

// Keeps each change that leaves the module right.
fn expect_agreement_after_changes(take module: Module, edit rng: Rng, changes: Size) {
  expect expect_agreement(module)
  for _ in 0..changes {
    changed = mutated(module, edit rng)
    if expect_agreement(changed) { module = changed }
  }
}

test "they agree on any flow of control, with updates in odd places" (seed: u32) {
  set_time_limit(120s)
  var rng = random.new(seed)
  expect_agreement_after_changes(random_module(edit rng), edit rng, 15)
}

test "they agree on modules of odd shapes" (seed: u32) {
  set_time_limit(120s)
  var rng = random.new(seed)
  module = odd_module(edit rng)
  expect expect_agreement(module)
  for _ in 0..5 { _ = expect_agreement(reshaped(module, edit rng)) }
}

test "they agree on modules that loop by tail calls" (seed: u32) {
  set_time_limit(120s)
  var rng = random.new(seed)
  for _ in 0..10 {
    expect expect_agreement(random_module(edit rng, has_tail_calls: true))
  }

  expect_agreement_after_changes(odd_module(edit rng, has_tail_calls: true), edit rng, 5)
}

test "they agree when many references cross many branches" (seed: u32) {
  set_time_limit(120s)
  var rng = random.new(seed)
  for _ in 0..3 { expect expect_agreement(crowded_module(edit rng)) }
}

test "they agree on small versions of the benchmark's program" (seed: u32) {
  set_time_limit(120s)
  var rng = random.new(seed)
  plan = Plan {
    seed: Int(seed),
    small_functions: 1 + rng.below(6),
    large_functions: rng.below(2),
    large_size: 500,
    start_up_objects: 1 + rng.below(40),
  }

  expect_agreement_after_changes(parse(whole_program(plan)), edit rng, 2)
}

test "they agree on which fault of a malformed module comes first" (seed: u32) {
  set_time_limit(120s)
  var rng = random.new(seed)
  module = random_module(edit rng)
  for _ in 0..10 {
    once = malformed(module, edit rng)
    _ = expect_agreement(once)
    _ = expect_agreement(malformed(once, edit rng))
  }
}

test "they agree on any module at all" (module: Module) { _ = expect_agreement(module) }

// Random modules seldom have the shapes below.
const callees = """
  export fn eat(a: owned) -> number \{ n = load a.0  release a  return n }
  fn choose(a: owned, b: borrowed) -> number \{
    n = load b.0  branch n, l, r
    l: jump j(a)
    r: release a  fresh = new()  jump j(fresh)
    j(d: owned): release d  return n
  }
  """

// This takes a function past its limit, so that its stretches are tied.
const costly_transfers = """
  {numbered(50, "item# = new()")}
  {numbered(50, "retain item#  error# = call eat(item#)  branch n, cleanup, next#  next#:")}
  jump cleanup  cleanup: {numbered(50, "release item#")}
  """

fn expect_agreement_on(body: Str) {
  for start in ["", costly_transfers] {
    text = "export fn f(x: owned, n: number) -> number \{ {start} {body} } {callees}"
    expect expect_agreement(parse(text))
  }
}

test "they agree on the order of the releases on one edge" {
  expect_agreement_on("""
    y = new()  z = new()  release x  branch n, l, j
    l: retain y  retain z  pair = new(y, z)  release pair  jump j
    j: release y  release z  return n
    """)
}

test "they agree on the order of the new blocks for both sides of a branch" {
  expect_agreement_on("""
    branch n, l, r
    l: retain x  m = call eat(x)  branch n, j, k
    r: branch n, j, k
    j: release x  return n
    k: release x  return n
    """)
}

test "they agree where a value is a keeper on only one side of a join" {
  keeps = "retain y  release x  a = load y.0  jump j"
  shares = "retain y  retain x  m = call eat(x)  b = load y.0  release x  jump j"
  (left, right) = each((keeps, shares), (shares, keeps))
  expect_agreement_on("y = get x.1  branch n, l, r  l: {left}  r: {right}  j: release y  return n")
}

test "they agree where a callee changes just before its caller's turn" {
  expect_agreement_on("""
    y = get x.1  retain y  jump j(y)
    j(c: owned): m = call choose(x, c)  release c  return m
    """)
}

test "they agree on a loop that's too long to search" {
  // Only the next turn needs x, which a missing merge would hide.
  reads = List.filled_by(100, i => "r{i} = load x.0").join("  ")
  expect_agreement_on("""
    jump again
    again: {reads}  retain x  m = call eat(x)  branch n, again, done
    done: release x  return n
    """)
}

test "they agree on a join with many edges, of which only some need a release" {
  sides = List.filled_by(3, i => each("j, b{i}", "b{i}, j"))
  gift = each(0..3)
  steps = List.filled_by(3, i => {
    "branch n, {sides[i]}  b{i}: {if i == gift { "retain x  m = call eat(x)" } else { "" }}"
  })

  expect_agreement_on("""
    branch n, {each("l, r", "r, l")}
    l: {steps.join("  ")}  jump j
    r: branch n, j, s
    s: jump j
    j: release x  return n
    """)
}
