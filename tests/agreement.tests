// Compares the checker and the pass with their plain versions. Every answer has to be the same.
import random { Rng }
import refcount { Invalid, Module, Optimized, check, optimize, parse }
import /bench/program { Plan, whole_program }
import /src/analysis { analyze }
import /src/optimizer
import ./plain/checker as plain_checker
import ./plain/optimizer as plain_optimizer
import ./generator { random_module }
import ./mutation { malformed, mutated }

fn refusal(attempt: fn() fails Invalid) -> Invalid? {
  attempt() catch error { return error }
  none
}

// Returns whether the module is accepted.
fn expect_agreement(module: Module) -> Bool {
  expected = refusal(() => _ = plain_checker.check(module))
  expect refusal(() => check(module)) == expected
  expect refusal(() => _ = analyze(module, batch_size: 1)) == expected
  if expected is not none { return false }

  (plain_module, plain_tallies) = plain_optimizer.optimize(module)
  expect optimize(module) == Optimized { module: plain_module, tallies: plain_tallies }
  var changed = module
  expect optimizer.optimize(edit changed, batch_size: 1) == plain_tallies
  expect changed == plain_module
  true
}

// Keeps each change that leaves the module right.
fn expect_agreement_after_changes(take module: Module, edit rng: Rng, changes: Size) {
  expect expect_agreement(module)
  for _ in 0..changes {
    changed = mutated(module, edit rng)
    if expect_agreement(changed) { module = changed }
  }
}

test "they agree on any flow of control, with updates in odd places" (seed: u32) {
  set_time_limit(120s)
  var rng = random.new(seed)
  expect_agreement_after_changes(random_module(edit rng), edit rng, 15)
}

test "they agree on small versions of the benchmark's program" (seed: u32) {
  set_time_limit(120s)
  var rng = random.new(seed)
  plan = Plan {
    seed: Int(seed),
    small_functions: 1 + rng.below(6),
    large_functions: rng.below(2),
    large_size: 500,
    start_up_objects: 1 + rng.below(40),
  }

  expect_agreement_after_changes(parse(whole_program(plan)), edit rng, 2)
}

test "they agree on which fault of a malformed module comes first" (seed: u32) {
  set_time_limit(120s)
  var rng = random.new(seed)
  module = random_module(edit rng)
  for _ in 0..10 {
    once = malformed(module, edit rng)
    _ = expect_agreement(once)
    _ = expect_agreement(malformed(once, edit rng))
  }
}

test "they agree on any module at all" (module: Module) { _ = expect_agreement(module) }
