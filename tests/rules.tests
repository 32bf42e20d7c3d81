// Tries the rules of NOTES.md on random modules, by running them before and after the pass.
import random
import refcount { Function, Module, optimize, parse }
import /src/limit { extent_of }
import ./crowding { crowded_module }
import ./gains { function_that_gains, reachable_blocks }
import ./generator { random_module }
import ./machine { Options, run }
import ./mutation { mutated }
import ./plain_checker { follows_the_rules, is_accepted }
import ./reshaping { odd_module }

pub fn expect_rules(before: Module, after: Module) {
  expect follows_the_rules(after) and is_accepted(after)
  expect function_that_gains(before, after) == none
  for id, function in before.functions {
    expect_same_interface(function, after.functions[id])
    expect_same_dead_blocks(function, after.functions[id])
    expect extent_of(function).allows(after.functions[id])
  }

  for path in 0..8 {
    options = Options { size: 4, branch_seed: path, fuel: 300 }
    (old_run, new_run) = (run(before, options), run(after, options))
    expect new_run.behavior == old_run.behavior
    if old_run.behavior.returned is not none { expect new_run.updates <= old_run.updates }
  }
}

fn expect_same_interface(before: Function, after: Function) {
  expect (after.name, after.is_exported, after.result)
    == (before.name, before.is_exported, before.result)
  if before.is_extern() { expect after == before }
  if before.is_exported { expect after.parameters() == before.parameters() }
}

fn expect_same_dead_blocks(before: Function, after: Function) {
  reached = reachable_blocks(before)
  for id, block in before.blocks {
    if not reached.has(u32(id)) { expect after.blocks[id] == block }
  }
}

test "the rules hold for a simple compiler's code, and for a second pass over it" (seed: u32) {
  set_time_limit(120s)
  var rng = random.new(seed)
  for _ in 0..5 {
    module = random_module(edit rng)
    once = optimize(module).module
    expect_rules(module, once)
    expect_rules(once, optimize(once).module)
  }
}

test "the rules hold when updates are in odd places" (seed: u32) {
  set_time_limit(120s)
  var rng = random.new(seed)
  var module = random_module(edit rng)
  for _ in 0..60 {
    changed = mutated(module, edit rng)
    if is_accepted(changed) { module = changed }
  }

  expect_rules(module, optimize(module).module)
}

test "the rules hold for modules of odd shapes" (seed: u32) {
  set_time_limit(120s)
  var rng = random.new(seed)
  module = odd_module(edit rng)
  expect_rules(module, optimize(module).module)
}

test "the rules hold when many references cross many branches" (seed: u32) {
  set_time_limit(120s)
  var rng = random.new(seed)
  for _ in 0..3 {
    module = crowded_module(edit rng)
    expect_rules(module, optimize(module).module)
  }
}

test "the rules hold for a loop that does nothing and never ends" {
  exit = each("jump again", "branch n, again, again")
  module = parse(
    "export fn f(x: owned, n: number) -> number \{ jump again  again: retain x  release x  {exit} }"
  )
  expect_rules(module, optimize(module).module)
}

test "any module at all is optimized or refused, as the checker says" (module: Module) {
  if is_accepted(module) {
    expect optimize(module) succeeds
  } else {
    expect optimize(module) fails _
  }
}
