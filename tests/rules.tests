// Tries the rules of NOTES.md on random modules, by running them before and after the pass.
import random
import refcount { Module, optimize, parse }
import ./crowding { crowded_module }
import ./generator { random_module }
import ./machine { Options, run }
import ./mutation { mutated }
import ./path_checker { follows_the_rules }
import ./plain/analysis { analyze }
import ./plain/shape { shapes_of }
import ./reshaping { odd_module, without_other_tail_calls }
import ./toolbox { expect_looping_calls_keep_only_needed_releases, expect_rules, is_accepted }

test "the rules hold for modules that loop by tail calls" (seed: u32) {
  set_time_limit(120s)
  var rng = random.new(seed)
  for turn in 0..4 {
    module = if turn == 0 {
      odd_module(edit rng, has_tail_calls: true)
    } else {
      random_module(edit rng, has_tail_calls: true)
    }

    optimized = optimize(module).module
    expect_rules(module, optimized)
    expect_looping_calls_keep_only_needed_releases(module, optimized)
  }
}

test "a tail call that doesn't loop is optimized as any other call is" (seed: u32) {
  set_time_limit(120s)
  var rng = random.new(seed)
  for _ in 0..5 {
    module = random_module(edit rng, has_tail_calls: true)
    looping_calls = analyze(module).looping_calls
    expect optimize(without_other_tail_calls(module, looping_calls)).tallies
      == optimize(module).tallies
  }
}

test "the rules hold for a simple compiler's code, and for a second pass over it" (seed: u32) {
  set_time_limit(120s)
  var rng = random.new(seed)
  for _ in 0..5 {
    module = random_module(edit rng)
    once = optimize(module).module
    expect_rules(module, once)
    expect_rules(once, optimize(once).module)
  }
}

test "the rules hold when updates are in odd places" (seed: u32) {
  set_time_limit(120s)
  var rng = random.new(seed)
  var module = random_module(edit rng)
  for _ in 0..60 {
    changed = mutated(module, edit rng)
    if is_accepted(changed) { module = changed }
  }

  expect_rules(module, optimize(module).module)
}

test "the rules hold for modules of odd shapes" (seed: u32) {
  set_time_limit(120s)
  var rng = random.new(seed)
  module = odd_module(edit rng)
  expect_rules(module, optimize(module).module)
}

test "the rules hold when many references cross many branches" (seed: u32) {
  set_time_limit(120s)
  var rng = random.new(seed)
  for _ in 0..3 {
    module = crowded_module(edit rng)
    expect_rules(module, optimize(module).module)
  }
}

test "the rules hold for a loop that does nothing and never ends" {
  exit = each("jump again", "branch n, again, again")
  module = parse(
    "export fn f(x: owned, n: number) -> number \{ jump again  again: retain x  release x  {exit} }"
  )
  expect_rules(module, optimize(module).module)
}

test "any module at all is optimized or refused, as the checker says" (module: Module) {
  if is_accepted(module) {
    expect optimize(module) succeeds
  } else {
    expect optimize(module) fails _
  }
}

test "the checker accepts just what the plain rules do, and that runs without a fault" (seed: u32) {
  set_time_limit(120s)
  var rng = random.new(seed)
  var module = random_module(edit rng)
  for _ in 0..20 {
    changed = mutated(module, edit rng)
    _ = shapes_of(changed) catch _ { continue }
    is_right = follows_the_rules(changed)
    expect is_accepted(changed) == is_right
    if is_right { module = changed }
  }

  for path in 0..5 {
    expect run(module, Options { branch_seed: path, fuel: 300 }) succeeds
  }
}
