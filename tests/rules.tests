// Tries the rules of NOTES.md on random modules, by running them before and after the pass.
import random
import refcount { Function, Module, Optimized, Tally, Value, optimize, parse, print }
import /src/limit { extent_of }
import ./crowding { crowded_module }
import ./gains { function_that_gains, reachable_blocks }
import ./generator { random_module }
import ./machine { Options, run }
import ./mutation { mutated }
import ./plain/analysis { analyze }
import ./plain/looping { Call }
import ./plain/optimizer as plain_optimizer
import ./plain_checker { follows_the_rules, is_accepted }
import ./reshaping { odd_module }

// Holds the result to every rule, and compares it with the plain version's.
pub fn checked_optimize(module: Module) -> Optimized {
  optimized = optimize(module)
  expect (optimized.module, optimized.tallies) == plain_optimizer.optimize(module)
  expect_rules(module, optimized.module)
  expect_loops_kept(module, optimized.module)
  optimized
}

pub fn expect_rewrite(before: Str, after: Str) -> List<Tally> {
  optimized = checked_optimize(parse(before))
  expect print(optimized.module) == print(parse(after))
  optimized.tallies
}

pub fn expect_no_change(text: Str) { _ = expect_rewrite(text, text) }

pub fn expect_rules(before: Module, after: Module) {
  expect follows_the_rules(after) and is_accepted(after)
  expect function_that_gains(before, after) == none
  expect_jumps_kept(before, after)
  for id, function in before.functions {
    expect_same_interface(function, after.functions[id])
    expect_same_dead_blocks(function, after.functions[id])
    expect extent_of(function).allows(after.functions[id])
  }

  for path in 0..8 {
    options = Options { size: 4, branch_seed: path, fuel: 300 }
    (old_run, new_run) = (run(before, options), run(after, options))
    expect new_run.behavior == old_run.behavior
    if old_run.behavior.returned is not none { expect new_run.updates <= old_run.updates }
  }
}

fn expect_same_interface(before: Function, after: Function) {
  expect (after.name, after.is_exported, after.result)
    == (before.name, before.is_exported, before.result)
  if before.is_extern() { expect after == before }
  if before.is_exported { expect after.parameters() == before.parameters() }
}

fn expect_same_dead_blocks(before: Function, after: Function) {
  reached = reachable_blocks(before)
  for id, block in before.blocks {
    if not reached.has(u32(id)) { expect after.blocks[id] == block }
  }
}

// A looping call that had nothing between it and its `return` still has nothing there.
fn expect_jumps_kept(before: Module, after: Module) {
  for id, calls in analyze(before).looping_calls {
    for call in calls {
      if ends_a_block(call, before.functions[id]) { expect ends_a_block(call, after.functions[id]) }
    }
  }
}

fn ends_a_block(call: Call, function: Function) -> Bool {
  (block, at) = site_of(call.result, function)
  at == function.blocks[block].instructions.size - 1
}

// It's apart from the other rules, since it needs every function to have been optimized.
fn expect_loops_kept(before: Module, after: Module) {
  for id, calls in analyze(before).looping_calls {
    for call in calls {
      (block, at) = site_of(call.result, after.functions[id])
      left = after.functions[id].blocks[block].instructions[at + 1..]

      // Each update that's left is a release for a parameter that was declared borrowed.
      parameters = before.functions[call.callee].parameters()
      expect left.size <= parameters.count(parameter => parameter.convention is :borrowed)
      for offset, update in left {
        var sooner = copy after
        sooner.functions[id].blocks[block].instructions[at..=at + 1 + offset].rotate_right(1)
        expect update is :release(_) and not is_accepted(sooner)
      }
    }
  }
}

fn site_of(result: Value, function: Function) -> (Size, Size) {
  for id, block in function.blocks {
    if block.instructions.find_where(it => it.result() == result) is some(at) { return (id, at) }
  }

  panic("the call is still there")
}

test "the rules hold for modules that loop by tail calls" (seed: u32) {
  set_time_limit(120s)
  var rng = random.new(seed)
  for turn in 0..4 {
    module = if turn == 0 {
      odd_module(edit rng, has_tail_calls: true)
    } else {
      random_module(edit rng, has_tail_calls: true)
    }

    optimized = optimize(module).module
    expect_rules(module, optimized)
    expect_loops_kept(module, optimized)
  }
}

// Puts an instruction before each `return` that doesn't follow a looping call.
pub fn without_other_tail_calls(take module: Module, looping_calls: [List<Call>]) -> Module {
  for id, edit function in module.functions {
    for edit block in function.blocks {
      if block.exit is not :return(_) { continue }
      if looping_calls[id].any(call => block.instructions.any(it => it.result() == call.result)) {
        continue
      }

      block.instructions.push(:constant(u32(function.value_names.size), 0))
      function.value_names.push("unused")
    }
  }

  module
}

test "a tail call that doesn't loop is optimized as any other call is" (seed: u32) {
  set_time_limit(120s)
  var rng = random.new(seed)
  for _ in 0..5 {
    module = random_module(edit rng, has_tail_calls: true)
    looping_calls = analyze(module).looping_calls
    expect optimize(without_other_tail_calls(module, looping_calls)).tallies
      == optimize(module).tallies
  }
}

test "the rules hold for a simple compiler's code, and for a second pass over it" (seed: u32) {
  set_time_limit(120s)
  var rng = random.new(seed)
  for _ in 0..5 {
    module = random_module(edit rng)
    once = optimize(module).module
    expect_rules(module, once)
    expect_rules(once, optimize(once).module)
  }
}

test "the rules hold when updates are in odd places" (seed: u32) {
  set_time_limit(120s)
  var rng = random.new(seed)
  var module = random_module(edit rng)
  for _ in 0..60 {
    changed = mutated(module, edit rng)
    if is_accepted(changed) { module = changed }
  }

  expect_rules(module, optimize(module).module)
}

test "the rules hold for modules of odd shapes" (seed: u32) {
  set_time_limit(120s)
  var rng = random.new(seed)
  module = odd_module(edit rng)
  expect_rules(module, optimize(module).module)
}

test "the rules hold when many references cross many branches" (seed: u32) {
  set_time_limit(120s)
  var rng = random.new(seed)
  for _ in 0..3 {
    module = crowded_module(edit rng)
    expect_rules(module, optimize(module).module)
  }
}

test "the rules hold for a loop that does nothing and never ends" {
  exit = each("jump again", "branch n, again, again")
  module = parse(
    "export fn f(x: owned, n: number) -> number \{ jump again  again: retain x  release x  {exit} }"
  )
  expect_rules(module, optimize(module).module)
}

test "any module at all is optimized or refused, as the checker says" (module: Module) {
  if is_accepted(module) {
    expect optimize(module) succeeds
  } else {
    expect optimize(module) fails _
  }
}
