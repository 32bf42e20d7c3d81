// The checks that the suites share. It has no tests of its own.
import refcount { Function, Module, Optimized, Tally, Value, check, optimize, parse, print }
import /src/limit { extent_of }
import ./gains { function_that_gains, reachable_blocks }
import ./machine { Options, run }
import ./path_checker { follows_the_rules }
import ./plain/analysis { analyze }
import ./plain/looping { Call }
import ./plain/optimizer as plain_optimizer

// Whether the package's own `check` accepts it.
pub fn is_accepted(module: Module) -> Bool {
  check(module) catch _ { return false }
  true
}

// Holds the result to every rule, and compares it with the plain version's.
pub fn checked_optimize(module: Module) -> Optimized {
  optimized = optimize(module)
  expect (optimized.module, optimized.tallies) == plain_optimizer.optimize(module)
  expect_rules(module, optimized.module)
  expect_looping_calls_keep_only_needed_releases(module, optimized.module)
  optimized
}

pub fn first_tally(text: Str) -> Tally { checked_optimize(parse(text)).tallies[0] }

pub fn expect_rewrite(before: Str, after: Str) -> List<Tally> {
  optimized = checked_optimize(parse(before))
  expect print(optimized.module) == print(parse(after))
  optimized.tallies
}

pub fn expect_no_change(text: Str) { _ = expect_rewrite(text, text) }

// These hold even if only some of the functions have been optimized.
pub fn expect_rules(before: Module, after: Module) {
  expect follows_the_rules(after) and is_accepted(after)
  expect function_that_gains(before, after) == none
  expect_bare_looping_calls_stay_bare(before, after)
  for id, function in before.functions {
    expect_same_interface(function, after.functions[id])
    expect_same_dead_blocks(function, after.functions[id])
    expect extent_of(function).allows(after.functions[id])
  }

  for path in 0..8 {
    options = Options { size: 4, branch_seed: path, fuel: 300 }
    (old_run, new_run) = (run(before, options), run(after, options))
    expect new_run.behavior == old_run.behavior
    if old_run.behavior.returned is not none { expect new_run.updates <= old_run.updates }
  }
}

fn expect_same_interface(before: Function, after: Function) {
  expect (after.name, after.is_exported, after.result)
    == (before.name, before.is_exported, before.result)
  if before.is_extern() { expect after == before }
  if before.is_exported { expect after.parameters() == before.parameters() }
}

fn expect_same_dead_blocks(before: Function, after: Function) {
  reached = reachable_blocks(before)
  for id, block in before.blocks {
    if not reached.has(u32(id)) { expect after.blocks[id] == block }
  }
}

// A looping call that had nothing between it and its `return` still has nothing there.
fn expect_bare_looping_calls_stay_bare(before: Module, after: Module) {
  for id, calls in analyze(before).looping_calls {
    for call in calls {
      if ends_a_block(call, before.functions[id]) { expect ends_a_block(call, after.functions[id]) }
    }
  }
}

fn ends_a_block(call: Call, function: Function) -> Bool {
  (block, at) = site_of(call.result, function)
  at == function.blocks[block].instructions.size - 1
}

// No update that's left after a looping call could have gone before it. `expect_rules` leaves this
// out, since it needs every function to have been optimized.
pub fn expect_looping_calls_keep_only_needed_releases(before: Module, after: Module) {
  for id, calls in analyze(before).looping_calls {
    for call in calls {
      (block, at) = site_of(call.result, after.functions[id])
      left = after.functions[id].blocks[block].instructions[at + 1..]

      // Each update that's left is a release for a parameter that was declared borrowed.
      parameters = before.functions[call.callee].parameters()
      expect left.size <= parameters.count(parameter => parameter.convention is :borrowed)
      for offset, update in left {
        var sooner = copy after
        sooner.functions[id].blocks[block].instructions[at..=at + 1 + offset].rotate_right(1)
        expect update is :release(_) and not is_accepted(sooner)
      }
    }
  }
}

fn site_of(result: Value, function: Function) -> (Size, Size) {
  for id, block in function.blocks {
    if block.instructions.find_where(it => it.result() == result) is some(at) { return (id, at) }
  }

  panic("the call is still there")
}
