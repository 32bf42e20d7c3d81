// The tally's count of the last uses that became transfers.
import random
import refcount { Block, BlockId, Function, Module, Parameter, Value, optimize }
import ./gains { targets }
import ./generator { nothing }
import ./reshaping { odd_module }
import ./toolbox { expect_rewrite }

fn pair(body: Str) -> Text {
  """
    fn pair(x: owned) -> object \{ {body}  return p }
    export fn two(a: owned, b: owned) -> object \{ p = new(a, b)  return p }
    """
}

const double_uses: List<Text> = [
  "p = new(x, x)",
  "p = call two(x, x)",
  "jump j(x, x)  j(a: owned, b: owned): p = new(a, b)",
]

test "a use that already took the last reference is no transfer, though it names the object twice" {
  text = pair("retain x  {each(double_uses)}")
  expect "{expect_rewrite(text, text)[0]}"
    == "pair: retains 1 -> 1, releases 0 -> 0, in loops 0 -> 0, borrowed 0, transfers 0"
}

test "if a release followed that use, it's one transfer" {
  use = each(double_uses)
  tallies = expect_rewrite(pair("retain x  retain x  {use}  release x"), pair("retain x  {use}"))
  expect "{tallies[0]}"
    == "pair: retains 2 -> 1, releases 1 -> 0, in loops 0 -> 0, borrowed 0, transfers 1"
}

test "a looping call that took the last reference for a parameter that's now borrowed is none" {
  text = """
    fn f(b: borrowed, n: number) -> number \{
      x = get b.1  retain x  branch n, again, done
      again: retain x  r = call g(x, x)  return r
      done: z = nil  set b.1, z  m = load x.0  release x  return m
    }
    fn g(kept: owned, seen: owned) -> number \{ release seen  r = call outside(kept)  return r }
    export fn start(b: borrowed, n: number) -> number \{ r = call f(b, n)  return r }
    extern fn outside(x: owned) -> number no_store
    """

  after = text.replace("again: retain x", "again:").replace("release seen", "")
  expect expect_rewrite(text, after.replace("seen: owned", "seen: borrowed"))[0].transfers == 0
}

// An instruction or an exit that takes the last reference to a value. Its position leaves out the
// block's updates, so that the pass doesn't change it.
data LastUse { block: BlockId, position: Size, value: Value }

// Follows the counts through one block.
type Counter {
  block: BlockId,
  counts: List<Int>,
  // The counts before the latest run of updates.
  earlier_counts: List<Int>,
  position: Size = 0,
}

// For each last use, whether its value was held before the updates that lead up to it.
fn last_uses(module: Module, function: Function) -> Map<LastUse, Bool> {
  var found = Map<LastUse, Bool>(), seen = Set<BlockId>()
  var pending: List<(BlockId, List<Int>)> = [(0, List.filled(function.value_names.size, 0))]
  while pending.pop() is some((block, counts)) {
    if not seen.add(block) { continue }
    var counter = Counter { block, counts, earlier_counts: counts }
    counter.follow(module, function, function.blocks[block], edit found)
    for target in targets(function.blocks[block]) { pending.push((target, counter.counts)) }
  }

  found
}

fn Counter.follow(
  edit self,
  module: Module,
  function: Function,
  block: Block,
  edit found: Map<LastUse, Bool>,
) {
  for Parameter { value, convention } in block.parameters {
    @define(value, Int(convention == :owned))
  }

  for instruction in block.instructions {
    match instruction {
      :retain(value) => @counts[value] += 1
      :release(value) => @counts[value] -= 1
      :set(_, value) => @give([value], edit found)
      :new(result, fields) => {
        @give(fields, edit found)
        @define(result, 1)
      }
      :call(result, callee, arguments) => {
        @give(owned_among(arguments, module.functions[callee].parameters()), edit found)
        @define(result, Int(module.functions[callee].result == :object))
      }
      else => @give([], edit found)
    }
  }

  match block.exit {
    :jump(target, arguments) =>
      @give(owned_among(arguments, function.blocks[target].parameters), edit found)
    :return(value) => @give([value], edit found)
    :branch(_, _, _) => {}
  }
}

fn Counter.define(edit self, value: Value, count: Int) {
  (@counts[value], @earlier_counts[value]) = (count, count)
}

fn Counter.give(edit self, values: [Value], edit found: Map<LastUse, Bool>) {
  for value in values {
    @counts[value] -= 1
    if @counts[value] != 0 or value == nothing { continue }
    found[LastUse { block: @block, position: @position, value }] = @earlier_counts[value] > 0
  }

  @earlier_counts = @counts
  @position += 1
}

fn owned_among(arguments: [Value], parameters: [Parameter]) -> List<Value> {
  var owned = List<Value>()
  for index, argument in arguments {
    if parameters[index].convention == :owned { owned.push(argument) }
  }

  owned
}

test "a transfer is a use that takes the last reference now, and didn't before" (seed: u32) {
  set_time_limit(120s)
  var rng = random.new(seed)
  module = odd_module(edit rng, has_tail_calls: each(false, true))
  for before in [copy module, optimize(module).module] {
    after = optimize(before)
    for id, function in before.functions {
      if function.is_extern() { continue }
      given = last_uses(before, function)
      var made = last_uses(after.module, after.module.functions[id])
      made.retain((use, _) => not given.has(use))

      // One whose value is retained just before it may be a loan that's given away.
      transfers = after.tallies[id].transfers
      expect made.count((_, was_held) => was_held) <= transfers <= made.size
      if after.module.functions[id] == function { expect transfers == 0 }
    }
  }
}
