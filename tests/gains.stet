// Finds whether any run gains updates, on all paths at once. Random runs would seldom take the one
// path that does, and what the others save could hide it.
import /src/bytecode { Block, BlockId, Function, Module }

// Returns the name of a function that can return having run more updates than it did before,
// counting those of its callees. The blocks have to have kept their positions and their other work.
pub fn function_that_gains(before: Module, after: Module) -> Text? {
  // For each block, the most that's been found to be gained between its start and a return.
  var gains = after.functions.map(function => List<Int?>.filled(function.blocks.size, none))
  orders = after.functions.map(function => reachable_blocks(function))
  var has_risen = true
  while replace(edit has_risen, false) {
    for id, function in after.functions {
      for at in reverse orders[id] {
        block = function.blocks[at]
        rest = gain_in_calls_and_targets(gains, id, block) else continue
        saved = before.functions[id].blocks.get(at).map(old_block => updates_in(old_block)) else 0
        gain = rest + updates_in(block) - saved
        if gains[id][at] is some(known) and known >= gain { continue }

        // A loop that gains ends here too, after enough turns.
        if at == 0 and gain > 0 { return function.name }
        (gains[id][at], has_risen) = (gain, true)
      }
    }
  }

  none
}

// It's none until each callee, and one of the targets, has been found to return.
fn gain_in_calls_and_targets(gains: [List<Int?>], id: Size, block: Block) -> Int? {
  var total = 0
  for instruction in block.instructions {
    // An extern has no blocks, and gains nothing.
    if instruction is :call(_, callee, _) and not gains[callee].is_empty() {
      total += try gains[callee][0]
    }
  }

  if block.exit is :return(_) { return total }
  total + try targets(block).filter_map(target => gains[id][target]).max()
}

fn updates_in(block: Block) -> Int {
  block.instructions.count(instruction => instruction is :retain(_) | :release(_))
}

pub fn reachable_blocks(function: Function) -> List<BlockId> {
  if function.is_extern() { return [] }
  var found = Set<BlockId>(), pending: List<BlockId> = [0]
  while pending.pop() is some(id) {
    if found.add(id) { pending.extend(targets(function.blocks[id])) }
  }

  found.keys()
}

pub fn targets(block: Block) -> List<BlockId> {
  match block.exit {
    :jump(target, _) => [target]
    :branch(_, if_nonzero, if_zero) => [if_nonzero, if_zero]
    :return(_) => []
  }
}
