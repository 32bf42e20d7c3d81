// Says what the pass may change in a function. Only claims use this.
import ./bytecode { Block, BlockId, Exit, Function, Instruction, Parameter }
import ./limit { extent_of }

// No function is lost, added or moved, and each is changed only as it may be.
pub spec fn are_allowed_changes(before: [Function], after: [Function]) -> Bool {
  after.size == before.size
    and every id, function in before { is_allowed_change(function, after[id]) }
}

pub spec fn is_allowed_change(before: Function, after: Function) -> Bool {
  opaque

  does_the_same_work(before, after)
    and (not before.is_exported or is_called_alike(before, after))
    and (before.extern is none or after == before)
    and extent_of(before).allows(after)
}

// The two differ at most in their updates, in owned parameters that are now borrowed, and in new
// blocks at the end, which hold the releases for one side of a branch.
pub spec fn does_the_same_work(before: Function, after: Function) -> Bool {
  after.name == before.name
    and after.is_exported == before.is_exported
    and after.extern == before.extern
    and after.result == before.result
    and after.value_names == before.value_names
    and after.blocks.size >= before.blocks.size
    and are_rewritten(before.blocks, after.blocks, after.blocks[before.blocks.size..])
}

// The function has just the parameters that it had, with the same conventions.
pub spec fn is_called_alike(before: Function, after: Function) -> Bool {
  before.blocks.is_empty()
    or (not after.blocks.is_empty() and after.blocks[0].parameters == before.blocks[0].parameters)
}

pub spec fn are_rewritten(before: [Block], after: [Block], added: [Block]) -> Bool {
  after.size >= before.size
    and (every block in added { only_releases(block) })
    and every id, block in before {
      after[id].label == block.label
        and are_kept_or_borrowed(block.parameters, after[id].parameters)
        and work_in(after[id].instructions) == work_in(block.instructions)
        and goes_the_same_way(block.exit, after[id].exit, before.size, added)
    }
}

// All the instructions but the updates, in order.
pub spec fn work_in(code: [Instruction]) -> [Instruction] {
  code.filter(instruction => instruction is not (:retain(_) | :release(_)))
}

pub spec fn are_kept_or_borrowed(before: [Parameter], after: [Parameter]) -> Bool {
  after.size == before.size and every index, was in before {
    after[index] == was
      or (after[index].value == was.value
        and was.convention == :owned
        and after[index].convention is :borrowed | :borrowed_from(_))
  }
}

pub spec fn only_releases(block: Block) -> Bool {
  block.parameters.is_empty()
    and every instruction in block.instructions { instruction is :release(_) }
}

spec fn goes_the_same_way(before: Exit, after: Exit, first_added: Int, added: [Block]) -> Bool {
  :branch(condition, if_nonzero, if_zero) = before else return after == before
  after is :branch(tested, first, second)
    and tested == condition
    and leads_to(first, if_nonzero, first_added, added)
    and leads_to(second, if_zero, first_added, added)
}

spec fn leads_to(side: BlockId, target: BlockId, first_added: Int, added: [Block]) -> Bool {
  side == target
    or (first_added <= side < first_added + added.size
      and added[side - first_added].exit == :jump(target, []))
}
