// The plain version of the whole pass, which takes one stage at a time over the whole module.
import /src/bytecode { Function, Module, Parameter }
import /src/problems { Invalid }
import /src/tally { Tally, Updates }
import ./borrowing { infer_borrows }
import ./checker
import ./looping { with_releases_moved }
import ./pairing { cancel_pairs, last_uses }
import ./shape { Shape }
import ./timeline { timeline_of }

pub fn optimize(take module: Module) -> (Module, List<Tally>) fails Invalid {
  analysis = checker.check(module)
  count = module.functions.size
  before = List.filled_by(count, id => count_updates(module.functions[id], analysis.shapes[id]))
  original = copy module
  given = original.functions

  infer_borrows(edit module, analysis)
  var transfers = List<Size>.filled(count, 0)
  for id in 0..count {
    if given[id].is_extern() { continue }
    timeline = with_releases_moved(timeline_of(module, analysis, u32(id), module.functions[id]))
    made = cancel_pairs(edit module.functions[id], timeline, analysis.shapes[id], given[id])
    written = last_uses(given[id], timeline_of(original, analysis, u32(id), given[id]))
    transfers[id] = made.count(use => not written.has(use))
  }

  // A bug in the pass would corrupt memory in someone else's program, so its work is checked too.
  checked = checker.check(module) catch error { panic("the pass broke the counts: {error}") }
  tallies = List.filled_by(count, id => {
    function = module.functions[id]
    after = count_updates(function, checked.shapes[id])
    borrowed = changed_parameters(given[id].parameters(), function.parameters())
    Tally { name: function.name, before: before[id], after, borrowed, transfers: transfers[id] }
  })

  (module, tallies)
}

fn count_updates(function: Function, shape: Shape) -> Updates {
  loops = shape.flow.cycles()
  var updates = Updates {}
  for id in shape.order {
    retains = function.blocks[id].instructions.count(instruction => instruction is :retain(_))
    releases = function.blocks[id].instructions.count(instruction => instruction is :release(_))
    updates.retains += retains
    updates.releases += releases
    if loops[id] is not none { updates.in_loops += retains + releases }
  }

  updates
}

fn changed_parameters(before: [Parameter], after: [Parameter]) -> List<Size> {
  var positions = List<Size>()
  for position, parameter in before {
    if after[position] != parameter { positions.push(position) }
  }

  positions
}
