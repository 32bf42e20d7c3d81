// Checks that on every path, no object is used after it may have been freed, and none is leaked.
import ./analysis { Analysis, analyze }
import /src/bytecode { BlockId, Module, Value }
import ./owners { Owners }
import /src/problems { Invalid, Problem, Site, invalid }
import ./timeline { Event, timeline_of }

pub fn check(module: Module) -> Analysis fails Invalid {
  analysis = analyze(module)
  for id, function in module.functions {
    if function.is_extern() { continue }
    timeline = timeline_of(module, analysis, u32(id), function)
    var owners = Owners.new(timeline), block: BlockId = 0
    for step in timeline.steps {
      if step.event is :enter(entered) { block = entered }
      if problem_with(step.event, owners) is some(problem) {
        fail invalid(module, Site { function: u32(id), block, position: step.position }, problem)
      }

      owners.advance(step.event)
    }
  }

  analysis
}

fn problem_with(event: Event, owners: Owners) -> Problem? {
  match event {
    :read(value) | :retain(value) => if owners.keeper(value) is none {
      :may_be_freed(value)
    } else {
      none
    }
    :release(value) | :give(value) => if owners.count(value) == 0 {
      :not_owned(value)
    } else {
      none
    }
    :pass(argument, _, lender) => if owners.is_lent_by(argument, lender) {
      none
    } else {
      :not_lent(argument)
    }
    :leave_for(target) => :unbalanced(try unbalanced_value(owners, target), target)
    :finish => :leaked(try owners.holders.first())
    :enter(_) | :own(_) | :lend(_, _) | :lend_throughout(_) | :store | :in_looping_call(_) => none
  }
}

// A value whose count on this edge differs from its count on the first edge to the same block.
fn unbalanced_value(owners: Owners, target: BlockId) -> Value? {
  expected = try owners.holdings_at(target)
  for holding in expected {
    if owners.count(holding.value) != holding.count { return holding.value }
  }

  if expected.size == owners.holders.size { return none }
  known = Set.of(expected.map(holding => holding.value))
  try owners.holders.first_where(value => not known.has(value))
}
