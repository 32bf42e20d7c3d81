// Checks that on every path, no object is used after it may have been freed, and none is leaked.
import ./bytecode { Value }
import ./flow { Place }
import ./holdings { Holdings, Snapshot }
import ./owners { Owners }
import ./problems { Fault }
import ./signatures { Signatures }
import ./stores { spread_stores }
import ./timeline { Argument, Input, Position, Timeline, at_exit }
import ./walk { Observer, walk }

// This also fills in each span's `last_store_before`, which any later walk relies on.
pub fn check_counts(edit owners: Owners, edit timeline: Timeline, signatures: Signatures)
    fails Fault {
  spread_stores(edit timeline, signatures)
  var checker = Checker {}
  walk(edit owners, edit checker, timeline, signatures)
}

type Checker {}

Checker is Observer {
  inline fn use(edit self, owners: Owners, value: Value, position: Position) fails Fault {
    if not owners.holdings.has(value) and owners.keeper(value) is none {
      fail owners.fault(position, :may_be_freed(value))
    }
  }

  inline fn pass(edit self, owners: Owners, argument: Argument, input: Input) fails Fault {
    if not owners.is_lent_by(argument.value, input.lender) {
      fail owners.fault(at_exit, :not_lent(argument.value))
    }
  }

  inline fn leave_for(edit self, edit owners: Owners, timeline: Timeline, target: Place, _side: u32)
      fails Fault {
    snapshot = owners.entries[target] else return
    value = unbalanced_value(owners.holdings, snapshot) else return
    fail owners.fault(at_exit, :unbalanced(value, timeline.spans[target].block))
  }

  inline fn finish(edit self, owners: Owners) fails Fault {
    if owners.holdings.size > 0 {
      fail owners.fault(at_exit, :leaked(owners.holdings.at(0).value))
    }
  }
}

// A value whose count on this edge differs from its count on the first edge to the same block.
fn unbalanced_value(holdings: Holdings, expected: Snapshot) -> Value? {
  var found: Value? = none
  holdings.each_changed(expected, :count, holding => {
    count = if holdings.slot_of(holding.value) is some(slot) { holdings.at(slot).count } else { 0 }

    if count != holding.count and found is none { found = holding.value }
  })

  if found is not none or expected.size == holdings.size { return found }

  known = Set.of(holdings.listed_in(expected).map(holding => holding.value))
  holdings.list().first_where(holding => not known.has(holding.value))?.value
}
