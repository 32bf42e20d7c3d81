// A ledger that refused everything would meet its claims.

// Value 0 is owned, and lends 1, which lends 2.
fn ledger_with_chain() -> Ledger {
  var ledger = Ledger.new(), sorts = List.filled(3, Sort.counted)
  ledger.begin(edit sorts, block_count: 2)
  ledger.own(0)
  for value in 1..u32(3) { ledger.lend(value, lender: value - 1, block: 0) }
  ledger
}

test "a value can be used while any of its lenders is held, and nothing is stored" {
  var ledger = ledger_with_chain()
  ledger.hold(1)
  ledger.give(0)
  expect ledger.use(2) succeeds
  expect ledger.use(0) fails Refused {}
  ledger.end_loans()
  expect ledger.use(2) fails Refused {}
}

test "a second edge has to bring the first one's references and loans" {
  var ledger = ledger_with_chain()
  ledger.leave_for(1, _ => true)
  ledger.hold(2)
  expect ledger.leave_for(1, _ => true) fails Refused {}
  ledger.give(2)
  expect ledger.leave_for(1, _ => true) succeeds
  ledger.end_loans()
  expect ledger.leave_for(1, _ => true) fails Refused {}
}

test "a block that has been entered takes edges until it's closed" {
  var ledger = ledger_with_chain()
  ledger.leave_for(1, _ => true)
  ledger.enter(1, awaits_edges: true)
  expect ledger.leave_for(1, _ => true) succeeds
  ledger.close(1)
  expect ledger.leave_for(1, _ => true) fails Refused {}
}
