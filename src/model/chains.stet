// Facts about chains of loans, which let the verifier take its shortcuts.
import ../bytecode { Value }
import ./rules { Loan, Sort, is_kept, sort_of }

pub spec fn is_kept_by(sorts: [Sort], loans: [Loan], keeper: Value, value: Value) -> Bool {
  opaque

  is_kept(sorts, loans, [keeper], value)
}

// Whatever keeps `at` by the earlier loans also keeps the value by all of them.
pub spec fn leads_back(
  sorts: [Sort],
  earlier: [Loan],
  at: Value,
  loans: [Loan],
  value: Value,
) -> Bool {
  every keeper: Value {
    if is_kept_by(sorts, earlier, keeper, at) { is_kept_by(sorts, loans, keeper, value) }
  }
}

pub proof fn longer_list_keeps(sorts: [Sort], earlier: [Loan], loans: [Loan], value: Value) {
  require earlier.is_prefix_of(loans)
  claim leads_back(sorts, earlier, value, loans, value)
  decreases loans.size

  if earlier.size < loans.size {
    longer_list_keeps(sorts, earlier, loans[..loans.size - 1], value)
  }
}

pub proof fn chain_continues(
  sorts: [Sort],
  loans: [Loan],
  held: [Value],
  keeper: Value,
  value: Value,
) {
  require sort_of(sorts, keeper) != :counted or held.has(keeper)
  claim if is_kept(sorts, loans, [keeper], value) { is_kept(sorts, loans, held, value) }
  decreases loans.size

  loan = loans.last() else return
  chain_continues(sorts, loans[..loans.size - 1], held, keeper, value)
  chain_continues(sorts, loans[..loans.size - 1], held, keeper, loan.lender)
}
