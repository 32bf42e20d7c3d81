import random

// The proofs only say that what's found is there.
test "each loan in a list is found, and no other" (seed: u32) {
  var rng = random.new(seed), loans = Loans.new()
  for size in [60, 40] {
    var model: List<List<Value>> = [[]]
    loans.reset(size)
    for value in 0..u32(size) {
      previous = u32(if rng.chance(0.9) { model.size - 1 } else { rng.below(model.size) })
      list = loans.add(Link { loan: Loan { value, lender: 0 }, block: 0, keeper: 0, previous })
      model.push(model[previous] + [value])
      for other in 0..u32(size) {
        expect loans.find(list, other) == if model[list].has(other) { other + 1 } else { none }
      }
    }
  }
}
