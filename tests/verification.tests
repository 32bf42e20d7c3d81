// The verifier is proved to accept only safe modules. These test that it accepts just what the
// checker does, so that neither `check` lets harm through nor `optimize` panics on a good result.
import random
import /bench/program { Plan, whole_program }
import /src/bytecode { Module }
import /src/hints { Hints }
import /src/ledger { Refused }
import /src/lowering { Lowerer }
import /src/parser { parse }
import /src/signatures { Signatures }
import /src/stores { spread_stores }
import /src/verifier { Verifier }
import ./generator { random_module }
import ./mutation { mutated }
import ./plain/analysis { analyze }
import ./toolbox { is_accepted }

// A malformed module counts as refused.
pub fn is_verified(module: Module) -> Bool {
  verify(module, signatures_of(module)) catch _ { return false }
  true
}

fn signatures_of(module: Module) -> Signatures {
  Signatures { ..Signatures.of(module), may_store: analyze(module).may_store }
}

fn verify(module: Module, signatures: Signatures) {
  var lowerer = Lowerer.new(), verifier = Verifier.new()
  for id, function in module.functions {
    lowerer.lower(function, signatures)
    spread_stores(edit lowerer.timeline, signatures)
    verifier.verify(function, u32(id), signatures, Hints { lowerer })
  }
}

fn expect_same_verdicts(take module: Module, seed: u32, changes: Size) {
  var rng = random.new(seed)
  expect is_verified(module)
  for _ in 0..changes {
    changed = mutated(module, edit rng)
    is_right = is_accepted(changed)
    expect is_verified(changed) == is_right
    if is_right { module = changed }
  }
}

test "the verifier and the checker agree on damaged modules" (seed: u32) {
  set_time_limit(120s)
  var rng = random.new(seed)
  expect_same_verdicts(random_module(edit rng), seed, 30)
}

test "they agree on functions that hold many objects" (seed: u32) {
  set_time_limit(120s)
  plan = Plan { seed: Int(seed), small_functions: 2, large_functions: 0, start_up_objects: 40 }
  expect_same_verdicts(parse(whole_program(plan)), seed, 5)
}

test "a function is held to what its callers are told" {
  module = parse(
    each(
      "fn f(x: borrowed, n: number) -> number \{ z = nil  set x.1, z  return n }",
      "extern fn f(x: borrowed) -> number",
    )
  )

  var signatures = signatures_of(module)
  expect verify(module, signatures) succeeds
  match each(0..3) {
    0 => signatures.passing[signatures.functions[0].first] = :owned
    1 => signatures.functions[0].result = :object
    else => signatures.may_store[0] = false
  }

  expect verify(module, signatures) fails Refused {}
}
