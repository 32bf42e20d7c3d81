// Shows that the machine sees each kind of harm, so that `is_memory_safe` isn't true of everything.
import ../bytecode {
  Block, Convention, Extern, Field, Function, Instruction, Module, Parameter, Value,
}
import ./heap { Heap, Object }
import ./machine { HostCall, Outcome, ends_well, keeps_conventions, run_call }

const x: Value = 0
const y: Value = 1
const z: Value = 2
const n: Value = 3
const x_field = Field { object: x, index: 0 }

// Runs the code in a function that owns x, whose one field holds another object.
spec fn goes_well(instructions: [Instruction]) -> Bool {
  function = function_of(instructions)
  ends_well(run_call(Module { functions: [function] }, function, sample_call()), [])
}

spec fn function_of(instructions: [Instruction]) -> Function {
  entry = Block { label: "entry", parameters: parameters(), instructions, exit: :return(n) }
  Function { name: "f", result: :number, value_names: [], blocks: [entry] }
}

spec fn parameters() -> [Parameter] { [Parameter { value: x, convention: :owned }] }

spec fn sample_call() -> HostCall {
  objects = [Object { count: 1, fields: [:object(1)] }, Object { count: 1, fields: [] }]
  heap = Heap { objects, kept_by_externs: [] }
  HostCall { arguments: [:object(0)], kept: [], heap, choices: [:side(false)], fuel: 9 }
}

pub proof fn a_host_can_keep_the_conventions() {
  claim keeps_conventions(sample_call(), parameters())
}

pub proof fn a_leak_is_seen() { claim not goes_well([]) }

pub proof fn a_second_release_is_seen() { claim not goes_well([:release(x), :release(x)]) }

pub proof fn a_field_goes_with_its_object() {
  claim not goes_well([:get(y, x_field), :release(x), :is_nil(n, y)])
}

pub proof fn a_store_frees_what_was_lent() {
  claim not goes_well([:get(y, x_field), :nil(z), :set(x_field, z), :is_nil(n, y), :release(x)])
}

pub proof fn a_run_goes_through_branches_jumps_and_calls() {
  spec blocks = [
    Block { label: "entry", parameters: parameters(), exit: :branch(n, 1, 2) },
    Block { label: "good", instructions: [:release(x)], exit: :return(n) },
    Block { label: "bad", exit: :jump(3, [x]) },
    Block {
      label: "pass",
      parameters: [Parameter { value: y, convention: :owned }],
      instructions: [:call(z, 1, [y]), :release(x)],
      exit: :return(n),
    },
  ]

  spec caller = Function { name: "caller", result: :number, value_names: [], blocks }
  spec module = Module { functions: [caller, function_of([:release(x)])] }
  claim run_call(module, caller, sample_call()) == :stopped(:used_after_free)
}

// The same, with an extern as function 1, which leaves this heap.
spec fn run_with_extern(
  instructions: [Instruction],
  convention: Convention,
  left: Heap,
) -> Outcome {
  extern = Extern { parameters: [Parameter { value: x, convention }] }
  callee = Function { name: "outside", result: :number, value_names: [], extern }
  function = function_of(instructions)
  call = HostCall { ..sample_call(), choices: [:reply(:number, left)] }
  run_call(Module { functions: [function, callee] }, function, call)
}

pub proof fn an_extern_may_keep_what_it_takes() {
  spec left = Heap { ..sample_call().heap, kept_by_externs: [:object(0)] }
  claim run_with_extern([:call(n, 1, [x])], :owned, left) == :returned(:number, left, [])
  claim left.is_balanced([])
}

pub proof fn a_leak_is_seen_after_an_extern() {
  claim not ends_well(run_with_extern([:call(n, 1, [x])], :borrowed, sample_call().heap), [])
}

pub proof fn a_store_in_an_extern_frees_what_it_was_lent() {
  spec objects = [Object { count: 1, fields: [:nil] }, Object { count: 0, fields: [] }]
  spec left = Heap { objects, kept_by_externs: [] }
  claim run_with_extern([:get(y, x_field), :call(n, 1, [y]), :release(x)], :borrowed, left)
    == :stopped(:used_after_free)
}
