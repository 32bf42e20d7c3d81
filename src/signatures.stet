// What a caller has to know about each function, in flat lists that stay in the cache.
import ./bytecode { Convention, Function, FunctionId, Kind, Module }
import ./problems { Invalid, Problem, Site, invalid }

pub type Passing =
  | number
  | owned
  | borrowed
  // It was owned. The counts stay as they were, since it's retained on arrival and its sender
  // releases the argument. Those updates aren't written down, but a walk acts as if they were.
  | newly_borrowed

pub inline fn passing_of(convention: Convention) -> Passing {
  match convention {
    :number => :number
    :owned => :owned
    :borrowed | :borrowed_from(_) => :borrowed
  }
}

// A position in `Signatures.passing`.
pub type ParameterId = u32

// A made-up owned parameter, to which `new`, `set` and `return` pass what they take.
pub const sink: ParameterId = 0

pub data Signature { first: ParameterId, count: u32, result: Kind, is_private: Bool }

pub data Signatures {
  functions: List<Signature>,
  passing: List<Passing>,
  // For each function, whether a call may overwrite a field that holds an object, and so free what
  // was lent from it. It's filled in once they've all been lowered.
  may_store: List<Bool> = [],
}

pub fn Signatures.of(module: Module) -> Signatures fails Invalid {
  var signatures = Signatures { functions: [], passing: [:owned] }
  for id, function in module.functions {
    // Each function's parameters are two cache misses away.
    if module.functions.get(id + 16) is some(later) { later.blocks.prefetch(0) }
    if module.functions.get(id + 8)?.blocks.first() is some(entry) { entry.parameters.prefetch(0) }

    if problem_with_body(function) is some(problem) {
      fail invalid(module, Site { function: u32(id), block: 0, position: 0 }, problem)
    }

    signatures.functions.push(Signature {
      first: u32(signatures.passing.size),
      count: u32(function.parameters().size),
      result: function.result,
      is_private: function.is_private(),
    })

    for parameter in function.parameters() {
      signatures.passing.push(passing_of(parameter.convention))
    }
  }

  signatures
}

fn problem_with_body(function: Function) -> Problem? {
  if function.is_extern() {
    if function.is_exported or not function.blocks.is_empty() { :bad_extern } else { none }
  } else {
    if function.blocks.is_empty() { :no_blocks } else { none }
  }
}

// The signatures once the updates that make up for each new loan have been written down.
pub fn Signatures.settled(self) -> Signatures {
  passing = @passing.map(it => if it == :newly_borrowed { Passing.borrowed } else { it })
  Signatures { ..self, passing }
}

pub inline fn Signatures.parameters(self, id: FunctionId) -> [Passing] {
  Signature { first, count, .. } = @functions[id]
  @passing[first..first + count]
}
