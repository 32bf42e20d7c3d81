// The owned parameters that might be borrowed instead.
import ./analysis { Analysis }
import ./bytecode { FunctionId }
import ./signatures { ParameterId, Signatures }

// Every input in the module has a number, whether or not it's a candidate.
pub type Candidate = u32

const no_candidate = Candidate.max_value()

pub type Candidates {
  // For each function, the number of its first input.
  pub readonly firsts: List<Candidate> = [],
  // For each number, the function that it's in.
  pub readonly functions: List<FunctionId> = [],
  // For each `ParameterId`, its number if it's a candidate.
  receivers: List<Candidate>,
}

pub fn Candidates.of(analysis: Analysis) -> Candidates {
  signatures = analysis.signatures
  var candidates = Candidates { receivers: List.filled(signatures.passing.size, no_candidate) }
  for id, signature in signatures.functions {
    first = u32(candidates.functions.size)
    candidates.firsts.push(first)
    candidates.functions.grow_by(analysis.timelines[id].inputs.size, u32(id))
    if not signature.is_private { continue }
    for index in 0..signature.count {
      candidates.receivers[signature.first + index] = first + index
    }
  }

  candidates
}

// Returns none for a parameter that can't change, even if it's owned.
pub inline fn Candidates.find(self, parameter: ParameterId) -> Candidate? {
  if @receivers[parameter] == no_candidate { none } else { @receivers[parameter] }
}

pub inline fn Candidates.count(self) -> Size { @functions.size }

// Where the inputs that may be candidates start. We can't change what other modules rely on.
pub inline fn first_changeable(signatures: Signatures, id: Size) -> Size {
  if signatures.functions[id].is_private { 0 } else { signatures.functions[id].count }
}

// What the rules ask of some candidates, as the starts and the edges of a search through a graph.
pub data DemandList { starts: List<Int> = [], edges: List<(Int, Int)> = [] }

// It stays owned whatever else is borrowed.
pub inline fn DemandList.add(edit self, node: Int) { @starts.push(node) }

// It stays owned if the cause does.
pub inline fn DemandList.add_if(edit self, node: Int, cause: Int) { @edges.push((cause, node)) }
