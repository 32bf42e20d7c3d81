// The owned parameters that might be borrowed instead, and what forces each to stay owned.
import graph { Graph }
import ./analysis { Analysis }
import /src/bytecode { Block, BlockId, FunctionId, Module, Parameter, Value }

pub data Candidate { function: FunctionId, block: BlockId, index: Size }

pub type Candidates {
  pub readonly list: List<Candidate> = [],
  // For each function and each of its values, a position in the list.
  numbers: List<List<u32?>> = [],
}

pub fn Candidates.of(module: Module, analysis: Analysis) -> Candidates {
  var candidates = Candidates {}
  for id, function in module.functions {
    candidates.numbers.push(List.filled(function.value_names.size, none))
    can_return = analysis.shapes[id].order.any(block => function.blocks[block].exit is :return(_))
    for block in analysis.shapes[id].order {
      if block == 0 and function.is_exported { continue }  // We can't change its callers.
      if block == 0 and not can_return { continue }
      candidates.add_block(u32(id), block, function.blocks[block].parameters)
    }
  }

  candidates
}

fn Candidates.add_block(edit self, function: FunctionId, block: BlockId, parameters: [Parameter]) {
  for index, parameter in parameters {
    if parameter.convention is not :owned { continue }
    @numbers[function][parameter.value] = u32(@list.size)
    @list.push(Candidate { function, block, index })
  }
}

pub fn Candidates.find(self, function: FunctionId, value: Value) -> u32? {
  @numbers[function][value]
}

// A parameter that's given away is better owned, since its callers can then transfer it.
pub data Demands {
  // The candidates that are stored, returned, or passed to a parameter that has to stay owned.
  given_away: List<Int>,
  // An edge from each candidate to those that are passed to it, and stay owned if it does.
  sources: Graph,
}

pub fn Candidates.demands(self, module: Module, analysis: Analysis) -> Demands {
  var given_away = List<Int>(), edges = List<(Int, Int)>(), gifts = List<Gift>()
  for id, function in module.functions {
    for block in analysis.shapes[id].order {
      gifts.clear()
      @collect_gifts(edit gifts, module, u32(id), function.blocks[block])
      gifts.retain(gift => @find(u32(id), gift.value) is not none)
      if gifts.is_empty() { continue }

      used_up = possibly_used_up(function.blocks[block], gifts)
      for gift in gifts {
        source = @find(u32(id), gift.value) else panic("only gifts of candidates are left")

        // Owning a cursor costs two updates on each turn of its loop, so it's better to retain it
        // where it's given. That's only free if the cursor also has a release to cancel.
        if @list[source].block != 0 and not used_up.has(gift.value) { continue }
        if analysis.searches[id].finds[block]?.value == gift.value { continue }
        if gift.receiver is some(receiver) {
          edges.push((receiver, source))
        } else {
          given_away.push(source)
        }
      }
    }
  }

  sources = Graph.from_edges(@list.size, edges) else panic("a module has under 2^30 arguments")
  Demands { given_away, sources }
}

// A value that an instruction takes, and the candidate that gets it, if one does.
data Gift { value: Value, receiver: u32? = none }

// The values whose last reference the block may give away, without ever releasing one.
fn possibly_used_up(block: Block, gifts: [Gift]) -> Set<Value> {
  var net_gifts = Map<Value, Int>()
  for gift in gifts { net_gifts.increment(gift.value) }
  for instruction in block.instructions {
    if instruction is :release(value) { _ = net_gifts.swap_remove(value) }
    if instruction is :retain(value) and edit net_gifts.get(value) is some(count) { count -= 1 }
  }

  net_gifts.retain((_, count) => count > 0)
  Set.of(net_gifts.keys())
}

fn Candidates.collect_gifts(
  self,
  edit gifts: List<Gift>,
  module: Module,
  id: FunctionId,
  block: Block,
) {
  for instruction in block.instructions {
    match instruction {
      :new(_, fields) => for value in fields { gifts.push(Gift { value }) }
      :set(_, value) => gifts.push(Gift { value })
      :call(_, callee, arguments) =>
        @collect_arguments(edit gifts, arguments, callee, module.functions[callee].parameters())
      :constant(_, _) | :compute(_, _, _, _) | :nil(_) | :is_nil(_, _) => {}
      :load(_, _) | :get(_, _) | :retain(_) | :release(_) => {}
    }
  }

  match block.exit {
    :jump(target, arguments) =>
      @collect_arguments(edit gifts, arguments, id, module.functions[id].blocks[target].parameters)
    :branch(_, _, _) => {}
    :return(value) => gifts.push(Gift { value })
  }
}

fn Candidates.collect_arguments(
  self,
  edit gifts: List<Gift>,
  arguments: [Value],
  receiver: FunctionId,
  parameters: [Parameter],
) {
  for index, parameter in parameters {
    if parameter.convention is :owned {
      gifts.push(Gift { value: arguments[index], receiver: @find(receiver, parameter.value) })
    }
  }
}
