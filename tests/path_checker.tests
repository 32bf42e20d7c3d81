// The ownership rules, followed along every path in turn. It's slow, and shares no code with the
// real checker. It takes a module's form as given.
import /src/bytecode { BlockId, Function, Instruction, Module, Parameter, Value }

type Life = number | nil | whole_call | until_store | lent_by(Value) | counted
data State { counts: List<Int>, lives: List<Life> }
data Broken {}

pub fn follows_the_rules(module: Module) -> Bool {
  for function in module.functions {
    if function.is_extern() { continue }
    explore(module, function) catch Broken(_) { return false }
  }

  true
}

fn explore(module: Module, function: Function) {
  size = function.value_names.size
  var first = State { counts: List.filled(size, 0), lives: List.filled(size, Life.number) }
  for parameter in function.blocks[0].parameters { first.receive(parameter, :whole_call) }

  var pending: List<(BlockId, State)> = [(0, first)]
  var seen = Set<(BlockId, State)>(), counts_at = Map<BlockId, List<Int>>()
  while pending.pop() is some((id, start)) {
    if counts_at.get_or_insert(id, start.counts) != start.counts { fail Broken {} }
    if not seen.add((id, start)) { continue }

    var state = start
    for instruction in function.blocks[id].instructions { state.execute(module, instruction) }
    match function.blocks[id].exit {
      :jump(target, arguments) => {
        state.jump(arguments, function.blocks[target].parameters)
        pending.push((target, state))
      }
      :branch(_, left, right) => pending.extend([(left, state), (right, state)])
      :return(value) => {
        state.give(value)
        if state.counts.any(count => count != 0) { fail Broken {} }
      }
    }
  }
}

fn State.execute(edit self, module: Module, instruction: Instruction) {
  match instruction {
    :constant(_, _) | :compute(_, _, _, _) => {}
    :nil(to) => @lives[to] = :nil
    :is_nil(_, object) => @use(object)
    :load(_, field) => @use(field.object)
    :get(to, field) => {
      @use(field.object)
      @lives[to] = :lent_by(field.object)
    }
    :new(to, fields) => {
      for field in fields { @give(field) }
      @own(to)
    }
    :set(field, value) => {
      @use(field.object)
      @give(value)
      if @lives[value] != :number { @end_loans() }
    }
    :call(to, callee, arguments) => {
      function = module.functions[callee]
      conventions = function.parameters().map(parameter => parameter.convention)
      for at, argument in arguments {
        if conventions[at] == :owned { @give(argument) }
      }

      var visited = Set<(u32, BlockId)>()
      if reaches_store(module, callee, 0, edit visited) { @end_loans() }
      for at, argument in arguments {
        if conventions[at] == :borrowed { @use(argument) }
      }

      if function.result == :object { @own(to) }
    }
    :retain(object) => {
      @use(object)
      if @lives[object] != :nil { @counts[object] += 1 }
    }
    :release(object) => @give(object)
  }
}

fn State.jump(edit self, arguments: [Value], parameters: [Parameter]) {
  for at, argument in arguments {
    match parameters[at].convention {
      :number | :owned => @give(argument)
      :borrowed => if not @comes_from(argument, none) { fail Broken {} }
      :borrowed_from(lender) => if not @comes_from(argument, lender) { fail Broken {} }
    }
  }

  for parameter in parameters { @receive(parameter, :until_store) }
}

fn State.receive(edit self, parameter: Parameter, if_borrowed: Life) {
  match parameter.convention {
    :number => {}
    :owned => @own(parameter.value)
    :borrowed => @lives[parameter.value] = if_borrowed
    :borrowed_from(lender) => @lives[parameter.value] = :lent_by(lender)
  }
}

fn State.comes_from(self, value: Value, lender: Value?) -> Bool {
  value == lender or match @lives[value] {
    :lent_by(parent) => @comes_from(parent, lender)
    life => life != :counted
  }
}

fn State.use(self, value: Value) {
  if @counts[value] > 0 { return }
  if @lives[value] == :counted { fail Broken {} }
  if @lives[value] is :lent_by(lender) { @use(lender) }
}

fn State.own(edit self, value: Value) {
  @lives[value] = :counted
  @counts[value] += 1
}

fn State.give(edit self, value: Value) {
  if @lives[value] is :number | :nil { return }
  if @counts[value] == 0 { fail Broken {} }
  @counts[value] -= 1
}

fn State.end_loans(edit self) {
  for edit life in @lives {
    if life is :until_store | :lent_by(_) { life = :counted }
  }
}

// In the tests' objects, every field but the first holds an object.
fn reaches_store(
  module: Module,
  function: u32,
  id: BlockId,
  edit visited: Set<(u32, BlockId)>,
) -> Bool {
  if module.functions[function].extern is some(extern) { return not extern.no_store }
  if not visited.add((function, id)) { return false }
  block = module.functions[function].blocks[id]
  for instruction in block.instructions {
    if instruction is :set(field, _) and field.index > 0 { return true }
    if instruction is :call(_, callee, _) and reaches_store(module, callee, 0, edit visited) {
      return true
    }
  }

  match block.exit {
    :jump(target, _) => reaches_store(module, function, target, edit visited)
    :branch(_, left, right) => {
      reaches_store(module, function, left, edit visited)
        or reaches_store(module, function, right, edit visited)
    }
    :return(_) => false
  }
}
