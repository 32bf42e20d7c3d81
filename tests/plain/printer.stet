// Writes a module as text. A position that's out of range prints as `?7`, so that a module which
// was refused can still be looked at.
import /src/bytecode { BlockId, Exit, Field, Function, Instruction, Module, Parameter, Value }

pub fn print(module: Module) -> Text {
  var out = ""
  for function in module.functions {
    if not out.is_empty() { out.add("\n\n") }
    write_function(edit out, module, renamed(function))
  }

  out
}

fn renamed(take function: Function) -> Function {
  function.value_names = distinct(function.value_names)
  if not function.blocks.is_empty() { function.blocks[0].label = "entry" }
  for id, spelling in distinct(function.blocks.map(block => block.label)) {
    function.blocks[id].label = spelling
  }

  function
}

fn distinct(given: [Text]) -> List<Text> {
  var keepers = Map<Text, Int>()
  for position, spelling in reverse given {
    if not spelling.is_empty() and spelling.char_list().all(is_allowed) {
      keepers[spelling] = position
    }
  }

  List.filled_by(given.size, position => {
    if keepers.get(given[position]) == position { return copy given[position] }

    var spelling = ""
    for character in given[position].chars {
      spelling.push_char(if is_allowed(character) { character } else { '_' })
    }

    spelling.add("_{position}")
    while keepers.has(spelling) { spelling.add("_{position}") }
    spelling
  })
}

fn is_allowed(character: Char) -> Bool { character is 'a'..='z' | 'A'..='Z' | '0'..='9' | '_' }

fn write_function(edit out: Text, module: Module, function: Function) {
  if function.is_exported { out.add("export ") }
  if function.is_extern() { out.add("extern ") }
  out.add("fn {function.name}(")
  if function.is_extern() or not function.blocks.is_empty() {
    out.add(parameters_text(function, function.parameters()))
  }

  out.add(") -> {function.result.name}")
  if function.extern?.no_store == true { out.add(" no_store") }
  if function.is_extern() and function.blocks.is_empty() { return }
  out.add(" \{\n")

  for id, block in function.blocks {
    if id > 0 {
      out.add(block.label)
      if not block.parameters.is_empty() {
        out.add("({parameters_text(function, block.parameters)})")
      }

      out.add(":\n")
    }

    for instruction in block.instructions {
      out.add("  ")
      if instruction.result() is some(value) { out.add("{name(function, value)} = ") }
      out.add("{operation_text(module, function, instruction)}\n")
    }

    out.add("  {exit_text(function, block.exit)}\n")
  }

  out.add("}")
}

fn parameters_text(function: Function, parameters: [Parameter]) -> Text {
  parameters.map(parameter => parameter_text(function, parameter)).join(", ")
}

fn parameter_text(function: Function, parameter: Parameter) -> Text {
  value = name(function, parameter.value)
  match parameter.convention {
    :borrowed_from(lender) => "{value}: borrowed from {name(function, lender)}"
    :number | :owned | :borrowed => "{value}: {parameter.convention.name}"
  }
}

fn operation_text(module: Module, function: Function, instruction: Instruction) -> Text {
  match instruction {
    :constant(_, number) => "constant {number}"
    :compute(_, operator, left, right) => "{operator.name} {names(function, [left, right])}"
    :nil(_) => "nil"
    :is_nil(_, object) | :retain(object) | :release(object) =>
      "{instruction.name} {name(function, object)}"
    :new(_, fields) => "new({names(function, fields)})"
    :load(_, field) | :get(_, field) => "{instruction.name} {field_text(function, field)}"
    :set(field, value) => "set {field_text(function, field)}, {name(function, value)}"
    :call(_, callee, arguments) => {
      "call {module.functions.get(callee)?.name else "?{callee}"}({names(function, arguments)})"
    }
  }
}

fn exit_text(function: Function, exit: Exit) -> Text {
  match exit {
    :jump(target, []) => "jump {label(function, target)}"
    :jump(target, arguments) => "jump {label(function, target)}({names(function, arguments)})"
    :branch(condition, if_nonzero, if_zero) => {
      targets = "{label(function, if_nonzero)}, {label(function, if_zero)}"
      "branch {name(function, condition)}, {targets}"
    }
    :return(value) => "return {name(function, value)}"
  }
}

fn field_text(function: Function, field: Field) -> Text {
  "{name(function, field.object)}.{field.index}"
}

fn names(function: Function, values: [Value]) -> Text {
  values.map(value => name(function, value)).join(", ")
}

fn name(function: Function, value: Value) -> Text {
  function.value_names.get(value) else "?{value}"
}

fn label(function: Function, block: BlockId) -> Text {
  function.blocks.get(block)?.label else "?{block}"
}
