// Writes a module as text. A position that's out of range prints as `?7`, so that a module which
// was refused can still be looked at.
import ./batches { BatchSize, function_batches, weight_of }
import ./bytecode { Exit, Field, Function, Instruction, Module, Parameter, Value }
import ./parser { entry_label }
import ./prefetch { prefetch_blocks, prefetch_code }
import ./spellings { Spellings, write_name }

const batches_per_wave = 16

// Room that's reserved and never written takes no memory, so this guess is a generous one.
const bytes_per_weight = 64

// The cores write a wave of batches into small buffers, while the last wave is added to the text.
pub fn print(module: Module, batch_size: BatchSize = 4096) -> Text {
  functions = module.functions
  var callees = Spellings.new()
  callees.set(functions.size, id => functions[id].name[..])

  bounds = function_batches(functions, batch_size)
  count = bounds.size - 1
  if count == 1 {
    var printer = Printer {}
    printer.write(functions, callees, 0, functions.size)
    return printer.text
  }

  var text = "", waves = List.filled(2, List<Printer>())
  text.reserve(bytes_per_weight * functions.sum(weight_of))
  _ = waves.pipeline(
    count.ceil_div(batches_per_wave),
    (wave, edit printers) => {
      first = wave * batches_per_wave
      size = min(batches_per_wave, count - first)
      printers.grow_to(size, Printer {})
      printers.truncate(size)
      printers.parallel_each((index, edit printer) => {
        printer.write(functions, callees, bounds[first + index], bounds[first + index + 1])
      })

      true
    },
    (_, edit printers) => {
      for printer in printers { text.add(printer.text) }
    },
  )

  text
}

type Printer {
  text: Text = "",
  values: Spellings = Spellings.new(),
  labels: Spellings = Spellings.new(),
}

// Replaces the printer's text with that of a range of the functions.
simd fn Printer.write(edit self, functions: [Function], callees: Spellings, from: Size, to: Size) {
  var out = replace(edit @text, "").into_bytes()
  out.clear()
  for id in from..to {
    function = functions[id]
    if id + 1 < to { prefetch_blocks(functions[id + 1]) }
    for block in function.blocks { prefetch_code(block) }
    @values.set(function.value_names.size, value => function.value_names[value][..])
    @labels.set(function.blocks.size, block => if block == 0 {
      entry_label
    } else {
      function.blocks[block].label[..]
    })

    @values.make_distinct()
    @labels.make_distinct()
    if id > 0 { out.extend("\n\n") }
    write_function(edit out, Names { values: @values, labels: @labels, callees }, function)
  }

  @text = out.into_text() else panic("only whole names and ASCII are written")
}

data Names { values: read Spellings, labels: read Spellings, callees: read Spellings }

inline fn write_function(edit out: List<u8>, names: Names, function: Function) {
  if function.is_exported { out.extend("export ") }
  if function.is_extern() { out.extend("extern ") }
  out.extend("fn ")
  out.extend(function.name)
  out.push('(')
  if function.is_extern() or not function.blocks.is_empty() {
    write_parameters(edit out, names, function.parameters())
  }

  out.extend(") -> ")
  out.extend(function.result.name)
  if function.extern is some(extern) {
    if extern.no_store { out.extend(" no_store") }
    if function.blocks.is_empty() { return }
  }

  out.extend(" \{")

  for id, block in function.blocks {
    if id > 0 {
      out.push('\n')
      write_name(edit out, names.labels, u32(id))
      if not block.parameters.is_empty() {
        out.push('(')
        write_parameters(edit out, names, block.parameters)
        out.push(')')
      }

      out.push(':')
    }

    for instruction in block.instructions { write_instruction(edit out, names, instruction) }
    write_exit(edit out, names, block.exit)
  }

  out.extend("\n}")
}

inline fn write_parameters(edit out: List<u8>, names: Names, parameters: [Parameter]) {
  for index, parameter in parameters {
    if index > 0 { out.extend(", ") }
    write_name(edit out, names.values, parameter.value)
    match parameter.convention {
      :number => out.extend(": number")
      :owned => out.extend(": owned")
      :borrowed => out.extend(": borrowed")
      :borrowed_from(lender) => write_value(edit out, names, ": borrowed from ", lender)
    }
  }
}

const indent = "\n  "

inline fn write_instruction(edit out: List<u8>, names: Names, instruction: Instruction) {
  match instruction {
    :constant(result, number) => {
      write_value(edit out, names, indent, result)
      out.extend(" = constant ")
      out.extend_number(number, 10)
    }
    :compute(result, operator, left, right) => {
      write_value(edit out, names, indent, result)
      match operator {
        :add => out.extend(" = add ")
        :subtract => out.extend(" = subtract ")
        :multiply => out.extend(" = multiply ")
        :less => out.extend(" = less ")
        :equal => out.extend(" = equal ")
      }

      write_name(edit out, names.values, left)
      write_value(edit out, names, ", ", right)
    }
    :nil(result) => {
      write_value(edit out, names, indent, result)
      out.extend(" = nil")
    }
    :is_nil(result, object) => {
      write_value(edit out, names, indent, result)
      write_value(edit out, names, " = is_nil ", object)
    }
    :new(result, fields) => {
      write_value(edit out, names, indent, result)
      out.extend(" = new")
      write_arguments(edit out, names, fields)
    }
    :load(result, field) => {
      write_value(edit out, names, indent, result)
      write_field(edit out, names, " = load ", field)
    }
    :get(result, field) => {
      write_value(edit out, names, indent, result)
      write_field(edit out, names, " = get ", field)
    }
    :set(field, value) => {
      write_field(edit out, names, "\n  set ", field)
      write_value(edit out, names, ", ", value)
    }
    :call(result, callee, arguments) => {
      write_value(edit out, names, indent, result)
      out.extend(" = call ")
      write_name(edit out, names.callees, callee)
      write_arguments(edit out, names, arguments)
    }
    :retain(object) => write_value(edit out, names, "\n  retain ", object)
    :release(object) => write_value(edit out, names, "\n  release ", object)
  }
}

inline fn write_exit(edit out: List<u8>, names: Names, exit: Exit) {
  match exit {
    :jump(target, arguments) => {
      out.extend("\n  jump ")
      write_name(edit out, names.labels, target)
      if not arguments.is_empty() { write_arguments(edit out, names, arguments) }
    }
    :branch(condition, if_nonzero, if_zero) => {
      write_value(edit out, names, "\n  branch ", condition)
      out.extend(", ")
      write_name(edit out, names.labels, if_nonzero)
      out.extend(", ")
      write_name(edit out, names.labels, if_zero)
    }
    :return(value) => write_value(edit out, names, "\n  return ", value)
  }
}

inline fn write_field(edit out: List<u8>, names: Names, before: Str, field: Field) {
  write_value(edit out, names, before, field.object)
  out.push('.')
  if field.index < 10 {
    out.push('0' + u8(field.index))
  } else {
    out.extend_number(field.index, 10)
  }
}

inline fn write_arguments(edit out: List<u8>, names: Names, values: [Value]) {
  out.push('(')
  for index, value in values {
    if index > 0 { out.extend(", ") }
    write_name(edit out, names.values, value)
  }

  out.push(')')
}

inline fn write_value(edit out: List<u8>, names: Names, before: Str, value: Value) {
  out.extend(before)
  write_name(edit out, names.values, value)
}
