// The names that `print` gives to the values and blocks of a module that was built directly.
import random { Rng }
import refcount { Block, Function, Invalid, Module, Parameter, check, optimize, parse, print }
import ./machine { Options, run }
import ./plain/printer as plain_printer
import ./reshaping { odd_module }

fn subtraction(value_names: [Text]) -> Module {
  entry = Block {
    label: "entry",
    parameters: List.filled_by(2, value => Parameter { value: u32(value), convention: :number }),
    instructions: [:compute(2, :subtract, 0, 1)],
    exit: :return(2),
  }

  Module { functions: [Function { name: "f", result: :number, value_names, blocks: [entry] }] }
}

fn printed_names(first: Str, second: Str, third: Str) -> List<Text> {
  text = print(subtraction([first, second, third]))
  module = parse(text)
  check(module)
  expect print(module) == text
  module.functions[0].value_names
}

test printed_names {
  "x", "x", "x"      => ["x", "x_1", "x_2"]
  "x", "x", "x_1"    => ["x", "x_1_1", "x_1"]
  "", "x.addr", "%1" => ["_0", "x_addr_1", "_1_2"]
  "", "_0_0", "_0"   => ["_0_0_0", "_0_0", "_0"]
  "größe", " x", "x" => ["gr__e_0", "_x_1", "x"]
}

test "labels are made distinct apart from values, and the first is always entry" {
  expected = parse("""
    fn f(then: number) -> number \{
      branch then, entry_1, then
      entry_1: branch then, then_3, if_then_4
      then: jump then_3
      then_3: jump if_then_4
      if_then_4: return then
    }
    """)

  var built = copy expected
  for id, label in ["start", "entry", "then", "then", "if.then"] {
    built.functions[0].blocks[id].label = label
  }

  expect parse(print(built)) == expected
}

test "modules and refusals keep their names, and so do printed functions" {
  var module = subtraction(["x", "x", "%1"])
  module.functions[0].name = "std::f"
  expect optimize(module).module == module
  expect print(module).starts_with("fn std::f(")

  module.functions[0].result = :object
  expect check(module) fails Invalid {
    message: "fn std::f, block entry, position 1: %1 is the wrong kind of value",
    ..,
  }
}

const stems =
  "|x|x|x|0|x.|%|é|🦉| |\n|\u{0}|//|}|sixteen_letters_|a_name_that_runs_past_thirty_two_bytes"

const keywords = "entry|retain|release|set|jump|return|nil|from|borrowed|fn"
const starts = "{stems}|{keywords}".split('|').map(start => copy start)

// Few starts are used, with suffixes like the printer's own, so that names often clash.
fn awkward_names(count: Size, edit rng: Rng) -> List<Text> {
  few = rng.sample(starts, 1 + rng.below(6))
  List.filled_by(count, _ => {
    start = few[rng.below(few.size)]
    suffix = "_{rng.below(count)}"
    start + suffix.repeat(rng.below(3))
  })
}

fn without_names(take module: Module) -> Module {
  for edit function in module.functions {
    for edit name in function.value_names { name = "" }
    for edit block in function.blocks { block.label = "" }
  }

  module
}

test "whatever its names, a module's text reads back as the same program" (seed: u32) {
  set_time_limit(120s)
  var rng = random.new(seed)
  var module = odd_module(edit rng)
  renumbered = parse(print(module))
  for edit function in module.functions {
    function.value_names = awkward_names(function.value_names.size, edit rng)
    for id, label in awkward_names(function.blocks.size, edit rng) {
      function.blocks[id].label = label
    }
  }

  text = print(module)
  read_back = parse(text)
  expect without_names(read_back) == without_names(renumbered)
  options = Options { size: 4, branch_seed: Int(seed), fuel: 300 }
  expect run(read_back, options) == run(module, options)
  expect print(read_back) == text and plain_printer.print(module) == text
}
