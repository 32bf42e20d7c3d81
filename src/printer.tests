import ./bytecode { Block }

fn identity(returned: Value) -> Module {
  entry = Block {
    label: "entry",
    parameters: [Parameter { value: 0, convention: :borrowed }],
    instructions: [:retain(0)],
    exit: :return(returned),
  }

  Module {
    functions: [Function { name: "same", result: :object, value_names: ["x"], blocks: [entry] }],
  }
}

expect print(identity(0)) == "fn same(x: borrowed) -> object \{\n  retain x\n  return x\n}"
expect print(identity(7)).contains("return ?7")
expect print(Module { functions: [] }) == ""

test "any module can be printed, however malformed" (module: Module) {
  text = print(module)
  expect module.functions.all(function => text.contains("fn {function.name}("))
}
