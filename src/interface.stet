// Declares a module's exports as externs, for other modules to call.
import ./analysis { analyze }
import ./bytecode { Extern, Function, Module, Parameter }
import ./problems { Invalid }

pub fn interface_of(module: Module) -> Module fails Invalid {
  claim if succeeds { declare_exports(result.functions, module.functions) }

  analysis = analyze(module)
  var externs = List<Function>()
  for id, function in module.functions {
    if function.is_exported {
      externs.push(declaration_of(function, no_store: not analysis.signatures.may_store[id]))
    }
  }

  Module { functions: externs }
}

// The parameters are numbered afresh, so that nothing of the body shows.
fn declaration_of(function: Function, no_store: Bool) -> Function {
  claim declares(result, function)

  given = function.blocks[0].parameters
  value_names = given.map(parameter => function.value_names[parameter.value])
  parameters = List.filled_by(given.size, index => Parameter { ..given[index], value: u32(index) })
  extern = Extern { parameters, no_store }
  Function { name: function.name, result: function.result, value_names, extern }
}

pub spec fn declare_exports(externs: [Function], functions: [Function]) -> Bool {
  exports = functions.filter(function => function.is_exported)
  externs.size == exports.size and every id, extern in externs { declares(extern, exports[id]) }
}

spec fn declares(declaration: Function, function: Function) -> Bool {
  extern = declaration.extern else return false
  entry = function.blocks.first() else return false
  declaration.name == function.name
    and declaration.result == function.result
    and extern.parameters.size == entry.parameters.size
    and every index, parameter in entry.parameters {
      extern.parameters[index].convention == parameter.convention
    }
}
