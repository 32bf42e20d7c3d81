// Joins modules into one, by searching all their functions for each name.
import /src/bytecode { Convention, Function, Kind, Module }
import /src/problems { LinkError, LinkProblem }
import ./analysis { has_store }
import ./checker
import ./shape { Shape }

// A function, whose calls count from the start of the first module.
data Entry { module: Size, function: Function, shape: Shape }

pub fn link(modules: [Module]) -> Module fails LinkError {
  var entries = List<Entry>()
  for position, module in modules {
    analysis = checker.check(module) catch refusal {
      name = module.functions[refusal.site.function].name
      fail LinkError { module: position, name, problem: :invalid(refusal) }
    }

    start = entries.size
    for id, given in module.functions {
      function = with_callees(given, callee => start + callee)
      entries.push(Entry { module: position, function, shape: analysis.shapes[id] })
    }
  }

  var staying = List<Int>()
  for id, Entry { module, function, .. } in entries {
    if problem_with(entries, id) is some(problem) {
      fail LinkError { module, name: function.name, problem }
    }

    if target_of(entries, id) == id { staying.push(id) }
  }

  functions = staying.map(id => with_callees(entries[id].function, callee => {
    staying.find(target_of(entries, callee)) else panic("a target stays")
  }))

  Module { functions: renamed(functions) }
}

fn with_callees(take function: Function, new_callee: fn(Int) -> Int) -> Function {
  for edit block in function.blocks {
    for edit instruction in block.instructions {
      if edit instruction is :call(_, callee, _) { callee = u32(new_callee(callee)) }
    }
  }

  function
}

fn first_export(entries: [Entry], name: Str) -> Int? {
  entries.find_where(entry => entry.function.is_exported and entry.function.name == name)
}

fn target_of(entries: [Entry], id: Int) -> Int {
  name = entries[id].function.name
  if not entries[id].function.is_extern() { return id }
  first_export(entries, name)
    else entries.find_where(entry => entry.function.is_extern() and entry.function.name == name)
    else panic("it's one of them")
}

fn problem_with(entries: [Entry], id: Int) -> LinkProblem? {
  (function, target) = (entries[id].function, entries[target_of(entries, id)].function)
  if function.is_exported and first_export(entries, function.name) != id { return :second_export }

  extern = try function.extern
  differs = signature_of(function) != signature_of(target)
  if target.is_exported {
    var visited = Set<Int>()
    if differs { return :differs_from_export }
    if extern.no_store and might_store(entries, id, edit visited) { return :export_might_store }
  } else if differs or target.extern?.no_store != extern.no_store {
    return :differs_from_first_extern
  }

  none
}

fn signature_of(function: Function) -> (List<Convention>, Kind) {
  (function.parameters().map(parameter => parameter.convention), function.result)
}

fn might_store(entries: [Entry], id: Int, edit visited: Set<Int>) -> Bool {
  if not visited.add(id) { return false }
  Entry { function, shape, .. } = entries[target_of(entries, id)]
  for block in shape.order {
    for instruction in function.blocks[block].instructions {
      // allow(may-not-terminate): It visits each of a test's few functions once.
      if instruction is :call(_, callee, _) and might_store(entries, callee, edit visited) {
        return true
      }
    }
  }

  has_store(function, shape)
}

fn renamed(take functions: List<Function>) -> List<Function> {
  var kept = functions.filter(it => it.is_exported or it.is_extern()).map(it => it.name)
  var losers = List<Int>()
  for position, function in functions {
    if function.is_exported or function.is_extern() { continue }
    if kept.has(function.name) { losers.push(position) } else { kept.push(function.name) }
  }

  for position in losers {
    edit name = functions[position].name
    while kept.has(name) { name.add("_{position}") }
  }

  functions
}
