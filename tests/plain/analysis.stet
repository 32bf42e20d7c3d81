// The facts about a module that don't depend on its conventions, retains or releases.
import graph { Graph }
import /src/bytecode { Function, Module }
import /src/problems { Invalid }
import ./looping { Call, looping_calls }
import ./searches { Searches, searches_of }
import ./shape { Shape, shapes_of }

// Each field has an entry for each function.
pub data Analysis {
  shapes: List<Shape>,
  callees: Graph,
  // Whether a call may overwrite a field that holds an object, and so free what was lent from it.
  may_store: List<Bool>,
  looping_calls: List<List<Call>>,
  searches: List<Searches>,
}

pub fn analyze(module: Module) -> Analysis fails Invalid {
  shapes = shapes_of(module)
  callees = Graph.filled_by(shapes.size, (edit calls, id) => {
    for block in shapes[id].order {
      for instruction in module.functions[id].blocks[block].instructions {
        if instruction is :call(_, callee, _) { calls.add(callee) }
      }
    }
  })

  stores = List.filled_by(shapes.size, id => has_store(module.functions[id], shapes[id]))
  may_store = callees.ancestors(stores)
  searches = List.filled_by(shapes.size, id => searches_of(module.functions[id], shapes[id]))
  Analysis { shapes, callees, may_store, looping_calls: looping_calls(module, shapes), searches }
}

pub fn has_store(function: Function, shape: Shape) -> Bool {
  if function.extern is some(extern) { return not extern.no_store }
  for block in shape.order {
    for instruction in function.blocks[block].instructions {
      if instruction is :set(_, value) and shape.kinds[value] == :object { return true }
    }
  }

  false
}
