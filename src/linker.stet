// Joins modules into one, and holds each extern to the function that its calls will go to.
import graph { Graph }
import parallel
import ./analysis { analyze }
import ./bytecode { Function, FunctionId, Module }
import ./problems { LinkError, LinkProblem }

pub fn link(take modules: List<Module>) -> Module fails LinkError {
  summaries = parallel.filled_by(modules.size, position => summary_of(modules[position], position))

  var pool = Pool {}
  for position, module in take modules {
    pool.origins.grow_by(module.functions.size, Origin {
      module: position,
      first: pool.functions.size,
    })

    pool.functions.append(module.functions)
  }

  pool.resolve_names()
  may_store = pool.may_store(summaries)
  for id, function in pool.functions {
    problem = pool.problem_with(id, may_store) else continue
    fail LinkError { module: pool.origins[id].module, name: function.name, problem }
  }

  pool.into_module()
}

// What each of a module's functions calls, and whether it stores by itself.
data Summary { callees: Graph, has_store: List<Bool> }

fn summary_of(module: Module, position: Size) -> Summary fails LinkError {
  analysis = analyze(module) catch refusal {
    name = module.functions[refusal.site.function].name
    fail LinkError { module: position, name, problem: :invalid(refusal) }
  }

  has_store = analysis.timelines.map(timeline => timeline.has_store)
  Summary { callees: analysis.callees, has_store }
}

// A position in a pool's functions.
type Id = Size

// A function's module, and where that module's functions start.
data Origin { module: Size, first: Id }

// The functions of all the modules, in order. Their calls still count from their modules' starts.
type Pool {
  functions: List<Function> = [],
  origins: List<Origin> = [],
  // The function that keeps each name.
  keepers: Map<Text, Id> = Map(),
  // Where each function's calls go. One that isn't its own target is left out of the result.
  targets: List<Id> = [],
}

fn Pool.resolve_names(edit self) {
  for id, function in @functions {
    edit keeper = @keepers.get_or_insert(function.name, id)
    if precedence(function) > precedence(@functions[keeper]) { keeper = id }
  }

  for id, function in @functions {
    @targets.push(if function.is_extern() { @keepers[function.name] } else { id })
  }
}

// A name belongs to its first export, or else its first extern, or else its first private function.
fn precedence(function: Function) -> Int {
  if function.is_exported { 2 } else if function.is_extern() { 1 } else { 0 }
}

// Whether each target might store, once the modules are joined.
fn Pool.may_store(self, summaries: [Summary]) -> List<Bool> {
  calls = Graph.filled_by(@functions.size, (edit graph, id) => {
    Origin { module, first } = @origins[id]
    for callee in summaries[module].callees.successors(id - first) {
      graph.add(@targets[first + callee])
    }
  })

  calls.ancestors(summaries.flat_map(summary => summary.has_store))
}

fn Pool.problem_with(self, id: Id, may_store: [Bool]) -> LinkProblem? {
  (function, target) = (@functions[id], @functions[@targets[id]])
  if function.is_exported and @keepers[function.name] != id { return :second_export }

  extern = try function.extern
  if target.extern is some(first) {
    is_alike = have_same_signature(function, target) and extern.no_store == first.no_store
    return if is_alike { none } else { :differs_from_first_extern }
  }

  if not have_same_signature(function, target) { return :differs_from_export }
  if extern.no_store and may_store[@targets[id]] { :export_might_store } else { none }
}

fn have_same_signature(one: Function, other: Function) -> Bool {
  one.result == other.result
    and one.parameters().map(it => it.convention) == other.parameters().map(it => it.convention)
}

fn Pool.into_module(take self) -> Module {
  Pool { functions, origins, keepers, targets } = take self

  // Where each function goes, if it stays.
  var positions = List<FunctionId>(), count: FunctionId = 0
  for id, target in targets {
    positions.push(count)
    count += u32(target == id)
  }

  var linked = List<Function>()
  linked.reserve_exact(count)
  for id, given in take functions {
    if targets[id] != id { continue }
    var function = given
    if keepers[function.name] != id {
      function.name = new_name(function.name, linked.size, keepers)
    }

    redirect_calls(edit function, callee => positions[targets[origins[id].first + callee]])
    linked.push(function)
  }

  Module { functions: linked }
}

// Two new names can't clash, since each ends with its own position.
fn new_name(given: Str, position: Size, keepers: Map<Text, Id>) -> Text {
  var name = "{given}_{position}"
  while keepers.has(name) { name.add("_{position}") }
  name
}

fn redirect_calls(edit function: Function, new_callee: fn(FunctionId) -> FunctionId) {
  for edit block in function.blocks {
    for edit instruction in block.instructions {
      if edit instruction is :call(_, callee, _) { callee = new_callee(callee) }
    }
  }
}
