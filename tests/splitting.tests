// Cuts random programs into modules, and links them again.
import random { Rng }
import refcount { LinkError, Module, interface, link, optimize, parse, print }
import ./machine { Options, run }
import ./mutation { ids_with_bodies, mutated }
import ./plain/linker as plain_linker
import ./plain/optimizer as plain_optimizer
import ./reshaping { odd_module }
import ./toolbox { expect_rules, is_accepted }

// Returns the program with the exports that its modules need, and then the modules. Each declares
// all that's outside it. The first function stays first.
fn split(take whole: Module, edit rng: Rng) -> (Module, List<Module>) {
  count = 1 + rng.below(4)
  homes = List.filled_by(whole.functions.size, id => if id == 0 { 0 } else { rng.below(count) })
  for id, caller in copy whole.functions {
    for instruction in caller.blocks.flat_map(block => block.instructions) {
      if instruction is :call(_, callee, _) and homes[callee] != homes[id] {
        whole.functions[callee].is_exported = not whole.functions[callee].is_extern()
      }
    }
  }

  declarations = Map.of(interface(whole).functions, extern => {
    (extern.name, print(Module { functions: [extern] }))
  })

  texts = print(whole).split_text("\n\n").map(text => copy text)
  modules = List.filled_by(count, home => {
    var parts = List<Text>()
    for id, function in whole.functions {
      if homes[id] == home or function.is_extern() {
        parts.push(texts[id])
      } else if declarations.get(function.name) is some(line) {
        parts.push(line)
      }
    }

    rng.shuffle(edit parts[Int(home == 0)..])
    varied(parse(parts.join("\n")), declarations, edit rng)
  })

  (whole, modules)
}

// Gives private functions names that may clash, and leaves off some marks that aren't relied on.
fn varied(take module: Module, exports: Map<Text, Text>, edit rng: Rng) -> Module {
  for id in 0..module.functions.size {
    var changed = copy module
    edit function = changed.functions[id]
    if function.is_private() { function.name = likely_name(edit rng) }
    if exports.has(function.name) and rng.chance(0.3) and edit function.extern is some(extern) {
      extern.no_store = false
    }

    if is_accepted(changed) { module = changed }
  }

  module
}

fn likely_name(edit rng: Rng) -> Text { "f{rng.below(3)}" + "_{rng.below(4)}".repeat(rng.below(2)) }

test "modules that are optimized apart still link, and keep every rule" (seed: u32) {
  set_time_limit(120s)
  var rng = random.new(seed)
  (whole, modules) = split(odd_module(edit rng, has_tail_calls: each(false, true)), edit rng)
  joined = link(modules)
  options = Options { size: 4, branch_seed: Int(seed), fuel: 300 }
  expect run(joined, options) == run(whole, options)

  apart = modules.map(module => if rng.chance(0.7) { optimize(module).module } else { module })
  expect_rules(joined, link(apart))
}

// Ways for a function to use up s, and be left with t.
const relays: List<Text> = [
  "n = load s.0  release s  z = nil  t = new(n, z, z)",
  "n = load s.0  z = nil  t = new(n, z, s)",
  "t = get s.2  retain t  release s",
  "z = nil  set s.1, z  t = get s.2  retain t  release s",
  "t = get s.2  retain t  z = nil  set s.1, z  release s",
  "jump on(s)  on(t: owned):",
  "release s  t = nil",
]

// Each function tail-calls the next, and the last calls the first.
fn random_ring(edit rng: Rng) -> Module {
  size = 1 + rng.below(7)
  functions = List.filled_by(size, id => {
    body = "{relays[rng.below(relays.size)]}  r = call f{(id + 1) % size}(t)  return r"
    "fn f{id}(s: owned) -> number \{ {body} }"
  })

  parse("export {functions.join("\n")}")
}

test "a ring of tail calls keeps its jumps, however it's cut into modules" (seed: u32) {
  set_time_limit(120s)
  var rng = random.new(seed)
  for _ in 0..5 {
    modules = split(random_ring(edit rng), edit rng).1
    apart = modules.map(module => optimize(module).module)
    expect_rules(link(modules), link(apart))
    expect apart == modules.map(module => plain_optimizer.optimize(module).0)
  }
}

fn damage(edit modules: List<Module>, edit rng: Rng) {
  edit module = modules[rng.below(modules.size)]
  if rng.chance(0.1) and not ids_with_bodies(module).is_empty() {
    module = mutated(module, edit rng)
    return
  }

  edit function = module.functions[rng.below(module.functions.size)]
  if rng.chance(0.4) {
    function.name = likely_name(edit rng)
  } else if edit function.extern is some(extern) {
    extern.no_store = not extern.no_store
  } else {
    function.is_exported = not function.is_exported
  }
}

type Outcome = linked(Module) | refused(LinkError)

fn outcome(attempt: fn() -> Module fails LinkError) -> Outcome {
  :linked(attempt() catch error { return :refused(error) })
}

fn expect_plain_outcome(modules: [Module]) {
  expect outcome(() => link(modules)) == outcome(() => plain_linker.link(modules))
}

test "damaged modules get the plain linker's answer or refusal" (seed: u32) {
  set_time_limit(120s)
  var rng = random.new(seed)
  var modules = split(odd_module(edit rng), edit rng).1
  for _ in 0..8 {
    expect_plain_outcome(modules)
    damage(edit modules, edit rng)
    rng.shuffle(edit modules)
  }
}

test "so do any modules at all" (modules: List<Module>) { expect_plain_outcome(modules) }
