import refcount { Invalid, LinkError, Module, Site, interface, link, optimize, parse }
import ./externs { keep, peek, weigh }

fn linked(texts: [Text]) -> Module { link(texts.map(text => parse(text))) }

fn verdict(texts: [Text]) -> Text {
  _ = linked(texts) catch LinkError(error) { return "{error}" }
  "linked"
}

fn helper(name: Str = "helper") -> Text {
  "fn {name}(a: borrowed) -> number \{ n = load a.0  return n }"
}

fn real_weigh(callee: Str = "helper") -> Text {
  "export fn weigh(item: borrowed) -> number \{ w = call {callee}(item)  return w }"
}

const client = "{weigh} {keep} {helper()} {peek}"
const library = "{keep} {helper()} {real_weigh()}"

test "an extern gives way to its export, or to an earlier extern, and a private name is changed" {
  expect linked([client, library])
    == parse("{keep} {helper()} {peek} {helper("helper_3")} {real_weigh("helper_3")}")
}

test "a new name gives way to one that a later function keeps" {
  names = linked([client, "{library} {helper("helper_3")}"]).functions.map(it => it.name)
  expect names == ["keep", "helper", "peek", "helper_3_3", "weigh", "helper_3"]
}

expect link([]) == Module { functions: [] }

test "an extern never matches a private function, and takes its name" {
  expect linked([helper("weigh"), "{weigh} {peek}"]) == parse("{helper("weigh_0")} {weigh} {peek}")
}

test "a call that can't be reached is redirected, and isn't a store" {
  caller = "export fn weigh(x: borrowed) -> number \{ n = load x.0  return n  dead: m = call keep(x, n)  return m }"
  expect linked(["{weigh} {keep}", "{caller} {keep}"]) == parse("{keep} {caller}")
}

test "a mark is refused once its export might store" {
  first = each(parse(client), optimize(parse(client)).module)
  second = parse(library.replace("n = load", "z = nil  set a.1, z  n = load"))
  expect link([first, second]) fails LinkError {
    module: 0,
    name: "weigh",
    problem: :export_might_store,
  }
}

test "an extern has to have its export's parameters and result" {
  owning =
    library.replace("item: borrowed", "item: owned").replace("return w", "release item  return w")
  other = each(
    owning,
    // This comes before its mark.
    owning.replace("release item", "set item.1, item"),
    library.replace("item: borrowed", "item: borrowed, k: number"),
    "export fn weigh(x: borrowed) -> object \{ z = nil  return z }",
  )

  expect verdict([client, other])
    == "module 0, fn weigh: its parameters or its result differ from the export's"
}

test "an extern with no export has to be like the first of its name" {
  other =
    each("{keep} no_store", keep.replace("owned", "borrowed"), keep.replace("> number", "> object"))
  expect verdict([client, library.replace(keep, other)])
    == "module 1, fn keep: its parameters, its result or its mark differ from the first extern's"
  expect verdict([client, library.replace("slot", "place")]) == "linked"
}

test "a name can't be exported twice" {
  expect verdict([client, library, library])
    == "module 2, fn weigh: an earlier export has this name"
}

test "the first module that check refuses comes before any other fault" {
  leak = "{helper()} fn f(x: owned, n: number) -> number \{ return n }"
  texts = [library, library, leak, leak]
  expect verdict(texts) == "module 2, fn f, block entry, position 0: x is never released"
  expect linked(texts) fails LinkError {
    module: 2,
    name: "f",
    problem: :invalid(Invalid { site: Site { function: 1, .. }, problem: :leaked(0), .. }),
  }
}

fn calling(name: Str, callee: Str) -> Text {
  "export fn {name}() -> number \{ n = call {callee}()  return n }  extern fn {callee}() -> number"
}

const marked_g: Text = "extern fn g() -> number no_store"

test "a mark is judged once all the modules are joined" {
  expect verdict([marked_g, calling("g", "h")])
    == "module 0, fn g: it's marked no_store, but the export might store"

  h = each(calling("h", "g"), "export fn h() -> number \{ n = constant 0  return n }")
  expect verdict([marked_g, calling("g", "h"), h]) == "linked"
}

test "where externs clash, the first one's mark says whether their callers might store" {
  expect verdict([marked_g, "extern fn h() -> number no_store", calling("g", "h")])
    .starts_with("module 2, fn h:")
}

test "where exports clash, a direct call still goes to its own module's" {
  caller = "export fn g() -> number \{ n = call h()  return n }"
  expect verdict([marked_g, calling("h", "g"), "{caller} {calling("h", "outside")}"])
    .starts_with("module 0, fn g:")
}

test "a module links with its own interface, which adds nothing" {
  module = parse(each(client, library))
  expect link([interface(module), module]) == module
}
